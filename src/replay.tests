import ./samples { log }

fn replayed(rows: [(Int, Str)]) -> Replay { run(log(rows), Range { first: 701, last: 702 }) }

fn orbits_of(rows: [(Int, Str)]) -> List<Orbit?> { replayed(rows).stays.map(stay => stay.orbit) }

test "an orbit is reused only after its recall finishes" {
  finish = each("hangup,a,,", "pickup,a,201,")
  orbits = orbits_of([
    (0, "park,a,201,1"),
    (45, "recall,a,,"),
    (50, "park,b,201,2"),
    (51, "park,c,201,3"),
    (55, finish),
    (55, "park,d,201,4"),
  ])
  expect orbits == [701, 702, none, 701]
}

test "a timeout that runs out doesn't free the orbit" {
  expect orbits_of([(0, "park,a,201,1"), (3000, "park,b,201,2")]) == [701, 702]
}

test "a recall is dated by its first ring" {
  stays = replayed([(0, "park,a,201,1"), (45, "recall,a,,"), (50, "recall,a,,")]).stays
  expect stays[0].rang is some(rang) and "{rang}" == "2027-01-05T09:00:45Z"
}

test "a call that's parked again starts afresh" {
  stays = replayed([(0, "park,a,201,1"), (45, "recall,a,,"), (50, "park,a,202,1")]).stays
  expect stays[0].end?.how == :parked_again
  expect stays[1].park.parker == "202" and stays[1].orbit == 701 and stays[1].rang is none
}

test "a pickup or a recall of a call that isn't parked is a stray" {
  replay = replayed([(0, "pickup,a,201,"), (1, "recall,b,,"), (2, "hangup,a,,")])
  expect replay.stays.is_empty() and replay.strays.map(event => event.line) == [2, 3]
}

test "of a caller's hangups at one time, a later park names the last to be replayed" {
  (first, second, parker) = each(("a", "b", "202"), ("b", "a", "201"))
  stays = replayed([
    (0, "park,a,201,1"),
    (1, "park,b,202,1"),
    (5, "hangup,{first},,"),
    (5, "hangup,{second},,"),
    (6, "park,c,201,1"),
  ]).stays
  expect stays[2].also_lost?.parker == parker
}

test "hangups at the very time of a park don't hide the one before them" {
  stays = replayed([
    (0, "park,a,202,1"),
    (1, "park,b,201,1"),
    (2, "park,c,201,1"),
    (3, "hangup,a,,"),
    (5, "hangup,b,,"),
    (5, "hangup,c,,"),
    (5, "park,d,201,1"),
  ]).stays
  expect stays[3].also_lost?.parker == "202"
}

test "a lost call is named for exactly one hour" {
  (wait, is_named) = each((0s, false), (1us, true), (1h, true), (1h + 1us, false))
  var rows = log([(0, "park,a,202,1"), (0, "hangup,a,,"), (0, "park,b,201,1")])
  rows[2].at.moment += wait
  stays = run(rows, Range { first: 1, last: 1 }).stays
  expect (stays[1].also_lost is not none) == is_named
}

// Few calls, callers and orbits, so that events often meet.
type Call = a | b | c | d
type Kind = park | recall | pickup | hangup

table Caller | number: Str | has_digit: Bool {
  withheld   | ""          | false
  anonymous  | "anonymous" | false
  arabic     | "٥٥٥"       | false
  plain      | "5550101"   | true
  dashed     | "555-0101"  | true
  zeros      | "id 000"    | true
}

table Gap   | seconds: Int {
  second    | 1
  half_hour | 1800
  hour      | 3600
}

data Step { call: Call, kind: Kind, caller: Caller, gap: Gap? }

fn events_of(steps: [Step]) -> List<Event> {
  var second = 0, made = List<Event>()
  for line, step in steps {
    if step.gap is some(gap) { second += gap.seconds }
    action: events.Action = match step.kind {
      :park => :park(Park { parker: "parker {line}", caller: step.caller.number })
      :recall => :recall
      :pickup => :pickup("picker {line}")
      :hangup => :hangup
    }

    at = Stamp { moment: Moment.from_seconds(second) }
    made.push(Event { line, at, call: step.call.name, action })
  }

  made
}

// The model keeps no state. It looks ahead in the log for each park's end and its ring, and back
// for the orbits that were in use and the calls that were lost.
fn model(log: [Event], range: Range) -> List<Stay> {
  var stays = List<Stay>(), last_lines = List<Int>()
  for index, event in log {
    :park(park) = event.action else continue
    later = log[index + 1..].filter(other => other.call == event.call)
    closing = later.first_where(other => other.action is not :recall)
    rang = if later.first() is some(next) and next.action is :recall { next.at } else { none }
    rings = later[..later.find_where(other => other.action is not :recall) else later.size]
    end = closing.map(last => End {
      at: last.at,
      how: match last.action {
        :pickup(extension) => :picked_up(extension)
        :hangup => :hung_up
        else => :parked_again
      },
    })

    var orbit: Orbit? = none
    for candidate in reverse range.first..range.last + 1 {
      var is_free = true
      for i, stay in stays {
        if stay.orbit == candidate and last_lines[i] > index { is_free = false }
      }

      if is_free { orbit = candidate }
    }

    var fits = List<(Int, Loss)>()
    for i, stay in stays {
      some(End { at, how: :hung_up }) = stay.end else continue
      is_same_number = stay.park.caller == park.caller
        and Caller.all.any(caller => caller.number == park.caller and caller.has_digit)
      if is_same_number and at.moment < event.at.moment <= at.moment + 60m {
        fits.push((last_lines[i], Loss { hung_up: at, parker: stay.park.parker }))
      }
    }

    also_lost = fits.max_by(fit => fit.0)?.1
    stays.push(Stay {
      call: event.call,
      park,
      parked: event.at,
      orbit,
      rang,
      end,
      also_lost,
      last_rang: rings.last()?.at,
    })

    last_lines.push(closing?.line else log.size)
  }

  stays
}

test "a replay matches a plain model" (steps: List<Step>) {
  range = Range { first: 5, last: each(5, 6, 7) }
  expect run(events_of(steps), range).stays == model(events_of(steps), range)
}

test "a replay that takes up the waiting calls goes on as the whole log does" (
  steps: List<Step>,
  cut: u8,
) {
  range = Range { first: 5, last: each(5, 6, 7) }
  whole = events_of(steps)
  at = cut % (whole.size + 1)
  before = model(whole[..at], range)

  var expected = List<Stay>()
  for index, stay in model(whole, range) {
    if index >= before.size or before[index].end is none { expected.push(stay) }
  }

  earlier = run(whole[..at], range).losses
  waiting = before.filter(stay => stay.end is none)
  expect run(whole[at..], range, waiting, earlier).stays == expected
}
