// The exchange's event log.
import time
import ./extensions { Directory }
import ./rows { Row }

// A time, with the UTC offset that the log gave it, so that people are shown their own clock.
pub data Stamp { moment: Moment, offset: time.Offset = 0 }

pub Stamp is Shown {
  fn text(self) -> Text { time.Timestamp.of(@moment).format_with_offset(@offset) }
}

// `parker` is an extension. `caller` is empty if the number was withheld.
pub data Park { parker: Text, caller: Text }

pub fn Park.caller_text(self) -> Text {
  if @caller.is_empty() { "a withheld number" } else { @caller }
}

// A pickup's extension is empty if the log doesn't give it.
pub type Action = park(Park) | recall | pickup(extension: Text) | hangup

pub data Event { line: Int, at: Stamp, call: Text, action: Action }

// The log runs against the direction that was asked for, so its ties would be replayed backwards.
pub data WrongOrder { is_newest_first: Bool }

// Returns the events in time order. Those with the same time keep the file's order, or its opposite
// if it's `newest_first`. Rows that only repeat what their call has just done are left out, so
// exports that overlap can be joined.
pub fn parse(text: Str, directory: Directory, newest_first: Bool = false) -> List<Event>
    uses nothing {
  claim if succeeds {
    last read_events returned all and has_same_events(result, all)
  }

  claim if succeeds {
    is_in_time_order(result) and has_known_parkers(result, directory)
  }

  // A log whose rows can be read is refused just if it runs backwards and has a tie.
  claim read_events failed _
    or (last read_events returned all and fails == is_misordered(as_asked(all, newest_first)))

  var events = read_events(text, directory, newest_first)
  if newest_first { events.reverse() }
  if runs_backwards_with_tie(events) { fail WrongOrder { is_newest_first: not newest_first } }

  events.sort_by(event => event.at.moment)
  drop_repeats(edit events)
  events
}

spec fn as_asked(in_file: [Event], newest_first: Bool) -> [Event] {
  if newest_first { in_file.reversed() } else { in_file }
}

// Whether the time never rises, falls at least once, and is the same in some two rows.
spec fn is_misordered(log: [Event]) -> Bool {
  (every i in 1..log.size { log[i].at.moment <= log[i - 1].at.moment })
    and (any i in 1..log.size { log[i].at.moment < log[i - 1].at.moment })
    and any later in 0..log.size {
      any earlier in 0..later { log[earlier].at.moment == log[later].at.moment }
    }
}

spec fn is_repeat(a: Event, b: Event) -> Bool {
  a.at.moment == b.at.moment and a.call == b.call and a.action == b.action
}

// Whether `log` has each of `all` at least once, and nothing else.
spec fn has_same_events(log: [Event], all: [Event]) -> Bool {
  (every event in all {
    any kept in log { is_repeat(kept, event) }
  }) and (every kept in log { all.has(kept) })
}

pub spec fn is_in_time_order(log: [Event]) -> Bool {
  every later in 0..log.size {
    every earlier in 0..later { log[earlier].at.moment <= log[later].at.moment }
  }
}

pub spec fn has_known_parkers(log: [Event], directory: Directory) -> Bool {
  every event in log {
    if event.action is :park(park) { directory.has(park.parker) }
  }
}

fn runs_backwards_with_tie(events: [Event]) -> Bool {
  claim result == is_misordered(events)

  var has_fall = false, has_tie = false
  for at in 1..events.size {
    invariant every i in 1..at { events[i].at.moment <= events[i - 1].at.moment }
    invariant has_fall == any i in 1..at { events[i].at.moment < events[i - 1].at.moment }
    invariant if has_tie {
      any i in 1..at { events[i].at.moment == events[i - 1].at.moment }
    }

    invariant has_tie or every later in 0..min(at, events.size) {
      every earlier in 0..later { events[earlier].at.moment > events[later].at.moment }
    }

    (previous, next) = (events[at - 1].at.moment, events[at].at.moment)
    if next > previous { return false }
    if next < previous { has_fall = true } else { has_tie = true }
  }

  has_fall and has_tie
}

fn drop_repeats(edit events: List<Event>) {
  claim every event in old events {
    any kept in events { is_repeat(kept, event) }
  }

  claim every kept in events { (old events).has(kept) }
  claim if is_in_time_order(old events) { is_in_time_order(events) }

  // The first of equal rows always counts. A later one does if the call really did that again.
  real = real_lines(events)
  var seen = Set<(Moment, Text, Action)>(), counted = List<Event>()
  for event in events {
    is_first = seen.add((event.at.moment, event.call, event.action))
    if is_first or real.has(event.line) { counted.push(event) }
  }

  events = counted
}

// The earliest lines that tell what each call did at each time, once overlaps are taken out.
fn real_lines(events: [Event]) -> Set<Int> {
  var lines = Set<Int>()
  for tick in events.chunks_by(event => event.at.moment) {
    for _, of_call in tick.group_by(event => event.call) {
      actions = without_overlaps(of_call)
      var found = 0
      for event in of_call {
        if actions.get(found) == event.action {
          lines.add(event.line)
          found += 1
        }
      }
    }
  }

  lines
}

// Where exports overlap, a stretch of a call's rows comes twice running. So park, pickup, park,
// pickup is one park and its pickup, but park, pickup, park leaves the call parked.
fn without_overlaps(events: [Event]) -> List<Action> {
  var actions = List<Action>()
  for event in events {
    actions.push(event.action)
    for size in 1..=actions.size / 2 {
      start = actions.size - size
      if actions[start..] == actions[start - size..start] {
        actions.truncate(start)
        break
      }
    }
  }

  actions
}

// Returns the events in the file's order. `newest_first` only chooses which mistake is named.
fn read_events(text: Str, directory: Directory, newest_first: Bool = false) -> List<Event> {
  claim if succeeds { has_known_parkers(result, directory) }

  var events = List<Event>()
  rows.each_row(
    text,
    ["time", "event", "call", "extension", "caller"],
    names_last_mistake: newest_first,
    row => {
      at = read_stamp(row)
      call = row.filled_cell("call")
      events.push(Event { line: row.line, at, call, action: read_action(row, directory) })
    },
  )

  events
}

fn read_stamp(row: Row) -> Stamp {
  text = row.filled_cell("time")
  (timestamp, offset) = time.Timestamp.parse_zoned(text) catch _ {
    fail row.bad("the time must look like 2027-01-05T09:30:00Z or 2027-01-05T10:30:00+01:00")
  }

  Stamp { moment: timestamp.moment(), offset }
}

fn read_action(row: Row, directory: Directory) -> Action {
  match row.filled_cell("event").lower_ascii() {
    "park" => {
      parker = row.filled_cell("extension")
      if not directory.has(parker) {
        fail row.bad("extension {parker} isn't in the extensions file")
      }

      :park(Park { parker, caller: row.cell("caller") })
    }
    "recall" => :recall
    "pickup" => :pickup(row.cell("extension"))
    "hangup" => :hangup
    else => fail row.bad("the event must be park, recall, pickup or hangup")
  }
}
