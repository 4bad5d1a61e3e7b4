// The exchange's event log.
import time
import ./extensions { Directory }
import ./rows { Row }

// A time, with the UTC offset that the log gave it, so that people are shown their own clock.
pub data Stamp { moment: Moment, offset: time.Offset = 0 }

pub Stamp is Shown {
  fn text(self) -> Text { time.Timestamp.of(@moment).format_with_offset(@offset) }
}

// `parker` is an extension. `caller` is empty if the number was withheld.
pub data Park { parker: Text, caller: Text }

pub fn Park.caller_text(self) -> Text {
  if @caller.is_empty() { "a withheld number" } else { @caller }
}

// A pickup's extension is empty if the log doesn't give it.
pub type Action = park(Park) | recall | pickup(extension: Text) | hangup

pub data Event { line: Int, at: Stamp, call: Text, action: Action }

// Returns the events in time order. Those with the same time keep the file's order, and rows that
// only repeat what their call has just done are left out, so exports that overlap can be joined.
pub fn parse(text: Str, directory: Directory) -> List<Event> uses nothing {
  claim if succeeds {
    last read_events returned all and has_same_events(result, all)
  }

  claim if succeeds {
    is_in_time_order(result) and has_known_parkers(result, directory)
  }

  var events = read_events(text, directory)
  events.sort_by(event => event.at.moment)
  drop_repeats(edit events)
  events
}

spec fn is_repeat(a: Event, b: Event) -> Bool {
  a.at.moment == b.at.moment and a.call == b.call and a.action == b.action
}

// Whether `log` has each of `all` at least once, and nothing else.
spec fn has_same_events(log: [Event], all: [Event]) -> Bool {
  (every event in all {
    any kept in log { is_repeat(kept, event) }
  }) and (every kept in log { all.has(kept) })
}

pub spec fn is_in_time_order(log: [Event]) -> Bool {
  every later in 0..log.size {
    every earlier in 0..later { log[earlier].at.moment <= log[later].at.moment }
  }
}

pub spec fn has_known_parkers(log: [Event], directory: Directory) -> Bool {
  every event in log {
    if event.action is :park(park) { directory.has(park.parker) }
  }
}

fn drop_repeats(edit events: List<Event>) {
  claim every event in old events {
    any kept in events { is_repeat(kept, event) }
  }

  claim every kept in events { (old events).has(kept) }
  claim if is_in_time_order(old events) { is_in_time_order(events) }

  // The first of equal rows always counts. A later one does if the call really did that again.
  real = real_lines(events)
  var seen = Set<(Moment, Text, Action)>(), counted = List<Event>()
  for event in events {
    is_first = seen.add((event.at.moment, event.call, event.action))
    if is_first or real.has(event.line) { counted.push(event) }
  }

  events = counted
}

// The earliest lines that tell what each call did at each time, once overlaps are taken out.
fn real_lines(events: [Event]) -> Set<Int> {
  var lines = Set<Int>()
  for tick in events.chunks_by(event => event.at.moment) {
    for _, of_call in tick.group_by(event => event.call) {
      actions = without_overlaps(of_call)
      var found = 0
      for event in of_call {
        if actions.get(found) == event.action {
          lines.add(event.line)
          found += 1
        }
      }
    }
  }

  lines
}

// Where exports overlap, a stretch of a call's rows comes twice running. So park, pickup, park,
// pickup is one park and its pickup, but park, pickup, park leaves the call parked.
fn without_overlaps(events: [Event]) -> List<Action> {
  var actions = List<Action>()
  for event in events {
    actions.push(event.action)
    for size in 1..=actions.size / 2 {
      start = actions.size - size
      if actions[start..] == actions[start - size..start] {
        actions.truncate(start)
        break
      }
    }
  }

  actions
}

fn read_events(text: Str, directory: Directory) -> List<Event> {
  claim if succeeds { has_known_parkers(result, directory) }

  var events = List<Event>()
  rows.each_row(text, ["time", "event", "call", "extension", "caller"], row => {
    at = read_stamp(row)
    call = row.filled_cell("call")
    events.push(Event { line: row.line, at, call, action: read_action(row, directory) })
  })

  events
}

fn read_stamp(row: Row) -> Stamp {
  text = row.filled_cell("time")
  (timestamp, offset) = time.Timestamp.parse_zoned(text) catch _ {
    fail row.bad("the time must look like 2027-01-05T09:30:00Z or 2027-01-05T10:30:00+01:00")
  }

  Stamp { moment: timestamp.moment(), offset }
}

fn read_action(row: Row, directory: Directory) -> Action {
  match row.filled_cell("event").lower_ascii() {
    "park" => {
      parker = row.filled_cell("extension")
      if not directory.has(parker) {
        fail row.bad("extension {parker} isn't in the extensions file")
      }

      :park(Park { parker, caller: row.cell("caller") })
    }
    "recall" => :recall
    "pickup" => :pickup(row.cell("extension"))
    "hangup" => :hangup
    else => fail row.bad("the event must be park, recall, pickup or hangup")
  }
}
