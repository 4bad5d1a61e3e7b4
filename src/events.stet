// The events in the exchange's log, and how they're read from its rows.
import bytes { Bytes }
import time
import ./direction { WrongOrder }
import ./extensions { Directory }
import ./repeats
import ./rows { Row }

// A time, with the UTC offset that the log gave it, so that people are shown their own clock.
pub data Stamp { moment: Moment, offset: time.Offset = 0 }

pub Stamp is Bytes

pub Stamp is Shown {
  fn text(self) -> Text { time.Timestamp.of(@moment).format_with_offset(@offset) }
}

// `parker` is an extension. `caller` is empty if the number was withheld.
pub data Park { parker: Text, caller: Text }

pub fn Park.caller_text(self) -> Text {
  if @caller.is_empty() { "a withheld number" } else { @caller }
}

// A pickup's extension is empty if the log doesn't give it.
pub type Action = park(Park) | recall | pickup(extension: Text) | hangup

pub data Event { line: Int, at: Stamp, call: Text, action: Action }

// Returns every row's event, in time order. Those with the same time keep the file's order, or its
// opposite if it's `newest_first`.
pub fn parse(text: Str, directory: Directory, newest_first: Bool = false) -> List<Event>
    uses nothing {
  claim if succeeds {
    last read_events returned all and repeats.has_same_events(result, all)
  }

  claim if succeeds {
    is_in_time_order(result) and has_known_parkers(result, directory)
  }

  // A log whose rows can be read is refused just if it runs backwards and has a tie.
  claim read_events failed _
    or (last read_events returned all
      and fails == direction.is_misordered(as_asked(all, newest_first)))

  var events = read_events(text, directory, names_last_mistake: newest_first)
  if newest_first { events.reverse() }
  if direction.runs_backwards_with_tie(events) {
    fail WrongOrder { is_newest_first: not newest_first }
  }

  events.sort_by(event => event.at.moment)
  events
}

spec fn as_asked(in_file: [Event], newest_first: Bool) -> [Event] {
  if newest_first { in_file.reversed() } else { in_file }
}

pub spec fn is_in_time_order(log: [Event]) -> Bool {
  every later in 0..log.size {
    every earlier in 0..later { log[earlier].at.moment <= log[later].at.moment }
  }
}

pub spec fn has_known_parkers(log: [Event], directory: Directory) -> Bool {
  every event in log {
    if event.action is :park(park) { directory.has(park.parker) }
  }
}

// Returns the events in the file's order.
fn read_events(text: Str, directory: Directory, names_last_mistake: Bool = false) -> List<Event> {
  claim if succeeds { has_known_parkers(result, directory) }

  var events = List<Event>()
  rows.each_row(text, ["time", "event", "call", "extension", "caller"], names_last_mistake, row => {
    at = read_stamp(row)
    call = row.filled_cell("call")
    events.push(Event { line: row.line, at, call, action: read_action(row, directory) })
  })

  events
}

fn read_stamp(row: Row) -> Stamp {
  text = row.filled_cell("time")
  (timestamp, offset) = time.Timestamp.parse_zoned(text) catch _ {
    fail row.bad("the time must look like 2027-01-05T09:30:00Z or 2027-01-05T10:30:00+01:00")
  }

  Stamp { moment: timestamp.moment(), offset }
}

fn read_action(row: Row, directory: Directory) -> Action {
  match row.filled_cell("event").lower_ascii() {
    "park" => {
      parker = row.filled_cell("extension")
      if not directory.has(parker) {
        fail row.bad("extension {parker} isn't in the extensions file")
      }

      :park(Park { parker, caller: row.cell("caller") })
    }
    "recall" => :recall
    "pickup" => :pickup(row.cell("extension"))
    "hangup" => :hangup
    else => fail row.bad("the event must be park, recall, pickup or hangup")
  }
}
