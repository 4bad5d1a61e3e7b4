// The exchange's event log.
import time
import ./extensions { Directory }
import ./rows { Row }

// A time, with the UTC offset that the log gave it, so that people are shown their own clock.
pub data Stamp { moment: Moment, offset: time.Offset = 0 }

pub Stamp is Shown {
  fn text(self) -> Text { time.Timestamp.of(@moment).format_with_offset(@offset) }
}

// `parker` is an extension. `caller` is empty if the number was withheld.
pub data Park { parker: Text, caller: Text }

pub fn Park.caller_text(self) -> Text {
  if @caller.is_empty() { "a withheld number" } else { @caller }
}

// A pickup's extension is empty if the log doesn't give it.
pub type Action = park(Park) | recall | pickup(extension: Text) | hangup

pub data Event { line: Int, at: Stamp, call: Text, action: Action }

// Returns the events in time order. Those with the same time keep the file's order, and one that
// repeats an earlier one is left out, so exports that overlap can be joined.
pub fn parse(text: Str, directory: Directory) -> List<Event> {
  var events = List<Event>(), seen = Set<(Moment, Text, Action)>()
  rows.each_row(text, ["time", "event", "call", "extension", "caller"], row => {
    at = read_stamp(row)
    call = row.filled_cell("call")
    action = read_action(row, directory)
    if seen.add((at.moment, call, action)) {
      events.push(Event { line: row.line, at, call, action })
    }
  })

  events.sort_by(event => event.at.moment)
  events
}

fn read_stamp(row: Row) -> Stamp {
  text = row.filled_cell("time")
  (timestamp, offset) = time.Timestamp.parse_zoned(text) catch _ {
    fail row.bad("the time must look like 2027-01-05T09:30:00Z or 2027-01-05T10:30:00+01:00")
  }

  Stamp { moment: timestamp.moment(), offset }
}

fn read_action(row: Row, directory: Directory) -> Action {
  match row.filled_cell("event").lower_ascii() {
    "park" => {
      parker = row.filled_cell("extension")
      if not directory.has(parker) {
        fail row.bad("extension {parker} isn't in the extensions file")
      }

      :park(Park { parker, caller: row.cell("caller") })
    }
    "recall" => :recall
    "pickup" => :pickup(row.cell("extension"))
    "hangup" => :hangup
    else => fail row.bad("the event must be park, recall, pickup or hangup")
  }
}
