// Inputs that several modules' tests share.
import ./events { Event }
import ./extensions { Directory }

pub const extensions_file = """
  extension,owner,email,timeout
  201,Ann Lee,ann@example.com,45
  202,Bo Diaz,bo@example.com,60
  """

pub const log_header = "time,event,call,extension,caller\n"

pub fn directory() -> Directory {
  extensions.parse(extensions_file) catch _ { panic("the sample is valid") }
}

// A row of the log, `second` seconds after nine. `rest` is its cells after the time.
pub fn row(second: Int, rest: Str) -> Text {
  "2027-01-05T09:{(second / 60).zero_pad(2)}:{(second % 60).zero_pad(2)}Z,{rest}\n"
}

pub fn log_file(rows: [(Int, Str)]) -> Text {
  "{log_header}{rows.map(((second, rest)) => row(second, rest)).join("")}"
}

pub fn log(rows: [(Int, Str)]) -> List<Event> {
  events.parse(log_file(rows), directory()) catch e { panic("the sample is valid: {e.problem}") }
}
