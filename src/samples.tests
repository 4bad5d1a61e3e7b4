// Inputs that several modules' tests share.
import ./events { Event }
import ./extensions { Directory }
import ./repeats

pub const extensions_file = """
  extension,owner,email,timeout
  201,Ann Lee,ann@example.com,45
  202,Bo Diaz,bo@example.com,60
  """

pub const log_header = "time,event,call,extension,caller\n"

pub fn directory() -> Directory {
  extensions.parse(extensions_file) catch _ { panic("the sample is valid") }
}

// An export of these rows, each of which is written out in full.
pub fn export(rows: [Text]) -> Text { "{log_header}{rows.map(row => "{row}\n").join("")}" }

// A row of the log, `second` seconds after nine. `rest` is its cells after the time.
pub fn row(second: Int, rest: Str) -> Text {
  "2027-01-05T09:{(second / 60).zero_pad(2)}:{(second % 60).zero_pad(2)}Z,{rest}"
}

pub fn log_file(rows: [(Int, Str)]) -> Text {
  export(rows.map(((second, rest)) => row(second, rest)))
}

pub fn parsed(text: Str, newest_first: Bool = false) -> List<Event> {
  events.parse(text, directory(), newest_first) catch e { panic("the sample is valid: {e}") }
}

// The events of a file that count, once its repeats are dropped.
pub fn counted(text: Str, newest_first: Bool = false) -> List<Event> {
  var all = parsed(text, newest_first)
  repeats.drop_from_log(edit all)
  all
}

pub fn log(rows: [(Int, Str)]) -> List<Event> { counted(log_file(rows)) }

// Few times and calls, so that rows often tie or repeat.
pub type Second = Int where 0 <= it <= 3
pub type Call = a | b
pub type Kind = park | recall | pickup | hangup
pub type Parker = Int where 201 <= it <= 202

pub type Drawn = (Second, Kind, Call, Parker)

pub fn rows_of(drawn: [Drawn]) -> List<(Int, Text)> {
  drawn.map(((second, kind, call, parker)) => {
    extension = if kind is :park | :pickup { "{parker}" } else { "" }
    (Int(second), "{kind.name},{call.name},{extension},")
  })
}

pub fn file_of(drawn: [Drawn]) -> Text { log_file(rows_of(drawn).map(row => (row.0, row.1[..]))) }

// Reads a short way of writing a call's rows, such as "prh".
pub fn kinds_of(letters: Str) -> List<Kind> { letters.bytes.map(letter => kind_of(letter)) }

// The u is for "up".
table kind_of(letter: u8) -> Kind {
  'p'  => :park
  'r'  => :recall
  'u'  => :pickup
  else => :hangup
}

// Rows of one call, all at one time.
pub fn at_once(kinds: [Kind]) -> List<Drawn> {
  kinds.map(kind => (Second(0), kind, Call.a, Parker(201)))
}
