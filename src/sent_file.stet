// Remembers between runs which notices have been mailed.
//
// The file only grows. Each line is a status and a notice's id, and the last line for an id counts.
import io
import ./rows { BadLine }

// `sending` is written before the relay can take a notice. Then `sent` is written if it does, and
// the earlier status again if it refuses. So a notice that's still `sending` in a later run may or
// may not have gone out.
pub type Status = unsent | sending | sent

pub type History { statuses: Map<Text, Status> = Map() }

pub fn History.new() -> History { History {} }

pub fn History.status(self, id: Str) -> Status { @statuses.get(id) else :unsent }

const id_size = 32

pub type Id = Text where it.size == id_size and is_hex(it)

// Returns the history, and how many of the bytes hold it. Any others are a line that a crash tore.
fn parse(bytes: [u8]) -> (History, Size) {
  var history = History {}, size = 0, line_number = 1
  loop {
    (line, rest) = bytes[size..].cut('\n')
    (status, id) = (if rest is none { none } else { parse_line(line) }) else {
      if is_torn(bytes[size..]) { return (history, size) }
      fail BadLine { line: line_number, problem: "this isn't a record of a notice" }
    }

    history.statuses[id] = status
    size += line.size + 1
    line_number += 1
  }
}

fn parse_line(line: [u8]) -> (Status, Id)? {
  (name, some(id)) = (try line.utf8()).cut(' ') else return none
  (try Status.from_name(name), try Id.of(id))
}

// Whether a crash could have left this at the end: at most one line, with zeros for any bytes that
// didn't reach the disk. Nothing else is ever cut off, since it may be all that's left of earlier
// records, or --sent may name some other file.
fn is_torn(tail: [u8]) -> Bool {
  Status.all.any(status => {
    shape = "{status.name} {"#".repeat(id_size)}\n"
    if tail.size > shape.size { return false }
    for at, byte in tail {
      fits = if shape[at] == '#' { is_hex([byte]) } else { byte == shape[at] }
      if byte != 0 and not fits { return false }
    }

    true
  })
}

fn is_hex(digits: [u8]) -> Bool { digits.all(byte => byte is '0'..='9' | 'a'..='f') }

// Reads the file without creating or changing it.
pub fn read(path: Path) -> History {
  bytes = io.read(path) catch io.Error { reason: :missing, .. } { return History {} }
  parse(bytes).0
}

// The file, open for adding to. Any other run that opens it waits until this is dropped.
pub unique type SentFile { pub readonly history: History, log: io.Appender }

pub fn open(path: Path) -> SentFile {
  var log = io.open_appender(path)
  (history, size) = parse(log.file.read_all())
  if size < log.size {
    log.cut_to(size)
    log.sync()  // Or else a power cut could mix the torn line with the next one.
  }

  SentFile { history, log }
}

// The status is on the disk when this returns.
pub fn SentFile.record(edit self, id: Id, status: Status) {
  claim if succeeds {
    @log.added == old @log.added + "{status.name} {id}\n".bytes and @log.synced_size == @log.size
  }

  claim @history.status(id) == if succeeds { status } else { (old self).history.status(id) }
  claim every other: Id {
    other == id or @history.status(other) == (old self).history.status(other)
  }

  @log.add("{status.name} {id}\n")
  @log.sync()
  @history.statuses[id] = status
}
