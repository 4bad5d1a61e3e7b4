// Keeps the carry between runs.
//
// The file is a line that says what it is, then a checksum, and then the carry. It's replaced
// whole.
import bytes
import io
import sha256
import ./carry { Carry }

pub data Damaged {}

const heading = "call-park-recall carry file\n"

fn encode(carry: Carry) -> List<u8> {
  body = bytes.encode(carry)
  concat([heading, sha256.sha256(body), body])
}

fn decode(contents: [u8]) -> Carry? {
  rest = try contents.strip_prefix(heading)
  checksum = try rest.slice(0, 32)
  body = rest[checksum.size..]
  if checksum == sha256.sha256(body) { bytes.try_decode<Carry>(body) } else { none }
}

// Reads the file without creating or changing it. Returns none if it's missing.
pub fn read(path: Path) -> Carry? {
  stat = try io.stat(path)
  if stat.kind is not :file { fail Damaged {} }  // Reading a pipe or a device might never end.
  decode(io.read(path)) else fail Damaged {}
}

// One run's turn with the file. Any other run that asks for one waits until this is dropped.
pub unique type Turn { path: Path, lock: io.Appender }

// `is_new` says that `read` found no file.
pub fn take_turn(path: Path, is_new: Bool) -> Turn {
  // There has to be a file to lock, and a kill mustn't leave an empty one, which would be refused.
  if is_new {
    io.save_new(path, encode(Carry {})) catch io.Error { reason: :exists, .. } {
      // Another run got there first, or else the name is a link to a file that's still to be made.
      if io.stat(path) is none {
        io.update(path, found => if found is some(contents) {
          copy contents
        } else {
          encode(Carry {})
        })
      }
    }
  }

  // Unlike `io.lock`, this locks the file that has the name once the wait is over.
  Turn { path, lock: io.open_appender(path) }
}

pub fn Turn.read(self) -> Carry { decode(@lock.file.read_all()) else fail Damaged {} }

// Ends the turn. After a crash, the file has the old carry or the new one.
pub fn Turn.save(take self, carry: Carry) { io.save(@path, encode(carry)) }
