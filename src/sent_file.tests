import system { FakeDisk }
import tasks

with Fs, Disk, FileInfo, FileControl = FakeDisk.new()

const first = "0123456789abcdef0123456789abcdef"
const second = "ffffffffffffffffffffffffffffffff"

fn record(id: Id, status: Status) {
  var file = open("sent")
  file.record(id, status)
  expect file.history.status(id) == status
}

test "a later run sees each notice's last status" {
  record(first, :sending)
  record(first, :sent)
  record(second, :sending)
  expect read("sent").status(first) == :sent and read("sent").status(second) == :sending

  record(second, :unsent)
  expect open("sent").history.status(second) == :unsent
}

test "reading a missing file doesn't create it" {
  expect read("sent").status(first) == :unsent
  expect not io.exists("sent")
}

test "a line that a crash cut short is dropped" {
  line = "sending {second}"
  torn = "{line[..each(0..=line.size)]}{each("", "\u{0}\u{0}")}".first_bytes(line.size + 1)
  io.save("sent", "sent {first}\n{torn}")
  expect read("sent").status(second) == :unsent

  record(second, :sent)
  expect io.read_text("sent") == "sent {first}\nsent {second}\n"
}

test "any other file is refused, and left as it was" {
  text =
    each("time,event\n", "my notes", "sent 12\n", "sent {first}0", "lost {first}\n", "\u{0}PNG")
  io.save("sent", "sent {first}\n{text}")
  expect open("sent") fails BadLine { line: 2, .. }
  expect read("sent") fails BadLine { line: 2, .. }
  expect io.read_text("sent") == "sent {first}\n{text}"
}

// A run records a status and ends, or else loses power partway through the line.
type Write = whole(is_first: Bool, Status) | torn(is_first: Bool, Status, size: u8)

test "every status that was recorded is read back, whatever is torn in between" (
  writes: List<Write>,
) {
  var expected = (Status.unsent, Status.unsent)
  for write in writes {
    match write {
      :whole(is_first, status) => {
        record(if is_first { first } else { second }, status)
        Disk.restart(0)
        if is_first { expected.0 = status } else { expected.1 = status }
      }
      :torn(is_first, status, size) => {
        line = "{status.name} {if is_first { first } else { second }}"
        var file = open("sent")
        file.log.add(line[..size % (line.size + 1)])
      }
    }

    history = read("sent")
    expect (history.status(first), history.status(second)) == expected
  }
}

test "of several runs that open the file at once, only one finds a notice unsent" {
  found = simulate(only: [], () => tasks.map_index(3, _ => {
    var file = open("sent")
    status = file.history.status(first)
    file.record(first, :sent)
    status
  }))

  expect found.count(status => status is :unsent) == 1
}

// The disk writes 512 bytes at a time, and the fourteenth line crosses from one piece to the next.
test "a line whose start was lost in a power cut is dropped" {
  earlier = "sent {first}\n".repeat(13)
  io.save("sent", "{earlier}{"\u{0}".repeat(18)}{second[10..]}\n")
  expect read("sent").status(first) == :sent and read("sent").status(second) == :unsent

  record(second, :sent)
  expect io.read_text("sent") == "{earlier}sent {second}\n"
}

test "zeros that cover more than a line are refused, since records were lost" {
  io.save("sent", "sent {first}\n{"\u{0}".repeat(each(42, 79, 4096))}")
  expect open("sent") fails BadLine { line: 2, .. }
}

// The power fails after this many changes to the disk, and the seed picks which of them survive.
type Changes = Int where 0 <= it <= 5
data Outage { status: Status, changes: Changes, seed: u8 }

test "after any power cuts, the file has the status from before the last write or after it" (
  outages: List<Outage>,
) {
  // The next line begins just before a boundary between the disk's pieces, or a line earlier.
  io.save("sent", "sent {first}\n".repeat(each(12, 13, 107)))
  for outage in outages {
    before = read("sent").status(second)
    Disk.power_loss_after = outage.changes
    is_recorded = {
      var file = open("sent")
      file.record(second, outage.status)
      true
    } catch _ {
      false
    }

    Disk.restart(outage.seed)
    after = read("sent")
    expect after.status(first) == :sent
    expect after.status(second) == outage.status
      or (not is_recorded and after.status(second) == before)
  }
}

test "whichever bytes are zeroed, only the last record can be lost without a refusal" (
  from: u8,
  size: u8,
) {
  var bytes = concat(["sending {first}\nsent {first}\nsending {second}\n"])
  for at, edit byte in bytes {
    if from <= at < Int(from) + size { byte = 0 }
  }

  io.save("sent", bytes)
  history = read("sent") catch BadLine(_) { return }
  expect history.status(first) == :sent
}
