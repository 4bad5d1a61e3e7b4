import file_details
import system { FakeDisk }
import tasks
import ./events { Stamp }
import ./orbits { Range }
import ./samples { directory, log }
import ./sent_file { History }

with Fs, Disk, FileInfo, FileControl = FakeDisk.new()

// Call a's notice is unsent, and call b is ringing.
fn sample() -> Carry {
  rows = log([
    (0, "park,a,201,1"),
    (1, "park,b,202,"),
    (2, "recall,a,,"),
    (3, "recall,b,,"),
    (3, "hangup,a,,"),
  ])
  run = Carry {}.resume(rows, directory(), Range { first: 1, last: 2 }, History())
  Carry {}.after(run, History())
}

test "a later run reads what was saved" (carry: Carry) {
  expect read("carry") is none and not io.exists("carry")

  take_turn("carry", is_new: true).save(carry)
  expect read("carry") == carry and take_turn("carry", is_new: false).read() == carry
}

test "a first turn that ends early leaves a file with nothing in it to carry" {
  _ = take_turn("carry", is_new: true)
  expect read("carry") == Carry {}
}

test "a file that's cut short, added to or changed anywhere is refused" {
  whole = encode(sample())
  for at in 0..whole.size {
    var changed = copy whole
    changed[at] ^= 1
    for damaged in [changed, copy whole[..at], whole + [whole[at]]] {
      io.save("carry", damaged)
      expect read("carry") fails Damaged {}
    }
  }
}

test "any other kind of file is refused" {
  io.save("text", samples.extensions_file)
  io.make_folders("folder")
  expect read("text") fails Damaged {}
  expect read("folder") fails Damaged {}
}

test "runs that find no file at once still take turns, and each sees the last one's carry" {
  _ = simulate(only: [], () => tasks.map_index(3, _ => {
    turn = take_turn("carry", is_new: read("carry") is none)
    moment = turn.read().latest?.moment else Moment.epoch()
    _ = tasks.sleep(1s)
    turn.save(Carry { latest: Stamp { moment: moment + 1s } })
  }))

  expect read("carry")?.latest?.moment == Moment.epoch() + 3s
}

test "a first turn makes the file that a link leads to" {
  file_details.make_symlink("elsewhere", "carry")
  expect take_turn("carry", is_new: read("carry") is none).read() == Carry {}
  expect read("elsewhere") == Carry {}
}
