// Options and files that are refused, including a log that's cut short.
import server/scenarios { CommandResult, read_file_bytes, write_file }
import ../samples { extensions_file, log_file }
import ./exports { first_export }
import ./morning
import ./tool {
  Command, carrying, mail_counts, mailed_bodies, previewing, refusal, sending, with_tool,
}

test "bad input is refused, with its file and line" with scenarios {
  with_tool(() => {
    expect previewing.give("{morning.log()}2027-01-05T10:00:00Z,park,d,999,1\n")
      == refusal("log.csv: line 11: extension 999 isn't in the extensions file")
    expect Command { ..previewing, extensions: "gone.csv" }.run()
      == refusal("gone.csv: no such file or folder")
    expect Command { ..previewing, from: "pbx" }.run()
      == refusal("--from must be one address, such as pbx@example.com")

    backward = Command { ..previewing, orbits: "9-1" }.run()
    expect backward.exit_code == 2 and backward.stderr.contains("must be a range such as 701-720")
  })
}

test "nothing is mailed from a log that has a mistake" with scenarios {
  with_tool(() => {
    expect sending.give("{morning.log()}yesterday,hangup,d,,\n").exit_code == 2
    expect mail_counts() == (0, 0)
  })
}

test "sending needs a relay and a sent file" with scenarios {
  with_tool(() => {
    command = each(Command {}, Command { sent: "sent" }, Command { relay: :usual })
    expect command.run() == refusal("give --relay and --sent, or else --dry-run")
  })
}

test "a log that has its last line ending, but isn't UTF-8, is refused as that" with scenarios {
  with_tool(() => {
    expect sending.give(concat([morning.log(), [0xc3], "\n"]))
      == refusal("log.csv: it isn't UTF-8 text")
  })
}

fn cut_short(line: Int) -> CommandResult {
  refusal(
    "log.csv: line {line}: the last row has no line ending, so the export may be cut short. "
      + "If it's whole, add the ending"
  )
}

test "an export that's cut inside its last row is refused, and the whole one is mailed once"
    with scenarios {
  with_tool(() => {
    whole = log_file([(60, "hangup,c1,,"), (45, "recall,c1,201,"), (0, "park,c1,201,555-0101")])
    flags = "--newest-first {each("", "--carry carry")}"
    expect sending.give(whole.trim_suffix("01\n"), "{flags} {each("", "--dry-run")}")
      == cut_short(4)
    expect read_file_bytes("carry") is none and mail_counts() == (0, 0)

    expect sending.give(whole, flags).exit_code == 0 and mail_counts() == (1, 0)
    expect mailed_bodies()[0].contains("Caller:     555-0101\n")
  })
}

test "a header alone, and the extensions file, need no line ending" with scenarios {
  with_tool(() => {
    header = samples.log_header.trim()
    write_file("log.csv", each("{header}", "\u{feff}\r\n\n{header}", "\"two\nlines\",{header}"))
    expect not extensions_file.ends_with("\n")
    expect sending.run("--dry-run")
      == CommandResult { stdout: "0 parked calls\n\nDry run: 0 of 0 notices would be sent.\n" }
  })
}

// Callers whose cell can be cut inside its digits, its quotes or one of its characters.
table Cell | written: Str {
  withheld | ""
  number   | "555-0101"
  quoted   | "\"Lee, 555\""
  accented | "Zoë 555"
}

type Cells = List<Cell> where 1 <= it.size <= 3

// Whatever is cut off the last row, the run is refused, and changes nothing.
test "a log that's cut anywhere inside a row is refused as cut short" (
  callers: Cells,
  is_crlf: Bool,
  is_newest_first: Bool,
) with scenarios {
  with_tool(() => {
    expect carrying.give(first_export).exit_code == 0
    saved = read_file_bytes("carry")

    ending = if is_crlf { "\r\n" } else { "\n" }
    rows = callers.map(cell => "2027-01-05T10:00:00Z,park,z,201,{cell.written}{ending}")
    whole = "{samples.log_header.trim()}{ending}{rows.join("")}"
    flags = if is_newest_first { "--newest-first" } else { "" }
    for size in whole.size - rows[rows.size - 1].size + 1..whole.size {
      expect carrying.give(whole.bytes[..size], flags) == cut_short(rows.size + 1)
    }

    expect read_file_bytes("carry") == saved

    expect carrying.give(whole, flags).exit_code == 0
  })
}

test "of several bad files, each kind of run names them in its own order" with scenarios {
  with_tool(() => {
    (command, order) = each(
      (Command { ..carrying, flags: "--dry-run" }, "sent ext.csv log.csv carry"),
      (carrying, "ext.csv log.csv sent carry"),
      (sending, "ext.csv log.csv sent"),
    )
    for name in order.words() { write_file(name, "my notes\n") }

    for name in order.words() {
      result = command.run()
      expect result.exit_code == 2 and result.stderr.starts_with("call-park-recall: {name}: ")

      // Only a real run without --carry prints its report before it has read every file.
      expect result.stdout
        == if command == sending and name == "sent" { morning.report } else { "" }

      if name == "ext.csv" { write_file(name, extensions_file) }
      if name == "log.csv" { write_file(name, morning.log()) }
      if name == "sent" { write_file(name, "") }
    }
  })
}
