// Runs that can't go on from the carry, including those with a row that's too far ahead.
import server/scenarios { CommandResult, read_file, read_file_bytes, set_peer, write_file }
import ../events
import ../samples { extensions_file }
import ./exports { first_export, give_two_with_relay_down, third_export, upside_down }
import ./tool { Command, carrying, mail_counts, refusal, sending, with_tool }

test "a run that can't go on from the carry is refused, and leaves it untouched" with scenarios {
  with_tool(() => {
    give_two_with_relay_down()
    set_peer("smtp", :ok)
    saved = read_file_bytes("carry")
    mode = each("", "--dry-run")
    expect carrying.give(first_export, mode)
      == refusal("log.csv: this export is older than the last, which reached 2027-01-05T09:01:30Z")

    write_file("log.csv", third_export)
    expect Command { ..carrying, orbits: "702-704" }.run(mode)
      == refusal("carried call c5 is in orbit 701, which is outside --orbits 702-704")
    expect Command { ..carrying, carry: "ext.csv" }.run(mode)
      == refusal("ext.csv: this isn't a carry file, or it's damaged")
    expect Command { ..carrying, sent: none }.run(mode)
      == refusal("--carry needs --sent, even in a dry run")
    expect read_file("ext.csv") == extensions_file

    // A row that would be left out is still checked.
    expect carrying.give("{third_export}2027-01-05T08:00:00Z,park,c0,999,\n", mode)
      == refusal("log.csv: line 7: extension 999 isn't in the extensions file")

    write_file("ext.csv", extensions_file.replace("202,", "203,"))
    expect carrying.give(samples.log_header, mode)
      == refusal("carried call c4 was parked by 202, which isn't in the extensions file")
    expect read_file_bytes("carry") == saved and mail_counts() == (0, 0)
  })
}

test "a refused first run makes no carry file" with scenarios {
  with_tool(() => {
    (name, text) = each(("log.csv", "time\n"), ("ext.csv", ""), ("sent", "my notes\n"))
    write_file(name, text)
    result = carrying.run()
    expect result.exit_code == 2 and result.stdout.is_empty() and read_file_bytes("carry") is none
  })
}

test "one file can't be both the sent file and the carry" with scenarios {
  with_tool(() => {
    expect sending.run("--carry sent") == refusal("sent: this isn't a carry file, or it's damaged")
  })
}

pub fn too_far_ahead(line: Int, at: Str, previous: Str) -> CommandResult {
  refusal(
    "log.csv: line {line}: {at} is too far ahead, more than 90 days after {previous}. "
      + "Mend the date, or start a new carry file if the gap is real"
  )
}

pub const wrong_year = """
  time,event,call,extension,caller
  2027-01-05T13:01:20Z,hangup,c1,,
  2072-01-05T13:01:25Z,hangup,c9,,
  2027-01-05T13:01:30Z,pickup,c4,201,

  """

test "with --carry, a row that's dated far ahead is refused, and the carry is left as it was"
    with scenarios {
  with_tool(() => {
    if each(true, false) { give_two_with_relay_down() }
    set_peer("smtp", :ok)
    saved = read_file_bytes("carry")
    mode = each("", "--dry-run")
    refused = too_far_ahead(3, "2072-01-05T13:01:25Z", "2027-01-05T13:01:30Z")
    expect carrying.give(wrong_year, mode) == refused
    expect carrying.give(upside_down(wrong_year), "{mode} --newest-first") == refused
    expect read_file_bytes("carry") == saved and mail_counts() == (0, 0)

    expect sending.run(mode).exit_code == 0
    expect carrying.give(third_export).exit_code == 0 and mail_counts().0 == 1
  })
}

test "an export may begin exactly 90 days after the last one ended, and no later" with scenarios {
  with_tool(() => {
    expect carrying.give(samples.export([
      "2027-01-05T14:01:11+01:00,park,c4,202,555-0104",
    ])).exit_code == 0
    mode = each("", "--dry-run")
    expect carrying.give(samples.export(["2027-04-05T13:01:12Z,park,c5,201,555-0105"]), mode)
      == too_far_ahead(2, "2027-04-05T13:01:12Z", "2027-01-05T14:01:11+01:00")
    expect carrying.give(
      samples.export(["2027-04-05T13:01:11Z,park,c5,201,555-0105"]),
      mode,
    ).exit_code == 0
  })
}

// How long after the row before it a row is dated.
table Leap   | size: Duration {
  tie        | 0s
  day        | 24h
  longest    | 2160h
  just_over  | 2160h + 1us
  wrong_year | 8760h
}

data Dated { leap: Leap, ends_export: Bool }
type Dates = List<Dated> where it.size <= 8

// Each export has all the rows so far, and one from long before that's left out after the first.
test "the carry never moves on by more than 90 days from one row to the next" (
  dates: Dates,
  is_newest_first: Bool,
) with scenarios {
  with_tool(() => {
    var at = events.Stamp { moment: Moment.from_seconds(1_800_000_000) }
    var rows: List<Text> = ["{at},hangup,first,,"], first_jump: (Int, Text, Text)? = none
    for index, dated in dates {
      previous = "{at}"
      at.moment += dated.leap.size
      if first_jump is none and dated.leap is :just_over | :wrong_year {
        first_jump = (rows.size, "{at}", previous)
      }

      rows.push("{at},hangup,{index},,")
      if not dated.ends_export { continue }

      saved = read_file_bytes("carry")
      export = samples.export(rows)
      result = if is_newest_first {
        carrying.give(upside_down(export), "--newest-first")
      } else {
        carrying.give(export)
      }

      if first_jump is some((position, ahead, behind)) {
        line = if is_newest_first { rows.size + 1 - position } else { position + 2 }
        expect result == too_far_ahead(line, ahead, behind)
        expect read_file_bytes("carry") == saved
        return
      }

      expect result.exit_code == 0
      if saved is none { rows.insert(0, "1999-01-01T00:00:00Z,hangup,old,,") }
    }
  })
}

test "a carried call that doesn't fit is named before a row that's too far ahead" with scenarios {
  with_tool(() => {
    give_two_with_relay_down()
    expect Command { ..carrying, orbits: "702-704" }.give(wrong_year, each("", "--dry-run"))
      == refusal("carried call c5 is in orbit 701, which is outside --orbits 702-704")
  })
}

test "a first run names a row that's too far ahead before a carry that can't be made"
    with scenarios {
  with_tool(() => {
    expect Command { ..carrying, carry: "gone/carry" }.give(wrong_year)
      == too_far_ahead(3, "2072-01-05T13:01:25Z", "2027-01-05T13:01:30Z")
  })
}
