// These tests run the real main on a simulated machine.
import codec
import tasks
import server/scenarios {
  CommandResult, read_file, read_file_bytes, set_disk_fault, set_peer, write_file,
}
import ./events
import ./samples { extensions_file, log_file }
import ./end_to_end/exports {
  c2_notice, c6_notice, first_export, first_output, give_two_with_relay_down, second_export,
  second_report, third_export, third_report, upside_down,
}
import ./end_to_end/morning
import ./end_to_end/tool {
  Command, carrying, mail_counts, mailed_bodies, previewing, refusal, sending, with_tool,
}

test "a call that has waited over four hours is given up, and its orbit is free" with scenarios {
  with_tool(() => {
    give_two_with_relay_down()
    expect carrying.give(third_export, "--dry-run") == CommandResult {
      stdout: "{third_report}{c2_notice}{c6_notice}\nDry run: 2 of 2 notices would be sent.\n",
    }
  })
}

test "a run that can't go on from the carry is refused, and leaves it untouched" with scenarios {
  with_tool(() => {
    give_two_with_relay_down()
    set_peer("smtp", :ok)
    saved = read_file_bytes("carry")
    mode = each("", "--dry-run")
    expect carrying.give(first_export, mode)
      == refusal("log.csv: this export is older than the last, which reached 2027-01-05T09:01:30Z")

    write_file("log.csv", third_export)
    expect Command { ..carrying, orbits: "702-704" }.run(mode)
      == refusal("carried call c5 is in orbit 701, which is outside --orbits 702-704")
    expect Command { ..carrying, carry: "ext.csv" }.run(mode)
      == refusal("ext.csv: this isn't a carry file, or it's damaged")
    expect Command { ..carrying, sent: none }.run(mode)
      == refusal("--carry needs --sent, even in a dry run")
    expect read_file("ext.csv") == extensions_file

    // A row that would be left out is still checked.
    expect carrying.give("{third_export}2027-01-05T08:00:00Z,park,c0,999,\n", mode)
      == refusal("log.csv: line 7: extension 999 isn't in the extensions file")

    write_file("ext.csv", extensions_file.replace("202,", "203,"))
    expect carrying.give(samples.log_header, mode)
      == refusal("carried call c4 was parked by 202, which isn't in the extensions file")
    expect read_file_bytes("carry") == saved and mail_counts() == (0, 0)
  })
}

test "a refused first run makes no carry file" with scenarios {
  with_tool(() => {
    (name, text) = each(("log.csv", "time\n"), ("ext.csv", ""), ("sent", "my notes\n"))
    write_file(name, text)
    result = carrying.run()
    expect result.exit_code == 2 and result.stdout.is_empty() and read_file_bytes("carry") is none
  })
}

test "one file can't be both the sent file and the carry" with scenarios {
  with_tool(() => {
    expect sending.run("--carry sent") == refusal("sent: this isn't a carry file, or it's damaged")
  })
}

test "a carry that can't be written gives exit code 3, and the export can be given again"
    with scenarios {
  with_tool(() => {
    expect sending.run("--carry gone/carry").exit_code == 3 and mail_counts() == (0, 0)

    write_file("sent", "")
    expect carrying.give(samples.log_header).exit_code == 0
    set_disk_fault(:full)
    result = carrying.give(first_export)
    expect result.exit_code == 3 and result.stderr.contains("the carry file can't be written")

    set_disk_fault(:ok)
    expect carrying.give(first_export) == CommandResult { stdout: first_output }
  })
}

test "a run whose report is lost doesn't move the carry on" with scenarios {
  with_tool(() => {
    write_file("log.csv", first_export)
    process = carrying.start()
    process.close_output()
    expect process.wait_for_exit(1m) == 3
    expect carrying.give(first_export) == CommandResult { stdout: first_output }
  })
}

test "whatever fails, giving the same export again loses no call and no notice" with scenarios {
  with_tool(() => {
    failing = each(0, 1)
    var printed = "", warned = ""
    for index, export in [first_export, second_export] {
      write_file("log.csv", export)
      if index == failing {
        result = simulate(() => carrying.run())
        printed.add(result.stdout)
        if result.exit_code == 0 { continue }
      }

      result = carrying.run()
      expect result.exit_code == if result.stderr.contains("didn't confirm") { 1 } else { 0 }
      printed.add(result.stdout)
      warned.add(result.stderr)
    }

    expect printed.contains(first_output.cut_text("\n0 of").0) and printed.contains(second_report)
    expect mail_counts().1 == 1 or (mail_counts().1 == 0 and warned.contains("didn't confirm"))

    last = carrying.give(third_export, "--resend-unconfirmed")
    expect last.exit_code == 0 and last.stdout.starts_with(third_report)
    expect mail_counts().0 == 1 and mail_counts().1 >= 1
  })
}

test "runs that share a carry take turns, even with different sent files" with scenarios {
  with_tool(() => {
    set_peer("smtp", :slow(2s))
    write_file("log.csv", morning.log())
    sent_files = each(["sent", "sent", "sent"], ["one", "two", "three"])
    results = simulate(only: [], () => tasks.map_index(3, index => {
      Command { ..carrying, sent: sent_files[index] }.run()
    }))

    expect results.all(result => result.exit_code == 0) and mail_counts() == (1, 1)
    expect results.count(result => result.stdout.starts_with("Continuing from")) == 2
  })
}

const lost_twice = """
  time,event,call,extension,caller
  2027-01-05T09:00:00Z,park,c1,202,555-0101
  2027-01-05T09:00:20Z,hangup,c1,,
  2027-01-05T09:02:00Z,park,c2,201,555-0101
  2027-01-05T09:02:10Z,park,c3,202,555-0103
  2027-01-05T09:02:45Z,recall,c2,201,
  2027-01-05T09:03:00Z,hangup,c2,,
  2027-01-05T09:03:10Z,recall,c3,202,
  2027-01-05T09:03:15Z,hangup,c3,,

  """

const lost_twice_output = """
  Call c1 from 555-0101
    2027-01-05T09:00:00Z  parked by 202 in orbit 701, recall timeout 1m0s
    2027-01-05T09:00:20Z  hung up after 20s
    => lost: hung up before the recall was due

  Call c2 from 555-0101
    2027-01-05T09:02:00Z  parked by 201 in orbit 701, recall timeout 45s
    2027-01-05T09:02:45Z  rang back after 45s
    2027-01-05T09:03:00Z  hung up after 1m0s
    => lost: rang back, and nobody answered

  Call c3 from 555-0103
    2027-01-05T09:02:10Z  parked by 202 in orbit 702, recall timeout 1m0s
    2027-01-05T09:03:10Z  rang back after 1m0s
    2027-01-05T09:03:15Z  hung up after 1m5s
    => lost: rang back, and nobody answered

  3 parked calls
    2 lost: rang back, and nobody answered
    1 lost: hung up before the recall was due

  From: Call park <pbx@example.com>
  To: Ann Lee <ann@example.com>
  Subject: Missed parked call from 555-0101

  A call parked from extension 201 rang back, and the caller
  hung up before anyone answered.

  Caller:     555-0101
  Parked:     2027-01-05T09:02:00Z in orbit 701
  Rang back:  2027-01-05T09:02:45Z
  Hung up:    2027-01-05T09:03:00Z after waiting 1m0s
  Call id:    c2
  Also lost:  2027-01-05T09:00:20Z, parked by 202

  From: Call park <pbx@example.com>
  To: Bo Diaz <bo@example.com>
  Subject: Missed parked call from 555-0103

  A call parked from extension 202 rang back, and the caller
  hung up before anyone answered.

  Caller:     555-0103
  Parked:     2027-01-05T09:02:10Z in orbit 702
  Rang back:  2027-01-05T09:03:10Z
  Hung up:    2027-01-05T09:03:15Z after waiting 1m5s
  Call id:    c3

  Dry run: 2 of 2 notices would be sent.

  """

test "a notice says when its caller was lost in the hour before, in the dry run and in the mail"
    with scenarios {
  with_tool(() => {
    expect sending.give(lost_twice, "--dry-run") == CommandResult { stdout: lost_twice_output }
    expect sending.run().exit_code == 0 and mail_counts() == (1, 1)

    bodies = mailed_bodies()
    expect bodies[0].ends_with("Call id:    c2\nAlso lost:  2027-01-05T09:00:20Z, parked by 202\n")
    expect bodies[1].ends_with("Call id:    c3\n")
  })
}

const three_orbits = Command { ..previewing, orbits: "701-703" }

// Each notice of a dry run from its call id on, and then the run's last line.
fn endings_of(result: CommandResult) -> Text {
  expect result.exit_code == 0 and result.stderr.is_empty()

  endings = result.stdout.split_text("Call id:").list()[1..]
  endings.map(ending => "Call id:{ending.cut_text("\nFrom: ").0}").join("")
}

test "a hangup counts from just before the park until exactly an hour before it" with scenarios {
  with_tool(() => {
    log = """
      time,event,call,extension,caller
      2027-01-05T09:00:00Z,park,c1,202,555-0101
      2027-01-05T09:00:10Z,park,c2,202,555-0102
      2027-01-05T09:00:20Z,hangup,c1,,
      2027-01-05T09:00:20Z,hangup,c2,,
      2027-01-05T10:00:00Z,park,c3,202,555-0103
      2027-01-05T10:00:20Z,park,c4,201,555-0101
      2027-01-05T10:00:21Z,park,c5,201,555-0102
      2027-01-05T10:00:30Z,hangup,c3,,
      2027-01-05T10:00:30Z,park,c6,201,555-0103
      2027-01-05T10:01:05Z,recall,c4,201,
      2027-01-05T10:01:06Z,recall,c5,201,
      2027-01-05T10:01:15Z,recall,c6,201,
      2027-01-05T10:01:20Z,hangup,c4,,
      2027-01-05T10:01:25Z,hangup,c5,,
      2027-01-05T10:01:30Z,hangup,c6,,

      """
    expect endings_of(three_orbits.give(log)) == """
      Call id:    c4
      Also lost:  2027-01-05T09:00:20Z, parked by 202
      Call id:    c5
      Call id:    c6

      Dry run: 3 of 3 notices would be sent.

      """
  })
}

test "the line gives the last hangup before the park, whatever was picked up in between"
    with scenarios {
  with_tool(() => {
    log = """
      time,event,call,extension,caller
      2027-01-05T09:00:00Z,park,c1,202,555-0101
      2027-01-05T09:00:10Z,park,c2,201,555-0101
      2027-01-05T09:00:12Z,park,c3,201,555-0101
      2027-01-05T09:00:15Z,hangup,c3,,
      2027-01-05T09:00:30Z,hangup,c2,,
      2027-01-05T09:00:30Z,hangup,c1,,
      2027-01-05T09:05:00Z,park,c4,201,555-0101
      2027-01-05T09:05:10Z,pickup,c4,202,
      2027-01-05T09:09:50Z,park,c5,201,555-0101
      2027-01-05T09:10:00Z,park,c6,201,555-0101
      2027-01-05T09:10:05Z,hangup,c5,,
      2027-01-05T09:10:45Z,recall,c6,201,
      2027-01-05T09:11:00Z,hangup,c6,,

      """
    expect endings_of(three_orbits.give(log)) == """
      Call id:    c6
      Also lost:  2027-01-05T09:00:30Z, parked by 202

      Dry run: 1 of 1 notice would be sent.

      """
  })
}

test "a withheld number, another spelling or a call that wasn't lost makes no line" with scenarios {
  with_tool(() => {
    log = """
      time,event,call,extension,caller
      2027-01-05T09:00:00Z,park,c1,202,
      2027-01-05T09:00:05Z,park,c2,202,5550101
      2027-01-05T09:00:10Z,park,c3,202,555-0101
      2027-01-05T09:00:20Z,hangup,c1,,
      2027-01-05T09:00:25Z,hangup,c2,,
      2027-01-05T09:00:30Z,pickup,c3,201,
      2027-01-05T09:01:00Z,hangup,c3,,
      2027-01-05T09:02:00Z,park,c4,202,555-0101
      2027-01-05T09:02:10Z,park,c4,201,555-0101
      2027-01-05T09:02:20Z,park,c5,201,
      2027-01-05T09:02:55Z,recall,c4,201,
      2027-01-05T09:03:00Z,hangup,c4,,
      2027-01-05T09:03:05Z,recall,c5,201,
      2027-01-05T09:03:10Z,hangup,c5,,

      """
    expect endings_of(three_orbits.give(log)) == """
      Call id:    c4
      Call id:    c5

      Dry run: 2 of 2 notices would be sent.

      """
  })
}

test "a call that never rang or had no orbit counts too, with its own offset" with scenarios {
  with_tool(() => {
    log = """
      time,event,call,extension,caller
      2027-01-05T09:40:50Z,hangup,c4,,
      2027-01-05T09:40:45Z,recall,c4,201,
      2027-01-05T09:40:00Z,park,c4,201,555-0102
      2027-01-05T09:31:00Z,hangup,c3,,
      2027-01-05T09:31:00Z,recall,c3,202,
      2027-01-05T09:30:00Z,park,c3,202,555-0101
      2027-01-05T10:02:00+01:00,hangup,c1,,
      2027-01-05T10:00:20+01:00,hangup,c2,,
      2027-01-05T10:00:10+01:00,park,c2,202,555-0102
      2027-01-05T10:00:00+01:00,park,c1,201,555-0101

      """
    expect endings_of(Command { ..previewing, orbits: "701" }.give(log, "--newest-first")) == """
      Call id:    c3
      Also lost:  2027-01-05T10:02:00+01:00, parked by 201
      Call id:    c4
      Also lost:  2027-01-05T10:00:20+01:00, parked by 202

      Dry run: 2 of 2 notices would be sent.

      """
  })
}

test "a lost call counts even if its own notice has been sent" with scenarios {
  with_tool(() => {
    ids = ["ff6131fa20b05ce08e43be48b7d53929", "db1df4af1b4a41032cccd1763dd961ca"]
    write_file("sent", ids.map(id => "sending {id}\nsent {id}\n").join(""))
    log = """
      time,event,call,extension,caller
      2027-01-05T09:00:00Z,park,c1,201,555-0101
      2027-01-05T09:00:45Z,recall,c1,201,
      2027-01-05T09:01:00Z,hangup,c1,,
      2027-01-05T09:10:00Z,park,c2,202,555-0101
      2027-01-05T09:11:00Z,recall,c2,202,
      2027-01-05T09:11:10Z,hangup,c2,,
      2027-01-05T09:20:00Z,park,c3,201,555-0101
      2027-01-05T09:20:45Z,recall,c3,201,
      2027-01-05T09:20:50Z,hangup,c3,,

      """
    expect endings_of(three_orbits.give(log, "--sent sent")) == """
      Call id:    c3
      Also lost:  2027-01-05T09:11:10Z, parked by 202

      Dry run: 1 of 3 notices would be sent.

      """
  })
}

test "with --carry, the line outlasts the export, the hour, a relay that's down and the parker"
    with scenarios {
  with_tool(() => {
    expect carrying.give(log_file([(0, "park,a,202,1"), (20, "hangup,a,,")])).exit_code == 0

    write_file("ext.csv", extensions_file.replace("202,", "203,"))
    expect carrying.give(log_file([(30, "park,b,201,1"), (75, "recall,b,,")])).exit_code == 0
    expect carrying.give(samples.export(["2027-01-05T11:00:00Z,hangup,z,,"])).exit_code == 0

    set_peer("smtp", :down)
    expect carrying.give(samples.export(["2027-01-05T12:00:00Z,hangup,b,,"])).exit_code == 1

    set_peer("smtp", :ok)
    ending = "Call id:    b\nAlso lost:  2027-01-05T09:00:20Z, parked by 202\n"
    expect carrying.give(samples.log_header, "--dry-run").stdout.contains(ending)
    expect carrying.give(samples.log_header).exit_code == 0 and mail_counts() == (1, 0)
    expect mailed_bodies()[0].ends_with(ending)
  })
}

// Saved by the last release without `Also lost:`. Call a's notice is unsent, and call b is parked.
// Both are from number 1.
const older_carry = """
  63616c6c2d7061726b2d726563616c6c2063617272792066696c650a576b6c5bd175f74064b61211e2776832b8592afb
  6114850e8bc9dcd94e719d0785360323091a3cc541af9982c6c102c71ec02af0d44e640600a104d82b9acd0cd71bd882
  c6c102c71e40a6d1d44e64060082c6c102c71e80e8e0d44e64060000869a12241fd82b5837c16d737482c6c102c71e00
  64c2d44e64060082ad424ead82c6c102c71e80e8e0d44e640600c09acd82c6c102c71e40a6d1d44e640600416182d83c
  929443323031413119bd02a1069a12241fd82b5837c16d737482c6c102c71ec02af0d44e640600e0e0416282d83c9294
  43323032413119bd0261624162c1c16d82d83c9294433230324131a104fc015837ad429bea05416282c6c102c71ec02a
  f0d44e640600c1c16d82d83c9294433230324131
  """

test "a carry from before lost calls were kept goes on, and names those that are lost from then on"
    with scenarios {
  with_tool(() => {
    write_carry(older_carry)
    rows: [(Int, Str)] = [
      (4, "recall,b,,"),
      (5, "hangup,b,,"),
      (6, "park,c,201,1"),
      (7, "recall,c,,"),
      (8, "hangup,c,,"),
    ]
    expect carrying.give(log_file(rows)).exit_code == 0
    expect mailed_bodies().map(body => body.cut_text("Call id:    ").1 else "")
      == ["a\n", "b\n", "c\nAlso lost:  2027-01-05T09:00:05Z, parked by 202\n"]
  })
}

fn too_far_ahead(line: Int, at: Str, previous: Str) -> CommandResult {
  refusal(
    "log.csv: line {line}: {at} is too far ahead, more than 90 days after {previous}. "
      + "Mend the date, or start a new carry file if the gap is real"
  )
}

const wrong_year = """
  time,event,call,extension,caller
  2027-01-05T13:01:20Z,hangup,c1,,
  2072-01-05T13:01:25Z,hangup,c9,,
  2027-01-05T13:01:30Z,pickup,c4,201,

  """

test "with --carry, a row that's dated far ahead is refused, and the carry is left as it was"
    with scenarios {
  with_tool(() => {
    if each(true, false) { give_two_with_relay_down() }
    set_peer("smtp", :ok)
    saved = read_file_bytes("carry")
    mode = each("", "--dry-run")
    refused = too_far_ahead(3, "2072-01-05T13:01:25Z", "2027-01-05T13:01:30Z")
    expect carrying.give(wrong_year, mode) == refused
    expect carrying.give(upside_down(wrong_year), "{mode} --newest-first") == refused
    expect read_file_bytes("carry") == saved and mail_counts() == (0, 0)

    expect sending.run(mode).exit_code == 0
    expect carrying.give(third_export).exit_code == 0 and mail_counts().0 == 1
  })
}

test "an export may begin exactly 90 days after the last one ended, and no later" with scenarios {
  with_tool(() => {
    expect carrying.give(samples.export([
      "2027-01-05T14:01:11+01:00,park,c4,202,555-0104",
    ])).exit_code == 0
    mode = each("", "--dry-run")
    expect carrying.give(samples.export(["2027-04-05T13:01:12Z,park,c5,201,555-0105"]), mode)
      == too_far_ahead(2, "2027-04-05T13:01:12Z", "2027-01-05T14:01:11+01:00")
    expect carrying.give(
      samples.export(["2027-04-05T13:01:11Z,park,c5,201,555-0105"]),
      mode,
    ).exit_code == 0
  })
}

// How long after the row before it a row is dated.
table Leap   | size: Duration {
  tie        | 0s
  day        | 24h
  longest    | 2160h
  just_over  | 2160h + 1us
  wrong_year | 8760h
}

data Dated { leap: Leap, ends_export: Bool }
type Dates = List<Dated> where it.size <= 8

// Each export has all the rows so far, and one from long before that's left out after the first.
test "the carry never moves on by more than 90 days from one row to the next" (
  dates: Dates,
  is_newest_first: Bool,
) with scenarios {
  with_tool(() => {
    var at = events.Stamp { moment: Moment.from_seconds(1_800_000_000) }
    var rows: List<Text> = ["{at},hangup,first,,"], first_jump: (Int, Text, Text)? = none
    for index, dated in dates {
      previous = "{at}"
      at.moment += dated.leap.size
      if first_jump is none and dated.leap is :just_over | :wrong_year {
        first_jump = (rows.size, "{at}", previous)
      }

      rows.push("{at},hangup,{index},,")
      if not dated.ends_export { continue }

      saved = read_file_bytes("carry")
      export = samples.export(rows)
      result = if is_newest_first {
        carrying.give(upside_down(export), "--newest-first")
      } else {
        carrying.give(export)
      }

      if first_jump is some((position, ahead, behind)) {
        line = if is_newest_first { rows.size + 1 - position } else { position + 2 }
        expect result == too_far_ahead(line, ahead, behind)
        expect read_file_bytes("carry") == saved
        return
      }

      expect result.exit_code == 0
      if saved is none { rows.insert(0, "1999-01-01T00:00:00Z,hangup,old,,") }
    }
  })
}

const strangers = """
  time,event,call,extension,caller
  2027-01-05T09:00:00Z,park,c1,202,anonymous
  2027-01-05T09:00:05Z,park,c2,202,ext 7
  2027-01-05T09:00:20Z,hangup,c1,,
  2027-01-05T09:00:25Z,hangup,c2,,
  2027-01-05T09:05:00Z,park,c3,201,anonymous
  2027-01-05T09:05:10Z,park,c4,201,ext 7
  2027-01-05T09:05:45Z,recall,c3,201,
  2027-01-05T09:05:55Z,recall,c4,201,
  2027-01-05T09:06:00Z,hangup,c3,,
  2027-01-05T09:06:10Z,hangup,c4,,

  """

test "a caller with no digit gets no Also lost line, and is shown as the log gave it"
    with scenarios {
  with_tool(() => {
    expect endings_of(three_orbits.give(strangers)) == """
      Call id:    c3
      Call id:    c4
      Also lost:  2027-01-05T09:00:25Z, parked by 202

      Dry run: 2 of 2 notices would be sent.

      """
    shown = sending.run("--dry-run").stdout
    for words in ["Call c3 from", "Subject: Missed parked call from", "Caller:    "] {
      expect shown.contains("{words} anonymous\n")
    }
  })
}

test "a notice about a caller with no digit stays sent" with scenarios {
  with_tool(() => {
    id = "d365614a869082a2490502f45d7293b3"  // c3's
    write_file("sent", "sending {id}\nsent {id}\n")
    expect sending.give(strangers).stdout.ends_with("\n1 of 2 notices sent, and 1 sent earlier.\n")
    expect mailed_bodies().map(body => body.contains("Call id:    c4")) == [true]
  })
}

// Saved by the last release in which `anonymous` was a number, and only a first ring was kept. All
// three calls are from it. Call a was lost, and both the others name it. Call b's notice is unsent.
// Call c was parked at 09:00:05, and rang at 09:00:45 and 09:00:50.
const anonymous_carry = """
  63616c6c2d7061726b2d726563616c6c2063617272792066696c650a8d37f5e6753892a71dfdfd7060bb1c42f61548af
  cb0a129c0a6641bf4403511386360323091a3cc541af99e4e982c6c102c71ec09f09d84e640600a104d82b9acd0cd71b
  d882c6c102c71ec02af0d44e64060082c6c102c71e006dffd44e64060000879a128619241fd82b5837c16d737482c6c1
  02c71e80e8e0d44e64060082d83c9acd4332303282c6c102c71e40a6d1d44e64060082ad424ead82c6c102c71e006dff
  d44e640600c09acd82c6c102c71ec02af0d44e640600416282d83c92944332303149616e6f6e796d6f757319bd02a107
  9a128619241fd82b5837c16d737482c6c102c71e40af0ed54e64060082d83c9acd4332303182c6c102c71e006dffd44e
  640600e082c6c102c71e400971d74e640600416382d83c92944332303149616e6f6e796d6f757319bd026162417ac00b
  97a204fc015837ad429bea07416382c6c102c71e40af0ed54e640600c1c16d82d83c92944332303149616e6f6e796d6f
  75730a417a82c6c102c71ec09f09d84e640600c00b978171a96249616e6f6e796d6f757382f8bb37dc82d83c9acd4332
  303182c6c102c71e006dffd44e64060082d83c9acd4332303282c6c102c71e40a6d1d44e640600
  """

fn write_carry(hex: Str) {
  write_file("carry", codec.from_hex(hex.replace("\n", "")) else panic("it's hex"))
}

test "a carry that took two strangers for one caller doesn't put that in a notice" with scenarios {
  with_tool(() => {
    write_carry(anonymous_carry)
    rows: [(Int, Str)] = [
      (60, "park,d,201,anonymous"),
      (61, "recall,d,,"),
      (62, "hangup,c,,"),
      (63, "hangup,d,,"),
    ]
    expect carrying.give(log_file(rows)).exit_code == 0
    expect mailed_bodies().map(body => body.cut_text("Call id:    ").1 else "")
      == ["b\n", "c\n", "d\n"]
  })
}

test "a call that has just rung again keeps its orbit, and gets its notice" with scenarios {
  with_tool(() => {
    first = log_file([(0, "park,c1,201,555-0101"), (45, "recall,c1,201,")])
    expect carrying.give("{first}2027-01-05T13:00:00Z,recall,c1,201,\n").exit_code == 0

    second = carrying.give(samples.export(["2027-01-05T13:00:01Z,park,c2,202,555-0102"]))
    expect second.stdout.contains("parked by 202 in orbit 702")
    expect carrying.give(samples.export(["2027-01-05T13:00:10Z,hangup,c1,,"])).exit_code == 0
    expect mail_counts() == (1, 0)
    expect mailed_bodies()[0].contains("Rang back:  2027-01-05T09:00:45Z\n")
  })
}

const three_ringing = """
  time,event,call,extension,caller
  2027-01-05T09:00:00Z,park,c1,201,555-0101
  2027-01-05T09:00:10Z,park,c2,202,555-0102
  2027-01-05T09:00:11Z,park,c3,202,555-0103
  2027-01-05T09:00:45Z,recall,c1,201,
  2027-01-05T09:01:10Z,recall,c2,202,
  2027-01-05T09:01:11Z,recall,c3,202,
  2027-01-05T13:00:00Z,recall,c1,201,

  """

const one_given_up = """
  Continuing from 2027-01-05T13:00:00Z, with 0 earlier rows left out.

  Call c1 from 555-0101 (carried over)
    2027-01-05T09:00:00Z  parked by 201 in orbit 701, recall timeout 45s
    2027-01-05T09:00:45Z  rang back after 45s
    => still ringing back when the log ends

  Call c2 from 555-0102 (carried over)
    2027-01-05T09:00:10Z  parked by 202 in orbit 702, recall timeout 1m0s
    2027-01-05T09:01:10Z  rang back after 1m0s
    => given up, with no end in the log

  Call c3 from 555-0103 (carried over)
    2027-01-05T09:00:11Z  parked by 202 in orbit 703, recall timeout 1m0s
    2027-01-05T09:01:11Z  rang back after 1m0s
    => still ringing back when the log ends

  Call c4 from 555-0104
    2027-01-05T13:01:11Z  parked by 202 in orbit 702, recall timeout 1m0s
    => still parked when the log ends

  4 parked calls
    2 still ringing back when the log ends
    1 still parked when the log ends
    1 given up, with no end in the log

  0 of 0 notices sent.

  """

const another_given_up = """
  Continuing from 2027-01-05T13:01:11Z, with 0 earlier rows left out.

  Call c1 from 555-0101 (carried over)
    2027-01-05T09:00:00Z  parked by 201 in orbit 701, recall timeout 45s
    2027-01-05T09:00:45Z  rang back after 45s
    2027-01-05T13:01:20Z  hung up after 4h1m20s
    => lost: rang back, and nobody answered

  Call c3 from 555-0103 (carried over)
    2027-01-05T09:00:11Z  parked by 202 in orbit 703, recall timeout 1m0s
    2027-01-05T09:01:11Z  rang back after 1m0s
    => given up, with no end in the log

  Call c4 from 555-0104 (carried over)
    2027-01-05T13:01:11Z  parked by 202 in orbit 702, recall timeout 1m0s
    2027-01-05T13:01:30Z  picked up by 201 after 19s
    => picked up

  3 parked calls
    1 picked up
    1 lost: rang back, and nobody answered
    1 given up, with no end in the log

  From: Call park <pbx@example.com>
  To: Ann Lee <ann@example.com>
  Subject: Missed parked call from 555-0101

  A call parked from extension 201 rang back, and the caller
  hung up before anyone answered.

  Caller:     555-0101
  Parked:     2027-01-05T09:00:00Z in orbit 701
  Rang back:  2027-01-05T09:00:45Z
  Hung up:    2027-01-05T13:01:20Z after waiting 4h1m20s
  Call id:    c1

  Dry run: 1 of 1 notice would be sent.

  """

test "each carried call has four hours from its own last ring, and shows its first" with scenarios {
  with_tool(() => {
    expect carrying.give(three_ringing).exit_code == 0
    expect carrying.give(samples.export(["2027-01-05T13:01:11Z,park,c4,202,555-0104"]))
      == CommandResult { stdout: one_given_up }

    expect carrying.give(wrong_year)
      == too_far_ahead(3, "2072-01-05T13:01:25Z", "2027-01-05T13:01:30Z")
    mended = wrong_year.replace("2072-01-05T13:01:25Z,hangup,c9,,\n", "")
    expect carrying.give(mended, "--dry-run") == CommandResult { stdout: another_given_up }

    later =
      carrying.give(samples.export(["2027-04-05T13:01:11Z,park,c5,201,555-0105"]), "--dry-run")
    expect later.stdout.contains("1 still parked when the log ends\n  3 given up, with no end")
  })
}

test "a carry that holds only a call's first ring counts the four hours from that" with scenarios {
  with_tool(() => {
    write_carry(anonymous_carry)
    (time, is_given_up) = each(("13:00:45", false), ("13:00:46", true))
    result = carrying.give(samples.export(["2027-01-05T{time}Z,hangup,z,,"]))
    expect result.exit_code == 0 and result.stdout.contains("=> given up") == is_given_up
  })
}
