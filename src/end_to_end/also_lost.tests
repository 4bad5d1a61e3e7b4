// The `Also lost:` line.
import server/scenarios { CommandResult, set_peer, write_file }
import ../samples { extensions_file, log_file }
import ./tool { Command, carrying, mail_counts, mailed_bodies, previewing, sending, with_tool }

const three_orbits = Command { ..previewing, orbits: "701-703" }

// Each notice of a dry run from its call id on, and then the run's last line.
fn endings_of(result: CommandResult) -> Text {
  expect result.exit_code == 0 and result.stderr.is_empty()

  endings = result.stdout.split_text("Call id:").list()[1..]
  endings.map(ending => "Call id:{ending.cut_text("\nFrom: ").0}").join("")
}

const lost_twice = """
  time,event,call,extension,caller
  2027-01-05T09:00:00Z,park,c1,202,555-0101
  2027-01-05T09:00:20Z,hangup,c1,,
  2027-01-05T09:02:00Z,park,c2,201,555-0101
  2027-01-05T09:02:10Z,park,c3,202,555-0103
  2027-01-05T09:02:45Z,recall,c2,201,
  2027-01-05T09:03:00Z,hangup,c2,,
  2027-01-05T09:03:10Z,recall,c3,202,
  2027-01-05T09:03:15Z,hangup,c3,,

  """

const lost_twice_output = """
  Call c1 from 555-0101
    2027-01-05T09:00:00Z  parked by 202 in orbit 701, recall timeout 1m0s
    2027-01-05T09:00:20Z  hung up after 20s
    => lost: hung up before the recall was due

  Call c2 from 555-0101
    2027-01-05T09:02:00Z  parked by 201 in orbit 701, recall timeout 45s
    2027-01-05T09:02:45Z  rang back after 45s
    2027-01-05T09:03:00Z  hung up after 1m0s
    => lost: rang back, and nobody answered

  Call c3 from 555-0103
    2027-01-05T09:02:10Z  parked by 202 in orbit 702, recall timeout 1m0s
    2027-01-05T09:03:10Z  rang back after 1m0s
    2027-01-05T09:03:15Z  hung up after 1m5s
    => lost: rang back, and nobody answered

  3 parked calls
    2 lost: rang back, and nobody answered
    1 lost: hung up before the recall was due

  From: Call park <pbx@example.com>
  To: Ann Lee <ann@example.com>
  Subject: Missed parked call from 555-0101

  A call parked from extension 201 rang back, and the caller
  hung up before anyone answered.

  Caller:     555-0101
  Parked:     2027-01-05T09:02:00Z in orbit 701
  Rang back:  2027-01-05T09:02:45Z
  Hung up:    2027-01-05T09:03:00Z after waiting 1m0s
  Call id:    c2
  Also lost:  2027-01-05T09:00:20Z, parked by 202

  From: Call park <pbx@example.com>
  To: Bo Diaz <bo@example.com>
  Subject: Missed parked call from 555-0103

  A call parked from extension 202 rang back, and the caller
  hung up before anyone answered.

  Caller:     555-0103
  Parked:     2027-01-05T09:02:10Z in orbit 702
  Rang back:  2027-01-05T09:03:10Z
  Hung up:    2027-01-05T09:03:15Z after waiting 1m5s
  Call id:    c3

  Dry run: 2 of 2 notices would be sent.

  """

test "a notice says when its caller was lost in the hour before, in the dry run and in the mail"
    with scenarios {
  with_tool(() => {
    expect sending.give(lost_twice, "--dry-run") == CommandResult { stdout: lost_twice_output }
    expect sending.run().exit_code == 0 and mail_counts() == (1, 1)

    bodies = mailed_bodies()
    expect bodies[0].ends_with("Call id:    c2\nAlso lost:  2027-01-05T09:00:20Z, parked by 202\n")
    expect bodies[1].ends_with("Call id:    c3\n")
  })
}

test "a hangup counts from just before the park until exactly an hour before it" with scenarios {
  with_tool(() => {
    log = """
      time,event,call,extension,caller
      2027-01-05T09:00:00Z,park,c1,202,555-0101
      2027-01-05T09:00:10Z,park,c2,202,555-0102
      2027-01-05T09:00:20Z,hangup,c1,,
      2027-01-05T09:00:20Z,hangup,c2,,
      2027-01-05T10:00:00Z,park,c3,202,555-0103
      2027-01-05T10:00:20Z,park,c4,201,555-0101
      2027-01-05T10:00:21Z,park,c5,201,555-0102
      2027-01-05T10:00:30Z,hangup,c3,,
      2027-01-05T10:00:30Z,park,c6,201,555-0103
      2027-01-05T10:01:05Z,recall,c4,201,
      2027-01-05T10:01:06Z,recall,c5,201,
      2027-01-05T10:01:15Z,recall,c6,201,
      2027-01-05T10:01:20Z,hangup,c4,,
      2027-01-05T10:01:25Z,hangup,c5,,
      2027-01-05T10:01:30Z,hangup,c6,,

      """
    expect endings_of(three_orbits.give(log)) == """
      Call id:    c4
      Also lost:  2027-01-05T09:00:20Z, parked by 202
      Call id:    c5
      Call id:    c6

      Dry run: 3 of 3 notices would be sent.

      """
  })
}

test "the line gives the last hangup before the park, whatever was picked up in between"
    with scenarios {
  with_tool(() => {
    log = """
      time,event,call,extension,caller
      2027-01-05T09:00:00Z,park,c1,202,555-0101
      2027-01-05T09:00:10Z,park,c2,201,555-0101
      2027-01-05T09:00:12Z,park,c3,201,555-0101
      2027-01-05T09:00:15Z,hangup,c3,,
      2027-01-05T09:00:30Z,hangup,c2,,
      2027-01-05T09:00:30Z,hangup,c1,,
      2027-01-05T09:05:00Z,park,c4,201,555-0101
      2027-01-05T09:05:10Z,pickup,c4,202,
      2027-01-05T09:09:50Z,park,c5,201,555-0101
      2027-01-05T09:10:00Z,park,c6,201,555-0101
      2027-01-05T09:10:05Z,hangup,c5,,
      2027-01-05T09:10:45Z,recall,c6,201,
      2027-01-05T09:11:00Z,hangup,c6,,

      """
    expect endings_of(three_orbits.give(log)) == """
      Call id:    c6
      Also lost:  2027-01-05T09:00:30Z, parked by 202

      Dry run: 1 of 1 notice would be sent.

      """
  })
}

test "a withheld number, another spelling or a call that wasn't lost makes no line" with scenarios {
  with_tool(() => {
    log = """
      time,event,call,extension,caller
      2027-01-05T09:00:00Z,park,c1,202,
      2027-01-05T09:00:05Z,park,c2,202,5550101
      2027-01-05T09:00:10Z,park,c3,202,555-0101
      2027-01-05T09:00:20Z,hangup,c1,,
      2027-01-05T09:00:25Z,hangup,c2,,
      2027-01-05T09:00:30Z,pickup,c3,201,
      2027-01-05T09:01:00Z,hangup,c3,,
      2027-01-05T09:02:00Z,park,c4,202,555-0101
      2027-01-05T09:02:10Z,park,c4,201,555-0101
      2027-01-05T09:02:20Z,park,c5,201,
      2027-01-05T09:02:55Z,recall,c4,201,
      2027-01-05T09:03:00Z,hangup,c4,,
      2027-01-05T09:03:05Z,recall,c5,201,
      2027-01-05T09:03:10Z,hangup,c5,,

      """
    expect endings_of(three_orbits.give(log)) == """
      Call id:    c4
      Call id:    c5

      Dry run: 2 of 2 notices would be sent.

      """
  })
}

test "a call that never rang or had no orbit counts too, with its own offset" with scenarios {
  with_tool(() => {
    log = """
      time,event,call,extension,caller
      2027-01-05T09:40:50Z,hangup,c4,,
      2027-01-05T09:40:45Z,recall,c4,201,
      2027-01-05T09:40:00Z,park,c4,201,555-0102
      2027-01-05T09:31:00Z,hangup,c3,,
      2027-01-05T09:31:00Z,recall,c3,202,
      2027-01-05T09:30:00Z,park,c3,202,555-0101
      2027-01-05T10:02:00+01:00,hangup,c1,,
      2027-01-05T10:00:20+01:00,hangup,c2,,
      2027-01-05T10:00:10+01:00,park,c2,202,555-0102
      2027-01-05T10:00:00+01:00,park,c1,201,555-0101

      """
    expect endings_of(Command { ..previewing, orbits: "701" }.give(log, "--newest-first")) == """
      Call id:    c3
      Also lost:  2027-01-05T10:02:00+01:00, parked by 201
      Call id:    c4
      Also lost:  2027-01-05T10:00:20+01:00, parked by 202

      Dry run: 2 of 2 notices would be sent.

      """
  })
}

test "a lost call counts even if its own notice has been sent" with scenarios {
  with_tool(() => {
    ids = ["ff6131fa20b05ce08e43be48b7d53929", "db1df4af1b4a41032cccd1763dd961ca"]
    write_file("sent", ids.map(id => "sending {id}\nsent {id}\n").join(""))
    log = """
      time,event,call,extension,caller
      2027-01-05T09:00:00Z,park,c1,201,555-0101
      2027-01-05T09:00:45Z,recall,c1,201,
      2027-01-05T09:01:00Z,hangup,c1,,
      2027-01-05T09:10:00Z,park,c2,202,555-0101
      2027-01-05T09:11:00Z,recall,c2,202,
      2027-01-05T09:11:10Z,hangup,c2,,
      2027-01-05T09:20:00Z,park,c3,201,555-0101
      2027-01-05T09:20:45Z,recall,c3,201,
      2027-01-05T09:20:50Z,hangup,c3,,

      """
    expect endings_of(three_orbits.give(log, "--sent sent")) == """
      Call id:    c3
      Also lost:  2027-01-05T09:11:10Z, parked by 202

      Dry run: 1 of 3 notices would be sent.

      """
  })
}

test "with --carry, the line outlasts the export, the hour, a relay that's down and the parker"
    with scenarios {
  with_tool(() => {
    expect carrying.give(log_file([(0, "park,a,202,1"), (20, "hangup,a,,")])).exit_code == 0

    write_file("ext.csv", extensions_file.replace("202,", "203,"))
    expect carrying.give(log_file([(30, "park,b,201,1"), (75, "recall,b,,")])).exit_code == 0
    expect carrying.give(samples.export(["2027-01-05T11:00:00Z,hangup,z,,"])).exit_code == 0

    set_peer("smtp", :down)
    expect carrying.give(samples.export(["2027-01-05T12:00:00Z,hangup,b,,"])).exit_code == 1

    set_peer("smtp", :ok)
    ending = "Call id:    b\nAlso lost:  2027-01-05T09:00:20Z, parked by 202\n"
    expect carrying.give(samples.log_header, "--dry-run").stdout.contains(ending)
    expect carrying.give(samples.log_header).exit_code == 0 and mail_counts() == (1, 0)
    expect mailed_bodies()[0].ends_with(ending)
  })
}

const strangers = """
  time,event,call,extension,caller
  2027-01-05T09:00:00Z,park,c1,202,anonymous
  2027-01-05T09:00:05Z,park,c2,202,ext 7
  2027-01-05T09:00:20Z,hangup,c1,,
  2027-01-05T09:00:25Z,hangup,c2,,
  2027-01-05T09:05:00Z,park,c3,201,anonymous
  2027-01-05T09:05:10Z,park,c4,201,ext 7
  2027-01-05T09:05:45Z,recall,c3,201,
  2027-01-05T09:05:55Z,recall,c4,201,
  2027-01-05T09:06:00Z,hangup,c3,,
  2027-01-05T09:06:10Z,hangup,c4,,

  """

test "a caller with no digit gets no Also lost line, and is shown as the log gave it"
    with scenarios {
  with_tool(() => {
    expect endings_of(three_orbits.give(strangers)) == """
      Call id:    c3
      Call id:    c4
      Also lost:  2027-01-05T09:00:25Z, parked by 202

      Dry run: 2 of 2 notices would be sent.

      """
    shown = sending.run("--dry-run").stdout
    for words in ["Call c3 from", "Subject: Missed parked call from", "Caller:    "] {
      expect shown.contains("{words} anonymous\n")
    }
  })
}

test "a notice about a caller with no digit stays sent" with scenarios {
  with_tool(() => {
    id = "d365614a869082a2490502f45d7293b3"  // c3's
    write_file("sent", "sending {id}\nsent {id}\n")
    expect sending.give(strangers).stdout.ends_with("\n1 of 2 notices sent, and 1 sent earlier.\n")
    expect mailed_bodies().map(body => body.contains("Call id:    c4")) == [true]
  })
}
