// These tests run the real main on a simulated machine.
import server/scenarios { CommandResult, run_command, start_command, wait, write_file }
import ./samples { extensions_file, log_file }

// Ann's call a and Bo's call c are abandoned. Call b is picked up.
fn morning() -> Text {
  log_file([
    (0, "park,a,201,555-0101"),
    (10, "park,b,202,555-0102"),
    (20, "pickup,b,305,"),
    (45, "recall,a,201,"),
    (50, "park,c,202,555-0103"),
    (60, "hangup,a,,"),
    (90, "hangup,b,,"),
    (110, "recall,c,202,"),
    (130, "hangup,c,,"),
  ])
}

const morning_report = """
  Call a from 555-0101
    2027-01-05T09:00:00Z  parked by 201 in orbit 701, recall timeout 45s
    2027-01-05T09:00:45Z  rang back after 45s
    2027-01-05T09:01:00Z  hung up after 1m0s
    => lost: rang back, and nobody answered

  Call b from 555-0102
    2027-01-05T09:00:10Z  parked by 202 in orbit 702, recall timeout 1m0s
    2027-01-05T09:00:20Z  picked up by 305 after 10s
    => picked up

  Call c from 555-0103
    2027-01-05T09:00:50Z  parked by 202 in orbit 702, recall timeout 1m0s
    2027-01-05T09:01:50Z  rang back after 1m0s
    2027-01-05T09:02:10Z  hung up after 1m20s
    => lost: rang back, and nobody answered

  3 parked calls
    1 picked up
    2 lost: rang back, and nobody answered

  """

const morning_notices = """

  From: Call park <pbx@example.com>
  To: Ann Lee <ann@example.com>
  Subject: Missed parked call from 555-0101

  A call parked from extension 201 rang back, and the caller
  hung up before anyone answered.

  Caller:     555-0101
  Parked:     2027-01-05T09:00:00Z in orbit 701
  Rang back:  2027-01-05T09:00:45Z
  Hung up:    2027-01-05T09:01:00Z after waiting 1m0s
  Call id:    a

  From: Call park <pbx@example.com>
  To: Bo Diaz <bo@example.com>
  Subject: Missed parked call from 555-0103

  A call parked from extension 202 rang back, and the caller
  hung up before anyone answered.

  Caller:     555-0103
  Parked:     2027-01-05T09:00:50Z in orbit 702
  Rang back:  2027-01-05T09:01:50Z
  Hung up:    2027-01-05T09:02:10Z after waiting 1m20s
  Call id:    c

  Dry run: 2 notices would be sent.

  """

const inputs = "log.csv --extensions ext.csv --orbits 701-702 --from pbx@example.com"

fn with_tool(scene: fn()) {
  log = morning()
  scenarios.run(
    main,
    autostart: false,
    files: [("log.csv", log), ("ext.csv", extensions_file)],
    scene,
  )
}

fn refusal(message: Str) -> CommandResult {
  CommandResult { exit_code: 2, stderr: "call-park-recall: {message}\n" }
}

test "a dry run prints the report and the notices" with scenarios {
  with_tool(() => {
    expect run_command("{inputs} --dry-run")
      == CommandResult { stdout: "{morning_report}{morning_notices}" }
  })
}

test "a second replay gives the same orbits and notices" with scenarios {
  with_tool(() => {
    first = run_command("{inputs} --dry-run")
    wait(48h)
    expect run_command("{inputs} --dry-run") == first
  })
}

test "an event for a call that isn't parked gets a warning" with scenarios {
  with_tool(() => {
    write_file("log.csv", log_file([(0, "recall,z,201,"), (5, "hangup,z,,")]))
    expect run_command("{inputs} --dry-run") == CommandResult {
      stdout: "0 parked calls\n\nDry run: 0 notices would be sent.\n",
      stderr: "call-park-recall: log.csv: line 2: ignored a recall of call z, which isn't parked\n",
    }
  })
}

test "bad input is refused, with its file and line" with scenarios {
  with_tool(() => {
    write_file("log.csv", "{morning()}2027-01-05T10:00:00Z,park,d,999,1\n")
    expect run_command("{inputs} --dry-run")
      == refusal("log.csv: line 11: extension 999 isn't in the extensions file")
    expect run_command("log.csv --extensions gone.csv --orbits 1 --from a@x.test --dry-run")
      == refusal("gone.csv: no such file or folder")
    expect run_command("log.csv --extensions ext.csv --orbits 1 --from pbx --dry-run")
      == refusal("--from must be one address, such as pbx@example.com")

    backward = run_command("log.csv --extensions ext.csv --orbits 9-1 --from a@x.test --dry-run")
    expect backward.exit_code == 2 and backward.stderr.contains("must be a range such as 701-720")
  })
}

test "output that's lost is a failure" with scenarios {
  with_tool(() => {
    process = start_command("{inputs} --dry-run")
    process.close_output()
    expect process.wait_for_exit(1m) == 3
  })
}
