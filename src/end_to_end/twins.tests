// Two abandoned parks that look just alike, and end in different exports.
import server/scenarios { CommandResult, set_peer, write_file }
import ../samples { extensions_file }
import ./tool { Command, carrying, with_tool }

const first_twin = """
  time,event,call,extension,caller
  2027-01-05T09:00:00Z,park,c1,201,555-0101
  2027-01-05T09:00:00Z,recall,c1,201,
  2027-01-05T09:00:00Z,hangup,c1,,
  2027-01-05T09:00:00Z,park,c1,201,555-0101
  2027-01-05T09:00:10Z,park,c2,202,555-0102

  """

const first_twin_output = """
  Call c1 from 555-0101
    2027-01-05T09:00:00Z  parked by 201 in orbit 701, recall timeout 45s
    2027-01-05T09:00:00Z  rang back after 0s
    2027-01-05T09:00:00Z  hung up after 0s
    => lost: rang back, and nobody answered

  Call c1 from 555-0101
    2027-01-05T09:00:00Z  parked by 201 in orbit 701, recall timeout 45s
    => still parked when the log ends

  Call c2 from 555-0102
    2027-01-05T09:00:10Z  parked by 202 with no orbit free, recall timeout 1m0s
    => still parked when the log ends

  3 parked calls
    1 lost: rang back, and nobody answered
    2 still parked when the log ends

  0 of 1 notice sent.

  """

const second_twin = """
  time,event,call,extension,caller
  2027-01-05T09:00:20Z,park,c3,202,555-0101
  2027-01-05T09:00:45Z,recall,c1,201,
  2027-01-05T09:00:50Z,hangup,c1,,
  2027-01-05T09:01:10Z,recall,c2,202,
  2027-01-05T09:01:15Z,hangup,c2,,
  2027-01-05T09:01:20Z,recall,c3,202,
  2027-01-05T09:01:25Z,hangup,c3,,

  """

const second_twin_output = """
  Continuing from 2027-01-05T09:00:10Z, with 0 earlier rows left out.

  Call c1 from 555-0101 (carried over)
    2027-01-05T09:00:00Z  parked by 201 in orbit 701, recall timeout 30s
    2027-01-05T09:00:45Z  rang back after 45s
    2027-01-05T09:00:50Z  hung up after 50s
    => lost: rang back, and nobody answered

  Call c2 from 555-0102 (carried over)
    2027-01-05T09:00:10Z  parked by 202 with no orbit free, recall timeout 1m0s
    2027-01-05T09:01:10Z  rang back after 1m0s
    2027-01-05T09:01:15Z  hung up after 1m5s
    => lost: rang back, and nobody answered

  Call c3 from 555-0101
    2027-01-05T09:00:20Z  parked by 202 with no orbit free, recall timeout 1m0s
    2027-01-05T09:01:20Z  rang back after 1m0s
    2027-01-05T09:01:25Z  hung up after 1m5s
    => lost: rang back, and nobody answered

  3 parked calls
    3 lost: rang back, and nobody answered

  From: Call park <pbx@example.com>
  To: Cy Park <cy@example.com>
  Subject: Missed parked call from 555-0101

  A call parked from extension 201 rang back, and the caller
  hung up before anyone answered.

  Caller:     555-0101
  Parked:     2027-01-05T09:00:00Z in orbit 701
  Rang back:  2027-01-05T09:00:00Z
  Hung up:    2027-01-05T09:00:00Z after waiting 0s
  Call id:    c1

  From: Call park <pbx@example.com>
  To: Bo Diaz <bo@example.com>
  Subject: Missed parked call from 555-0102

  A call parked from extension 202 rang back, and the caller
  hung up before anyone answered.

  Caller:     555-0102
  Parked:     2027-01-05T09:00:10Z with no orbit free
  Rang back:  2027-01-05T09:01:10Z
  Hung up:    2027-01-05T09:01:15Z after waiting 1m5s
  Call id:    c2

  From: Call park <pbx@example.com>
  To: Bo Diaz <bo@example.com>
  Subject: Missed parked call from 555-0101

  A call parked from extension 202 rang back, and the caller
  hung up before anyone answered.

  Caller:     555-0101
  Parked:     2027-01-05T09:00:20Z with no orbit free
  Rang back:  2027-01-05T09:01:20Z
  Hung up:    2027-01-05T09:01:25Z after waiting 1m5s
  Call id:    c3
  Also lost:  2027-01-05T09:00:00Z, parked by 201

  Dry run: 3 of 4 notices would be sent.

  """

const no_rows_output = """
  Continuing from 2027-01-05T09:00:10Z, with 0 earlier rows left out.

  Call c1 from 555-0101 (carried over)
    2027-01-05T09:00:00Z  parked by 201 in orbit 701, recall timeout 30s
    => still parked when the log ends

  Call c2 from 555-0102 (carried over)
    2027-01-05T09:00:10Z  parked by 202 with no orbit free, recall timeout 1m0s
    => still parked when the log ends

  2 parked calls
    2 still parked when the log ends

  From: Call park <pbx@example.com>
  To: Cy Park <cy@example.com>
  Subject: Missed parked call from 555-0101

  A call parked from extension 201 rang back, and the caller
  hung up before anyone answered.

  Caller:     555-0101
  Parked:     2027-01-05T09:00:00Z in orbit 701
  Rang back:  2027-01-05T09:00:00Z
  Hung up:    2027-01-05T09:00:00Z after waiting 0s
  Call id:    c1

  Dry run: 1 of 1 notice would be sent.

  """

test "twins on each side of a cut have their own ids, and go to the extension's new owner"
    with scenarios {
  with_tool(() => {
    one_orbit = Command { ..carrying, orbits: "701" }
    set_peer("smtp", :down)
    first = one_orbit.give(first_twin)
    expect first.exit_code == 1 and first.stderr.contains("relay")
    expect first.stdout == first_twin_output

    id = "609e1ece1781c14e986ebf9120cb06e8"  // the second twin's
    write_file("sent", "sending {id}\nsent {id}\n")
    write_file(
      "ext.csv",
      extensions_file.replace("Ann Lee,ann@example.com,45", "Cy Park,cy@example.com,30"),
    )
    expect one_orbit.give(second_twin, "--dry-run") == CommandResult { stdout: second_twin_output }
    expect one_orbit.give(samples.log_header.trim(), "--dry-run")
      == CommandResult { stdout: no_rows_output }
  })
}
