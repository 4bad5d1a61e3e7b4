// Carried calls that are given up after four hours of silence.
import server/scenarios { CommandResult }
import ../samples { log_file }
import ./carry_refusals { too_far_ahead, wrong_year }
import ./exports { c2_notice, c6_notice, give_two_with_relay_down, third_export, third_report }
import ./tool { carrying, mail_counts, mailed_bodies, with_tool }

test "a call that has waited over four hours is given up, and its orbit is free" with scenarios {
  with_tool(() => {
    give_two_with_relay_down()
    expect carrying.give(third_export, "--dry-run") == CommandResult {
      stdout: "{third_report}{c2_notice}{c6_notice}\nDry run: 2 of 2 notices would be sent.\n",
    }
  })
}

test "a call that has just rung again keeps its orbit, and gets its notice" with scenarios {
  with_tool(() => {
    first = log_file([(0, "park,c1,201,555-0101"), (45, "recall,c1,201,")])
    expect carrying.give("{first}2027-01-05T13:00:00Z,recall,c1,201,\n").exit_code == 0

    second = carrying.give(samples.export(["2027-01-05T13:00:01Z,park,c2,202,555-0102"]))
    expect second.stdout.contains("parked by 202 in orbit 702")
    expect carrying.give(samples.export(["2027-01-05T13:00:10Z,hangup,c1,,"])).exit_code == 0
    expect mail_counts() == (1, 0)
    expect mailed_bodies()[0].contains("Rang back:  2027-01-05T09:00:45Z\n")
  })
}

const three_ringing = """
  time,event,call,extension,caller
  2027-01-05T09:00:00Z,park,c1,201,555-0101
  2027-01-05T09:00:10Z,park,c2,202,555-0102
  2027-01-05T09:00:11Z,park,c3,202,555-0103
  2027-01-05T09:00:45Z,recall,c1,201,
  2027-01-05T09:01:10Z,recall,c2,202,
  2027-01-05T09:01:11Z,recall,c3,202,
  2027-01-05T13:00:00Z,recall,c1,201,

  """

const one_given_up = """
  Continuing from 2027-01-05T13:00:00Z, with 0 earlier rows left out.

  Call c1 from 555-0101 (carried over)
    2027-01-05T09:00:00Z  parked by 201 in orbit 701, recall timeout 45s
    2027-01-05T09:00:45Z  rang back after 45s
    => still ringing back when the log ends

  Call c2 from 555-0102 (carried over)
    2027-01-05T09:00:10Z  parked by 202 in orbit 702, recall timeout 1m0s
    2027-01-05T09:01:10Z  rang back after 1m0s
    => given up, with no end in the log

  Call c3 from 555-0103 (carried over)
    2027-01-05T09:00:11Z  parked by 202 in orbit 703, recall timeout 1m0s
    2027-01-05T09:01:11Z  rang back after 1m0s
    => still ringing back when the log ends

  Call c4 from 555-0104
    2027-01-05T13:01:11Z  parked by 202 in orbit 702, recall timeout 1m0s
    => still parked when the log ends

  4 parked calls
    2 still ringing back when the log ends
    1 still parked when the log ends
    1 given up, with no end in the log

  0 of 0 notices sent.

  """

const another_given_up = """
  Continuing from 2027-01-05T13:01:11Z, with 0 earlier rows left out.

  Call c1 from 555-0101 (carried over)
    2027-01-05T09:00:00Z  parked by 201 in orbit 701, recall timeout 45s
    2027-01-05T09:00:45Z  rang back after 45s
    2027-01-05T13:01:20Z  hung up after 4h1m20s
    => lost: rang back, and nobody answered

  Call c3 from 555-0103 (carried over)
    2027-01-05T09:00:11Z  parked by 202 in orbit 703, recall timeout 1m0s
    2027-01-05T09:01:11Z  rang back after 1m0s
    => given up, with no end in the log

  Call c4 from 555-0104 (carried over)
    2027-01-05T13:01:11Z  parked by 202 in orbit 702, recall timeout 1m0s
    2027-01-05T13:01:30Z  picked up by 201 after 19s
    => picked up

  3 parked calls
    1 picked up
    1 lost: rang back, and nobody answered
    1 given up, with no end in the log

  From: Call park <pbx@example.com>
  To: Ann Lee <ann@example.com>
  Subject: Missed parked call from 555-0101

  A call parked from extension 201 rang back, and the caller
  hung up before anyone answered.

  Caller:     555-0101
  Parked:     2027-01-05T09:00:00Z in orbit 701
  Rang back:  2027-01-05T09:00:45Z
  Hung up:    2027-01-05T13:01:20Z after waiting 4h1m20s
  Call id:    c1

  Dry run: 1 of 1 notice would be sent.

  """

test "each carried call has four hours from its own last ring, and shows its first" with scenarios {
  with_tool(() => {
    expect carrying.give(three_ringing).exit_code == 0
    expect carrying.give(samples.export(["2027-01-05T13:01:11Z,park,c4,202,555-0104"]))
      == CommandResult { stdout: one_given_up }

    expect carrying.give(wrong_year)
      == too_far_ahead(3, "2072-01-05T13:01:25Z", "2027-01-05T13:01:30Z")
    mended = wrong_year.replace("2072-01-05T13:01:25Z,hangup,c9,,\n", "")
    expect carrying.give(mended, "--dry-run") == CommandResult { stdout: another_given_up }

    later =
      carrying.give(samples.export(["2027-04-05T13:01:11Z,park,c5,201,555-0105"]), "--dry-run")
    expect later.stdout.contains("1 still parked when the log ends\n  3 given up, with no end")
  })
}
