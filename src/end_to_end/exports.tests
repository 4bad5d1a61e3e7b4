// Three exports that follow one another, and what --carry makes of them.
import server/scenarios { set_peer }
import ../samples
import ./tool { carrying }

pub const first_export = """
  time,event,call,extension,caller
  2027-01-05T09:00:00Z,park,c1,201,555-0101
  2027-01-05T09:00:10Z,park,c2,202,555-0102
  2027-01-05T09:00:20Z,pickup,c1,203,
  2027-01-05T09:00:30Z,park,c3,201,555-0103
  2027-01-05T09:01:10Z,recall,c2,202,
  2027-01-05T09:01:10Z,park,c4,202,555-0104

  """

pub const second_export = """
  time,event,call,extension,caller
  2027-01-05T09:00:30Z,park,c3,201,555-0103
  2027-01-05T09:01:10Z,recall,c2,202,
  2027-01-05T09:01:10Z,park,c4,202,555-0104
  2027-01-05T09:01:10Z,pickup,c3,203,
  2027-01-05T09:01:20Z,recall,c2,202,
  2027-01-05T09:01:25Z,hangup,c2,,
  2027-01-05T09:01:30Z,park,c5,201,555-0105

  """

pub const third_export = """
  time,event,call,extension,caller
  2027-01-05T13:01:30Z,park,c6,201,555-0106
  2027-01-05T13:01:40Z,park,c7,202,
  2027-01-05T13:02:15Z,recall,c6,201,
  2027-01-05T13:02:20Z,pickup,c7,203,
  2027-01-05T13:02:30Z,hangup,c6,,

  """

pub const first_output = """
  Call c1 from 555-0101
    2027-01-05T09:00:00Z  parked by 201 in orbit 701, recall timeout 45s
    2027-01-05T09:00:20Z  picked up by 203 after 20s
    => picked up

  Call c2 from 555-0102
    2027-01-05T09:00:10Z  parked by 202 in orbit 702, recall timeout 1m0s
    2027-01-05T09:01:10Z  rang back after 1m0s
    => still ringing back when the log ends

  Call c3 from 555-0103
    2027-01-05T09:00:30Z  parked by 201 in orbit 701, recall timeout 45s
    => still parked when the log ends

  Call c4 from 555-0104
    2027-01-05T09:01:10Z  parked by 202 in orbit 703, recall timeout 1m0s
    => still parked when the log ends

  4 parked calls
    1 picked up
    1 still ringing back when the log ends
    2 still parked when the log ends

  0 of 0 notices sent.

  """

pub const second_report = """
  Continuing from 2027-01-05T09:01:10Z, with 1 earlier row left out.

  Call c2 from 555-0102 (carried over)
    2027-01-05T09:00:10Z  parked by 202 in orbit 702, recall timeout 1m0s
    2027-01-05T09:01:10Z  rang back after 1m0s
    2027-01-05T09:01:25Z  hung up after 1m15s
    => lost: rang back, and nobody answered

  Call c3 from 555-0103 (carried over)
    2027-01-05T09:00:30Z  parked by 201 in orbit 701, recall timeout 45s
    2027-01-05T09:01:10Z  picked up by 203 after 40s
    => picked up

  Call c4 from 555-0104 (carried over)
    2027-01-05T09:01:10Z  parked by 202 in orbit 703, recall timeout 1m0s
    => still parked when the log ends

  Call c5 from 555-0105
    2027-01-05T09:01:30Z  parked by 201 in orbit 701, recall timeout 45s
    => still parked when the log ends

  4 parked calls
    1 picked up
    1 lost: rang back, and nobody answered
    2 still parked when the log ends

  """

pub const repeated_report = """
  Continuing from 2027-01-05T09:01:30Z, with 6 earlier rows left out.

  Call c4 from 555-0104 (carried over)
    2027-01-05T09:01:10Z  parked by 202 in orbit 703, recall timeout 1m0s
    => still parked when the log ends

  Call c5 from 555-0105 (carried over)
    2027-01-05T09:01:30Z  parked by 201 in orbit 701, recall timeout 45s
    => still parked when the log ends

  2 parked calls
    2 still parked when the log ends

  """

pub const third_report = """
  Continuing from 2027-01-05T09:01:30Z, with 0 earlier rows left out.

  Call c4 from 555-0104 (carried over)
    2027-01-05T09:01:10Z  parked by 202 in orbit 703, recall timeout 1m0s
    => given up, with no end in the log

  Call c5 from 555-0105 (carried over)
    2027-01-05T09:01:30Z  parked by 201 in orbit 701, recall timeout 45s
    => still parked when the log ends

  Call c6 from 555-0106
    2027-01-05T13:01:30Z  parked by 201 in orbit 702, recall timeout 45s
    2027-01-05T13:02:15Z  rang back after 45s
    2027-01-05T13:02:30Z  hung up after 1m0s
    => lost: rang back, and nobody answered

  Call c7 from a withheld number
    2027-01-05T13:01:40Z  parked by 202 in orbit 703, recall timeout 1m0s
    2027-01-05T13:02:20Z  picked up by 203 after 40s
    => picked up

  4 parked calls
    1 picked up
    1 lost: rang back, and nobody answered
    1 still parked when the log ends
    1 given up, with no end in the log

  """

pub const c2_notice = """

  From: Call park <pbx@example.com>
  To: Bo Diaz <bo@example.com>
  Subject: Missed parked call from 555-0102

  A call parked from extension 202 rang back, and the caller
  hung up before anyone answered.

  Caller:     555-0102
  Parked:     2027-01-05T09:00:10Z in orbit 702
  Rang back:  2027-01-05T09:01:10Z
  Hung up:    2027-01-05T09:01:25Z after waiting 1m15s
  Call id:    c2

  """

pub const c6_notice = """

  From: Call park <pbx@example.com>
  To: Ann Lee <ann@example.com>
  Subject: Missed parked call from 555-0106

  A call parked from extension 201 rang back, and the caller
  hung up before anyone answered.

  Caller:     555-0106
  Parked:     2027-01-05T13:01:30Z in orbit 702
  Rang back:  2027-01-05T13:02:15Z
  Hung up:    2027-01-05T13:02:30Z after waiting 1m0s
  Call id:    c6

  """

pub fn upside_down(export: Str) -> Text {
  samples.export(export.lines()[1..].reversed().map(row => copy row))
}

// Leaves c4 and c5 parked, and the notice about c2 unsent.
pub fn give_two_with_relay_down() {
  set_peer("smtp", :down)
  expect carrying.give(first_export).exit_code == 0 and carrying.give(second_export).exit_code == 1
}
