// The log that each test starts with, and what the command says about it.
import ../samples { log_file }

// Ann's call a and Bo's call c are abandoned. Call b is picked up.
pub fn log() -> Text {
  log_file([
    (0, "park,a,201,555-0101"),
    (10, "park,b,202,555-0102"),
    (20, "pickup,b,305,"),
    (45, "recall,a,201,"),
    (50, "park,c,202,555-0103"),
    (60, "hangup,a,,"),
    (90, "hangup,b,,"),
    (110, "recall,c,202,"),
    (130, "hangup,c,,"),
  ])
}

pub const report = """
  Call a from 555-0101
    2027-01-05T09:00:00Z  parked by 201 in orbit 701, recall timeout 45s
    2027-01-05T09:00:45Z  rang back after 45s
    2027-01-05T09:01:00Z  hung up after 1m0s
    => lost: rang back, and nobody answered

  Call b from 555-0102
    2027-01-05T09:00:10Z  parked by 202 in orbit 702, recall timeout 1m0s
    2027-01-05T09:00:20Z  picked up by 305 after 10s
    => picked up

  Call c from 555-0103
    2027-01-05T09:00:50Z  parked by 202 in orbit 702, recall timeout 1m0s
    2027-01-05T09:01:50Z  rang back after 1m0s
    2027-01-05T09:02:10Z  hung up after 1m20s
    => lost: rang back, and nobody answered

  3 parked calls
    1 picked up
    2 lost: rang back, and nobody answered

  """

pub const notices = """

  From: Call park <pbx@example.com>
  To: Ann Lee <ann@example.com>
  Subject: Missed parked call from 555-0101

  A call parked from extension 201 rang back, and the caller
  hung up before anyone answered.

  Caller:     555-0101
  Parked:     2027-01-05T09:00:00Z in orbit 701
  Rang back:  2027-01-05T09:00:45Z
  Hung up:    2027-01-05T09:01:00Z after waiting 1m0s
  Call id:    a

  From: Call park <pbx@example.com>
  To: Bo Diaz <bo@example.com>
  Subject: Missed parked call from 555-0103

  A call parked from extension 202 rang back, and the caller
  hung up before anyone answered.

  Caller:     555-0103
  Parked:     2027-01-05T09:00:50Z in orbit 702
  Rang back:  2027-01-05T09:01:50Z
  Hung up:    2027-01-05T09:02:10Z after waiting 1m20s
  Call id:    c

  Dry run: 2 of 2 notices would be sent.

  """

pub const ann_label = "the notice to ann@example.com about call a parked at 2027-01-05T09:00:00Z"
pub const bo_label = "the notice to bo@example.com about call c parked at 2027-01-05T09:00:50Z"
