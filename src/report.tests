import ./orbits { Range }
import ./samples { directory, log }

fn report_of(rows: [(Int, Str)]) -> Text {
  write(replay.run(log(rows), Range { first: 701, last: 701 }).stays, directory())
}

// What the report concludes about the last call that was parked.
fn verdict(rows: [(Int, Str)]) -> Text {
  line = report_of(rows).lines().last_where(line => line.starts_with("  => ")) else return ""
  line.trim_prefix("  => ")
}

test "a hangup is judged by the parker's own timeout" {
  early = "lost: hung up before the recall was due"
  overdue = "lost: the recall was due, but never rang"
  expect verdict([(0, "park,a,201,1"), (45, "hangup,a,,")]) == early
  expect verdict([(0, "park,a,201,1"), (46, "hangup,a,,")]) == overdue
  expect verdict([(0, "park,a,202,1"), (46, "hangup,a,,")]) == early
}

test "a call that finds no orbit is lost for that reason, unless it rings back" {
  expect verdict([(0, "park,a,201,1"), (1, "park,b,201,2"), (2, "hangup,b,,")])
    == "lost: every orbit was busy"
  expect verdict([(0, "park,a,201,1"), (1, "park,b,201,2"), (2, "recall,b,,"), (3, "hangup,b,,")])
    == "lost: rang back, and nobody answered"
}

test "a call that the log doesn't finish isn't called lost" {
  expect verdict([(0, "park,a,201,1")]) == "still parked when the log ends"
  expect verdict([(0, "park,a,201,1"), (45, "recall,a,,")])
    == "still ringing back when the log ends"
}

test "a call that's picked up twice within a second isn't called lost" {
  expect verdict([
    (0, "park,a,201,1"),
    (9, "pickup,a,201,"),
    (9, "park,a,201,1"),
    (9, "pickup,a,201,"),
    (300, "hangup,a,,"),
  ]) == "picked up"
}

test "a call that's parked twice has a paragraph for each time" {
  expect report_of([(0, "park,a,201,"), (70, "park,a,202,"), (75, "pickup,a,,")]) == """
    Call a from a withheld number
      2027-01-05T09:00:00Z  parked by 201 in orbit 701, recall timeout 45s
      2027-01-05T09:01:10Z  parked again after 1m10s
      => parked again, with no pickup in the log

    Call a from a withheld number
      2027-01-05T09:01:10Z  parked by 202 in orbit 701, recall timeout 1m0s
      2027-01-05T09:01:15Z  picked up after 5s
      => picked up

    2 parked calls
      1 picked up
      1 parked again, with no pickup in the log

    """
}

test "an empty log has only a total" { expect report_of([]) == "0 parked calls\n" }

test "a stray's warning names its line and its kind" {
  strays = log([(0, "pickup,a,201,"), (1, "recall,b,,")])
  expect strays.map(stray => stray_warning(stray)) == [
    "line 2: ignored a pickup of call a, which isn't parked",
    "line 3: ignored a recall of call b, which isn't parked",
  ]
}

test "carried calls come first, and one that's given up keeps its ring and is counted last" {
  rows: [(Int, Str)] = [(0, "park,a,201,1"), (45, "recall,a,,"), (50, "park,b,202,2")]
  stays = replay.run(log(rows), Range { first: 701, last: 702 }).stays
  given_up = Stay { ..stays[0], end: replay.End { at: stays[1].parked, how: :given_up } }
  expect write(stays[1..], directory(), carried: [given_up]) == """
    Call a from 1 (carried over)
      2027-01-05T09:00:00Z  parked by 201 in orbit 701, recall timeout 45s
      2027-01-05T09:00:45Z  rang back after 45s
      => given up, with no end in the log

    Call b from 2
      2027-01-05T09:00:50Z  parked by 202 in orbit 702, recall timeout 1m0s
      => still parked when the log ends

    2 parked calls
      1 still parked when the log ends
      1 given up, with no end in the log

    """
}

test "a run that continues says from when, and how many rows it left out" {
  latest = Stamp { moment: log([(5, "hangup,a,,")])[0].at.moment, offset: 60 }
  (count, words) = each((0, "0 earlier rows"), (1, "1 earlier row"), (1200, "1,200 earlier rows"))
  expect continuation(latest, count)
    == "Continuing from 2027-01-05T10:00:05+01:00, with {words} left out.\n\n"
}
