import ../carry { Carry, carry_of, give }
import ../events { Stamp }
import ../samples { export }

test "a call is given up only four hours after its ring, and only if it has no new row" {
  (rows, is_given_up) = each(
    (export([]), false),
    (export(["2027-01-05T13:00:45Z,park,b,201,2", "2027-01-05T23:00:00Z,hangup,z,,"]), false),
    (export(["2027-01-05T13:00:45.000001Z,park,b,201,2"]), true),
    (export(["2027-01-05T09:00:45Z,recall,a,,", "2027-01-05T13:00:46Z,park,b,201,2"]), true),
    (export(["2027-01-05T13:00:46Z,park,b,201,2", "2027-01-05T23:00:00Z,recall,a,,"]), false),
  )
  var carry = carry_of([(0, "park,a,201,1"), (45, "recall,a,,")])
  run = give(edit carry, rows)
  expect (run.carried[0].end?.how == :given_up) == is_given_up
  expect carry.calls.any(stay => stay.call == "a") == not is_given_up
  for stay in carry.calls {
    if stay.call == "b" {
      expect stay.orbit == if is_given_up { 701 } else { 702 }
    }
  }
}

// How long after the row before it a row comes.
table Pause | size: Duration {
  instant   | 1us
  one_hour  | 1h
  three     | 3h
  four      | 4h
}

data Timed { pause: Pause, kind: samples.Kind, call: samples.Call }

test "a carried call is given up just when nothing has been heard of it for over four hours" (
  exports: List<List<Timed>>,
) {
  var carry = Carry {}, now = Stamp { moment: Moment.epoch() }, heard = Map<Text, Moment>()
  for rows in exports {
    start = now.moment + (rows.first()?.pause.size else continue)
    silent = carry.calls.map(stay => stay.call).filter(call => {
      start - heard[call] > 4h and rows.all(row => row.call.name != call)
    })

    var text = copy samples.log_header
    for row in rows {
      now.moment += row.pause.size
      text.add("{now},{row.kind.name},{row.call.name},201,\n")
      heard[row.call.name] = now.moment
    }

    given_up = give(edit carry, text).carried.filter(stay => stay.end?.how == :given_up)
    expect given_up.map(stay => stay.call) == silent
  }
}

test "a given-up call isn't lost, even if a later export has its hangup" {
  var carry = carry_of([(0, "park,a,201,1")])
  _ = give(edit carry, export(["2027-01-05T13:00:01Z,park,b,201,1"]))
  run = give(edit carry, export([
    "2027-01-05T13:00:02Z,hangup,a,,", "2027-01-05T13:00:03Z,park,c,201,1",
  ]))
  expect (run.carried + run.new_stays).map(stay => stay.also_lost) == [none, none]
}
