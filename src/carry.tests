import ./samples { Drawn, directory, file_of, log_file }

const range = Range { first: 701, last: 702 }

fn rows_in(text: Str) -> List<Event> {
  events.parse(text, directory()) catch e { panic("the sample is valid: {e}") }
}

// Replays an export, and moves the carry on.
fn Carry.give(edit self, text: Str) -> Run {
  run = @resume(rows_in(text), directory(), range)
  self = @after(run)
  run
}

fn carry_of(rows: [(Int, Str)]) -> Carry {
  var carry = Carry {}
  _ = carry.give(log_file(rows))
  carry
}

fn export(rows: [Str]) -> Text {
  "{samples.log_header}{rows.map(row => "2027-01-05T{row}\n").join("")}"
}

test "every earlier row is counted as left out, even a repeat" {
  var carry = carry_of([(0, "park,a,201,1"), (5, "recall,a,,")])
  run = carry.give(log_file([(0, "park,a,201,1"), (0, "park,a,201,1"), (5, "recall,a,,")]))
  expect run.cut.left_out == 2 and run.cut.log.is_empty()
}

test "an export is older only if it has rows, and all are before the latest time" {
  var carry = carry_of([(0, "park,a,201,1"), (5, "hangup,z,,")])
  before = copy carry
  expect carry.give(log_file([(4, "hangup,a,,")])) fails :older(_)

  _ = carry.give(log_file([]))
  _ = carry.give(log_file([(4, "hangup,a,,"), (5, "hangup,z,,")]))
  expect carry == before
}

test "the latest time has the offset of its last new row" {
  var carry = carry_of([(0, "park,a,201,1")])
  _ = carry.give(export(["10:00:00+01:00,park,a,201,1"]))
  expect carry.latest?.offset == 0

  _ = carry.give(export(["11:00:00+02:00,hangup,z,,", "10:00:00+01:00,park,a,201,1"]))
  expect carry.latest?.offset == 120
}

test "a call is given up only after four hours, and only if it has no new row" {
  (rows, is_given_up) = each(
    (export([]), false),
    (export(["13:00:00Z,park,b,201,2", "23:00:00Z,hangup,z,,"]), false),
    (export(["13:00:00.000001Z,park,b,201,2"]), true),
    (export(["09:00:45Z,recall,a,,", "13:00:01Z,park,b,201,2"]), true),
    (export(["13:00:01Z,park,b,201,2", "23:00:00Z,recall,a,,"]), false),
  )
  var carry = carry_of([(0, "park,a,201,1"), (45, "recall,a,,")])
  run = carry.give(rows)
  expect (run.carried[0].end?.how == :given_up) == is_given_up
  expect carry.calls.any(stay => stay.call == "a") == not is_given_up
  for stay in carry.calls {
    if stay.call == "b" {
      expect stay.orbit == if is_given_up { 701 } else { 702 }
    }
  }
}

test "a call that doesn't fit this run is refused, even if it would be given up" {
  carry = carry_of([(0, "park,a,202,1")])
  rows = rows_in(export(each(["09:00:01Z,hangup,a,,"], ["23:00:00Z,hangup,z,,"])))
  var fewer = directory()
  _ = fewer.swap_remove("202")
  expect carry.resume(rows, fewer, range) fails :unlisted_parker(_)

  other = each(Range { first: 702, last: 703 }, Range { first: 1, last: 700 })
  expect carry.resume(rows, directory(), other) fails :orbit_outside(_)
}

test "a call with no orbit is carried with none, whatever the range is now" {
  carry = carry_of([
    (0, "park,a,201,1"),
    (0, "park,b,201,2"),
    (0, "park,c,201,3"),
    (1, "hangup,a,,"),
    (1, "hangup,b,,"),
  ])
  run = carry.resume(rows_in(log_file([(2, "park,d,201,4")])), directory(), Range {
    first: 1,
    last: 1,
  })

  expect run.replayed.stays.map(stay => stay.orbit) == [none, 1]
}

// Where an export ends, and how far it reaches back into the one before.
data Edge { size: u8, overlap: u8 }

// Cuts the rows into exports that are in order, and leave no gap.
fn exports_of(rows: [Drawn], edges: [Edge]) -> List<List<Drawn>> {
  var exports = List<List<Drawn>>(), end = 0
  for edge in edges {
    start = max(end - edge.overlap % 8, 0)
    end = min(end + edge.size % 8, rows.size)
    exports.push(rows[start..end])
  }

  exports + [copy rows[end..]]
}

test "wherever exports are cut, each call has the orbit, the ring and the end of the joined log" (
  drawn: List<Drawn>,
  edges: List<Edge>,
) {
  // A call that has the same row twice at one time may get another orbit, as README.md says.
  var rows = List<Drawn>()
  for row in drawn.sorted_by(row => row.0) {
    rows.push_unique((row.0, row.1, row.2, if row.1 is :park | :pickup { row.3 } else { 201 }))
  }

  var carry = Carry {}, stays = List<Stay>()
  for part in exports_of(rows, edges) {
    run = carry.give(file_of(part))
    var next = 0
    for edit stay in stays {
      if stay.end is none {
        stay = run.carried[next]
        next += 1
      }
    }

    stays.extend(run.replayed.stays[run.kept..])
  }

  expect stays == replay.run(samples.counted(file_of(rows)), range).stays
}
