import ./samples { Drawn, directory, export, file_of, log_file, parsed }

const range = Range { first: 701, last: 702 }

// Replays an export, and moves the carry on. No notice is ever sent.
pub fn give(edit carry: Carry, text: Str) -> Run {
  run = carry.resume(parsed(text), directory(), range, History())
  carry = carry.after(run, History())
  run
}

pub fn carry_of(rows: [(Int, Str)]) -> Carry {
  var carry = Carry {}
  _ = give(edit carry, log_file(rows))
  carry
}

test "every earlier row is counted as left out, even a repeat" {
  var carry = carry_of([(0, "park,a,201,1"), (5, "recall,a,,")])
  run = give(edit carry, log_file([(0, "park,a,201,1"), (0, "park,a,201,1"), (5, "recall,a,,")]))
  expect run.cut.left_out == 2 and run.cut.new_rows.is_empty()
}

test "an export is older only if it has rows, and all are before the latest time" {
  var carry = carry_of([(0, "park,a,201,1"), (5, "hangup,z,,")])
  before = copy carry
  expect give(edit carry, log_file([(4, "hangup,a,,")])) fails :older(_)

  _ = give(edit carry, log_file([]))
  _ = give(edit carry, log_file([(4, "hangup,a,,"), (5, "hangup,z,,")]))
  expect carry == before
}

test "the latest time has the offset of its last new row" {
  var carry = carry_of([(0, "park,a,201,1")])
  _ = give(edit carry, export(["2027-01-05T10:00:00+01:00,park,a,201,1"]))
  expect carry.latest?.offset == 0

  _ = give(edit carry, export([
    "2027-01-05T11:00:00+02:00,hangup,z,,", "2027-01-05T10:00:00+01:00,park,a,201,1",
  ]))
  expect carry.latest?.offset == 120
}

test "a call that doesn't fit this run is refused, even if it would be given up" {
  carry = carry_of([(0, "park,a,202,1")])
  rows =
    parsed(export(each(["2027-01-05T09:00:01Z,hangup,a,,"], ["2027-01-05T23:00:00Z,hangup,z,,"])))
  var fewer = directory()
  _ = fewer.swap_remove("202")
  expect carry.resume(rows, fewer, range, History()) fails :unlisted_parker(_)

  other = each(Range { first: 702, last: 703 }, Range { first: 1, last: 700 })
  expect carry.resume(rows, directory(), other, History()) fails :orbit_outside(_)
}

test "a call with no orbit is carried with none, whatever the range is now" {
  carry = carry_of([
    (0, "park,a,201,1"),
    (0, "park,b,201,2"),
    (0, "park,c,201,3"),
    (1, "hangup,a,,"),
    (1, "hangup,b,,"),
  ])
  rows = parsed(log_file([(2, "park,d,201,4")]))
  run = carry.resume(rows, directory(), Range { first: 1, last: 1 }, History())
  expect (run.carried + run.new_stays).map(stay => stay.orbit) == [none, 1]
}

// Where an export ends, and how far it reaches back into the one before.
data Edge { size: u8, overlap: u8 }

// Cuts the rows into exports that are in order, and leave no gap.
fn exports_of<T: Copy + Owned>(rows: [T], edges: [Edge]) -> List<List<T>> {
  var exports = List<List<T>>(), end = 0
  for edge in edges {
    start = max(end - edge.overlap % 8, 0)
    end = min(end + edge.size % 8, rows.size)
    exports.push(rows[start..end])
  }

  exports + [copy rows[end..]]
}

fn mails_of(calls: [MissedCall]) -> List<Text> {
  all = notices.for_calls([], calls, directory())
  all.map(notice => "{notice.id()} {notices.preview(notice.mail(notice.owner.address))}").sorted()
}

test "wherever exports are cut, each call has the orbit, the ring and the end of the joined log" (
  drawn: List<Drawn>,
  edges: List<Edge>,
) {
  // A call that has the same row twice at one time may get another orbit, as README.md says.
  var rows = List<Drawn>()
  for row in drawn.sorted_by(row => row.0) {
    rows.push_unique((row.0, row.1, row.2, if row.1 is :park | :pickup { row.3 } else { 201 }))
  }

  var carry = Carry {}, stays = List<Stay>()
  for part in exports_of(rows, edges) {
    run = give(edit carry, file_of(part))
    var next = 0
    for edit stay in stays {
      if stay.end is none {
        stay = run.carried[next]
        next += 1
      }
    }

    stays.extend(run.new_stays)
  }

  expect stays == replay.run(samples.counted(file_of(rows)), range).stays
  expect mails_of(carry.unsent) == mails_of(missed_calls.in_stays(stays))
}

test "a carried notice comes first, and goes to whoever owns the extension now" {
  carry = carry_of([(0, "park,b,202,2"), (1, "park,a,201,1"), (2, "recall,a,,"), (3, "hangup,a,,")])
  rows = parsed(log_file([(4, "recall,b,,"), (5, "hangup,b,,")]))
  var owners = directory()
  owners["201"] = directory()["202"]
  due = carry.resume(rows, owners, range, History()).notices
  expect due.map(notice => "{notice.missed.stay.call} {notice.owner.name}")
    == ["a Bo Diaz", "b Bo Diaz"]

  _ = owners.swap_remove("201")
  expect carry.resume(rows, owners, range, History()) fails :unlisted_parker(_)
}

fn ids_in(text: Str) -> List<Text> {
  stays = replay.run(samples.counted(text), range).stays
  missed_calls.in_stays(stays).map(missed => "{missed.id()}")
}

// A park's twins, and repeats that span a cut, are all among one call's rows at one time.
fn check_ids(parts: [List<samples.Kind>]) {
  // Later exports carry the call on, and then abandon it if it's still parked.
  later: [List<Drawn>; 2] = [[(1, :recall, :a, 201)], [(2, :hangup, :a, 201)]]
  exports = parts.map(kinds => samples.at_once(kinds))

  // A notice that a shorter joined log had can't be undone.
  var carry = Carry {}, joined = List<Drawn>(), last = List<Drawn>(), expected = List<Text>()
  for rows in exports + later {
    if not rows.is_empty() and rows != last {
      joined.extend(rows)
      last = rows
    }

    for id in ids_in(file_of(joined)) { expected.push_unique(id) }
    expect give(edit carry, file_of(rows)).notices.map(notice => "{notice.id()}") == expected
  }
}

test "each notice has the joined log's id, however often one call is parked at the time of a cut" (
  parts: List<List<samples.Kind>>,
) {
  set_time_limit(120s)
  check_ids(parts)
}

test "twins and repeats keep the joined log's ids, wherever two cuts fall among them" {
  kinds = samples.kinds_of(each("prhprh", "prhp", "prhuprh", "prhuprhup", "rhprhp", "prprhrprh"))
  for second in 0..=kinds.size {
    for first in 0..=second {
      check_ids([copy kinds[..first], copy kinds[first..second], copy kinds[second..]])
    }
  }
}

test "a call that's cut between its ring and its hangup at one time isn't its own twin" {
  rows: [(Int, Str)] = [(1, "park,a,201,1"), (2, "recall,a,,"), (2, "hangup,a,,")]
  var carry = carry_of(rows[..2])
  expect give(edit carry, log_file(rows[2..])).notices.map(notice => "{notice.id()}")
    == ids_in(log_file(rows))
}

fn check_given_again(first: [Drawn], last: [Drawn]) {
  var carry = Carry {}
  for rows in [first, last] { _ = give(edit carry, file_of(rows)) }
  before = copy carry
  expect give(edit carry, file_of(last)).cut.new_rows.is_empty() and carry == before
}

test "giving the last export again changes nothing" (first: List<Drawn>, last: List<Drawn>) {
  check_given_again(first.filter(row => row.0 == 0), last.filter(row => row.0 == 0))
  check_given_again(first.filter(row => row.0 == 0), last.sorted_by(row => row.0))
}

// The first two rows of the second export are dropped as a repeat, but wouldn't be the next time.
test "an export that began partway through a repeat makes no second notice if it's given again" {
  check_given_again(samples.at_once([:park]), samples.at_once([:recall, :park, :recall, :hangup]))
}

// A call that may ring, and hangs up. Times are in half hours, and too few to give a call up.
data Visit { parked: Halves, wait: Halves, rings: Bool, parker: samples.Parker, is_regular: Bool }
type Halves = Int where 0 <= it <= 4

fn row_at(halves: Int, rest: Str) -> Text {
  "2027-01-05T{(9 + halves / 2).zero_pad(2)}:{(halves % 2 * 30).zero_pad(2)}:00Z,{rest}"
}

test "wherever exports are cut, each notice names the lost call that it does in the joined log" (
  visits: List<Visit>,
  edges: List<Edge>,
) {
  var rows = List<Text>()
  for call, visit in visits {
    caller = if visit.is_regular { "1" } else { "2" }
    rows.push(row_at(visit.parked, "park,{call},{visit.parker},{caller}"))
    if visit.rings { rows.push(row_at(visit.parked, "recall,{call},,")) }
    rows.push(row_at(visit.parked + visit.wait, "hangup,{call},,"))
  }

  rows.sort_by(row => row.cut(',').0)
  var carry = Carry {}
  for part in exports_of(rows, edges) { _ = give(edit carry, export(part)) }

  joined = replay.run(samples.counted(export(rows)), range).stays
  expect mails_of(carry.unsent) == mails_of(missed_calls.in_stays(joined))
}

test "a lost call is carried for an hour, and no longer" {
  var carry = carry_of([(0, "park,a,201,1"), (0, "hangup,a,,")])
  _ = give(edit carry, export(["2027-01-05T10:00:00Z,hangup,z,,"]))
  expect give(edit carry, export(["2027-01-05T10:00:00Z,park,b,201,1"])).new_stays[0].also_lost
    is not none

  _ = give(edit carry, export(["2027-01-05T10:00:00.000001Z,hangup,z,,"]))
  expect carry.losses == Losses()
}

test "a caller who is lost in every export doesn't make the carry grow" {
  var carry = Carry {}, sizes = List<Int>()
  for second in 0..50 {
    _ = give(edit carry, log_file([(second, "park,a,201,1"), (second, "hangup,a,,")]))
    sizes.push(bytes.encode(carry).size)
  }

  expect Set.of(sizes[1..]).size == 1
}

// The joined log drops the second hangup as a repeat, and so names the first.
test "a hangup that can't be undone at a cut is still the last loss" {
  first: [(Int, Str)] = [
    (0, "park,a,202,1"),
    (1, "hangup,a,,"),
    (1, "park,a,201,1"),
    (1, "hangup,a,,"),
  ]
  second: [(Int, Str)] = [(1, "park,a,201,1"), (2, "park,b,201,1")]
  expect replay.run(samples.log(first + second), range).stays.last()?.also_lost?.parker == "202"

  var carry = carry_of(first)
  expect give(edit carry, log_file(second)).new_stays.last()?.also_lost?.parker == "201"
}
