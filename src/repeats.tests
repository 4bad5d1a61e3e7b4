import ./orbits { Range }
import ./replay { Stay }
import ./samples { Drawn, counted, file_of, log, log_header, parsed, rows_of }

test "a repeated event counts once" {
  kept = log([(0, "park,a,201,1"), (5, "recall,a,,"), (0, "park,a,201,1"), (6, "recall,a,,")])
  expect kept.map(event => event.line) == [2, 3, 5]
}

test "a row is a repeat even if it gives its time with another offset" {
  rows = "2027-01-05T10:00:00+01:00,park,a,201,1\n2027-01-05T09:00:00Z,park,a,201,1\n"
  expect counted("{log_header}{rows}").map(event => event.line) == [2]
}

test "a second park at the very same time counts after a pickup, in however many exports" {
  rows: [(Int, Str)] = [(0, "park,a,201,1"), (0, "pickup,a,201,"), (0, "park,a,201,1")]
  kept = log(each(copy rows, rows + rows, rows + rows + rows))
  expect kept.map(event => event.line) == [2, 3, 4]
}

// There's no telling these rows from those of two exports that overlap.
test "a park and its pickup that come twice at the very same time count once" {
  kept = log([(0, "park,a,201,1"), (0, "pickup,a,201,"), (0, "park,a,201,1"), (0, "pickup,a,201,")])
  expect kept.map(event => event.line) == [2, 3]
}

test "joined exports are read in time order, with ties in the file's order and each event once" (
  drawn: List<Drawn>,
  cuts: (u8, u8),
) {
  var once = List<(Int, Text)>()
  for row in rows_of(drawn) { once.push_unique(row) }

  // One export stops early, one is whole, one has each row twice, and one starts late.
  (stop, start) = (cuts.0 % (once.size + 1), cuts.1 % (once.size + 1))
  written = once[..stop] + once + once.flat_map(row => [row, row]) + once[start..]

  var lines = List<Int>()
  for second in 0..=3 {
    for index, row in written {
      if row.0 == second and not written[..index].has(row) { lines.push(index + 2) }
    }
  }

  expect log(written.map(row => (row.0, row.1[..]))).map(event => event.line) == lines
}

// The stays that outlast the second that they began in, without their orbits.
pub fn lasting_stays(rows: [Event]) -> List<Stay> {
  stays = replay.run(rows, Range { first: 1, last: 2 }).stays
  stays
    .filter(stay => stay.end?.at != stay.parked)
    .map(stay => Stay { ..stay, orbit: none })
    .sorted_by(stay => (stay.parked.moment, stay.call[..]))
}

test "dropping repeats never changes who was left parked, or what became of them" (
  drawn: List<Drawn>,
) {
  // A log that starts at the earliest time can't run backwards, and this row changes no stay.
  text = file_of([(0, :hangup, :a, 201)] + drawn)
  expect lasting_stays(counted(text)) == lasting_stays(parsed(text))
}
