import ./orbits { Range }
import ./replay { Stay }
import ./rows { BadLine }
import ./samples { Drawn, counted, directory, file_of, log, log_header, parsed, rows_of }

fn problem(rows: Str) -> Text {
  _ = parse("{log_header}{rows}", directory()) catch BadLine(e) { return "{e.line}: {e.problem}" }
  "none"
}

test "each kind of event is read" {
  events =
    log([(0, "park,a,201,555-0101"), (1, "Recall,a,201,"), (2, "pickup,a,305,"), (3, "hangup,a,,")])
  expect events.map(event => event.action)
    == [:park(Park { parker: "201", caller: "555-0101" }), :recall, :pickup("305"), :hangup]
  expect events[3].call == "a" and events[3].line == 5
  expect "{events[3].at}" == "2027-01-05T09:00:03Z"
}

test "events are put in time order, and a tie keeps the file's" {
  rows: [(Int, Str)] = [(9, "hangup,d,,"), (5, "hangup,c,,"), (5, "hangup,b,,"), (1, "hangup,a,,")]
  expect parse(samples.log_file(rows), directory()) fails WrongOrder { is_newest_first: true }

  // One rise makes it a mixed log.
  events = log(rows + [(7, "hangup,e,,")])
  expect events.map(event => event.call) == ["a", "c", "b", "e", "d"]
}

test "a log that's all at one time is read in the direction that's asked for" {
  text = samples.log_file([(5, "hangup,a,,"), (5, "hangup,b,,")])
  expect parse(text, directory()).map(event => event.line) == [2, 3]
  expect parse(text, directory(), newest_first: true).map(event => event.line) == [3, 2]
}

test "a log's direction goes by the moment, and a repeated row is a tie" {
  rows = "2027-01-05T09:00:01Z,hangup,a,,\n2027-01-05T10:00:00+01:00,park,a,201,1\n"
    + "2027-01-05T09:00:00Z,park,a,201,1\n"
  expect parse("{log_header}{rows}", directory()) fails WrongOrder { is_newest_first: true }
}

test "times are compared across a clock change, and shown as they were written" {
  rows = "2026-10-25T02:00:10+01:00,hangup,a,,\n2026-10-25T02:59:50.5+02:00,recall,a,,\n"
  events = parse("{log_header}{rows}", directory())
  expect events.map(event => "{event.at}")
    == ["2026-10-25T02:59:50.5+02:00", "2026-10-25T02:00:10+01:00"]
}

test "a repeated event counts once" {
  events = log([(0, "park,a,201,1"), (5, "recall,a,,"), (0, "park,a,201,1"), (6, "recall,a,,")])
  expect events.map(event => event.line) == [2, 3, 5]
}

test "a mistake is reported with its line" {
  expect problem("") == "none"
  expect problem("2027-01-05T09:00:00Z,ring,a,,\n")
    == "2: the event must be park, recall, pickup or hangup"
  expect problem("2027-01-05T09:00:00Z,hangup,,,\n") == "2: the call is missing"
  expect problem("2027-01-05T09:00:00Z,park,a,,1\n") == "2: the extension is missing"
  expect problem("2027-01-05T09:00:00Z,park,a,999,1\n")
    == "2: extension 999 isn't in the extensions file"
  expect problem("2027-01-05T09:00:00Z,park,a,201,\u{1b}[2J\n")
    == "2: the caller has a control character in it"
}

test "a time needs a real date and an offset" {
  written = each("09:00:00", "2027-01-05T09:00:00", "2027-02-30T09:00:00Z", "1799139600")
  expect problem("{written},hangup,a,,\n").starts_with("2: the time must look like")
}

// The stays that outlast the second that they began in, without their orbits.
fn lasting_stays(events: [Event]) -> List<Stay> {
  stays = replay.run(events, Range { first: 1, last: 2 }).stays
  stays
    .filter(stay => stay.end?.at != stay.parked)
    .map(stay => Stay { ..stay, orbit: none })
    .sorted_by(stay => (stay.parked.moment, stay.call[..]))
}

test "dropping repeats never changes who was left parked, or what became of them" (
  drawn: List<Drawn>,
) {
  // A log that starts at the earliest time can't run backwards, and this row changes no stay.
  text = file_of([(0, :hangup, :a, 201)] + drawn)
  var every_row = read_events(text, directory())
  every_row.sort_by(event => event.at.moment)
  expect lasting_stays(counted(text)) == lasting_stays(every_row)
}

test "joined exports are read in time order, with ties in the file's order and each event once" (
  drawn: List<Drawn>,
  cuts: (u8, u8),
) {
  var once = List<(Int, Text)>()
  for row in rows_of(drawn) { once.push_unique(row) }

  // One export stops early, one is whole, one has each row twice, and one starts late.
  (stop, start) = (cuts.0 % (once.size + 1), cuts.1 % (once.size + 1))
  written = once[..stop] + once + once.flat_map(row => [row, row]) + once[start..]

  var lines = List<Int>()
  for second in 0..=3 {
    for index, row in written {
      if row.0 == second and not written[..index].has(row) { lines.push(index + 2) }
    }
  }

  expect log(written.map(row => (row.0, row.1[..]))).map(event => event.line) == lines
}

test "a row is a repeat even if it gives its time with another offset" {
  rows = "2027-01-05T10:00:00+01:00,park,a,201,1\n2027-01-05T09:00:00Z,park,a,201,1\n"
  expect counted("{log_header}{rows}").map(event => event.line) == [2]
}

test "a second park at the very same time counts after a pickup, in however many exports" {
  rows: [(Int, Str)] = [(0, "park,a,201,1"), (0, "pickup,a,201,"), (0, "park,a,201,1")]
  events = log(each(copy rows, rows + rows, rows + rows + rows))
  expect events.map(event => event.line) == [2, 3, 4]
}

// There's no telling these rows from those of two exports that overlap.
test "a park and its pickup that come twice at the very same time count once" {
  events =
    log([(0, "park,a,201,1"), (0, "pickup,a,201,"), (0, "park,a,201,1"), (0, "pickup,a,201,")])
  expect events.map(event => event.line) == [2, 3]
}

fn tick_of(letters: Str) -> List<Event> {
  parsed(file_of(samples.at_once(samples.kinds_of(letters))))
}

test "rows at the time of a cut count once, and finish a stretch that can't be undone" {
  (earlier, export, new) = each(
    ("", "pp", "p"),
    ("pr", "pr", ""),
    ("pr", "prh", "h"),
    ("pr", "rh", "h"),
    ("pu", "pup", "p"),
    ("pup", "pup", ""),
    ("pup", "u", "u"),
    ("pup", "pupu", "u"),
    ("upu", "p", "p"),
    ("prhp", "rhu", "rhu"),
  )
  expect not_yet_replayed(tick_of(export), tick_of(earlier)).map(event => event.action)
    == tick_of(new).map(event => event.action)
}

test "the rows that a cut leaves to replay are those of the joined log, unless it undoes one" (
  first: List<Drawn>,
  second: List<Drawn>,
) {
  earlier = first.map(row => (samples.Second(0), row.1, row.2, row.3))
  export = second.map(row => (samples.Second(0), row.1, row.2, row.3))
  (replayed, joined) = (counted(file_of(earlier)), counted(file_of(earlier + export)))
  both = replayed + not_yet_replayed(parsed(file_of(export)), replayed)
  expect lasting_stays(both) == lasting_stays(joined)

  for call in ["a", "b"] {
    [done, all, wanted] = [replayed, both, joined].map(
      rows => rows.filter(event => event.call == call).map(event => event.action)
    ) else panic("there are three")
    if wanted.starts_with(done) { expect all == wanted }
  }
}
