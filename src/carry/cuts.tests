import ../repeats { lasting_stays }
import ../samples { Drawn, counted, file_of, parsed }

fn tick_of(letters: Str) -> List<Event> {
  parsed(file_of(samples.at_once(samples.kinds_of(letters))))
}

test "rows at the time of a cut count once, and finish a stretch that can't be undone" {
  (earlier, export, new) = each(
    ("", "pp", "p"),
    ("pr", "pr", ""),
    ("pr", "prh", "h"),
    ("pr", "rh", "h"),
    ("pu", "pup", "p"),
    ("pup", "pup", ""),
    ("pup", "u", "u"),
    ("pup", "pupu", "u"),
    ("upu", "p", "p"),
    ("prhp", "rhu", "rhu"),
  )
  expect not_yet_replayed(tick_of(export), tick_of(earlier)).map(event => event.action)
    == tick_of(new).map(event => event.action)
}

test "the rows that a cut leaves to replay are those of the joined log, unless it undoes one" (
  first: List<Drawn>,
  second: List<Drawn>,
) {
  earlier = first.map(row => (samples.Second(0), row.1, row.2, row.3))
  export = second.map(row => (samples.Second(0), row.1, row.2, row.3))
  (replayed, joined) = (counted(file_of(earlier)), counted(file_of(earlier + export)))
  both = replayed + not_yet_replayed(parsed(file_of(export)), replayed)
  expect lasting_stays(both) == lasting_stays(joined)

  for call in ["a", "b"] {
    [done, all, wanted] = [replayed, both, joined].map(
      rows => rows.filter(event => event.call == call).map(event => event.action)
    ) else panic("there are three")
    if wanted.starts_with(done) { expect all == wanted }
  }
}
