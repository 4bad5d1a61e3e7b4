import ./orbits { Range }
import ./samples { Call, Parker, Second, directory, log }
import ./replay

fn notices_of(rows: [(Int, Str)], first_orbit: u16 = 701) -> List<Notice> {
  stays = replay.run(log(rows), Range { first: first_orbit, last: first_orbit }).stays
  for_calls([], missed_calls.in_stays(stays), directory())
}

fn recipients(rows: [(Int, Str)]) -> List<Text> {
  notices_of(rows).map(notice => "{notice.owner.address.as_str()}")
}

test "many rings and hangups still make one notice" {
  expect recipients([
    (0, "park,a,201,1"),
    (45, "recall,a,,"),
    (50, "recall,a,,"),
    (60, "hangup,a,,"),
    (61, "hangup,a,,"),
  ]) == ["ann@example.com"]
}

test "there's no notice without both a recall and a hangup during it" {
  expect recipients([(0, "park,a,201,1"), (each(10, 45, 900), "hangup,a,,")]).is_empty()
  expect recipients([(0, "park,a,201,1"), (45, "recall,a,,")]).is_empty()
  expect recipients([(0, "park,a,201,1"), (45, "hangup,a,,"), (45, "recall,a,,")]).is_empty()
  expect recipients([
    (0, "park,a,201,1"),
    (45, "recall,a,,"),
    (50, "pickup,a,201,"),
    (60, "hangup,a,,"),
  ]).is_empty()
}

test "the notice goes to whoever parked the call last, wherever it rang" {
  expect recipients([
    (0, "park,a,201,1"),
    (5, "pickup,a,202,"),
    (9, "park,a,202,1"),
    (69, "recall,a,201,"),
    (80, "hangup,a,201,"),
  ]) == ["bo@example.com"]
}

test "a call that found no orbit still gets its notice" {
  notices =
    notices_of([(0, "park,a,201,1"), (1, "park,b,202,"), (2, "recall,b,,"), (3, "hangup,b,,")])
  expect notices.size == 1
  expect notices[0].body().contains("09:00:01Z with no orbit free")
  expect notices[0].body().contains("Caller:     a withheld number")
}

test "a notice keeps its id in another export, and a reused call id gets a new one" {
  first: [(Int, Str)] = [(0, "park,a,201,1"), (45, "recall,a,,"), (50, "hangup,a,,")]
  second: [(Int, Str)] = [(60, "park,a,201,1"), (105, "recall,a,,"), (110, "hangup,a,,")]
  ids = notices_of(first + second).map(notice => notice.id())
  expect ids.size == 2 and ids[0] != ids[1]
  expect notices_of(second, first_orbit: 9)[0].id() == ids[1]

  // If ids ever change, every notice that has been sent is sent again.
  expect ids[0] == "fc06c62bb1535c4db204dd8c4c47873e"
}

// A notice that shared another's id would be passed off as sent.
test "parks that differ in any one way have different ids" {
  (second, call, parker, caller) =
    each((1, "a", "201", "1"), (0, "b", "201", "1"), (0, "a", "202", "1"), (0, "a", "201", ""))
  one = notices_of([(0, "park,a,201,1"), (45, "recall,a,,"), (50, "hangup,a,,")])
  other = notices_of([
    (second, "park,{call},{parker},{caller}"),
    (45, "recall,{call},,"),
    (50, "hangup,{call},,"),
  ])
  expect one[0].id() != other[0].id()
}

test "two abandoned parks that look just alike have different ids, and the first keeps its own" {
  first: [(Int, Str)] = [(0, "park,a,201,1"), (0, "recall,a,,"), (0, "hangup,a,,")]
  second: [(Int, Str)] = [(0, "park,a,201,1"), (45, "recall,a,,"), (50, "hangup,a,,")]
  ids = notices_of(first + second).map(notice => notice.id())
  expect ids.size == 2 and ids[0] != ids[1]
  expect ids[0] == notices_of(first)[0].id()
}

test "an id depends on the park's exact time, and not on its offset or the owner's address" {
  notice = notices_of([(0, "park,a,201,1"), (45, "recall,a,,"), (50, "hangup,a,,")])[0]
  var changed = copy notice
  changed.owner = directory()["202"].owner
  changed.missed.stay.parked.offset = 60
  expect changed.id() == notice.id()

  changed.missed.stay.parked.moment += 1us
  expect changed.id() != notice.id()
}

// Each is a park that rings back and is abandoned at once.
type Abandoned = (Second, Call, Parker)

fn ids_of_call_a(abandoned: [Abandoned], newest_first: Bool) -> List<Id> {
  drawn = abandoned.sorted_by(park => park.0).flat_map(((second, call, parker)) => {
    [samples.Kind.park, :recall, :hangup].map(kind => (second, kind, call, parker))
  })

  text = samples.file_of(if newest_first { drawn.reversed() } else { drawn })
  log = samples.counted(text, newest_first)
  missed_calls.in_stays(replay.run(log, Range { first: 1, last: 1 }).stays)
    .filter(missed => missed.stay.call == "a")
    .map(missed => missed.id())
}

test "a call's ids are the same whatever other calls an export holds, and whichever way it runs" (
  abandoned: List<Abandoned>,
  newest_first: Bool,
) {
  alone = ids_of_call_a(abandoned.filter(park => park.1 is :a), newest_first: false)
  expect ids_of_call_a(abandoned, newest_first) == alone
  expect Set.of(alone).size == alone.size
}
