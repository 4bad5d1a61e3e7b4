// Finds what's new in an export, which may overlap the ones before it.
import ../carry { Carry }
import ../events { Action, Event, Stamp }
import ../repeats

// The call and the action of each row at an export's last time. That's enough to know those rows
// again in the next export.
pub type Tail = List<(Text, Action)>

// An export's rows, divided at the latest time that has been replayed.
pub data Cut {
  at: Stamp?,     // that time, or none if nothing has been replayed
  left_out: Int,  // how many are before it
  new_rows: List<Event>,
  // The carry's rows, once this export's rows at that time are joined to them.
  latest_and_park_rows: List<Event>,
  tail: Tail,  // this export's, or the last one's if this has no rows
}

// Whether `log` has the rows after the latest time, less their repeats. Before them it may have
// some of the rows at that time, and nothing else.
pub spec fn are_new_rows(log: [Event], rows: [Event], latest: Stamp?) -> Bool {
  cut = latest else return repeats.lacks_only_repeats(log, rows)
  repeats.lacks_only_repeats(later_than(log, cut), later_than(rows, cut))
    and every row in log { row.at.moment >= cut.moment and rows.has(row) }
}

spec fn later_than(rows: [Event], latest: Stamp) -> [Event] {
  rows.filter(row => row.at.moment > latest.moment)
}

pub fn divide(take rows: List<Event>, carry: Carry) -> Cut {
  proved require events.is_in_time_order(rows)

  claim are_new_rows(result.new_rows, old rows, carry.latest)
  claim events.is_in_time_order(result.new_rows)

  tail = if rows.last() is some(last) { actions_at(rows, last.at) } else { carry.last_export_tail }
  latest = carry.latest else {
    repeats.drop_from_log(edit rows)
    return Cut { at: none, left_out: 0, new_rows: rows, latest_and_park_rows: [], tail }
  }

  left_out = rows.count(row => row.at.moment < latest.moment)

  // Dropping repeats can miss some, so it mustn't be relied on for an export that's given again.
  is_given_again = actions_at(rows, latest) == carry.last_export_tail
  tick = rows.filter(row => row.at.moment == latest.moment and not is_given_again)
  var joined = (carry.latest_and_park_rows + tick).sorted_by(row => row.at.moment)
  repeats.drop_from_log(edit joined)

  replayed = carry.latest_and_park_rows.filter(row => row.at.moment == latest.moment)
  added = not_yet_replayed(tick, replayed)
  rows.retain(row => row.at.moment > latest.moment)
  prove rows == later_than(old rows, latest)
  repeats.drop_from_log(edit rows)
  prove later_than(added + rows, latest) == rows
  Cut { at: latest, left_out, new_rows: added + rows, latest_and_park_rows: joined, tail }
}

fn actions_at(rows: [Event], at: Stamp) -> List<(Text, Action)> {
  proved require events.is_in_time_order(rows)

  start = rows.partition_point(row => row.at.moment < at.moment)
  end = rows.partition_point(row => row.at.moment <= at.moment)
  rows[start..end].map(row => (row.call, row.action))
}

// Of an export's rows at one time, returns those that are still to be replayed. `replayed` is what
// `repeats` kept of the earlier exports' rows at that time.
fn not_yet_replayed(tick: [Event], replayed: [Event]) -> List<Event> {
  claim every event in result { tick.has(event) }

  earlier = replayed.group_by(event => event.call)
  var wanted = Map<Text, List<Action>>()
  for call, of_call in tick.group_by(event => event.call) {
    done = earlier.get(call)?.map(event => event.action) else []
    wanted[call] = added_to(done, of_call.map(event => event.action)).reversed()
  }

  var added = List<Event>()
  for event in tick {
    if wanted[event.call].last() == event.action {
      _ = wanted[event.call].pop()
      added.push(event)
    }
  }

  added
}

// What a call has to do after `done`, to end up as `done` and `logged` would leave it in one log.
// That log may drop a stretch that began in `done`, as when a pickup follows park, pickup, park.
// The second park can't be undone, so the rest of such a stretch is replayed to finish it.
fn added_to(done: [Action], logged: [Action]) -> List<Action> {
  var joined = copy done, standing = done.size, finishing = List<Action>()
  for action in logged {
    joined.push(action)
    left = joined.size - repeats.repeated_at_end(joined)
    if left < standing {
      finishing.extend(joined[standing..])
      standing = left
    }

    joined.truncate(left)
  }

  if joined.starts_with(done) { joined[done.size..] } else { finishing + joined[standing..] }
}
