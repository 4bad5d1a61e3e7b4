// Finds what's new in an export, which may overlap the ones before it.
import ../events { Action, Event }
import ../repeats

// Of an export's rows at one time, returns those that are still to be replayed. `replayed` is what
// `repeats` kept of the earlier exports' rows at that time.
pub fn not_yet_replayed(tick: [Event], replayed: [Event]) -> List<Event> {
  claim every event in result { tick.has(event) }

  earlier = replayed.group_by(event => event.call)
  var wanted = Map<Text, List<Action>>()
  for call, of_call in tick.group_by(event => event.call) {
    done = earlier.get(call)?.map(event => event.action) else []
    wanted[call] = added_to(done, of_call.map(event => event.action)).reversed()
  }

  var added = List<Event>()
  for event in tick {
    if wanted[event.call].last() == event.action {
      _ = wanted[event.call].pop()
      added.push(event)
    }
  }

  added
}

// What a call has to do after `done`, to end up as `done` and `logged` would leave it in one log.
// That log may drop a stretch that began in `done`, as when a pickup follows park, pickup, park.
// The second park can't be undone, so the rest of such a stretch is replayed to finish it.
fn added_to(done: [Action], logged: [Action]) -> List<Action> {
  var joined = copy done, standing = done.size, finishing = List<Action>()
  for action in logged {
    joined.push(action)
    left = joined.size - repeats.repeated_at_end(joined)
    if left < standing {
      finishing.extend(joined[standing..])
      standing = left
    }

    joined.truncate(left)
  }

  if joined.starts_with(done) { joined[done.size..] } else { finishing + joined[standing..] }
}
