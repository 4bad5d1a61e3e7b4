// Why replaying one event at a time gives the stays that the whole log calls for.
part of replay

// What an event does to a stay that began before it.
spec fn is_advanced(before: Stay, event: Event, after: Stay) -> Bool {
  after.call == before.call
    and after.park == before.park
    and after.parked == before.parked
    and after.orbit == before.orbit
    and if before.call != event.call or before.end is not none {
      after.rang == before.rang and after.end == before.end
    } else if event.action is :recall {
      after.rang == (before.rang else event.at) and after.end is none
    } else {
      after.rang == before.rang and is_ended_by(after.end, event)
    }
}

spec fn is_begun_by(stay: Stay, event: Event) -> Bool {
  event.action is :park(park)
    and stay.park == park
    and stay.call == event.call
    and stay.parked == event.at
    and stay.rang is none
    and stay.end is none
}

spec fn is_step(before: [Stay], event: Event, after: [Stay]) -> Bool {
  after.size == before.size + (if event.action is :park(_) { 1 } else { 0 })
    and (every index, stay in before { is_advanced(stay, event, after[index]) })
    and (after.size == before.size or is_begun_by(after[before.size], event))
}

proof fn positions_grow(log: [Event], event: Event) {
  claim parks.positions(log + [event])
    == parks.positions(log) + if event.action is :park(_) { [log.size] } else { [] }
}

proof fn sequel_grows(log: [Event], event: Event, at: Int) {
  require 0 <= at < log.size

  claim parks.sequel(log + [event], at)
    == parks.sequel(log, at) + if event.call == log[at].call { [event] } else { [] }

  prove (log + [event])[at + 1..] == log[at + 1..] + [event]
}

proof fn step_matches_park(before: Stay, after: Stay, log: [Event], event: Event, at: Int) {
  require 0 <= at < log.size, matches_park(before, log, at), is_advanced(before, event, after)

  claim matches_park(after, log + [event], at)

  sequel_grows(log, event, at)
}

proof fn step_matches_log(before: [Stay], after: [Stay], log: [Event], event: Event) {
  require matches_log(before, log), is_step(before, event, after)

  claim matches_log(after, log + [event])

  positions_grow(log, event)
  prove every index, at in parks.positions(log) {
    matches_park(after[index], log + [event], at)
  } by {
    step_matches_park(before[index], after[index], log, event, at)
  }

  prove if event.action is :park(_) { matches_park(after[before.size], log + [event], log.size) }
}
