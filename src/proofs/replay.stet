// Why replaying one event at a time gives the stays that the whole log calls for.
part of replay

// What an event does to a stay that began before it.
spec fn is_advanced(before: Stay, event: Event, after: Stay) -> Bool {
  after.call == before.call
    and after.park == before.park
    and after.parked == before.parked
    and after.orbit == before.orbit
    and if before.call != event.call or before.end is not none {
      after.rang == before.rang
        and after.end == before.end
        and after.last_heard() == before.last_heard()
    } else if event.action is :recall {
      after.rang == (before.rang else event.at)
        and after.end is none
        and after.last_heard() == event.at
    } else {
      after.rang == before.rang and is_ended_by(after.end, event)
    }
}

spec fn is_begun_by(stay: Stay, event: Event) -> Bool {
  event.action is :park(park)
    and stay.park == park
    and stay.call == event.call
    and stay.parked == event.at
    and stay.rang is none
    and stay.end is none
}

spec fn is_step(before: [Stay], event: Event, after: [Stay]) -> Bool {
  after.size == before.size + (if event.action is :park(_) { 1 } else { 0 })
    and (every index, stay in before { is_advanced(stay, event, after[index]) })
    and (after.size == before.size or is_begun_by(after[before.size], event))
}

proof fn sequel_grows(log: [Event], event: Event, at: Int) {
  require 0 <= at < log.size

  claim parks.sequel(log + [event], at)
    == parks.sequel(log, at) + if event.call == log[at].call { [event] } else { [] }

  prove (log + [event])[at + 1..] == log[at + 1..] + [event]
}

proof fn step_matches_park(before: Stay, after: Stay, log: [Event], event: Event, at: Int) {
  require 0 <= at < log.size, matches_park(before, log, at), is_advanced(before, event, after)

  claim matches_park(after, log + [event], at)

  sequel_grows(log, event, at)
}

proof fn step_matches_log(before: [Stay], after: [Stay], log: [Event], event: Event) {
  require matches_log(before, log), is_step(before, event, after)

  claim matches_log(after, log + [event])

  prove every index, at in parks.positions(log) {
    matches_park(after[index], log + [event], at)
  } by {
    step_matches_park(before[index], after[index], log, event, at)
  }
}

proof fn restored_matches_log(stays: [Stay], stay: Stay) {
  require matches_log(stays, as_rows(stays)), stay.end is none
  require every other in stays { other.call != stay.call }

  claim matches_log(stays + [stay], as_rows(stays + [stay]))

  park = row_of(stay, stay.parked, :park(stay.park))
  parked = stays + [Stay { ..stay, rang: none }]
  step_matches_log(stays, parked, as_rows(stays), park)
  if stay.rang is some(at) {
    (first, last) = (row_of(stay, at, :recall), row_of(stay, stay.last_heard(), :recall))
    ringing = stays + [Stay { ..stay, last_rang: at }]

    // A carried call that has rung stands for two more rows: its first ring, and then its last.
    step_matches_log(parked, ringing, as_rows(stays) + [park], first)
    step_matches_log(ringing, stays + [stay], as_rows(stays) + [park] + [first], last)
  }
}

// Whether a call is in this orbit now, waiting or ringing back.
spec fn is_busy(stays: [Stay], orbit: Int) -> Bool {
  any stay in stays { stay.orbit == orbit and stay.end is none }
}

spec fn is_lowest_free(orbit: Orbit?, stays: [Stay], range: Range) -> Bool {
  if orbit is some(given) {
    range.first <= given <= range.last
      and not is_busy(stays, given)
      and every lower in range.first..given { is_busy(stays, lower) }
  } else {
    every other in range.first..=range.last { is_busy(stays, other) }
  }
}

// When the log ends with a park, the orbits that were busy for it are those that still are.
proof fn busy_at_last_park(stays: [Stay], log: [Event], orbit: Int) {
  require matches_log(stays, log),
    stays.size > 0,
    parks.positions(log)[stays.size - 1] == log.size - 1

  claim was_busy(stays, log, stays.size - 1, orbit) == is_busy(stays[..stays.size - 1], orbit)
}

proof fn step_is_replay(
  before: [Stay],
  after: [Stay],
  log: [Event],
  event: Event,
  range: Range,
  carried: [Stay],
) {
  require is_replay_of(before, log, range, carried), is_step(before, event, after)
  require if event.action is :park(_) {
    is_lowest_free(after[before.size].orbit, after[..before.size], range)
  }

  claim is_replay_of(after, log + [event], range, carried)

  step_matches_log(before, after, log, event)

  // A later event doesn't change which orbits were busy when an earlier stay began.
  prove every index in carried.size..before.size {
    got_lowest_free(after, log + [event], range, index)
  } by {
    prove every orbit in range.first..=range.last {
      was_busy(after, log + [event], index, orbit) == was_busy(before, log, index, orbit)
    }
  }

  if event.action is :park(_) {
    prove every orbit in range.first..=range.last {
      was_busy(after, log + [event], before.size, orbit) == is_busy(after[..before.size], orbit)
    } by {
      busy_at_last_park(after, log + [event], orbit)
    }
  }
}
