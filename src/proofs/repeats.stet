// Why dropping repeats leaves no stretch twice running, and loses no action.
part of repeats

// How many of `wanted` are found in `logged`, in order, if each is taken as early as it can be.
spec fn found_in(wanted: [Action], logged: [Action]) -> Int {
  claim 0 <= result <= wanted.size

  last = logged.last() else return 0
  found = found_in(wanted, logged[..logged.size - 1])
  if found < wanted.size and wanted[found] == last { found + 1 } else { found }
}

// Whether `real` has no overlap, can be picked from `logged` in order, and has each of its actions.
// If `logged` has no overlap either, they're the same.
spec fn stands_for(real: [Action], logged: [Action]) -> Bool {
  has_no_overlap(real)
    and found_in(real, logged) == real.size
    and (every action in logged { real.has(action) })
    and if has_no_overlap(logged) { real == logged }
}

// Whether a stretch of this size comes twice at the end. A size of 0 says that none does.
spec fn is_repeated_at_end(actions: [Action], size: Int) -> Bool {
  if size == 0 {
    every other in 1..=actions.size { not comes_twice(actions, actions.size, other) }
  } else {
    comes_twice(actions, actions.size, size)
  }
}

proof fn prefix_is_found(wanted: [Action], size: Int, logged: [Action]) {
  require 0 <= size <= wanted.size

  claim found_in(wanted[..size], logged) == min(found_in(wanted, logged), size)

  if logged.size > 0 { prefix_is_found(wanted, size, logged[..logged.size - 1]) }
}

proof fn step_stands_for(real: [Action], logged: [Action], action: Action, size: Int) {
  require stands_for(real, logged), is_repeated_at_end(real + [action], size)

  claim stands_for((real + [action])[..real.size + 1 - size], logged + [action])

  prefix_is_found(real + [action], real.size, logged)
}

proof fn actions_grow(log: [Event], event: Event) {
  claim every call: Text {
    actions_of(log + [event], call)
      == actions_of(log, call) + if event.call == call { [event.action] } else { [] }
  }
}

proof fn has_action(log: [Event], call: Str, action: Action) {
  claim actions_of(log, call).has(action)
    == any event in log { event.call == call and event.action == action }
}

proof fn at_time_grows(earlier: [Event], tick: [Event], now: Moment) {
  require every event in earlier { event.at.moment < now }
  require every event in tick { event.at.moment == now }

  claim every moment: Moment {
    at_time(earlier + tick, moment) == if moment == now { tick } else { at_time(earlier, moment) }
  }
}
