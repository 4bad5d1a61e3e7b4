// Drops the rows that come twice where exports overlap, so that they can be joined.
//
// A log is taken one time after another, and the rows at one time are taken one call after another.
part proofs/repeats

import ./events { Action, Event }

spec fn at_time(log: [Event], moment: Moment) -> [Event] {
  log.filter(event => event.at.moment == moment)
}

spec fn actions_of(log: [Event], call: Str) -> [Action] {
  log.filter(event => event.call == call).map(event => event.action)
}

// Whether the `size` actions before `end` are the same as the `size` before those.
spec fn comes_twice(actions: [Action], end: Int, size: Int) -> Bool {
  1 <= size
    and 2 * size <= end <= actions.size
    and actions[end - size..end] == actions[end - 2 * size..end - size]
}

spec fn has_no_overlap(actions: [Action]) -> Bool {
  every end in 0..=actions.size {
    every size in 1..=end { not comes_twice(actions, end, size) }
  }
}

spec fn keeps_real_rows(kept: [Event], all: [Event]) -> Bool {
  every call: Text {
    if has_no_overlap(actions_of(all, call)) { actions_of(kept, call) == actions_of(all, call) }
  }
}

spec fn is_repeat(a: Event, b: Event) -> Bool {
  a.at.moment == b.at.moment and a.call == b.call and a.action == b.action
}

// Whether `log` has each of `all` at least once, and nothing else.
pub spec fn has_same_events(log: [Event], all: [Event]) -> Bool {
  (every event in all {
    any kept in log { is_repeat(kept, event) }
  }) and (every kept in log { all.has(kept) })
}

// Whether `kept` is `all` without its repeats: among one call's rows at one time, no stretch is
// kept twice running. Without such a stretch, a call loses none of its rows, so a real second park
// counts.
pub spec fn lacks_only_repeats(kept: [Event], all: [Event]) -> Bool {
  has_same_events(kept, all)
    and (every moment: Moment {
      every call: Text { has_no_overlap(actions_of(at_time(kept, moment), call)) }
    })
    and every moment: Moment { keeps_real_rows(at_time(kept, moment), at_time(all, moment)) }
}

// Leaves out the rows that only repeat what their call has just done.
pub fn drop_from_log(edit log: List<Event>) {
  proved require events.is_in_time_order(log)

  claim lacks_only_repeats(log, old log) and events.is_in_time_order(log)

  var counted = List<Event>(), start = 0
  while start < log.size {
    // What's counted stands for all the rows so far.
    invariant has_same_events(counted, log[..start]) and events.is_in_time_order(counted)

    // Each pass takes all the rows of one time, so no stretch can span two passes.
    invariant every done in log[..start] {
      every i in start..log.size { done.at.moment < log[i].at.moment }
    }

    var end = start + 1
    while end < log.size and log[end].at.moment == log[start].at.moment { end += 1 }
    kept = kept_at_one_time(log[start..end])
    proof at_time_grows(counted, kept, log[start].at.moment)
    proof at_time_grows(log[..start], log[start..end], log[start].at.moment)
    counted.append(kept)
    start = end
  }

  log = counted
}

// Of events that are all at one time, keeps the earliest that tell what each call really did.
fn kept_at_one_time(tick: [Event]) -> List<Event> {
  proved require every event in tick { event.at.moment == tick[0].at.moment }

  claim has_same_events(result, tick) and keeps_real_rows(result, tick)
  claim every call: Text { has_no_overlap(actions_of(result, call)) }

  var real = Map<Text, List<Action>>()
  for call, of_call in tick.group_by(event => event.call) {
    invariant every done, actions in real { stands_for(actions, actions_of(tick, done)) }

    prove of_call == tick.filter(event => event.call == call)
    prove of_call.map(event => event.action) == actions_of(tick, call)
    real[call] = kept_of_one_call(of_call.map(event => event.action))
  }

  prove every event in tick { real.has(event.call) }
  prove every call, actions in real { stands_for(actions, actions_of(tick, call)) }

  var kept = List<Event>(), found = Map<Text, Int>()
  for at, event in tick {
    invariant every one in kept { tick.has(one) }
    invariant every call, actions in real {
      (found.get(call) else 0) == found_in(actions, actions_of(tick[..at], call))
        and actions_of(kept, call) == actions[..found.get(call) else 0]
    }

    proof actions_grow(tick[..at], event)
    proof actions_grow(kept, event)
    prove tick[..at + 1] == tick[..at] + [event]
    if real[event.call].get(found.get(event.call) else 0) == event.action {
      kept.push(event)
      found.increment(event.call)
    }
  }

  prove every call, actions in real { actions_of(kept, call) == actions }
  prove every call: Text { has_no_overlap(actions_of(kept, call)) } by {
    prove if not real.has(call) { actions_of(kept, call).size == 0 }
  }

  prove every event in tick {
    any one in kept { is_repeat(one, event) }
  } by {
    has_action(tick, event.call, event.action)
    has_action(kept, event.call, event.action)
  }

  kept
}

// Where exports overlap, a stretch of a call's rows comes twice running. So park, pickup, park,
// pickup is one park and its pickup, but park, pickup, park leaves the call parked.
fn kept_of_one_call(logged: [Action]) -> List<Action> {
  claim stands_for(result, logged)

  var actions = List<Action>()
  for at, action in logged {
    // What's kept so far has no stretch twice, so a new one can only end with this action.
    invariant stands_for(actions, logged[..at])

    spec before = actions
    actions.push(action)
    size = repeated_at_end(actions)
    proof step_stands_for(before, logged[..at], action, size)
    actions.truncate(actions.size - size)
  }

  actions
}

// The size of the shortest stretch that comes twice at the end, or 0 if none does.
pub fn repeated_at_end(actions: [Action]) -> Int {
  claim is_repeated_at_end(actions, result)

  for size in 1..=actions.size / 2 {
    start = actions.size - size
    if actions[start..] == actions[start - size..start] { return size }
  }

  0
}
