// The exchange's event log.
part proofs/events

import bytes { Bytes }
import time
import ./extensions { Directory }
import ./rows { Row }

// A time, with the UTC offset that the log gave it, so that people are shown their own clock.
pub data Stamp { moment: Moment, offset: time.Offset = 0 }

pub Stamp is Bytes

pub Stamp is Shown {
  fn text(self) -> Text { time.Timestamp.of(@moment).format_with_offset(@offset) }
}

// `parker` is an extension. `caller` is empty if the number was withheld.
pub data Park { parker: Text, caller: Text }

pub fn Park.caller_text(self) -> Text {
  if @caller.is_empty() { "a withheld number" } else { @caller }
}

// A pickup's extension is empty if the log doesn't give it.
pub type Action = park(Park) | recall | pickup(extension: Text) | hangup

pub data Event { line: Int, at: Stamp, call: Text, action: Action }

// The log runs against the direction that was asked for, so its ties would be replayed backwards.
pub data WrongOrder { is_newest_first: Bool }

// Returns every row's event, in time order. Those with the same time keep the file's order, or its
// opposite if it's `newest_first`.
pub fn parse(text: Str, directory: Directory, newest_first: Bool = false) -> List<Event>
    uses nothing {
  claim if succeeds {
    last read_events returned all and has_same_events(result, all)
  }

  claim if succeeds {
    is_in_time_order(result) and has_known_parkers(result, directory)
  }

  // A log whose rows can be read is refused just if it runs backwards and has a tie.
  claim read_events failed _
    or (last read_events returned all and fails == is_misordered(as_asked(all, newest_first)))

  var events = read_events(text, directory, newest_first)
  if newest_first { events.reverse() }
  if runs_backwards_with_tie(events) { fail WrongOrder { is_newest_first: not newest_first } }

  events.sort_by(event => event.at.moment)
  events
}

spec fn as_asked(in_file: [Event], newest_first: Bool) -> [Event] {
  if newest_first { in_file.reversed() } else { in_file }
}

// Whether the time never rises, falls at least once, and is the same in some two rows.
spec fn is_misordered(log: [Event]) -> Bool {
  (every i in 1..log.size { log[i].at.moment <= log[i - 1].at.moment })
    and (any i in 1..log.size { log[i].at.moment < log[i - 1].at.moment })
    and any later in 0..log.size {
      any earlier in 0..later { log[earlier].at.moment == log[later].at.moment }
    }
}

spec fn at_time(log: [Event], moment: Moment) -> [Event] {
  log.filter(event => event.at.moment == moment)
}

spec fn actions_of(log: [Event], call: Str) -> [Action] {
  log.filter(event => event.call == call).map(event => event.action)
}

// Whether the `size` actions before `end` are the same as the `size` before those.
spec fn comes_twice(actions: [Action], end: Int, size: Int) -> Bool {
  1 <= size
    and 2 * size <= end <= actions.size
    and actions[end - size..end] == actions[end - 2 * size..end - size]
}

spec fn has_no_overlap(actions: [Action]) -> Bool {
  every end in 0..=actions.size {
    every size in 1..=end { not comes_twice(actions, end, size) }
  }
}

spec fn keeps_real_rows(kept: [Event], all: [Event]) -> Bool {
  every call: Text {
    if has_no_overlap(actions_of(all, call)) { actions_of(kept, call) == actions_of(all, call) }
  }
}

spec fn is_repeat(a: Event, b: Event) -> Bool {
  a.at.moment == b.at.moment and a.call == b.call and a.action == b.action
}

// Whether `log` has each of `all` at least once, and nothing else.
spec fn has_same_events(log: [Event], all: [Event]) -> Bool {
  (every event in all {
    any kept in log { is_repeat(kept, event) }
  }) and (every kept in log { all.has(kept) })
}

// Whether `kept` is `all` without its repeats: among one call's rows at one time, no stretch is
// kept twice running. Without such a stretch, a call loses none of its rows, so a real second park
// counts.
pub spec fn lacks_only_repeats(kept: [Event], all: [Event]) -> Bool {
  has_same_events(kept, all)
    and (every moment: Moment {
      every call: Text { has_no_overlap(actions_of(at_time(kept, moment), call)) }
    })
    and every moment: Moment { keeps_real_rows(at_time(kept, moment), at_time(all, moment)) }
}

pub spec fn is_in_time_order(log: [Event]) -> Bool {
  every later in 0..log.size {
    every earlier in 0..later { log[earlier].at.moment <= log[later].at.moment }
  }
}

pub spec fn has_known_parkers(log: [Event], directory: Directory) -> Bool {
  every event in log {
    if event.action is :park(park) { directory.has(park.parker) }
  }
}

fn runs_backwards_with_tie(events: [Event]) -> Bool {
  claim result == is_misordered(events)

  var has_fall = false, has_tie = false
  for at in 1..events.size {
    invariant every i in 1..at { events[i].at.moment <= events[i - 1].at.moment }
    invariant has_fall == any i in 1..at { events[i].at.moment < events[i - 1].at.moment }
    invariant if has_tie {
      any i in 1..at { events[i].at.moment == events[i - 1].at.moment }
    }

    invariant has_tie or every later in 0..min(at, events.size) {
      every earlier in 0..later { events[earlier].at.moment > events[later].at.moment }
    }

    (previous, next) = (events[at - 1].at.moment, events[at].at.moment)
    if next > previous { return false }
    if next < previous { has_fall = true } else { has_tie = true }
  }

  has_fall and has_tie
}

// Leaves out the rows that only repeat what their call has just done, so that exports which overlap
// can be joined.
pub fn drop_repeats(edit events: List<Event>) {
  proved require is_in_time_order(events)

  claim lacks_only_repeats(events, old events) and is_in_time_order(events)

  var counted = List<Event>(), start = 0
  while start < events.size {
    // What's counted stands for all the rows so far.
    invariant has_same_events(counted, events[..start]) and is_in_time_order(counted)

    // Each pass takes all the rows of one time, so no stretch can span two passes.
    invariant every done in events[..start] {
      every i in start..events.size { done.at.moment < events[i].at.moment }
    }

    var end = start + 1
    while end < events.size and events[end].at.moment == events[start].at.moment { end += 1 }
    kept = without_repeats(events[start..end])
    proof at_time_grows(counted, kept, events[start].at.moment)
    proof at_time_grows(events[..start], events[start..end], events[start].at.moment)
    counted.append(kept)
    start = end
  }

  events = counted
}

// Of events that are all at one time, keeps the earliest that tell what each call really did.
fn without_repeats(tick: [Event]) -> List<Event> {
  proved require every event in tick { event.at.moment == tick[0].at.moment }

  claim has_same_events(result, tick) and keeps_real_rows(result, tick)
  claim every call: Text { has_no_overlap(actions_of(result, call)) }

  var real = Map<Text, List<Action>>()
  for call, of_call in tick.group_by(event => event.call) {
    invariant every done, actions in real { stands_for(actions, actions_of(tick, done)) }

    prove of_call == tick.filter(event => event.call == call)
    prove of_call.map(event => event.action) == actions_of(tick, call)
    real[call] = without_overlaps(of_call.map(event => event.action))
  }

  prove every event in tick { real.has(event.call) }
  prove every call, actions in real { stands_for(actions, actions_of(tick, call)) }

  var kept = List<Event>(), found = Map<Text, Int>()
  for at, event in tick {
    invariant every one in kept { tick.has(one) }
    invariant every call, actions in real {
      (found.get(call) else 0) == found_in(actions, actions_of(tick[..at], call))
        and actions_of(kept, call) == actions[..found.get(call) else 0]
    }

    proof actions_grow(tick[..at], event)
    proof actions_grow(kept, event)
    prove tick[..at + 1] == tick[..at] + [event]
    if real[event.call].get(found.get(event.call) else 0) == event.action {
      kept.push(event)
      found.increment(event.call)
    }
  }

  prove every call, actions in real { actions_of(kept, call) == actions }
  prove every call: Text { has_no_overlap(actions_of(kept, call)) } by {
    prove if not real.has(call) { actions_of(kept, call).size == 0 }
  }

  prove every event in tick {
    any one in kept { is_repeat(one, event) }
  } by {
    has_action(tick, event.call, event.action)
    has_action(kept, event.call, event.action)
  }

  kept
}

// Where exports overlap, a stretch of a call's rows comes twice running. So park, pickup, park,
// pickup is one park and its pickup, but park, pickup, park leaves the call parked.
fn without_overlaps(logged: [Action]) -> List<Action> {
  claim stands_for(result, logged)

  var actions = List<Action>()
  for at, action in logged {
    // What's kept so far has no stretch twice, so a new one can only end with this action.
    invariant stands_for(actions, logged[..at])

    spec before = actions
    actions.push(action)
    size = repeated_at_end(actions)
    proof step_stands_for(before, logged[..at], action, size)
    actions.truncate(actions.size - size)
  }

  actions
}

// Of an export's rows at one time, returns those that are still to be replayed. `replayed` is what
// `drop_repeats` kept of the earlier exports' rows at that time.
pub fn not_yet_replayed(tick: [Event], replayed: [Event]) -> List<Event> {
  claim every event in result { tick.has(event) }

  earlier = replayed.group_by(event => event.call)
  var wanted = Map<Text, List<Action>>()
  for call, of_call in tick.group_by(event => event.call) {
    done = earlier.get(call)?.map(event => event.action) else []
    wanted[call] = added_to(done, of_call.map(event => event.action)).reversed()
  }

  var added = List<Event>()
  for event in tick {
    if wanted[event.call].last() == event.action {
      _ = wanted[event.call].pop()
      added.push(event)
    }
  }

  added
}

// What a call has to do after `done`, to end up as `done` and `logged` would leave it in one log.
// That log may drop a stretch that began in `done`, as when a pickup follows park, pickup, park.
// The second park can't be undone, so the rest of such a stretch is replayed to finish it.
fn added_to(done: [Action], logged: [Action]) -> List<Action> {
  var joined = copy done, standing = done.size, finishing = List<Action>()
  for action in logged {
    joined.push(action)
    left = joined.size - repeated_at_end(joined)
    if left < standing {
      finishing.extend(joined[standing..])
      standing = left
    }

    joined.truncate(left)
  }

  if joined.starts_with(done) { joined[done.size..] } else { finishing + joined[standing..] }
}

// The size of the shortest stretch that comes twice at the end, or 0 if none does.
fn repeated_at_end(actions: [Action]) -> Int {
  claim is_repeated_at_end(actions, result)

  for size in 1..=actions.size / 2 {
    start = actions.size - size
    if actions[start..] == actions[start - size..start] { return size }
  }

  0
}

// Returns the events in the file's order. `newest_first` only chooses which mistake is named.
fn read_events(text: Str, directory: Directory, newest_first: Bool = false) -> List<Event> {
  claim if succeeds { has_known_parkers(result, directory) }

  var events = List<Event>()
  rows.each_row(
    text,
    ["time", "event", "call", "extension", "caller"],
    names_last_mistake: newest_first,
    row => {
      at = read_stamp(row)
      call = row.filled_cell("call")
      events.push(Event { line: row.line, at, call, action: read_action(row, directory) })
    },
  )

  events
}

fn read_stamp(row: Row) -> Stamp {
  text = row.filled_cell("time")
  (timestamp, offset) = time.Timestamp.parse_zoned(text) catch _ {
    fail row.bad("the time must look like 2027-01-05T09:30:00Z or 2027-01-05T10:30:00+01:00")
  }

  Stamp { moment: timestamp.moment(), offset }
}

fn read_action(row: Row, directory: Directory) -> Action {
  match row.filled_cell("event").lower_ascii() {
    "park" => {
      parker = row.filled_cell("extension")
      if not directory.has(parker) {
        fail row.bad("extension {parker} isn't in the extensions file")
      }

      :park(Park { parker, caller: row.cell("caller") })
    }
    "recall" => :recall
    "pickup" => :pickup(row.cell("extension"))
    "hangup" => :hangup
    else => fail row.bad("the event must be park, recall, pickup or hangup")
  }
}
