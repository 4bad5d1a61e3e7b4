// What the log itself says about each park. Claims judge the replay and the notices by this, so it
// keeps no state and shares no code with them. A park is known by its position in the log.
import ./events { Event, Park }
import ./losses { Loss }

pub spec fn positions(log: [Event]) -> [Int] {
  claim every at in result { 0 <= at < log.size and log[at].action is :park(_) }
  claim every at, event in log {
    if event.action is :park(_) { result.has(at) }
  }

  claim every later in 0..result.size {
    every earlier in 0..later { result[earlier] < result[later] }
  }

  last = log.last() else return []
  positions(log[..log.size - 1]) + if last.action is :park(_) { [log.size - 1] } else { [] }
}

pub spec fn of_call(log: [Event], call: Str) -> [Event] { log.filter(event => event.call == call) }

// What happened to the call after this park.
pub spec fn sequel(log: [Event], at: Int) -> [Event] {
  require 0 <= at < log.size

  of_call(log[at + 1..], log[at].call)
}

// The recall's first ring. One that comes after the call has left doesn't count.
pub spec fn ring(log: [Event], at: Int) -> Event? {
  require 0 <= at < log.size

  if sequel(log, at).first() is some(next) and next.action is :recall { next } else { none }
}

// The pickup, the hangup or the new park that took the call out of park.
pub spec fn departure(log: [Event], at: Int) -> Event? {
  require 0 <= at < log.size

  sequel(log, at).filter(event => event.action is not :recall).first()
}

// Whether the call that was parked at `at` has done nothing but ring, up to and including `now`.
pub spec fn is_waiting(log: [Event], at: Int, now: Int) -> Bool {
  require 0 <= at < log.size, now < log.size

  every i in at + 1..now + 1 { log[i].call != log[at].call or log[i].action is :recall }
}

// Whether the call rang back, and then its caller hung up while it was still parked.
pub spec fn is_abandoned(log: [Event], at: Int) -> Bool {
  0 <= at < log.size
    and ring(log, at) is not none
    and departure(log, at) is some(event)
    and event.action is :hangup
}

pub spec fn abandoned(log: [Event]) -> [Int] { positions(log).filter(at => is_abandoned(log, at)) }

// The park that the call is still in when the log ends.
pub spec fn open_park(log: [Event], call: Str) -> Park? {
  last = try log.last()
  if last.call != call or last.action is :recall { return open_park(log[..log.size - 1], call) }
  if last.action is :park(park) { park } else { none }
}

// Whether the caller has a digit from 0 to 9. Any other could stand for anyone.
pub spec fn is_number(caller: Str) -> Bool {
  any byte in caller.bytes { '0' <= byte <= '9' }
}

// The last hangup before `moment` of a parked call from this number, unless it's over an hour old.
// If the log has no such hangup at all, `earlier` stands.
pub spec fn last_loss(log: [Event], caller: Str, moment: Moment, earlier: Loss?) -> Loss? {
  last = log.last() else return earlier
  rest = log[..log.size - 1]
  if last.action is :hangup
      and last.at.moment < moment
      and open_park(rest, last.call) is some(park)
      and park.caller == caller
      and is_number(caller) {
    if moment <= last.at.moment + 1h {
      Loss { hung_up: last.at, parker: park.parker }
    } else {
      none
    }
  } else {
    last_loss(rest, caller, moment, earlier)
  }
}
