// Replays the log, to find out what became of each parked call.
part proofs/replay, proofs/losses

import time
import ./events { Event, Park, Stamp }
import ./losses { Loss, Losses }
import ./orbits { Lot, Orbit, Range }
import ./parks

// `parked_again` means that the call was parked anew, with no pickup logged in between. Only a
// carried call can be `given_up`.
pub type Ending = picked_up(extension: Text) | hung_up | parked_again | given_up

pub data End { at: Stamp, how: Ending }

// One call's time in park. A call that's picked up and parked again has a stay for each time.
pub data Stay {
  call: Text,
  park: Park,
  parked: Stamp,
  orbit: Orbit?,             // none if every orbit was busy
  rang: Stamp? = none,       // the recall's first ring
  end: End? = none,          // none while the call waits or rings
  also_lost: Loss? = none,   // this caller's last call to be lost in the hour before the park
  last_rang: Stamp? = none,  // its latest ring, which a carry from an earlier release lacks
}

// The call's last ring, or its park if it hasn't rung.
pub fn Stay.last_heard(self) -> Stamp {
  first = @rang else return @parked
  @last_rang else first
}

pub fn Stay.place(self) -> Text {
  if @orbit is some(orbit) { "in orbit {orbit}" } else { "with no orbit free" }
}

// How long the caller had waited by then, such as 1m30s.
pub fn Stay.wait_until(self, at: Stamp) -> Text { time.format_duration(at.moment - @parked.moment) }

// `stays` are in the order that they began. `strays` are the pickups and recalls of calls that
// weren't parked, which suggest that the log is incomplete. `losses` are for a replay that goes on.
pub data Replay { stays: List<Stay> = [], strays: List<Event> = [], losses: Losses = Losses() }

// Whether `end` is what this event does to a parked call.
pub spec fn is_ended_by(end: End?, event: Event) -> Bool {
  end is some(End { at, how }) and at == event.at and match event.action {
    :park(_) => how is :parked_again
    :pickup(extension) => how is :picked_up(by) and by == extension
    :hangup => how is :hung_up
    :recall => false
  }
}

// Whether the stay has the call, the ring and the end that the log gives the park at `at`. If it's
// still waiting, it was last heard of at the call's last row.
pub spec fn matches_park(stay: Stay, log: [Event], at: Int) -> Bool {
  require 0 <= at < log.size

  log[at].action is :park(park)
    and stay.park == park
    and stay.call == log[at].call
    and stay.parked == log[at].at
    and stay.rang == parks.ring(log, at)?.at
    and if parks.departure(log, at) is some(event) {
      is_ended_by(stay.end, event)
    } else {
      stay.end is none and stay.last_heard() == (parks.sequel(log, at).last() else log[at]).at
    }
}

// Whether each park in the log has its own stay, in order, and there are no others.
pub spec fn matches_log(stays: [Stay], log: [Event]) -> Bool {
  stays.size == parks.positions(log).size
    and every index, at in parks.positions(log) { matches_park(stays[index], log, at) }
}

// Whether an earlier call was still in `orbit`, waiting or ringing back, when this stay began.
spec fn was_busy(stays: [Stay], log: [Event], index: Int, orbit: Int) -> Bool {
  require 0 <= index < stays.size, stays.size == parks.positions(log).size

  at = parks.positions(log)
  any earlier in 0..index {
    stays[earlier].orbit == orbit and parks.is_waiting(log, at[earlier], at[index])
  }
}

// Whether this stay got the lowest orbit that was free, or none because they were all busy.
spec fn got_lowest_free(stays: [Stay], log: [Event], range: Range, index: Int) -> Bool {
  require 0 <= index < stays.size, stays.size == parks.positions(log).size

  if stays[index].orbit is some(given) {
    range.first <= given <= range.last
      and not was_busy(stays, log, index, given)
      and every lower in range.first..given { was_busy(stays, log, index, lower) }
  } else {
    every orbit in range.first..=range.last { was_busy(stays, log, index, orbit) }
  }
}

// The parks and rings that would leave these calls waiting as they are. Claims put them before the
// log, and so judge a carried call just as they do any other.
pub spec fn as_rows(carried: [Stay]) -> [Event] {
  stay = carried.last() else return []
  parked = as_rows(carried[..carried.size - 1]) + [row_of(stay, stay.parked, :park(stay.park))]
  first = stay.rang else return parked
  parked + [row_of(stay, first, :recall)] + [row_of(stay, stay.last_heard(), :recall)]
}

spec fn row_of(stay: Stay, at: Stamp, action: events.Action) -> Event {
  Event { line: 0, at, call: stay.call, action }
}

// The log's first parks are those of the `carried` calls, which keep their orbits.
pub spec fn is_replay_of(stays: [Stay], log: [Event], range: Range, carried: [Stay]) -> Bool {
  matches_log(stays, log)
    and carried.size <= stays.size
    and (every index, stay in carried { stays[index].orbit == stay.orbit })
    and every index in carried.size..stays.size { got_lowest_free(stays, log, range, index) }
}

// Whether each call had left its orbit by the time that a later call was given it.
spec fn orbits_are_never_shared(stays: [Stay]) -> Bool {
  every later in 0..stays.size {
    every earlier in 0..later {
      if stays[later].orbit is some(orbit) and stays[earlier].orbit == orbit {
        stays[earlier].end is some(end) and end.at.moment <= stays[later].parked.moment
      }
    }
  }
}

// Whether each stay has the loss that the log, after those already `lost`, gives its caller. The
// `carried` calls keep the ones that they had.
pub spec fn has_last_losses(stays: [Stay], log: [Event], carried: [Stay], lost: Losses) -> Bool {
  every index, stay in stays {
    stay.also_lost
      == if index < carried.size {
        carried[index].also_lost
      } else {
        loss_for(stay.park.caller, stay.parked.moment, log, lost)
      }
  }
}

spec fn loss_for(caller: Str, moment: Moment, log: [Event], lost: Losses) -> Loss? {
  parks.last_loss(log, caller, moment, lost.before(caller, moment))
}

// Whether `loss` is one of these stays, from this number, whose caller hung up in the hour before.
spec fn is_real(loss: Loss, stays: [Stay], caller: Str, moment: Moment) -> Bool {
  loss.hung_up.moment < moment <= loss.hung_up.moment + 1h and any stay in stays {
    stay.park.caller == caller
      and stay.park.parker == loss.parker
      and stay.end == End { at: loss.hung_up, how: :hung_up }
  }
}

// The exchange at `now`. Both `waiting` and the lot know a stay by its index in `stays`.
type Exchange {
  lot: Lot,
  now: Moment,
  losses: Losses,
  stays: List<Stay> = [],
  waiting: Map<Text, Size> = Map(),
}
  claim every call, index in @waiting {
    index < @stays.size and @stays[index].call == call and @stays[index].end is none
  }
  claim every index, stay in @stays {
    if stay.end is none { @waiting.get(stay.call) == index }
  }
  claim every index, stay in @stays {
    if stay.end is none and stay.orbit is some(orbit) { @lot.holder(orbit) == index }
  }
  claim every orbit: Int {
    if @lot.holder(orbit) is some(index) {
      index < @stays.size and @stays[index].orbit == orbit and @stays[index].end is none
    }
  }
  claim every stay in @stays {
    if stay.end is some(end) { end.at.moment <= @now }
  }
  claim orbits_are_never_shared(@stays)

// A call that finds every orbit busy is still followed, so that a range that was given too small
// doesn't cost anyone their notice.
fn Exchange.park(edit self, call: Str, park: Park, at: Stamp) {
  proved require at.moment == @now and not @waiting.has(call)

  claim @now == old @now and @lot.range == old @lot.range
  claim @stays.size == old @stays.size + 1

  // The call gets the lowest free orbit, or none if they're all busy.
  claim is_lowest_free(@stays[@stays.size - 1].orbit, old @stays, @lot.range)

  index = @stays.size
  orbit = @lot.assign(index)
  also_lost = @losses.before(park.caller, at.moment)
  @stays.push(Stay { call, park, parked: at, orbit, also_lost })
  @waiting[call] = index
}

// Takes up a call that an earlier run left parked or ringing.
fn Exchange.restore(edit self, stay: Stay) {
  require stay.end is none and not @waiting.has(stay.call)
  proved require every other in @stays { other.end is none }

  claim @now == old @now and @lot.range == old @lot.range
  claim @stays == old @stays + [stay] and identical(@losses, old @losses)
  claim every other in old @stays { other.call != stay.call }

  index = @stays.size
  if stay.orbit is some(orbit) { @lot.restore(orbit, index) }
  @stays.push(stay)
  @waiting[stay.call] = index
}

// Returns false if the call isn't parked. A call that's ringing back keeps its orbit.
fn Exchange.ring(edit self, call: Str, at: Stamp) -> Bool {
  index = @waiting.get(call) else return false
  if @stays[index].rang is none { @stays[index].rang = at }
  @stays[index].last_rang = at
  true
}

// Returns false if the call isn't parked.
fn Exchange.finish(edit self, call: Str, end: End) -> Bool {
  proved require end.at.moment == @now

  index = @waiting.swap_remove(call) else return false
  if @stays[index].orbit is some(orbit) { @lot.release(orbit) }
  if end.how is :hung_up { @losses.add(@stays[index].park, end.at) }
  @stays[index].end = end
  true
}

// Returns false if the event is a stray. A hangup never is, since a call that was picked up ends
// with one.
fn Exchange.apply(edit self, event: Event) -> Bool {
  proved require event.at.moment >= @now

  claim @now == event.at.moment and @lot.range == old @lot.range
  claim is_step(old @stays, event, @stays)
  claim is_loss_step(old self, event, self)
  claim if event.action is :park(_) {
    is_lowest_free(@stays[old @stays.size].orbit, @stays[..old @stays.size], @lot.range)
  }

  Event { at, call, .. } = event
  @now = at.moment
  match event.action {
    :park(park) => {
      _ = @finish(call, End { at, how: :parked_again })
      @park(call, park, at)
      true
    }
    :recall => @ring(call, at)
    :pickup(extension) => @finish(call, End { at, how: :picked_up(extension) })
    :hangup => {
      _ = @finish(call, End { at, how: :hung_up })
      true
    }
  }
}

// This uses no clock, file or random number, so the same log always gives the same replay.
// `carried` are the calls that were already waiting when the log began. Their stays come first.
// `lost` has the calls that were lost before it.
pub fn run(log: [Event], range: Range, carried: [Stay] = [], lost: Losses = Losses()) -> Replay
    uses nothing {
  require every i in 1..log.size { log[i - 1].at.moment <= log[i].at.moment }
  proved require events.is_in_time_order(log)

  // Each park has a stay, with the log's ring and end, and with the lowest orbit that was free.
  claim is_replay_of(result.stays, as_rows(carried) + log, range, carried)

  // No parker is made up.
  claim every stay in result.stays {
    (any earlier in carried { earlier.park == stay.park })
      or any event in log { event.action == :park(stay.park) }
  }

  // Two callers are never in one orbit. This goes by the clock, and not by the order of the rows.
  claim orbits_are_never_shared(result.stays)

  // Each park names its caller's last lost call, if that was in the hour before.
  claim has_last_losses(result.stays, as_rows(carried) + log, carried, lost)

  // None points to another number's call, or to one that wasn't lost.
  claim every stay in result.stays[carried.size..] {
    if stay.also_lost is some(loss) {
      parks.is_number(stay.park.caller)
        and (is_real(loss, result.stays, stay.park.caller, stay.parked.moment)
          or loss == lost.before(stay.park.caller, stay.parked.moment))
    }
  }

  now = log.first()?.at.moment else Moment.epoch()
  var exchange = Exchange { lot: Lot(range), now, losses: lost }, strays = List<Event>()
  for at, stay in carried {
    invariant exchange.lot.range == range
      and exchange.now == now
      and exchange.stays == carried[..at]
      and identical(exchange.losses, lost)

    invariant exchange.has_open_parks_of(as_rows(carried[..at]))

    spec before = exchange
    exchange.restore(stay)
    proof restored_has_open_parks(before, exchange, stay)
    proof restored_matches_log(carried[..at], stay)
  }

  spec earlier = as_rows(carried)
  proof carried_rows_lose_nothing(carried, lost)
  for at, event in log {
    // The stays are always the replay of the carried calls' rows and the log so far.
    invariant is_replay_of(exchange.stays, earlier + log[..at], range, carried)

    // What's remembered gives each park still to come the loss that the log so far does.
    invariant exchange.has_losses_of(earlier + log[..at], carried, lost)

    // Each loss that has been named, or still could be, is a call of that number that hung up.
    invariant exchange.has_real_losses(carried, lost)

    spec before = exchange
    if not exchange.apply(event) { strays.push(event) }
    proof step_is_replay(before.stays, exchange.stays, earlier + log[..at], event, range, carried)
    proof step_has_losses(before, exchange, earlier + log[..at], event, carried, lost)
    proof step_has_real_losses(before, exchange, event, carried, lost)
  }

  Replay { stays: exchange.stays, strays, losses: exchange.losses }
}
