// The calls that rang back and were then abandoned, and the id that each one's notice is known by.
//
// An id goes by the park alone, so that it's the same in any export that has the call. But a call
// can be parked, abandoned and parked again all at one time, and then its two parks look just
// alike. Such parks are *twins*. If they shared an id, the second's notice would be passed off as
// sent, so each missed call counts the twins before it, and that count goes into its id. `in_stays`
// counts them within one replay, and `as_joined` counts in those that earlier exports had.
part proofs/missed_calls

import codec
import sha256
import ./events { Event, Park, Stamp }
import ./orbits { Range }
import ./parks
import ./replay { Stay }
import ./sent_file { Id }

pub data MissedCall {
  stay: Stay,
  rang: Stamp,
  hung_up: Stamp,
  twins: Int,  // how many earlier missed calls have a park that looks just like this one's
}

// All that tells one park from another. Twins have the same key.
data ParkKey { moment: Moment, call: Text, park: Park }

fn key_of(stay: Stay) -> ParkKey {
  ParkKey { moment: stay.parked.moment, call: stay.call, park: stay.park }
}

// Returns the first ring and the hangup, if the call rang back and was then abandoned.
fn abandonment(stay: Stay) -> (Stamp, Stamp)? {
  (rang, end) = (try stay.rang, try stay.end)
  if end.how is :hung_up { (rang, end.at) } else { none }
}

// Whether `missed` has the caller and the times that the log gives the park at `at`.
spec fn is_about(missed: MissedCall, log: [Event], at: Int) -> Bool {
  0 <= at < log.size
    and replay.matches_park(missed.stay, log, at)
    and parks.ring(log, at)?.at == missed.rang
    and parks.departure(log, at)?.at == missed.hung_up
}

// Whether each park that the log shows to be abandoned is there exactly once, and no other is.
pub spec fn match_log(calls: [MissedCall], log: [Event]) -> Bool {
  calls.size == parks.abandoned(log).size
    and every index, at in parks.abandoned(log) { is_about(calls[index], log, at) }
}

spec fn is_abandoned(stay: Stay) -> Bool {
  stay.rang is not none and stay.end is some(end) and end.how is :hung_up
}

pub spec fn is_same_park(a: Stay, b: Stay) -> Bool {
  a.parked.moment == b.parked.moment and a.call == b.call and a.park == b.park
}

// Whether each abandoned stay is there exactly once, with its times, and no other is.
spec fn match_stays(calls: [MissedCall], stays: [Stay]) -> Bool {
  calls.map(missed => missed.stay) == stays.filter(stay => is_abandoned(stay))
    and every missed in calls {
      missed.stay.rang == missed.rang and missed.stay.end?.at == missed.hung_up
    }
}

// So if the stays are a log's, those are the calls that it shows to be abandoned.
pub proof fn stays_speak_for_log(calls: [MissedCall], stays: [Stay], log: [Event]) {
  require match_stays(calls, stays), replay.matches_log(stays, log)

  claim match_log(calls, log)

  abandoned_stays_match(stays, parks.positions(log), log)
}

pub fn in_stays(stays: [Stay]) -> List<MissedCall> uses nothing {
  claim match_stays(result, stays)

  // Only the same call's parks count as twins, so no other call can change a notice's id.
  claim every index, missed in result {
    missed.twins == result[..index].count(earlier => is_same_park(earlier.stay, missed.stay))
  }

  var calls = List<MissedCall>(), counts = Map<ParkKey, Int>()
  for stay in stays {
    invariant every key: ParkKey {
      (counts.get(key) else 0) == calls.count(missed => key_of(missed.stay) == key)
    }

    (rang, hung_up) = abandonment(stay) else continue
    edit twins = counts.get_or_insert(key_of(stay), 0)
    calls.push(MissedCall { stay, rang, hung_up, twins })
    twins += 1
  }

  calls
}

fn park_text(stay: Stay) -> Text {
  "{stay.parked.moment.micros()}\n{stay.call}\n{stay.park.parker}\n{stay.park.caller}"
}

// The id differs when the exchange reuses a call's own id, since the park's time is part of it.
pub fn MissedCall.id(self) -> Id { id_of(@stay, @twins) }

fn id_of(stay: Stay, twins: Int) -> Id {
  event = if twins == 0 { park_text(stay) } else { "{park_text(stay)}\n{twins}" }
  Id.of(codec.hex(sha256.sha256(event)[..16])) else panic("16 bytes are 32 hex digits")
}

// A call rings and hangs up alike with or without an orbit, so any range finds the same twins.
const any_range = Range { first: 0, last: 0 }

// How many times each park is abandoned at the very time that it's made. Only such a park can have
// a twin after it.
fn count_twins(rows: [Event]) -> Map<ParkKey, Int> {
  var counts = Map<ParkKey, Int>()
  for stay in replay.run(rows.sorted_by(row => row.at.moment), any_range).stays {
    (_, hung_up) = abandonment(stay) else continue
    if hung_up.moment == stay.parked.moment { counts.increment(key_of(stay)) }
  }

  counts
}

// Counts in the twins that earlier runs saw, so that the call has the id that the joined log gives
// it. Returns none if the joined log drops its rows as repeats.
fn renumbered(
  missed: MissedCall,
  before: Map<ParkKey, Int>,
  joined: Map<ParkKey, Int>,
) -> MissedCall? {
  key = key_of(missed.stay)
  at_once = joined.get(key) else 0

  // A park that outlasts its own time comes after all of its twins.
  if missed.hung_up.moment != key.moment { return MissedCall { ..missed, twins: at_once } }

  twins = missed.twins + (before.get(key) else 0)
  if twins < at_once { MissedCall { ..missed, twins } } else { none }
}

// Whether `kept` are the calls that were `found`, but for their twins. One may only be left out if
// it was parked and abandoned at one time, which isn't after the `latest`, or if it's already
// `pending`.
pub spec fn stand_for(
  kept: [MissedCall],
  found: [MissedCall],
  pending: [MissedCall],
  latest: Stamp?,
) -> Bool {
  cut = latest else return kept == found
  kept.size <= found.size
    and (every one in kept {
      any missed in found { is_same_but_twins(one, missed) }
    })
    and every missed in found {
      (any one in kept { is_same_but_twins(one, missed) })
        or missed.hung_up.moment == missed.stay.parked.moment <= cut.moment
        or any one in pending {
          any twins: Int { one.id() == id_of(missed.stay, twins) }
        }
    }
}

spec fn is_same_but_twins(a: MissedCall, b: MissedCall) -> Bool {
  a.stay == b.stay and a.rang == b.rang and a.hung_up == b.hung_up
}

// The calls that this run has `found`, as the joined log has them, less any that are `pending`.
// Earlier runs got as far as `latest`. Their `earlier_rows` are those that a twin could be among,
// and the `joined_rows` are the same with this export's joined to them.
pub fn as_joined(
  take found: List<MissedCall>,
  pending: [MissedCall],
  latest: Stamp?,
  earlier_rows: [Event],
  joined_rows: [Event],
) -> List<MissedCall> {
  claim stand_for(result, old found, pending, latest)

  cut = latest else return found
  pending_ids = Set.of(pending.map(missed => missed.id()))
  (before, joined) = (count_twins(earlier_rows), count_twins(joined_rows))
  var kept = List<MissedCall>()
  for missed in found {
    if missed.stay.parked.moment > cut.moment {
      kept.push(missed)
    } else if renumbered(missed, before, joined) is some(same) and not pending_ids.has(same.id()) {
      kept.push(same)
    }
  }

  kept
}
