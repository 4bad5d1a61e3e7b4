// Follows calls from one export into the next.
import ./events { Event, Stamp }
import ./extensions { Directory }
import ./orbits { Range }
import ./replay { End, Replay, Stay }

// What a run needs from those before it. A first run, or one without --carry, has the empty one.
pub data Carry {
  latest: Stamp? = none,   // the last row that was replayed
  rows: List<Event> = [],  // the joined log's rows at that time
  calls: List<Stay> = [],  // those still parked or ringing, in the order that they were parked
}

// Why a run can't go on from the carry.
pub type Misfit = older(than: Stamp) | unlisted_parker(Stay) | orbit_outside(Stay)

// An export's rows, divided at the latest time that has been replayed.
pub data Cut {
  left_out: Int,        // how many are before that time
  log: List<Event>,     // the new rows
  joined: List<Event>,  // the carry's rows, as they are once this export is joined to them
}

// `replayed` begins with the `kept` carried calls that weren't given up. `carried` has all of them.
pub data Run { cut: Cut, replayed: Replay, kept: Int, carried: List<Stay> }

const patience = 4h

fn Carry.is_ahead(self, moment: Moment) -> Bool {
  @latest is none or @latest is some(latest) and moment > latest.moment
}

fn Carry.cut(self, take rows: List<Event>) -> Cut {
  proved require events.is_in_time_order(rows)

  latest = @latest else {
    events.drop_repeats(edit rows)
    return Cut { left_out: 0, log: rows, joined: [] }
  }

  left_out = rows.count(row => row.at.moment < latest.moment)
  if left_out == rows.size and left_out > 0 { fail Misfit.older(latest) }

  tick = rows.filter(row => row.at.moment == latest.moment)
  var joined = (@rows + tick).sorted_by(row => row.at.moment)
  events.drop_repeats(edit joined)

  added = events.not_yet_replayed(tick, @rows.filter(row => row.at.moment == latest.moment))
  rows.retain(row => row.at.moment > latest.moment)
  events.drop_repeats(edit rows)
  Cut { left_out, log: added + rows, joined }
}

// Returns the calls, with an end for each one that's given up.
fn give_up_stale(calls: [Stay], log: [Event]) -> List<Stay> {
  first = log.first() else return calls
  var stale = Set.of(
    calls.filter(stay => first.at.moment - stay.parked.moment > patience).map(stay => stay.call)
  )
  if not stale.is_empty() {
    for event in log { _ = stale.swap_remove(event.call) }
  }

  end = End { at: first.at, how: :given_up }
  calls.map(stay => if stale.has(stay.call) { Stay { ..stay, end } } else { stay })
}

// Replays what's new in an export, whose `rows` are all that `events.parse` returned.
pub fn Carry.resume(self, take rows: List<Event>, directory: Directory, range: Range) -> Run
    uses nothing {
  proved require events.is_in_time_order(rows)

  cut = @cut(rows)
  for stay in @calls {
    if not directory.has(stay.park.parker) { fail Misfit.unlisted_parker(stay) }
    if stay.orbit is some(orbit) and not range.has(orbit) { fail Misfit.orbit_outside(stay) }
  }

  var carried = give_up_stale(@calls, cut.log), kept = 0
  replayed = replay.run(cut.log, range, carried.filter(stay => stay.end is none))
  for edit stay in carried {
    if stay.end is none {
      stay = replayed.stays[kept]
      kept += 1
    }
  }

  Run { cut, replayed, kept, carried }
}

// The carry for the run after this one.
pub fn Carry.after(self, run: Run) -> Carry uses nothing {
  latest = run.cut.log.last()?.at else @latest
  now = latest?.moment
  Carry {
    latest,
    rows: run.cut.joined.filter(row => row.at.moment == now)
      + run.cut.log.filter(row => @is_ahead(row.at.moment) and row.at.moment == now),
    calls: run.replayed.stays.filter(stay => stay.end is none),
  }
}
