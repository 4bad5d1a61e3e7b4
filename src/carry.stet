// Follows calls from one export into the next.
import bytes { Bytes }
import ./events { Event, Park, Stamp }
import ./extensions { Directory }
import ./notices { Notice }
import ./orbits { Range }
import ./replay { End, Replay, Stay }
import ./sent_file { History }

// What a run needs from those before it. A first run, or one without --carry, has the empty one.
pub data Carry {
  latest: Stamp? = none,   // the last row that was replayed
  calls: List<Stay> = [],  // those still parked or ringing, in the order that they were parked
  unsent: List<Unsent> = [],
  // The joined log's rows at the latest time, and each waiting call's at the time of its park. They
  // tell which rows are repeats, and which parks are twins.
  rows: List<Event> = [],
}

pub Carry is Bytes { is_saved = true }

// A notice without its owner, whom each run looks up afresh.
pub data Unsent { stay: Stay, rang: Stamp, hung_up: Stamp, twins: Int }

// Why a run can't go on from the carry.
pub type Misfit = older(than: Stamp) | unlisted_parker(Stay) | orbit_outside(Stay)

// An export's rows, divided at the latest time that has been replayed.
pub data Cut {
  left_out: Int,        // how many are before that time
  log: List<Event>,     // the new rows
  joined: List<Event>,  // the carry's rows, as they are once this export is joined to them
}

// `replayed` begins with the `kept` carried calls that weren't given up. `carried` has all of them.
pub data Run { cut: Cut, replayed: Replay, kept: Int, carried: List<Stay>, notices: List<Notice> }

const patience = 4h

fn Carry.is_ahead(self, moment: Moment) -> Bool {
  @latest is none or @latest is some(latest) and moment > latest.moment
}

fn Carry.cut(self, take rows: List<Event>) -> Cut {
  proved require events.is_in_time_order(rows)

  latest = @latest else {
    events.drop_repeats(edit rows)
    return Cut { left_out: 0, log: rows, joined: [] }
  }

  left_out = rows.count(row => row.at.moment < latest.moment)
  if left_out == rows.size and left_out > 0 { fail Misfit.older(latest) }

  tick = rows.filter(row => row.at.moment == latest.moment)
  var joined = (@rows + tick).sorted_by(row => row.at.moment)
  events.drop_repeats(edit joined)

  added = events.not_yet_replayed(tick, @rows.filter(row => row.at.moment == latest.moment))
  rows.retain(row => row.at.moment > latest.moment)
  events.drop_repeats(edit rows)
  Cut { left_out, log: added + rows, joined }
}

// Returns the calls, with an end for each one that's given up.
fn give_up_stale(calls: [Stay], log: [Event]) -> List<Stay> {
  first = log.first() else return calls
  var stale = Set.of(
    calls.filter(stay => first.at.moment - stay.parked.moment > patience).map(stay => stay.call)
  )
  if not stale.is_empty() {
    for event in log { _ = stale.swap_remove(event.call) }
  }

  end = End { at: first.at, how: :given_up }
  calls.map(stay => if stale.has(stay.call) { Stay { ..stay, end } } else { stay })
}

// The earlier runs' notices that are still to be sent, for whoever owns each extension now.
fn Carry.pending(self, directory: Directory, history: History) -> List<Notice> {
  var pending = List<Notice>()
  for unsent in @unsent {
    Unsent { stay, rang, hung_up, twins } = unsent
    if history.status(notices.id_of(stay, twins)) is :sent { continue }
    parker = directory.get(stay.park.parker) else fail Misfit.unlisted_parker(stay)
    pending.push(Notice { stay, owner: parker.owner, rang, hung_up, twins })
  }

  pending
}

// How many times each park is abandoned at the very time that it's made.
type Twins = Map<(Moment, Text, Park), Int>

fn count_twins(rows: [Event]) -> Twins {
  var counts = Twins()
  for stay in replay.run(rows.sorted_by(row => row.at.moment), Range { first: 0, last: 0 }).stays {
    end = stay.end else continue
    if stay.rang is not none and end.how is :hung_up and end.at.moment == stay.parked.moment {
      counts.increment((stay.parked.moment, stay.call, stay.park))
    }
  }

  counts
}

// Counts in the twins that earlier runs saw, so that the notice has the id that the joined log
// gives it. Returns none if the joined log drops its rows as repeats.
fn renumbered(notice: Notice, before: Twins, joined: Twins) -> Notice? {
  park = (notice.stay.parked.moment, notice.stay.call, notice.stay.park)
  at_once = joined.get(park) else 0

  // A park that outlasts its own time comes after all of its twins.
  if notice.hung_up.moment != park.0 { return Notice { ..notice, twins: at_once } }

  twins = notice.twins + (before.get(park) else 0)
  if twins < at_once { Notice { ..notice, twins } } else { none }
}

// The carried notices, and then those that this run has `found`.
fn Carry.due(
  self,
  take found: List<Notice>,
  joined: [Event],
  directory: Directory,
  history: History,
) -> List<Notice> {
  var due = @pending(directory, history)
  pending_ids = Set.of(due.map(notice => notice.id()))
  (before, after) = (count_twins(@rows), count_twins(joined))
  for notice in take found {
    if @is_ahead(notice.stay.parked.moment) {
      due.push(notice)
    } else if renumbered(notice, before, after) is some(same) and not pending_ids.has(same.id()) {
      due.push(same)
    }
  }

  due
}

// Replays what's new in an export, whose `rows` are all that `events.parse` returned.
pub fn Carry.resume(
  self,
  take rows: List<Event>,
  directory: Directory,
  range: Range,
  history: History,
) -> Run uses nothing {
  proved require events.is_in_time_order(rows)

  cut = @cut(rows)
  for stay in @calls {
    if not directory.has(stay.park.parker) { fail Misfit.unlisted_parker(stay) }
    if stay.orbit is some(orbit) and not range.has(orbit) { fail Misfit.orbit_outside(stay) }
  }

  var carried = give_up_stale(@calls, cut.log), kept = 0
  replayed = replay.run(cut.log, range, carried.filter(stay => stay.end is none))
  for edit stay in carried {
    if stay.end is none {
      stay = replayed.stays[kept]
      kept += 1
    }
  }

  due = @due(notices.for_stays(replayed.stays, directory), cut.joined, directory, history)
  Run { cut, replayed, kept, carried, notices: due }
}

// The carry for the run after this one, which has left the sent file with this `history`.
pub fn Carry.after(self, run: Run, history: History) -> Carry uses nothing {
  latest = run.cut.log.last()?.at else @latest
  calls = run.replayed.stays.filter(stay => stay.end is none)
  unsent = run.notices
    .filter(notice => history.status(notice.id()) is not :sent)
    .map(notice => Unsent {
      stay: notice.stay,
      rang: notice.rang,
      hung_up: notice.hung_up,
      twins: notice.twins,
    })

  parked = Map.of(calls, stay => (stay.call, stay.parked.moment))
  var rows = run.cut.joined + run.cut.log.filter(row => @is_ahead(row.at.moment))
  rows.retain(row => latest?.moment == row.at.moment or parked.get(row.call) == row.at.moment)
  Carry { latest, calls, unsent, rows }
}
