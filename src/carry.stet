// Follows calls from one export into the next.
import bytes { Bytes }
import ./carry/cuts { Cut, Tail }
import ./carry/giving_up
import ./carry/jumps
import ./carry/misfits
import ./events { Event, Stamp }
import ./extensions { Directory }
import ./losses { Losses }
import ./missed_calls { MissedCall }
import ./notices { Notice }
import ./orbits { Range }
import ./replay { Replay, Stay }
import ./sent_file { History }

// What a run needs from those before it. A first run, or one without --carry, has the empty one.
pub data Carry {
  latest: Stamp? = none,   // the last row that was replayed
  calls: List<Stay> = [],  // those still parked or ringing, in the order that they were parked
  unsent: List<MissedCall> = [],
  // The joined log's rows at the latest time, and each waiting call's at the time of its park. They
  // tell which rows are repeats, and which parks are twins.
  latest_and_park_rows: List<Event> = [],
  last_export_tail: Tail = [],
  losses: Losses = Losses(),  // those that a park at the latest time, or after it, could name
}

// Saved files have two of the fields under their earlier names.
pub Carry is Bytes {
  is_saved = true
  latest_and_park_rows as "rows"
  last_export_tail as "ending"
}

// What one export came to.
pub data Run {
  cut: Cut,
  carried: List<Stay>,    // each call of the carry, as this run left it
  new_stays: List<Stay>,  // those of the new rows' parks
  strays: List<Event>,
  losses: Losses,
  notices: List<Notice>,
}

// The stays that were replayed, which are all but those of the calls that were given up.
pub spec fn Run.replayed(self) -> [Stay] { giving_up.followed(@carried) + @new_stays }

pub spec fn Run.has_known_parkers(self, directory: Directory) -> Bool {
  (every stay in @carried { directory.has(stay.park.parker) })
    and every stay in @new_stays { directory.has(stay.park.parker) }
}

// Whether `pending` has each carried call whose notice isn't sent, and no other.
spec fn Carry.are_pending(self, pending: [MissedCall], history: History) -> Bool {
  pending.size <= @unsent.size
    and (every missed in @unsent { history.status(missed.id()) is :sent or pending.has(missed) })
    and every missed in pending {
      @unsent.has(missed) and history.status(missed.id()) is not :sent
    }
}

fn Carry.pending(self, history: History) -> List<MissedCall> {
  claim @are_pending(result, history)

  @unsent.filter(missed => history.status(missed.id()) is not :sent)
}

// Whether the run replayed the export's new rows, after the calls that were waiting.
pub spec fn Carry.is_replayed_by(self, run: Run, rows: [Event], range: Range) -> Bool {
  log = run.cut.new_rows
  waiting = giving_up.waiting(@calls, log)
  cuts.are_new_rows(log, rows, @latest)
    and replay.is_replay_of(run.replayed(), replay.as_rows(waiting) + log, range, waiting)
    and replay.has_last_losses(run.replayed(), replay.as_rows(waiting) + log, waiting, @losses)
    and giving_up.followed(run.carried).size == waiting.size
    and run.carried.size == @calls.size
}

// Whether the run's notices are the carried ones that aren't sent yet, and then those of the calls
// that it found abandoned.
pub spec fn Carry.has_notices_in(self, run: Run, directory: Directory, history: History) -> Bool {
  log = run.cut.new_rows
  any found: List<MissedCall> {
    missed_calls.match_log(found, replay.as_rows(giving_up.waiting(@calls, log)) + log)
      and (every missed in found { run.replayed().has(missed.stay) })
      and any pending: List<MissedCall> {
        @are_pending(pending, history) and any fresh: List<MissedCall> {
          missed_calls.stand_for(fresh, found, pending, @latest)
            and notices.are_for(run.notices, pending + fresh, directory)
        }
      }
  }
}

// Replays what's new in an export, whose `rows` are all that `events.parse` returned. Only a run
// that a later one will go on from has any need to refuse jumps.
pub fn Carry.resume(
  self,
  take rows: List<Event>,
  directory: Directory,
  range: Range,
  history: History,
  refuses_jumps: Bool = true,
) -> Run uses nothing {
  require every stay in @calls { stay.end is none }
  proved require events.is_in_time_order(rows) and events.has_known_parkers(rows, directory)

  // It's refused just if it's older, if the carry doesn't fit, or if a new row is too far ahead.
  claim fails
    == (misfits.is_older(old rows, self)
      or not misfits.fits(self, directory, range, history)
      or (refuses_jumps
        and last cuts.divide returned divided
        and not jumps.has_no_jump(@latest, divided.new_rows)))
  claim every cuts.divide returned divided {
    cuts.are_new_rows(divided.new_rows, old rows, @latest)
  }

  claim if succeeds and refuses_jumps { jumps.has_no_jump(@latest, result.cut.new_rows) }

  claim if succeeds { @is_replayed_by(result, old rows, range) }
  claim if succeeds { @has_notices_in(result, directory, history) }
  claim if succeeds { result.has_known_parkers(directory) }

  misfits.check(self, rows, directory, range, history)
  cut = cuts.divide(rows, self)
  if refuses_jumps { misfits.check_dates(self, cut.new_rows) }

  var carried = giving_up.end_stale(@calls, cut.new_rows)
  proof giving_up.unended_are_waiting(@calls, carried, cut.new_rows)
  waiting = carried.filter(stay => stay.end is none)
  var replayed = replay.run(cut.new_rows, range, waiting, @losses)
  prove every stay in replayed.stays { directory.has(stay.park.parker) }

  found = missed_calls.in_stays(replayed.stays)
  proof missed_calls.stays_speak_for_log(
    found,
    replayed.stays,
    replay.as_rows(waiting) + cut.new_rows,
  )
  pending = @pending(history)
  fresh =
    missed_calls.as_joined(found, pending, @latest, @latest_and_park_rows, cut.latest_and_park_rows)
  prove every missed in pending + fresh { directory.has(missed.stay.park.parker) }

  // The replay begins with the calls that were waiting, which go back among the given-up ones.
  giving_up.put_back(edit carried, replayed.stays[..waiting.size])
  replayed.stays.remove_range(0, waiting.size)

  Replay { stays: new_stays, strays, losses } = take replayed
  due = notices.for_calls(pending, fresh, directory)
  Run { cut, carried, new_stays, strays, losses, notices: due }
}

// The carry for the run after this one, which has left the sent file with this `history`.
pub fn Carry.after(self, run: Run, history: History) -> Carry uses nothing {
  // No call that's still waiting is lost, and no notice that hasn't been sent. Nothing else is
  // kept.
  claim result.calls == run.replayed().filter(stay => stay.end is none)
  claim every notice in run.notices {
    notice.id() returns _
      and (history.status(notice.id()) is :sent or result.unsent.has(notice.missed))
  }

  claim every missed in result.unsent {
    any notice in run.notices {
      notice.missed == missed and history.status(notice.id()) is not :sent
    }
  }

  // No lost call is forgotten while a park could still name it.
  claim if result.latest is some(now) { result.losses.agrees_with(run.losses, now.moment) }

  proof giving_up.waiting_are_followed(run.carried)
  latest = run.cut.new_rows.last()?.at else @latest
  calls =
    run.carried.filter(stay => stay.end is none) + run.new_stays.filter(stay => stay.end is none)
  var unsent = List<MissedCall>()
  for notice in run.notices {
    if history.status(notice.id()) is not :sent { unsent.push(notice.missed) }
  }

  parked = Map.of(calls, stay => (stay.call, stay.parked.moment))

  // The cut has already joined in the new rows that are at the time where it was made.
  later = run.cut.new_rows.filter(row => row.at.moment != @latest?.moment)
  var rows = run.cut.latest_and_park_rows + later
  rows.retain(row => latest?.moment == row.at.moment or parked.get(row.call) == row.at.moment)

  var lost = run.losses
  if latest is some(now) { lost.forget_old(now.moment) }
  Carry {
    latest,
    calls,
    unsent,
    latest_and_park_rows: rows,
    last_export_tail: run.cut.tail,
    losses: lost,
  }
}
