// Why a run can't go on from the carry.
import ../carry { Carry }
import ../events { Event, Stamp }
import ../extensions { Directory }
import ../orbits { Range }
import ../replay { Stay }
import ../sent_file { History }
import ./jumps { Jump }

pub type Misfit =
  | older(than: Stamp)
  | unlisted_parker(Stay)
  | orbit_outside(Stay)
  | too_far_ahead(Jump)

// `log` is the name of the export's file.
pub fn Misfit.explain(self, log: Str, range: Range) -> Text {
  match self {
    :older(latest) => "{log}: this export is older than the last, which reached {latest}"
    :unlisted_parker(stay) => "carried call {stay.call} was parked by {stay.park.parker}, which isn't in the extensions file"
    :orbit_outside(stay) =>
      "carried call {stay.call} is {stay.place()}, which is outside --orbits {range}"
    :too_far_ahead(Jump { row, previous }) =>
      "{log}: line {row.line}: {row.at} is too far ahead, more than 90 days after "
        + "{previous}. Mend the date, or start a new carry file if the gap is real"
  }
}

pub spec fn is_older(rows: [Event], carry: Carry) -> Bool {
  carry.latest is some(latest)
    and rows.size > 0
    and every row in rows { row.at.moment < latest.moment }
}

pub spec fn fits(carry: Carry, directory: Directory, range: Range, history: History) -> Bool {
  (every stay in carry.calls {
    directory.has(stay.park.parker)
      and if stay.orbit is some(orbit) { range.first <= orbit <= range.last }
  })
    and every missed in carry.unsent {
      directory.has(missed.stay.park.parker) or history.status(missed.id()) is :sent
    }
}

// Fails if the export is older than the carry, or if what's carried doesn't fit this run.
pub fn check(carry: Carry, rows: [Event], directory: Directory, range: Range, history: History) {
  proved require events.is_in_time_order(rows)

  claim fails == (is_older(rows, carry) or not fits(carry, directory, range, history))

  if carry.latest is some(latest) and rows.last() is some(last) and last.at.moment < latest.moment {
    fail Misfit.older(latest)
  }

  for stay in carry.calls {
    if not directory.has(stay.park.parker) { fail Misfit.unlisted_parker(stay) }
    if stay.orbit is some(orbit) and not range.has(orbit) { fail Misfit.orbit_outside(stay) }
  }

  for missed in carry.unsent {
    if not directory.has(missed.stay.park.parker) and history.status(missed.id()) is not :sent {
      fail Misfit.unlisted_parker(missed.stay)
    }
  }
}

// Fails if one of the new rows is too far ahead.
pub fn check_dates(carry: Carry, new_rows: [Event]) {
  claim succeeds == jumps.has_no_jump(carry.latest, new_rows)

  if jumps.first(carry.latest, new_rows) is some(jump) { fail Misfit.too_far_ahead(jump) }
}
