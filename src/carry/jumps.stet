// Finds a row that's dated too far ahead. Replaying it would shut out every later export.
import ../events { Event, Stamp }

// A row that's dated too long after the `previous` one to be believed.
pub data Jump { row: Event, previous: Stamp }

const longest_gap = 90 * 24h

// The time of the row that's replayed just before `log[at]`, by this run or an earlier one.
spec fn time_before(latest: Stamp?, log: [Event], at: Int) -> Stamp? {
  require 0 <= at < log.size

  if at == 0 { latest } else { log[at - 1].at }
}

// Whether no row is more than 90 days after the one that's replayed just before it.
pub spec fn has_no_jump(latest: Stamp?, log: [Event]) -> Bool {
  every at, row in log {
    if time_before(latest, log, at) is some(previous) { row.at.moment <= previous.moment + 2160h }
  }
}

// The first of the new rows that's too far ahead. Earlier runs got as far as `latest`.
pub fn first(latest: Stamp?, log: [Event]) -> Jump? {
  claim (result is none) == has_no_jump(latest, log)
  claim if result is some(jump) {
    any at in 0..log.size {
      jump.row == log[at]
        and jump.previous == time_before(latest, log, at)
        and has_no_jump(latest, log[..at])
        and not has_no_jump(latest, log[..at + 1])
    }
  }

  for at, row in log {
    previous = (if at == 0 { latest } else { log[at - 1].at }) else continue
    if row.at.moment - previous.moment > longest_gap { return Jump { row, previous } }
  }

  none
}
