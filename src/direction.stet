// Notices a log that runs against the direction that was asked for.
import ./events { Event }

// Such a log is refused if it has a tie, which would be replayed backwards.
pub data WrongOrder { is_newest_first: Bool }

// Whether the time never rises, falls at least once, and is the same in some two rows.
pub spec fn is_misordered(log: [Event]) -> Bool {
  (every i in 1..log.size { log[i].at.moment <= log[i - 1].at.moment })
    and (any i in 1..log.size { log[i].at.moment < log[i - 1].at.moment })
    and any later in 0..log.size {
      any earlier in 0..later { log[earlier].at.moment == log[later].at.moment }
    }
}

pub fn runs_backwards_with_tie(events: [Event]) -> Bool {
  claim result == is_misordered(events)

  var has_fall = false, has_tie = false
  for at in 1..events.size {
    invariant every i in 1..at { events[i].at.moment <= events[i - 1].at.moment }
    invariant has_fall == any i in 1..at { events[i].at.moment < events[i - 1].at.moment }
    invariant if has_tie {
      any i in 1..at { events[i].at.moment == events[i - 1].at.moment }
    }

    invariant has_tie or every later in 0..min(at, events.size) {
      every earlier in 0..later { events[earlier].at.moment > events[later].at.moment }
    }

    (previous, next) = (events[at - 1].at.moment, events[at].at.moment)
    if next > previous { return false }
    if next < previous { has_fall = true } else { has_tie = true }
  }

  has_fall and has_tie
}
