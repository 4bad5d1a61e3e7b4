// Gives up a carried call that has been silent for too long, so that it doesn't hold its orbit for
// good when its hangup goes missing.
import ../events { Event }
import ../replay { End, Stay }

const patience = 4h

spec fn is_stale(stay: Stay, log: [Event]) -> Bool {
  log.size > 0
    and log[0].at.moment > stay.last_heard().moment + 4h
    and every row in log { row.call != stay.call }
}

// The carried calls that aren't given up.
pub spec fn waiting(calls: [Stay], log: [Event]) -> [Stay] {
  calls.filter(stay => not is_stale(stay, log))
}

// Returns the calls, with an end for each one that's given up.
pub fn end_stale(calls: [Stay], log: [Event]) -> List<Stay> {
  claim result.size == calls.size
  claim every index, stay in calls {
    if is_stale(stay, log) {
      result[index] == Stay { ..stay, end: End { at: log[0].at, how: :given_up } }
    } else {
      result[index] == stay
    }
  }

  if calls.is_empty() { return [] }

  first = log.first() else return calls
  var silent = Set.of(calls.map(stay => stay.call))
  for event in log { _ = silent.swap_remove(event.call) }

  end = End { at: first.at, how: :given_up }
  calls.map(stay => {
    is_old = first.at.moment - stay.last_heard().moment > patience
    if is_old and silent.has(stay.call) { Stay { ..stay, end } } else { stay }
  })
}

// The calls that have no end, once some are given up, are the ones that go on waiting.
pub proof fn unended_are_waiting(calls: [Stay], marked: [Stay], log: [Event]) {
  require marked.size == calls.size
  require every index, stay in calls {
    if is_stale(stay, log) {
      marked[index].end is not none
    } else {
      marked[index] == stay and stay.end is none
    }
  }

  claim marked.filter(stay => stay.end is none) == waiting(calls, log)

  if calls.size > 0 {
    unended_are_waiting(calls[..calls.size - 1], marked[..calls.size - 1], log)
  }
}

// Those of a run's carried calls that it didn't give up.
pub spec fn followed(carried: [Stay]) -> [Stay] {
  carried.filter(stay => stay.end?.how != :given_up)
}

// Leaving out the given-up calls loses none that has no end.
pub proof fn waiting_are_followed(carried: [Stay]) {
  claim followed(carried).filter(stay => stay.end is none)
    == carried.filter(stay => stay.end is none)

  if carried.size > 0 { waiting_are_followed(carried[..carried.size - 1]) }
}

// Puts the `replayed` stays, in order, in the places of the calls that `end_stale` left waiting.
pub fn put_back(edit carried: List<Stay>, replayed: [Stay]) {
  proved require replayed.size == carried.count(stay => stay.end is none)
  proved require every stay in carried { stay.end is none or stay.end?.how == :given_up }
  proved require every stay in replayed { stay.end?.how != :given_up }

  claim carried.size == (old carried).size and followed(carried) == replayed
  claim every index, stay in carried {
    if (old carried)[index].end is none { replayed.has(stay) } else { stay == (old carried)[index] }
  }

  var next = 0
  for at in 0..carried.size {
    invariant next == (old carried)[..at].count(stay => stay.end is none)
    invariant followed(carried[..at]) == replayed[..next]

    if carried[at].end is none {
      carried[at] = replayed[next]
      next += 1
    }
  }
}
