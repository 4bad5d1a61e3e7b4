// Why the calls that have no end, once some are given up, are the ones that go on waiting.
part of carry

proof fn unended_are_waiting(calls: [Stay], marked: [Stay], log: [Event]) {
  require marked.size == calls.size
  require every index, stay in calls {
    if is_stale(stay, log) {
      marked[index].end is not none
    } else {
      marked[index] == stay and stay.end is none
    }
  }

  claim marked.filter(stay => stay.end is none) == calls.filter(stay => not is_stale(stay, log))

  if calls.size > 0 {
    unended_are_waiting(calls[..calls.size - 1], marked[..calls.size - 1], log)
  }
}
