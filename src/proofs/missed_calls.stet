// Why choosing among the stays gives the calls that the log shows to be abandoned.
part of missed_calls

spec fn match_parks(stays: [Stay], positions: [Int], log: [Event]) -> Bool {
  stays.size == positions.size and every index, at in positions {
    0 <= at < log.size and replay.matches_park(stays[index], log, at)
  }
}

proof fn abandoned_stays_match(stays: [Stay], positions: [Int], log: [Event]) {
  require match_parks(stays, positions, log)

  claim match_parks(
    stays.filter(stay => is_abandoned(stay)),
    positions.filter(at => parks.is_abandoned(log, at)),
    log,
  )

  if stays.size > 0 {
    last = stays.size - 1
    abandoned_stays_match(stays[..last], positions[..last], log)
  }
}
