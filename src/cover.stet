// Whether the current log covers the trial. A trial's request is covered if the current log has a
// request of any type in the same minute.
import ./logs { RequestLog }
import ./minute_counts

// How many of the trial's requests aren't covered, and out of how many.
pub data MissedCover { missed: Int, total: Int }

// Returns none if at least 90% are covered.
pub fn find_missed(current: RequestLog, trial: RequestLog) -> MissedCover? {
  claim (result is none) == is_enough(current, trial)
  claim if result is some(found) { is_exact(found, current, trial) }

  minutes = minute_counts.of_log(current)
  covered =
    trial.by_type.map((_, requests) => requests.count(request => minutes.has(request.minute))).sum()
  total = trial.request_count()
  missed = total - covered
  if missed > total / 10 { MissedCover { missed, total } } else { none }
}

pub spec fn is_enough(current: RequestLog, trial: RequestLog) -> Bool {
  100 * count_covered(current, trial) >= 90 * trial.requests()
}

pub spec fn is_exact(found: MissedCover, current: RequestLog, trial: RequestLog) -> Bool {
  found.total == trial.requests()
    and found.missed == trial.requests() - count_covered(current, trial)
}

spec fn count_covered(current: RequestLog, trial: RequestLog) -> Int {
  trial.by_type.values()
    .sum(requests => requests.count(request => current.has_minute(request.minute)))
}
