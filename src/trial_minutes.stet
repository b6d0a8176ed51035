// The trial's minutes, which run from its first request's to its last's, less any pauses. A thin
// sliver misses many quiet minutes by chance, so a silence isn't always a pause.
import ./traffic_share { Counts }

// A silence is a pause if a steady share would have sent the trial more requests than this in it.
const most_missed_by_chance = 30

// Returns those of the current log's minutes that are the trial's. It visits no empty minute, since
// one stray date can make the span centuries long.
pub fn find(current: Counts, trial: Counts) -> Set<Int> {
  claim every minute: Int {
    result.has(minute) == (current.has(minute) and is_trial_minute(minute, current, trial))
  }

  active = trial.keys().sorted()
  (some(first), some(last)) = (active.first(), active.last()) else return Set()

  var in_span = 0, in_silences = List.filled(active.size + 1, 0)
  for minute, count in current {
    if first <= minute <= last { in_span += count }
    if not trial.has(minute) { in_silences[silence_at(minute, active)] += count }
  }

  trial_total = i128(trial.values().sum())
  limit = i128(most_missed_by_chance) * in_span
  Set.of(current.keys().filter(minute => {
    first <= minute <= last
      and (trial.has(minute) or trial_total * in_silences[silence_at(minute, active)] <= limit)
  }))
}

// A silence is numbered by how many of the trial's active minutes come before it.
fn silence_at(minute: Int, active: [Int]) -> Int {
  active.partition_point(earlier => earlier < minute)
}

pub spec fn is_trial_minute(minute: Int, current: Counts, trial: Counts) -> Bool {
  opaque

  is_in_span(minute, trial) and not is_in_pause(minute, current, trial)
}

spec fn is_in_span(minute: Int, trial: Counts) -> Bool {
  (any first, _ in trial { first <= minute }) and any last, _ in trial { minute <= last }
}

spec fn is_in_pause(minute: Int, current: Counts, trial: Counts) -> Bool {
  not trial.has(minute)
    and trial.values().sum() * count_in_silence(minute, current, trial)
      > 30 * count_in_span(current, trial)
}

spec fn count_in_span(current: Counts, trial: Counts) -> Int {
  current.entry_list().sum(entry => if is_in_span(entry.key, trial) { entry.value } else { 0 })
}

// The current release's requests in the whole run of minutes around this one with no trial request.
spec fn count_in_silence(minute: Int, current: Counts, trial: Counts) -> Int {
  current.entry_list()
    .sum(entry => if is_silent(minute, entry.key, trial) { entry.value } else { 0 })
}

// Whether the trial has no request in either minute, or between them.
spec fn is_silent(one: Int, other: Int, trial: Counts) -> Bool {
  every minute, _ in trial { minute < min(one, other) or max(one, other) < minute }
}
