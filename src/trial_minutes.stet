// The trial's minutes, which run from its first request's to its last's, less any pauses. A thin
// sliver misses many quiet minutes by chance, so a silence isn't always a pause.
part proofs/trial_minutes

import ./minute_counts { Counts }

// Returns those of the current log's minutes that are the trial's. It visits no empty minute, since
// one stray date can make the span centuries long.
pub fn find(current: Counts, trial: Counts) -> Set<Int> {
  claim every minute: Int {
    result.has(minute) == (current.has(minute) and is_trial_minute(minute, current, trial))
  }

  active = trial.keys().sorted()
  (some(first), some(last)) = (active.first(), active.last()) else return Set()

  prove every minute: Int { is_in_span(minute, trial) == (first <= minute <= last) }

  in_span =
    current.entry_list().sum(entry => if first <= entry.key <= last { entry.value } else { 0 })
  prove in_span == count_in_span(current, trial)
  in_silences = count_by_silence(current, trial, active)
  trial_total = trial.values().sum()

  var minutes = Set<Int>()
  for minute, _ in current {
    invariant every other: Int {
      minutes.has(other)
        == (current.has(other) and not _rest.has(other) and is_trial_minute(other, current, trial))
    }

    is_paused = not trial.has(minute)
      and is_pause(trial_total, in_silences[silence_at(minute, active)], in_span)
    if first <= minute <= last and not is_paused { _ = minutes.add(minute) }
  }

  minutes
}

// Whether a steady share would have sent the trial over 30 requests in a silence. The last two
// counts are the current release's.
fn is_pause(trial_total: Int, in_silence: Int, in_span: Int) -> Bool {
  i128(trial_total) * in_silence > 30 * i128(in_span)
}

// The current release's requests in each silence. `active` has the minutes with a trial request.
fn count_by_silence(current: Counts, trial: Counts, active: List<Int>) -> List<Int> {
  proved require active.is_sorted()
  proved require every minute: Int { active.has(minute) == trial.has(minute) }
  claim result.size == active.size + 1
  claim every minute, _ in current {
    if not trial.has(minute) {
      result[silence_at(minute, active)] == count_in_silence(minute, current, trial)
    }
  } by {
    number_marks_silence(minute, current, trial, active)
  }

  var counts = List.filled(active.size + 1, 0)
  for minute, count in current {
    if not trial.has(minute) { counts[silence_at(minute, active)] += count }
  }

  prove every at, count in counts { count == count_numbered(at, current, trial, active) }
  counts
}

// A silence is numbered by how many of the trial's active minutes come before it.
fn silence_at(minute: Int, active: [Int]) -> Int {
  active.partition_point(earlier => earlier < minute)
}

pub spec fn is_trial_minute(minute: Int, current: Counts, trial: Counts) -> Bool {
  opaque

  is_in_span(minute, trial) and not is_in_pause(minute, current, trial)
}

spec fn is_in_span(minute: Int, trial: Counts) -> Bool {
  (any first, _ in trial { first <= minute }) and any last, _ in trial { minute <= last }
}

spec fn is_in_pause(minute: Int, current: Counts, trial: Counts) -> Bool {
  not trial.has(minute)
    and trial.values().sum() * count_in_silence(minute, current, trial)
      > 30 * count_in_span(current, trial)
}

spec fn count_in_span(current: Counts, trial: Counts) -> Int {
  current.entry_list().sum(entry => if is_in_span(entry.key, trial) { entry.value } else { 0 })
}

// The current release's requests in the whole run of minutes around this one with no trial request.
spec fn count_in_silence(minute: Int, current: Counts, trial: Counts) -> Int {
  current.entry_list()
    .sum(entry => if is_silent(minute, entry.key, trial) { entry.value } else { 0 })
}

// Whether the trial has no request in either minute, or between them.
spec fn is_silent(one: Int, other: Int, trial: Counts) -> Bool {
  every minute, _ in trial { minute < min(one, other) or max(one, other) < minute }
}
