// The trial's minutes, which run from its first request's to its last's, less any pauses. A thin
// sliver misses many quiet minutes by chance, so a silence isn't always a pause.
part proofs/trial_minutes

import ./logs { RequestLog }
import ./minute_counts { Counts }

// Returns the current release's requests in the trial's minutes. The others are set aside.
pub fn keep(take current: RequestLog, trial: RequestLog) -> RequestLog {
  claim every name: Text {
    result.of_type(name)
      == (old current).of_type(name).filter(request => includes(request.minute, old current, trial))
  }

  claim every name: Text {
    result.by_type.has(name)
      == (old current).of_type(name).any(request => includes(request.minute, old current, trial))
  }

  minutes = find(minute_counts.of_log(current), minute_counts.of_log(trial))
  prove every name: Text {
    every request in current.of_type(name) {
      minutes.has(request.minute) == includes(request.minute, current, trial)
    }
  } by {
    // The search covers just the minutes with a request, but that's enough.
    prove current.has_minute(request.minute)
  }

  current.only_minutes(minutes)
}

// Whether this is one of the trial's minutes, going by the requests of every type.
pub spec fn includes(minute: Int, current: RequestLog, trial: RequestLog) -> Bool {
  is_running(minute, minute_counts.of_log(current), minute_counts.of_log(trial))
}

// Returns those of the current log's minutes that are the trial's. It visits no empty minute, since
// one stray date can make the span centuries long.
fn find(current: Counts, trial: Counts) -> Set<Int> {
  claim every minute: Int {
    result.has(minute) == (current.has(minute) and is_running(minute, current, trial))
  }

  active = trial.keys().sorted()
  (some(first), some(last)) = (active.first(), active.last()) else return Set()

  prove every minute: Int { is_in_span(minute, trial) == (first <= minute <= last) }

  in_span =
    current.entry_list().sum(entry => if first <= entry.key <= last { entry.value } else { 0 })
  prove in_span == count_in_span(current, trial)
  in_silences = count_by_silence(current, trial, active)
  trial_total = trial.values().sum()

  var minutes = Set<Int>()
  for minute, _ in current {
    invariant every other: Int {
      minutes.has(other)
        == (current.has(other) and not _rest.has(other) and is_running(other, current, trial))
    }

    is_paused = not trial.has(minute)
      and is_pause(trial_total, in_silences[silence_at(minute, active)], in_span)
    if first <= minute <= last and not is_paused { _ = minutes.add(minute) }
  }

  minutes
}

// Whether a steady share would have sent the trial over 30 requests in a silence. The last two
// counts are the current release's.
fn is_pause(trial_total: Int, in_silence: Int, in_span: Int) -> Bool {
  i128(trial_total) * in_silence > 30 * i128(in_span)
}

// The current release's requests in each silence. `active` has the minutes with a trial request.
fn count_by_silence(current: Counts, trial: Counts, active: List<Int>) -> List<Int> {
  proved require active.is_sorted()
  proved require every minute: Int { active.has(minute) == trial.has(minute) }
  claim result.size == active.size + 1
  claim every minute, _ in current {
    if not trial.has(minute) {
      result[silence_at(minute, active)] == count_in_silence(minute, current, trial)
    }
  } by {
    number_marks_silence(minute, current, trial, active)
  }

  var counts = List.filled(active.size + 1, 0)
  for minute, count in current {
    if not trial.has(minute) { counts[silence_at(minute, active)] += count }
  }

  prove every at, count in counts { count == count_numbered(at, current, trial, active) }
  counts
}

// A silence is numbered by how many of the trial's active minutes come before it.
fn silence_at(minute: Int, active: [Int]) -> Int {
  active.partition_point(earlier => earlier < minute)
}

spec fn is_running(minute: Int, current: Counts, trial: Counts) -> Bool {
  opaque

  is_in_span(minute, trial) and not is_in_pause(minute, current, trial)
}

spec fn is_in_span(minute: Int, trial: Counts) -> Bool {
  (any first, _ in trial { first <= minute }) and any last, _ in trial { minute <= last }
}

spec fn is_in_pause(minute: Int, current: Counts, trial: Counts) -> Bool {
  not trial.has(minute)
    and trial.values().sum() * count_in_silence(minute, current, trial)
      > 30 * count_in_span(current, trial)
}

spec fn count_in_span(current: Counts, trial: Counts) -> Int {
  current.entry_list().sum(entry => if is_in_span(entry.key, trial) { entry.value } else { 0 })
}

// The current release's requests in the whole run of minutes around this one with no trial request.
spec fn count_in_silence(minute: Int, current: Counts, trial: Counts) -> Int {
  current.entry_list()
    .sum(entry => if is_silent(minute, entry.key, trial) { entry.value } else { 0 })
}

// Whether the trial has no request in either minute, or between them.
spec fn is_silent(one: Int, other: Int, trial: Counts) -> Bool {
  every minute, _ in trial { minute < min(one, other) or max(one, other) < minute }
}
