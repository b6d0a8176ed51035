// Why adding up the minutes by their silence's number gives each silence's count.
part of trial_minutes

spec fn count_numbered(at: Int, current: Counts, trial: Counts, active: List<Int>) -> Int {
  current.entry_list().sum(entry => {
    if not trial.has(entry.key) and silence_at(entry.key, active) == at { entry.value } else { 0 }
  })
}

proof fn number_marks_silence(minute: Int, current: Counts, trial: Counts, active: List<Int>) {
  require active.is_sorted(), not trial.has(minute)
  require every other: Int { active.has(other) == trial.has(other) }
  claim count_numbered(silence_at(minute, active), current, trial, active)
    == count_in_silence(minute, current, trial)

  prove every other, _ in current {
    is_silent(minute, other, trial)
      == (not trial.has(other) and silence_at(other, active) == silence_at(minute, active))
  }
}
