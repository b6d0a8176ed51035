// Whether the trial's share of traffic changed. If it did, the releases had their requests at
// different times, and a busy or a quiet hour would pass for a difference between them.

// A release's count of compared requests in each of its minutes.
type Counts = Map<Int, Int>

// Whether the gap is too wide at the end of any minute at all.
pub spec fn has_changed(current: Counts, trial: Counts) -> Bool {
  opaque

  any minute: Int { is_too_wide(gap_at(minute, current, trial), total(current), total(trial)) }
}

spec fn total(counts: Counts) -> Int { counts.values().sum() }

spec fn count_through(minute: Int, counts: Counts) -> Int {
  counts.entry_list().sum(entry => if entry.key <= minute { entry.value } else { 0 })
}

// The difference between the parts that the releases have had by the end of a minute. It's
// multiplied by both totals, which makes it a whole number.
spec fn gap_at(minute: Int, current: Counts, trial: Counts) -> Int {
  (count_through(minute, current) * total(trial) - count_through(minute, trial) * total(current))
    .abs()
}

// Whether such a gap is more than 0.1, and more than 2 over the square root of the smaller total.
spec fn is_too_wide(gap: Int, current_total: Int, trial_total: Int) -> Bool {
  scale = current_total * trial_total
  10 * gap > scale and gap * gap * min(current_total, trial_total) > 4 * scale * scale
}
