// Why it's enough to look at the minutes in which a release has requests.
part of traffic_share

// Whether a minute comes before all that remain, once `done` of them are done.
spec fn is_behind(minute: Int, minutes: [Int], done: Int) -> Bool {
  next = minutes.get(done) else return true
  minute < next
}

spec fn count_when_done(counts: Counts, minutes: [Int], done: Int) -> Int {
  last = minutes.get(done - 1) else return 0
  count_through(last, counts)
}

// The count stays the same from the last minute that's done until the next one.
proof fn count_holds_until_next(counts: Counts, minutes: [Int], done: Int, minute: Int) {
  require lists_minutes(minutes, counts), 0 <= done <= minutes.size
  require is_behind(minute, minutes, done), done == 0 or minutes[done - 1] <= minute
  claim count_through(minute, counts) == count_when_done(counts, minutes, done)
}

proof fn next_adds_its_count(counts: Counts, minutes: [Int], done: Int) {
  require lists_minutes(minutes, counts), 0 <= done < minutes.size
  claim count_through(minutes[done], counts)
    == count_when_done(counts, minutes, done) + (counts.get(minutes[done]) else 0)
}

proof fn gap_starts_at_zero(current: Counts, trial: Counts, minutes: [Int]) {
  require lists_minutes(minutes, current), lists_minutes(minutes, trial)
  claim every minute: Int {
    if is_behind(minute, minutes, 0) { gap_at(minute, current, trial) == 0 }
  }
}

proof fn gap_holds_until_next(current: Counts, trial: Counts, minutes: [Int], at: Int) {
  require lists_minutes(minutes, current), lists_minutes(minutes, trial), 0 <= at < minutes.size
  claim every minute: Int {
    if minutes[at] <= minute and is_behind(minute, minutes, at + 1) {
      gap_at(minute, current, trial) == gap_at(minutes[at], current, trial)
    }
  } by {
    // The gap holds because both releases' counts do.
    count_holds_until_next(current, minutes, at + 1, minute)
    count_holds_until_next(trial, minutes, at + 1, minute)
  }
}

proof fn widest_gap_decides(widest: Int, current: Counts, trial: Counts) {
  require total(current) >= 0, total(trial) >= 0
  require every minute: Int { gap_at(minute, current, trial) <= widest }
  claim if has_changed(current, trial) { is_too_wide(widest, total(current), total(trial)) }
}

// Both sides of the limit's square can be divided by the smaller total, and then by the gap.
proof fn limit_divides(gap: Int, smaller: Int, larger: Int) {
  spec scale = smaller * larger
  claim if gap > 0 and smaller > 0 and larger > 0 {
    (gap * gap * smaller > 4 * scale * scale) == (gap > 4 * scale * larger / gap)
  }
}
