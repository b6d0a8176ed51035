// Whether the trial's share of traffic changed, overall or for one type. If it did, the releases
// had their requests at different times, and a busy or a quiet hour would pass for a difference
// between them.
part proofs/traffic_share

import ./logs { RequestLog }
import ./minute_counts { Counts, lists_minutes, minutes_of_either }
import ./samples { SharedType }

// How many of its compared requests a release has had so far.
pub data Part { so_far: Int, total: Size }

// The releases' parts at the end of the minute in which they're furthest apart.
pub data ShareChange {
  minute: Int,
  current: Part,
  trial: Part,
  type_name: Text? = none,  // if the parts are of just one type's requests
}

pub fn find_change(current: Counts, trial: Counts) -> ShareChange? {
  claim (result is not none) == has_changed(current, trial)
  claim if result is some(change) {
    is_first_widest(change, current, trial) and change.type_name is none
  }

  minutes = minutes_of_either(current, trial)
  proof gap_starts_at_zero(current, trial, minutes)

  var current_part = Part { so_far: 0, total: current.values().sum() }
  var trial_part = Part { so_far: 0, total: trial.values().sum() }
  var widest: ShareChange? = none, widest_gap = i128(0)
  for done, minute in minutes {
    invariant current_part.so_far == count_when_done(current, minutes, done)
    invariant trial_part.so_far == count_when_done(trial, minutes, done)
    invariant every other: Int {
      if is_behind(other, minutes, done) { gap_at(other, current, trial) <= widest_gap }
    }

    invariant match widest {
      some(change) => is_first_with_gap(change, widest_gap, current, trial)
      none => widest_gap == 0
    }

    proof next_adds_its_count(current, minutes, done)
    proof next_adds_its_count(trial, minutes, done)
    proof gap_holds_until_next(current, trial, minutes, done)
    current_part.so_far += current.get(minute) else 0
    trial_part.so_far += trial.get(minute) else 0
    gap = scaled_gap(current_part, trial_part)
    prove gap == gap_at(minute, current, trial)
    if gap > widest_gap {
      widest = ShareChange { minute, current: current_part, trial: trial_part }
      widest_gap = gap
    }
  }

  proof widest_gap_decides(widest_gap, current, trial)
  if exceeds_limits(widest_gap, current_part.total, trial_part.total) { widest } else { none }
}

// A type's share can change while the total stays steady, and then its requests were sent at
// different times in the two releases, however they're weighted.
pub fn find_type_change(
  current: RequestLog,
  trial: RequestLog,
  types: [SharedType],
) -> ShareChange? {
  claim (result is none) == is_mix_steady(current, trial, types)
  claim if result is some(change) { is_foremost_change(change, current, trial, types) }

  all_shares = types.sum(each => Int(each.share))
  changed = types.filter(each => {
    100 * each.share >= all_shares and change_in(each, current, trial) is not none
  })

  named = try changed.min_by(each => (-current.request_count_of(each.name), each.name[..]))
  prove types.has(named) and has_type_changed(named, current, trial, types)
  prove every other in types {
    if has_type_changed(other, current, trial, types) { changed.has(other) }
  }

  prove every other in changed { not outranks(other.name, named.name, current) }
  change_in(named, current, trial)
}

fn change_in(request_type: SharedType, current: RequestLog, trial: RequestLog) -> ShareChange? {
  spec before = minute_counts.of_types(current, [request_type])
  spec after = minute_counts.of_types(trial, [request_type])
  claim (result is not none) == has_changed(before, after)
  claim if result is some(change) {
    change.type_name == request_type.name and is_first_widest(change, before, after)
  }

  alone = [request_type]
  change =
    try find_change(minute_counts.of_types(current, alone), minute_counts.of_types(trial, alone))
  ShareChange { ..change, type_name: request_type.name }
}

// The difference between two parts. It's multiplied by both totals, which makes it a whole number.
fn scaled_gap(current: Part, trial: Part) -> i128 {
  (i128(current.so_far) * trial.total - i128(trial.so_far) * current.total).abs()
}

// This divides by the scaled gap, since its square would overflow with billions of requests.
fn exceeds_limits(gap: i128, current_total: Size, trial_total: Size) -> Bool {
  claim result == is_too_wide(gap, current_total, trial_total)

  proof limit_divides(gap, min(current_total, trial_total), max(current_total, trial_total))
  scale = i128(current_total) * trial_total
  if scale == 0 { return false }
  10 * gap > scale and gap > 4 * scale * max(current_total, trial_total) / gap
}

// Whether the gap is too wide at the end of any minute at all.
pub spec fn has_changed(current: Counts, trial: Counts) -> Bool {
  opaque

  any minute: Int {
    is_too_wide(gap_at(minute, current, trial), total(current), total(trial))
  }
}

// Whether `change` has the earliest minute with the widest gap, and each release's part by then.
pub spec fn is_first_widest(change: ShareChange, current: Counts, trial: Counts) -> Bool {
  opaque

  widest = gap_at(change.minute, current, trial)
  is_first_with_gap(change, widest, current, trial)
    and every minute: Int { gap_at(minute, current, trial) <= widest }
}

spec fn is_first_with_gap(change: ShareChange, gap: Int, current: Counts, trial: Counts) -> Bool {
  is_part(change.current, change.minute, current)
    and is_part(change.trial, change.minute, trial)
    and gap_at(change.minute, current, trial) == gap
    and every minute: Int {
      if minute < change.minute { gap_at(minute, current, trial) < gap }
    }
}

spec fn is_part(part: Part, minute: Int, counts: Counts) -> Bool {
  part.so_far == count_through(minute, counts) and part.total == total(counts)
}

spec fn total(counts: Counts) -> Int { counts.values().sum() }

spec fn count_through(minute: Int, counts: Counts) -> Int {
  counts.entry_list().sum(entry => if entry.key <= minute { entry.value } else { 0 })
}

// The difference between the parts that the releases have had by the end of a minute. It's
// multiplied by both totals, which makes it a whole number.
spec fn gap_at(minute: Int, current: Counts, trial: Counts) -> Int {
  (
    count_through(minute, current) * total(trial) - count_through(minute, trial) * total(current)
  ).abs()
}

// Whether such a gap is more than 0.1, and more than 2 over the square root of the smaller total.
spec fn is_too_wide(gap: Int, current_total: Int, trial_total: Int) -> Bool {
  scale = current_total * trial_total
  10 * gap > scale and gap * gap * min(current_total, trial_total) > 4 * scale * scale
}

pub spec fn is_mix_steady(current: RequestLog, trial: RequestLog, types: [SharedType]) -> Bool {
  opaque

  every each in types { not has_type_changed(each, current, trial, types) }
}

// Whether this type is at least 1% of the mix, and its share changed.
spec fn has_type_changed(
  each: SharedType,
  current: RequestLog,
  trial: RequestLog,
  types: [SharedType],
) -> Bool {
  100 * each.share >= types.sum(other => other.share)
    and has_changed(minute_counts.of_types(current, [each]), minute_counts.of_types(trial, [each]))
}

// Whether `change` is that of the changed type with the most current requests, and then the first
// by name.
pub spec fn is_foremost_change(
  change: ShareChange,
  current: RequestLog,
  trial: RequestLog,
  types: [SharedType],
) -> Bool {
  opaque

  any named in types {
    change.type_name == named.name
      and has_type_changed(named, current, trial, types)
      and is_first_widest(
        change,
        minute_counts.of_types(current, [named]),
        minute_counts.of_types(trial, [named]),
      )
      and every other in types {
        if has_type_changed(other, current, trial, types) {
          not outranks(other.name, named.name, current)
        }
      }
  }
}

spec fn outranks(one: Str, other: Str, current: RequestLog) -> Bool {
  lead = current.of_type(one).size - current.of_type(other).size
  lead > 0 or (lead == 0 and one < other)
}
