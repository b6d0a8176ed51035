// Gives both releases the same mix of request types, and the same numbering of minutes.
part proofs/matching

import ./logs { RequestLog }
import ./minute_counts
import ./samples { Sample, SharedType }
import ./traffic_share { ShareChange }

// The mix that both are weighted to: the current release's, or the same share for every type.
pub type Mix = current | even

pub data Matched {
  current: Sample,
  trial: Sample,
  minute_count: Size,  // of minutes in which either sample has a request
  current_minute_count: Size,
  trial_minute_count: Size,
  current_worth: Int,
  trial_worth: Int,
  share_change: ShareChange?,
  only_in_current: List<Text>,
  only_in_trial: List<Text>,
}

pub fn match_mix(current: RequestLog, trial: RequestLog, mix: Mix) -> Matched {
  spec compared = shared_types(current, trial, mix)
  claim result.current.is_of(current, compared) and result.trial.is_of(trial, compared)
  claim result.current_worth <= result.current_minute_count
  claim result.trial_worth <= result.trial_minute_count

  types = shared_types(current, trial, mix)
  (current_minutes, trial_minutes) =
    (minute_counts.of_types(current, types), minute_counts.of_types(trial, types))
  minutes = traffic_share.minutes_of_either(current_minutes, trial_minutes)
  Matched {
    current: Sample(current, types, minutes),
    trial: Sample(trial, types, minutes),
    minute_count: minutes.size,
    current_minute_count: current_minutes.size,
    trial_minute_count: trial_minutes.size,
    current_worth: worth_of(current_minutes.values()),
    trial_worth: worth_of(trial_minutes.values()),
    share_change: traffic_share.find_change(current_minutes, trial_minutes)
      else find_type_change(current, trial, types),
    only_in_current: types_missing_from(trial, current),
    only_in_trial: types_missing_from(current, trial),
  }
}

// The types that are compared, and the one mix of them that both releases are weighted to.
pub fn shared_types(current: RequestLog, trial: RequestLog, mix: Mix) -> List<SharedType> {
  claim result.map(each => each.name)
    == current.by_type.keys().filter(name => trial.by_type.has(name))
  claim every each in result {
    each.share == if mix is :even { 1 } else { current.of_type(each.name).size }
  }

  claim if trial.by_type.is_empty() { result.is_empty() }

  current.by_type.filter_map((name, requests) => {
    if not trial.by_type.has(name) { return none }
    SharedType {
      name,
      share: match mix {
        :current => requests.size
        :even => 1
      },
    }
  })
}

// A type's share can change while the total stays steady, and then its requests were sent at
// different times in the two releases, however they're weighted.
fn find_type_change(current: RequestLog, trial: RequestLog, types: [SharedType]) -> ShareChange? {
  claim (result is none) == is_mix_steady(current, trial, types)
  claim if result is some(change) { is_foremost_change(change, current, trial, types) }

  all_shares = types.sum(each => Int(each.share))
  changed = types.filter(each => {
    100 * each.share >= all_shares and change_in(each, current, trial) is not none
  })

  named = try changed.min_by(each => (-current.request_count_of(each.name), each.name[..]))
  change_in(named, current, trial)
}

fn change_in(request_type: SharedType, current: RequestLog, trial: RequestLog) -> ShareChange? {
  spec before = minute_counts.of_types(current, [request_type])
  spec after = minute_counts.of_types(trial, [request_type])
  claim (result is not none) == traffic_share.has_changed(before, after)
  claim if result is some(change) {
    change.type_name == request_type.name and traffic_share.is_first_widest(change, before, after)
  }

  alone = [request_type]
  change = try traffic_share.find_change(
    minute_counts.of_types(current, alone),
    minute_counts.of_types(trial, alone),
  )
  ShareChange { ..change, type_name: request_type.name }
}

pub spec fn is_mix_steady(current: RequestLog, trial: RequestLog, types: [SharedType]) -> Bool {
  opaque

  every each in types { not has_changed(each, current, trial, types) }
}

// Whether this type is at least 1% of the mix, and its share changed.
spec fn has_changed(
  each: SharedType,
  current: RequestLog,
  trial: RequestLog,
  types: [SharedType],
) -> Bool {
  100 * each.share >= types.sum(other => other.share)
    and traffic_share.has_changed(
      minute_counts.of_types(current, [each]),
      minute_counts.of_types(trial, [each]),
    )
}

// Whether `change` is that of the changed type with the most current requests, and then the first
// by name.
pub spec fn is_foremost_change(
  change: ShareChange,
  current: RequestLog,
  trial: RequestLog,
  types: [SharedType],
) -> Bool {
  opaque

  any named in types {
    change.type_name == named.name
      and has_changed(named, current, trial, types)
      and traffic_share.is_first_widest(
        change,
        minute_counts.of_types(current, [named]),
        minute_counts.of_types(trial, [named]),
      )
      and every other in types {
        if has_changed(other, current, trial, types) {
          not outranks(other.name, named.name, current)
        }
      }
  }
}

spec fn outranks(one: Str, other: Str, current: RequestLog) -> Bool {
  lead = current.of_type(one).size - current.of_type(other).size
  lead > 0 or (lead == 0 and one < other)
}

fn types_missing_from(log: RequestLog, other: RequestLog) -> List<Text> {
  claim every name: Text {
    result.has(name) == (other.by_type.has(name) and not log.by_type.has(name))
  }

  claim result.is_empty() == every name, _ in other.by_type { log.by_type.has(name) }

  other.by_type.keys().filter(name => not log.by_type.has(name)).sorted()
}

// How many equally busy minutes are as good as minutes with these counts of requests.
fn worth_of(counts: [Int]) -> Int {
  claim is_worth(result, counts)
  claim result <= counts.size

  proof even_is_worth_most(counts)
  total = i128(counts.sum())
  squares = counts.sum(count => i128(count) * count)
  if squares == 0 { return 0 }
  Int((2 * total * total + squares) / (2 * squares))
}

// Whether `worth` is the whole number nearest to the square of the counts' sum over the sum of
// their squares, with a half going up.
pub spec fn is_worth(worth: Int, counts: [Int]) -> Bool {
  opaque

  squares = counts.sum(count => count * count)
  if squares == 0 { return worth == 0 }
  (2 * worth - 1) * squares <= 2 * counts.sum() * counts.sum() < (2 * worth + 1) * squares
}
