// Gives both releases the same mix of request types, and the same numbering of minutes.
part proofs/matching

import ./logs { RequestLog }
import ./minute_counts
import ./samples { Sample, SharedType }
import ./traffic_share { ShareChange }

// The mix that both are weighted to: the current release's, or the same share for every type.
pub type Mix = current | even

pub data Matched {
  current: Sample,
  trial: Sample,
  minute_count: Size,  // of minutes in which either sample has a request
  current_minute_count: Size,
  trial_minute_count: Size,
  current_worth: Int,
  trial_worth: Int,
  share_change: ShareChange?,
  only_in_current: List<Text>,
  only_in_trial: List<Text>,
}

pub fn match_mix(current: RequestLog, trial: RequestLog, mix: Mix) -> Matched {
  spec compared = shared_types(current, trial, mix)
  claim result.current.is_of(current, compared) and result.trial.is_of(trial, compared)
  claim result.current_worth <= result.current_minute_count
  claim result.trial_worth <= result.trial_minute_count

  types = shared_types(current, trial, mix)
  (current_minutes, trial_minutes) =
    (minute_counts.of_types(current, types), minute_counts.of_types(trial, types))
  minutes = traffic_share.minutes_of_either(current_minutes, trial_minutes)
  Matched {
    current: Sample(current, types, minutes),
    trial: Sample(trial, types, minutes),
    minute_count: minutes.size,
    current_minute_count: current_minutes.size,
    trial_minute_count: trial_minutes.size,
    current_worth: worth_of(current_minutes.values()),
    trial_worth: worth_of(trial_minutes.values()),
    share_change: traffic_share.find_change(current_minutes, trial_minutes)
      else traffic_share.find_type_change(current, trial, types),
    only_in_current: types_missing_from(trial, current),
    only_in_trial: types_missing_from(current, trial),
  }
}

// The types that are compared, and the one mix of them that both releases are weighted to.
pub fn shared_types(current: RequestLog, trial: RequestLog, mix: Mix) -> List<SharedType> {
  claim result.map(each => each.name)
    == current.by_type.keys().filter(name => trial.by_type.has(name))
  claim every each in result {
    each.share == if mix is :even { 1 } else { current.of_type(each.name).size }
  }

  claim if trial.by_type.is_empty() { result.is_empty() }

  current.by_type.filter_map((name, requests) => {
    if not trial.by_type.has(name) { return none }
    SharedType {
      name,
      share: match mix {
        :current => requests.size
        :even => 1
      },
    }
  })
}

fn types_missing_from(log: RequestLog, other: RequestLog) -> List<Text> {
  claim every name: Text {
    result.has(name) == (other.by_type.has(name) and not log.by_type.has(name))
  }

  claim result.is_empty() == every name, _ in other.by_type { log.by_type.has(name) }

  other.by_type.keys().filter(name => not log.by_type.has(name)).sorted()
}

// How many equally busy minutes are as good as minutes with these counts of requests.
fn worth_of(counts: [Int]) -> Int {
  claim is_worth(result, counts)
  claim result <= counts.size

  proof even_is_worth_most(counts)
  total = i128(counts.sum())
  squares = counts.sum(count => i128(count) * count)
  if squares == 0 { return 0 }
  Int((2 * total * total + squares) / (2 * squares))
}

// Whether `worth` is the whole number nearest to the square of the counts' sum over the sum of
// their squares, with a half going up.
pub spec fn is_worth(worth: Int, counts: [Int]) -> Bool {
  opaque

  squares = counts.sum(count => count * count)
  if squares == 0 { return worth == 0 }
  (2 * worth - 1) * squares <= 2 * counts.sum() * counts.sum() < (2 * worth + 1) * squares
}
