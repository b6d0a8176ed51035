// Gives both releases the same mix of request types, and the same numbering of minutes.
import ./logs { RequestLog }
import ./minute_counts { Counts }
import ./samples { Sample, SharedType }

// The mix that both are weighted to: the current release's, or the same share for every type.
pub type Mix = current | even

// One release's side of the match.
pub data Side {
  sample: Sample,
  counts: Counts,               // of the requests in the sample
  unmatched_types: List<Text>,  // those that the other release lacks
}

pub data Matched {
  current: Side,
  trial: Side,
  types: List<SharedType>,
  minute_count: Size,  // of minutes in which either sample has a request
}

pub fn match_mix(current: RequestLog, trial: RequestLog, mix: Mix) -> Matched {
  spec compared = shared_types(current, trial, mix)
  claim result.current.sample.is_of(current, compared)
    and result.trial.sample.is_of(trial, compared)
  claim result.types == compared
  claim identical(result.current.counts, minute_counts.of_types(current, compared))
  claim identical(result.trial.counts, minute_counts.of_types(trial, compared))

  types = shared_types(current, trial, mix)
  current_counts = minute_counts.of_types(current, types)
  trial_counts = minute_counts.of_types(trial, types)
  minutes = minute_counts.minutes_of_either(current_counts, trial_counts)
  Matched {
    current: Side {
      sample: Sample(current, types, minutes),
      counts: current_counts,
      unmatched_types: types_missing_from(trial, current),
    },
    trial: Side {
      sample: Sample(trial, types, minutes),
      counts: trial_counts,
      unmatched_types: types_missing_from(current, trial),
    },
    types,
    minute_count: minutes.size,
  }
}

// The types that are compared, and the one mix of them that both releases are weighted to.
pub fn shared_types(current: RequestLog, trial: RequestLog, mix: Mix) -> List<SharedType> {
  claim result.map(each => each.name)
    == current.by_type.keys().filter(name => trial.by_type.has(name))
  claim every each in result {
    each.share == if mix is :even { 1 } else { current.of_type(each.name).size }
  }

  claim if trial.by_type.is_empty() { result.is_empty() }

  current.by_type.filter_map((name, requests) => {
    if not trial.by_type.has(name) { return none }
    SharedType {
      name,
      share: match mix {
        :current => requests.size
        :even => 1
      },
    }
  })
}

fn types_missing_from(log: RequestLog, other: RequestLog) -> List<Text> {
  claim every name: Text {
    result.has(name) == (other.by_type.has(name) and not log.by_type.has(name))
  }

  claim result.is_empty() == every name, _ in other.by_type { log.by_type.has(name) }

  other.by_type.keys().filter(name => not log.by_type.has(name)).sorted()
}
