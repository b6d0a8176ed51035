// Gives both releases the same mix of request types, and the same numbering of minutes.
import ./logs { RequestLog }
import ./samples { Sample, SharedType }

// The mix that both are weighted to: the current release's, or the same share for every type.
pub type Mix = current | even

pub data Matched {
  current: Sample,
  trial: Sample,
  minute_count: Size,  // of minutes in which either sample has a request
  current_minute_count: Size,
  trial_minute_count: Size,
  only_in_current: List<Text>,
  only_in_trial: List<Text>,
}

pub fn match_mix(current: RequestLog, trial: RequestLog, mix: Mix) -> Matched {
  types = shared_types(current, trial, mix)
  (current_minutes, trial_minutes) = (minutes_of(current, types), minutes_of(trial, types))
  minutes = current_minutes.union(trial_minutes).keys().sorted()
  Matched {
    current: Sample(current, types, minutes),
    trial: Sample(trial, types, minutes),
    minute_count: minutes.size,
    current_minute_count: current_minutes.size,
    trial_minute_count: trial_minutes.size,
    only_in_current: types_missing_from(trial, current),
    only_in_trial: types_missing_from(current, trial),
  }
}

// The types that are compared, and the one mix of them that both releases are weighted to.
pub fn shared_types(current: RequestLog, trial: RequestLog, mix: Mix) -> List<SharedType> {
  claim result.map(each => each.name)
    == current.by_type.keys().filter(name => trial.by_type.has(name))
  claim every each in result {
    each.share == if mix is :even { 1 } else { current.of_type(each.name).size }
  }

  current.by_type.filter_map((name, requests) => {
    if not trial.by_type.has(name) { return none }
    SharedType {
      name,
      share: match mix {
        :current => requests.size
        :even => 1
      },
    }
  })
}

fn types_missing_from(log: RequestLog, other: RequestLog) -> List<Text> {
  claim every name: Text {
    result.has(name) == (other.by_type.has(name) and not log.by_type.has(name))
  }

  claim result.is_empty() == every name, _ in other.by_type { log.by_type.has(name) }

  other.by_type.keys().filter(name => not log.by_type.has(name)).sorted()
}

pub fn minutes_of(log: RequestLog, types: [SharedType]) -> Set<Int> {
  claim every minute: Int {
    result.has(minute)
      == types.any(each => log.of_type(each.name).any(request => request.minute == minute))
  }

  var minutes = Set<Int>()
  for request_type in types {
    requests = log.by_type.get(request_type.name) else panic("both releases have a shared type")
    for request in requests { _ = minutes.add(request.minute) }
  }

  minutes
}
