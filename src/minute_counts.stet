// Counts a release's requests by minute.
import ./logs { Request, RequestLog }
import ./samples { SharedType }

// How many requests there are in each minute that has any.
pub type Counts = Map<Int, Int>

pub fn of_log(log: RequestLog) -> Counts {
  claim every minute: Int { result.has(minute) == log.has_minute(minute) }
  claim every minute: Int {
    (result.get(minute) else 0)
      == log.by_type.values().sum(requests => requests.count(request => request.minute == minute))
  }

  claim result.values().sum() == log.requests()

  var counts = Counts()
  for _, requests in log.by_type { add_requests(edit counts, requests) }

  counts
}

// Counts just the log's requests of these types.
pub fn of_types(log: RequestLog, types: [SharedType]) -> Counts {
  claim every minute: Int {
    result.has(minute)
      == types.any(each => log.of_type(each.name).any(request => request.minute == minute))
  }

  claim every minute: Int { (result.get(minute) else 0) == count_in(minute, log, types) }
  claim if types.is_empty() { result.is_empty() }

  var counts = Counts()
  for request_type in types {
    requests = log.by_type.get(request_type.name) else panic("both releases have a shared type")
    add_requests(edit counts, requests)
  }

  counts
}

spec fn count_in(minute: Int, log: RequestLog, types: [SharedType]) -> Int {
  types.sum(each => log.of_type(each.name).count(request => request.minute == minute))
}

fn add_requests(edit counts: Counts, requests: [Request]) {
  claim every minute: Int {
    counts.has(minute)
      == ((old counts).has(minute) or requests.any(request => request.minute == minute))
  }

  claim every minute: Int {
    (counts.get(minute) else 0)
      == ((old counts).get(minute) else 0) + requests.count(request => request.minute == minute)
  }

  claim counts.values().sum() == (old counts).values().sum() + requests.size

  for request in requests { counts.get_or_insert(request.minute, 0) += 1 }
}

pub fn minutes_of_either(current: Counts, trial: Counts) -> List<Int> {
  claim lists_minutes(result, current) and lists_minutes(result, trial)

  Set.of(current.keys() + trial.keys()).keys().sorted()
}

// Whether `minutes` is in order with no repeats, and has all the release's minutes.
pub spec fn lists_minutes(minutes: [Int], counts: Counts) -> Bool {
  (every later in 0..minutes.size {
    every earlier in 0..later { minutes[earlier] < minutes[later] }
  }) and every minute, _ in counts { minutes.has(minute) }
}
