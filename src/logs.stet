// One release's requests, by type.
import ./response { Response }

// `minute` counts from the start of 1970, in UTC.
pub data Request { minute: Int, response: Response }

pub type RequestLog { pub readonly by_type: Map<Text, List<Request>> }
  claim every _, requests in @by_type { not requests.is_empty() }

pub fn RequestLog.new() -> RequestLog {
  claim result.requests() == 0 and result.timeouts() == 0

  RequestLog { by_type: Map() }
}

pub spec fn RequestLog.of_type(self, name: Str) -> [Request] { @by_type.get(name) else [] }

pub spec fn RequestLog.count_up_to(self, name: Str, rank: Int) -> Int {
  @of_type(name).count(request => request.response.rank() <= rank)
}

pub spec fn RequestLog.requests(self) -> Int { @by_type.values().sum(requests => requests.size) }

pub spec fn RequestLog.timeouts(self) -> Int {
  @by_type.values().sum(requests => requests.count(request => request.response is :timeout))
}

pub fn RequestLog.add(edit self, type_name: Str, request: Request) {
  claim @of_type(type_name) == (old self).of_type(type_name) + [request]
  claim @requests() == (old self).requests() + 1
  claim @timeouts() == (old self).timeouts() + if request.response is :timeout { 1 } else { 0 }

  @by_type.get_or_insert(type_name, []).push(request)
}

pub fn RequestLog.request_count(self) -> Int {
  claim result == @requests()

  @by_type.map((_, requests) => requests.size).sum()
}

pub fn RequestLog.request_count_of(self, name: Str) -> Size {
  claim result == @of_type(name).size

  @by_type.get(name)?.size else 0
}

pub fn RequestLog.timeout_count(self) -> Int {
  claim result == @timeouts()

  @by_type.map((_, requests) => requests.count(request => request.response is :timeout)).sum()
}

pub spec fn RequestLog.has_minute(self, minute: Int) -> Bool {
  any _, requests in @by_type { requests.any(request => request.minute == minute) }
}

// The log that would have been read from just the rows in these minutes.
pub fn RequestLog.only_minutes(take self, minutes: Set<Int>) -> RequestLog {
  claim every name: Text {
    result.of_type(name) == (old self).of_type(name).filter(request => minutes.has(request.minute))
  }

  var by_type = take @by_type
  for _, edit requests in by_type { requests.retain(request => minutes.has(request.minute)) }
  prove every name: Text {
    (by_type.get(name) else [])
      == (old self).of_type(name).filter(request => minutes.has(request.minute))
  }

  by_type.retain((_, requests) => not requests.is_empty())
  RequestLog { by_type }
}

// The log that would have been read from just this type's rows.
pub fn RequestLog.only(self, name: Str) -> RequestLog {
  claim result.of_type(name) == @of_type(name)
  claim every other, _ in result.by_type { other == name }
  claim result.by_type.is_empty() == not @by_type.has(name)

  var by_type = Map<Text, List<Request>>()
  if @by_type.get(name) is some(requests) { by_type[name] = requests }
  RequestLog { by_type }
}

// A whole log, split at a cutoff. With no cutoff, every request is judged.
pub data SplitLog { earlier: RequestLog = RequestLog(), judged: RequestLog = RequestLog() }

pub spec fn SplitLog.requests(self) -> Int { @earlier.requests() + @judged.requests() }

pub spec fn SplitLog.timeouts(self) -> Int { @earlier.timeouts() + @judged.timeouts() }
