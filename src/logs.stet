// Reads one release's requests from CSV, a line at a time.
import csv
import time { Timestamp }
import ./response { Response, says_timeout }
import ./traffic_share { Counts }
import ./trial_minutes

// `minute` counts from the start of 1970, in UTC.
pub data Request { minute: Int, response: Response }

pub type RequestLog { pub readonly by_type: Map<Text, List<Request>> }
  claim every _, requests in @by_type { not requests.is_empty() }

pub fn RequestLog.new() -> RequestLog {
  claim result.requests() == 0 and result.timeouts() == 0

  RequestLog { by_type: Map() }
}

pub spec fn RequestLog.of_type(self, name: Str) -> [Request] { @by_type.get(name) else [] }

pub spec fn RequestLog.count_up_to(self, name: Str, rank: Int) -> Int {
  @of_type(name).count(request => request.response.rank() <= rank)
}

pub spec fn RequestLog.requests(self) -> Int { @by_type.values().sum(requests => requests.size) }

pub spec fn RequestLog.timeouts(self) -> Int {
  @by_type.values().sum(requests => requests.count(request => request.response is :timeout))
}

pub fn RequestLog.add(edit self, type_name: Str, request: Request) {
  claim @of_type(type_name) == (old self).of_type(type_name) + [request]
  claim @requests() == (old self).requests() + 1
  claim @timeouts() == (old self).timeouts() + if request.response is :timeout { 1 } else { 0 }

  @by_type.get_or_insert(type_name, []).push(request)
}

pub fn RequestLog.request_count(self) -> Int {
  claim result == @requests()

  @by_type.map((_, requests) => requests.size).sum()
}

pub fn RequestLog.request_count_of(self, name: Str) -> Size {
  claim result == @of_type(name).size

  @by_type.get(name)?.size else 0
}

pub fn RequestLog.timeout_count(self) -> Int {
  claim result == @timeouts()

  @by_type.map((_, requests) => requests.count(request => request.response is :timeout)).sum()
}

pub spec fn RequestLog.has_minute(self, minute: Int) -> Bool {
  any _, requests in @by_type { requests.any(request => request.minute == minute) }
}

pub spec fn RequestLog.requests_during(self, other: RequestLog) -> Int {
  @by_type.values().sum(requests => requests.count(request => other.has_minute(request.minute)))
}

// How many requests there are in each minute that has any.
fn RequestLog.minutes(self) -> Counts {
  claim every minute: Int { result.has(minute) == @has_minute(minute) }
  claim every minute: Int {
    (result.get(minute) else 0)
      == @by_type.values().sum(requests => requests.count(request => request.minute == minute))
  }

  claim result.values().sum() == @requests()

  var minutes = Map<Int, Int>()
  for _, requests in @by_type { add_minutes(edit minutes, requests) }

  minutes
}

fn add_minutes(edit minutes: Counts, requests: [Request]) {
  claim every minute: Int {
    minutes.has(minute)
      == ((old minutes).has(minute) or requests.any(request => request.minute == minute))
  }

  claim every minute: Int {
    (minutes.get(minute) else 0)
      == ((old minutes).get(minute) else 0) + requests.count(request => request.minute == minute)
  }

  claim minutes.values().sum() == (old minutes).values().sum() + requests.size

  for request in requests { minutes.get_or_insert(request.minute, 0) += 1 }
}

pub fn RequestLog.request_count_during(self, other: RequestLog) -> Int {
  claim result == @requests_during(other)

  minutes = other.minutes()
  @by_type.map((_, requests) => requests.count(request => minutes.has(request.minute))).sum()
}

// Whether this is one of the trial's minutes, going by the requests of every type.
pub spec fn is_trial_minute(minute: Int, current: RequestLog, trial: RequestLog) -> Bool {
  trial_minutes.is_trial_minute(minute, current.minutes(), trial.minutes())
}

// Keeps just the current release's requests in the trial's minutes.
pub fn RequestLog.in_minutes_of(take self, trial: RequestLog) -> RequestLog {
  claim every name: Text {
    result.of_type(name) == (old self).of_type(name)
      .filter(request => is_trial_minute(request.minute, old self, trial))
  }

  claim every name: Text {
    result.by_type.has(name)
      == (old self).of_type(name).any(request => is_trial_minute(request.minute, old self, trial))
  }

  minutes = trial_minutes.find(@minutes(), trial.minutes())
  prove every name: Text {
    every request in @of_type(name) {
      minutes.has(request.minute) == is_trial_minute(request.minute, self, trial)
    }
  } by {
    // The search covers just the minutes with a request, but that's enough.
    prove @has_minute(request.minute)
  }

  @during(minutes)
}

fn RequestLog.during(take self, minutes: Set<Int>) -> RequestLog {
  claim every name: Text {
    result.of_type(name) == (old self).of_type(name).filter(request => minutes.has(request.minute))
  }

  var by_type = take @by_type
  for _, edit requests in by_type { requests.retain(request => minutes.has(request.minute)) }
  prove every name: Text {
    (by_type.get(name) else [])
      == (old self).of_type(name).filter(request => minutes.has(request.minute))
  }

  by_type.retain((_, requests) => not requests.is_empty())
  RequestLog { by_type }
}

// The log that would have been read from just this type's rows.
pub fn RequestLog.only(self, name: Str) -> RequestLog {
  claim result.of_type(name) == @of_type(name)
  claim every other, _ in result.by_type { other == name }
  claim result.by_type.is_empty() == not @by_type.has(name)

  var by_type = Map<Text, List<Request>>()
  if @by_type.get(name) is some(requests) { by_type[name] = requests }
  RequestLog { by_type }
}

// A whole log, split at a cutoff. With no cutoff, every request is judged.
pub data SplitLog { earlier: RequestLog = RequestLog(), judged: RequestLog = RequestLog() }

pub spec fn SplitLog.requests(self) -> Int { @earlier.requests() + @judged.requests() }

pub spec fn SplitLog.timeouts(self) -> Int { @earlier.timeouts() + @judged.timeouts() }

pub type Problem = not_csv(csv.ErrorKind) | bad_header | bad_time | blank_type | bad_response

pub fn Problem.message(self) -> Text {
  match self {
    :not_csv(kind) => "{kind.message()}"
    :bad_header => "expected a header with the columns time, type and ms"
    :bad_time => "expected a time with its zone, such as 2027-01-08T09:30:00+02:00"
    :blank_type => "the request's type is blank"
    :bad_response => "expected the word timeout, or milliseconds from 0 to 10^12"
  }
}

pub data InvalidLine { line: Int, problem: Problem }

pub unique type Reader { rows: csv.LineReader, since: Timestamp?, log: SplitLog = SplitLog {} }

// Other columns may share a name. `check_header` refuses a repeat of one that's read.
pub fn Reader.new(since: Timestamp?) -> Reader {
  claim result.since == since and result.log.requests() == 0

  header_rules = csv.HeaderRules { duplicate_names: :first }
  Reader { rows: csv.named_line_reader_with(csv.Options { header_rules }), since }
}

// A bad row is never skipped, since it might be the slow request that matters.
pub fn Reader.add_line(edit self, line: [u8]) {
  claim if succeeds {
    if csv.LineReader.add_line returned :row {
      has_counted(old @log, @log, cell(@rows, "ms"))
    } else {
      identical(@log, old @log) and csv.LineReader.add_line returned :need_input
    }
  }

  // No row carries on into the next line, where it could swallow a request.
  claim if succeeds { not @rows.is_mid_row() }

  // A row from before the cutoff never reaches the requests that are judged, and any other does.
  claim @since == old @since
  claim if succeeds and csv.LineReader.add_line returned :row {
    if is_before(cell(@rows, "time"), @since) {
      identical(@log.judged, old @log.judged)
    } else {
      identical(@log.earlier, old @log.earlier)
    }
  }

  had_header = not @rows.names.is_empty()
  match @rows.add_line(line) {
    :row => add_row(edit @log, @rows, @since) catch problem {
      fail InvalidLine { line: @rows.line, problem }
    }
    :invalid(kind) => fail InvalidLine { line: @rows.error_line(), problem: :not_csv(kind) }
    :need_input => if not had_header and not @rows.names.is_empty() { @check_header() }
  }

  if @rows.is_mid_row() {
    fail InvalidLine { line: @rows.line, problem: :not_csv(:unclosed_quote) }
  }
}

// There's one more request, and one more timeout exactly if the row's `ms` says so.
spec fn has_counted(before: SplitLog, after: SplitLog, ms: Str) -> Bool {
  after.requests() == before.requests() + 1
    and after.timeouts() == before.timeouts() + if says_timeout(ms) { 1 } else { 0 }
}

spec fn is_before(time_cell: Str, since: Timestamp?) -> Bool {
  since is some(cutoff)
    and parse_time(time_cell) is some(sent)
    and sent.to_parts() < cutoff.to_parts()
}

pub fn Reader.finish(take self) -> SplitLog {
  claim if succeeds { identical(result, old @log) }

  if @rows.names.is_empty() { fail InvalidLine { line: 1, problem: :bad_header } }
  take @log
}

fn Reader.check_header(self) {
  for column in ["time", "type", "ms"] {
    count = @rows.names.count(name => name == column)
    if count == 0 { fail InvalidLine { line: @rows.line, problem: :bad_header } }
    if count > 1 {
      fail InvalidLine { line: @rows.line, problem: :not_csv(:duplicate_column) }
    }
  }
}

fn add_row(edit log: SplitLog, rows: csv.LineReader, since: Timestamp?) {
  sent = parse_time(cell(rows, "time")) else fail Problem.bad_time
  type_name = cell(rows, "type")
  if type_name.is_empty() { fail Problem.blank_type }
  outcome = response.parse(cell(rows, "ms")) else fail Problem.bad_response
  request = Request { minute: sent.to_parts().0.floor_div(60), response: outcome }
  if since is some(cutoff) and sent < cutoff {
    log.earlier.add(type_name, request)
  } else {
    log.judged.add(type_name, request)
  }
}

pub fn parse_time(text: Str) -> Timestamp? {
  Timestamp.parse(text) catch _ { return none }
}

fn cell(rows: csv.LineReader, column: Str) -> Str {
  (rows.get(column) else panic("the header was checked for this column")).trim()
}
