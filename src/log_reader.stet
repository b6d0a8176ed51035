// Reads one release's requests from CSV, a line at a time.
import csv
import time { Timestamp }
import ./logs { Request, SplitLog }
import ./response { says_timeout }

pub type Problem = not_csv(csv.ErrorKind) | bad_header | bad_time | blank_type | bad_response

pub fn Problem.message(self) -> Text {
  match self {
    :not_csv(kind) => "{kind.message()}"
    :bad_header => "expected a header with the columns time, type and ms"
    :bad_time => "expected a time with its zone, such as 2027-01-08T09:30:00+02:00"
    :blank_type => "the request's type is blank"
    :bad_response => "expected the word timeout, or milliseconds from 0 to 10^12"
  }
}

pub data InvalidLine { line: Int, problem: Problem }

pub unique type Reader { rows: csv.LineReader, since: Timestamp?, log: SplitLog = SplitLog {} }

// Other columns may share a name. `check_header` refuses a repeat of one that's read.
pub fn Reader.new(since: Timestamp?) -> Reader {
  claim result.since == since and result.log.requests() == 0

  header_rules = csv.HeaderRules { duplicate_names: :first }
  Reader { rows: csv.named_line_reader_with(csv.Options { header_rules }), since }
}

// A bad row is never skipped, since it might be the slow request that matters.
pub fn Reader.add_line(edit self, line: [u8]) {
  claim if succeeds {
    if csv.LineReader.add_line returned :row {
      has_one_more_row(old @log, @log, cell(@rows, "ms"))
    } else {
      identical(@log, old @log) and csv.LineReader.add_line returned :need_input
    }
  }

  // No row carries on into the next line, where it could swallow a request.
  claim if succeeds { not @rows.is_mid_row() }

  // A row from before the cutoff never reaches the requests that are judged, and any other does.
  claim @since == old @since
  claim if succeeds and csv.LineReader.add_line returned :row {
    if is_before(cell(@rows, "time"), @since) {
      identical(@log.judged, old @log.judged)
    } else {
      identical(@log.earlier, old @log.earlier)
    }
  }

  had_header = not @rows.names.is_empty()
  match @rows.add_line(line) {
    :row => add_row(edit @log, @rows, @since) catch problem {
      fail InvalidLine { line: @rows.line, problem }
    }
    :invalid(kind) => fail InvalidLine { line: @rows.error_line(), problem: :not_csv(kind) }
    :need_input => if not had_header and not @rows.names.is_empty() { @check_header() }
  }

  if @rows.is_mid_row() {
    fail InvalidLine { line: @rows.line, problem: :not_csv(:unclosed_quote) }
  }
}

// There's one more request, and one more timeout exactly if the row's `ms` says so.
spec fn has_one_more_row(before: SplitLog, after: SplitLog, ms: Str) -> Bool {
  after.requests() == before.requests() + 1
    and after.timeouts() == before.timeouts() + if says_timeout(ms) { 1 } else { 0 }
}

spec fn is_before(time_cell: Str, since: Timestamp?) -> Bool {
  since is some(cutoff)
    and parse_time(time_cell) is some(sent)
    and sent.to_parts() < cutoff.to_parts()
}

pub fn Reader.finish(take self) -> SplitLog {
  claim if succeeds { identical(result, old @log) }

  if @rows.names.is_empty() { fail InvalidLine { line: 1, problem: :bad_header } }
  take @log
}

fn Reader.check_header(self) {
  for column in ["time", "type", "ms"] {
    count = @rows.names.count(name => name == column)
    if count == 0 { fail InvalidLine { line: @rows.line, problem: :bad_header } }
    if count > 1 {
      fail InvalidLine { line: @rows.line, problem: :not_csv(:duplicate_column) }
    }
  }
}

fn add_row(edit log: SplitLog, rows: csv.LineReader, since: Timestamp?) {
  sent = parse_time(cell(rows, "time")) else fail Problem.bad_time
  type_name = cell(rows, "type")
  if type_name.is_empty() { fail Problem.blank_type }
  outcome = response.parse(cell(rows, "ms")) else fail Problem.bad_response
  request = Request { minute: sent.to_parts().0.floor_div(60), response: outcome }
  if since is some(cutoff) and sent < cutoff {
    log.earlier.add(type_name, request)
  } else {
    log.judged.add(type_name, request)
  }
}

pub fn parse_time(text: Str) -> Timestamp? {
  Timestamp.parse(text) catch _ { return none }
}

fn cell(rows: csv.LineReader, column: Str) -> Str {
  (rows.get(column) else panic("the header was checked for this column")).trim()
}
