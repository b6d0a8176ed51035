import ./logs { RequestLog }

fn read_log(text: [u8]) -> RequestLog { read_split(text, since: none).judged }

fn read_split(text: [u8], since: Timestamp?) -> SplitLog {
  var reader = Reader.new(since)
  for line in text.split('\n') { reader.add_line(line) }
  reader.finish()
}

const sample = """
  ms,host,type,time
  12.5,a,sign,1970-01-01T00:01:00Z
  timeout,b,sign,1970-01-01T02:01:59.999+02:00

  7,c, log in ,1969-12-31T23:59:59Z
  """

test "columns are found by name, and times fall into whole minutes of UTC" {
  log = read_log(sample)
  expect log.by_type.get("sign") == [
    Request { minute: 1, response: :completed(12_500) },
    Request { minute: 1, response: :timeout },
  ]
  expect log.by_type.get("log in") == [Request { minute: -1, response: :completed(7000) }]
}

test "other columns may share a name, as they do in an export of two joined tables" {
  log = read_log("id,time,id,type,ms\n7,1970-01-01T00:01:00Z,8,sign,12")
  expect log.by_type.get("sign") == [Request { minute: 1, response: :completed(12_000) }]
}

// There are few names, so they often repeat, and some resemble those that are read.
const other_names: List<Text> = ["id", "", "MS", "type ", "time,type,ms"]

data OtherColumn { place: u8, name: u8, cell: Text }

test "other columns make no difference, whatever they're called and hold on one line" (
  others: List<OtherColumn>,
) {
  var header: List<Text> = ["time", "type", "ms"]
  var row: List<Text> = ["1970-01-01T00:01:00Z", "sign", "12"]
  for other in others {
    place = Int(other.place) % (header.size + 1)
    header.insert(place, other_names[Int(other.name) % other_names.size])
    row.insert(place, other.cell)
  }

  var text = ""
  for cells in [header, row] { csv.add_exact_row(edit text, cells, ',', :lf) }
  if others.any(other => other.cell.contains("\n")) {
    expect read_log(text) fails InvalidLine { line: 2, problem: :not_csv(:unclosed_quote) }
    return
  }

  expect read_log(text).by_type
    == Map.of_pairs([("sign", [Request { minute: 1, response: :completed(12_000) }])])
}

test "a column that's read can't be repeated, since either might be the one that's meant" {
  expect read_log("time,type,ms,{each("time", "type", "ms")}") fails InvalidLine {
    line: 1,
    problem: :not_csv(:duplicate_column),
  }
}

test "every request and every timeout is counted" (rows: List<(u8, u16?)>) {
  var text = "time,type,ms\n"
  for (type_number, milliseconds) in rows {
    outcome: Text = if milliseconds is some(number) { "{number}" } else { "timeout" }
    text.add("2027-01-08T09:30:00Z,t{type_number % 3},{outcome}\n")
  }

  log = read_log(text)
  expect log.request_count() == rows.size
  expect log.timeout_count() == rows.count(row => row.1 is none)
}

test "a file needs its header" {
  expect read_log(each("", "time,type\n", "2027-01-08T09:30:00Z,sign,12\n")) fails InvalidLine {
    line: 1,
    problem: :bad_header,
  }
}

fn problem_in(row: Str) -> Problem? {
  _ = read_log("time,type,ms\n2027-01-08T09:30:00Z,sign,12\n{row}") catch e {
    expect e.line == 3
    return e.problem
  }

  none
}

test "a bad row is refused with its line" {
  expect problem_in("2027-01-08T09:30:00,sign,12") == :bad_time
  expect problem_in("2027-01-08T09:30:00Z, ,12") == :blank_type
  expect problem_in("2027-01-08T09:30:00Z,sign,") == :bad_response
  expect problem_in("2027-01-08T09:30:00Z,sign") == :not_csv(:wrong_cell_count)
  expect problem_in("2027-01-08T09:30:00Z,\"sign,12") == :not_csv(:unclosed_quote)
}

table Note | cell: Str {
  plain    | "x"
  quoted   | `"a, ""b"""`
  opening  | `"x`
  reopened | `"x""`
  closing  | `y"`
}

test "every line is counted, unless the first with a stray quote is refused" (notes: [Note; 4]) {
  var text = "time,type,ms,{notes[0].cell}\n"
  for note in notes[1..] { text.add("2027-01-08T09:30:00Z,sign,timeout,{note.cell}\n") }

  if notes.find_where(note => note is :opening | :reopened | :closing) is some(at) {
    kind: csv.ErrorKind = if notes[at] is :closing { :bare_quote } else { :unclosed_quote }
    expect refusal_of(text) == InvalidLine { line: at + 1, problem: :not_csv(kind) }
  } else {
    expect read_log(text).timeout_count() == 3
  }
}

fn refusal_of(text: Str) -> InvalidLine? {
  _ = read_log(text) catch e { return e }
  none
}

test "a damaged file is read or refused" (position: u16, new_byte: u8?) {
  var input = copy sample.bytes
  index = Int(position) % input.size
  if new_byte is some(byte) { input[index] = byte } else { input.truncate(index) }
  log = read_log(input) catch _ { return }
  expect log.request_count() <= 3
}

fn is_judged(sent: Str, since: Str) -> Bool {
  log = read_split("time,type,ms\n{sent},sign,timeout", Timestamp.parse(since))
  expect log.earlier.timeout_count() + log.judged.timeout_count() == 1
  log.judged.by_type.has("sign")
}

test "a request is judged from the cutoff on, to the nanosecond and in any zone" {
  for (just_before, cutoff, same_time) in [
    ("2027-01-08T11:29:59.999+02:00", "2027-01-08T09:30:00Z", "2027-01-07T23:30:00-10:00"),
    ("2027-01-08T09:30:29Z", "2027-01-08T15:15:30+05:45", "2027-01-08T09:30:30.000Z"),
    ("1969-12-31T23:59:59Z", "1969-12-31T23:59:59.000000001Z", "1969-12-31 23:59:59.000000001+00"),
  ] {
    expect not is_judged(just_before, since: cutoff)
    expect is_judged(same_time, since: cutoff)
    expect is_judged(cutoff, since: just_before)
  }
}

test "a bad row is refused, however early it is" {
  row = "2027-01-08T09:30:00{each(",sign,12", "Z, ,12", "Z,sign,-4", "Z,sign")}"
  cutoff = Timestamp.parse("2028-01-01T00:00:00Z")
  expect read_split("time,type,ms\n{row}", cutoff) fails InvalidLine { line: 2, .. }
}
