// What the end-to-end tests share: made-up rows, a run of the tool on them, and what it answered.
import time
import server/scenarios { CommandResult, run_command }

// Rows of one type for a run of minutes, which starts `from` minutes after 09:00 on 2027-01-08.
// They all take `ms`, or time out if that's none.
pub fn rows(
  name: Str,
  minutes: Int,
  per_minute: Int,
  ms: Int?,
  from: Int = 0,
  zone: Str = "Z",
) -> List<Text> {
  nine = time.parse("2027-01-08T09:00:00Z") else panic("not a time")
  outcome = ms_cell(ms)
  var lines = List<Text>()
  for minute in from..from + minutes {
    clock = time.format(nine + 1m * minute)
    for number in 0..per_minute {
      lines.push("{clock.cut_last(':').0}:{(number % 60).zero_pad(2)}{zone},{name},{outcome}")
    }
  }

  lines
}

pub fn ms_cell(ms: Int?) -> Text {
  if ms is some(number) { "{number}" } else { "timeout" }
}

// Ten minutes of rows, which take `ms` in the first minute and 1 ms more in each of the others.
pub fn slowing(name: Str, per_minute: Int, ms: Int) -> List<Text> {
  var lines = List<Text>()
  for minute in 0..10 {
    lines.append(rows(name, 1, per_minute, ms + minute, from: minute))
  }

  lines
}

pub fn log_file(lines: [Text], ending: Str = "\n") -> Text {
  "time,type,ms{ending}" + lines.map(line => line + ending).join("")
}

pub fn run_on(current: [Text], trial: [Text], options: Str = "-p 50") -> CommandResult {
  scenarios.write_file("current.csv", log_file(current))
  scenarios.write_file("trial.csv", log_file(trial))
  run_command("current.csv trial.csv -o plot.svg {options}")
}

// The summary has just these reasons, and so does the picture, where a long one is wrapped.
pub fn expect_verdict(ran: CommandResult, code: Int, reasons: [Str]) {
  expect ran.exit_code == code and ran.stdout == ""
  expect ran.stderr.cut_text("\n\n").0.lines()[1..] == reasons
  labels = saved_picture().lines().filter(line => line.starts_with("<text class='reason' "))
  shown = labels.filter_map(label => label.trim_suffix("</text>").cut('>').1)
  expect shown.join(" ") == reasons.join(" ")
}

pub fn expect_totals(ran: CommandResult, current: Str, trial: Str) {
  expect ran.stderr.ends_with("\ncurrent: {current}\ntrial:   {trial}\n")
  expect is_in_picture(current) and is_in_picture(trial)
}

// The rows of the summary's first table, with single spaces.
pub fn table_of(ran: CommandResult) -> List<Text> {
  figures = ran.stderr.split_text("\n\n").get(1) else panic("no table")
  figures.lines()[1..].map(row => row.words().list().join(" "))
}

pub fn is_in_picture(label: Str) -> Bool { saved_picture().contains(">{label}</text>") }

pub fn saved_picture() -> Text {
  saved = scenarios.read_file("plot.svg") else panic("no picture was saved")
  saved.replace("&#39;", "'").replace("&quot;", `"`)
}

pub const all_within = "The whole band is within the allowance at every required percentile."
pub const too_slow = "The whole band is above the allowance at p50."
pub const signs_time_out = `Most of the trial's requests time out for "sign".`

pub fn share_changed(clock: Str, trial: Int, current: Int, subject: Str = "traffic") -> Text {
  "The trial's share of {subject} changed: before 2027-01-08T{clock}:00Z, "
    + "it had {trial}% of its requests, and the current release {current}%."
}

pub const each_type = "-p 50 --by-type"
