// The words and figures that the picture and the terminal's summary share.
import printf
import time { Timestamp }
import unicode
import ./by_type { Breakdown, Standing }
import ./comparison { Comparison, Policy, Release }
import ./cover { MissedCover }
import ./percentiles { Percent }
import ./response { Milliseconds, Response, Shift }
import ./traffic_share { Part, ShareChange }
import ./verdict { Finding, Point, Verdict }

pub table headline(outcome: Verdict) -> Str {
  :passed       => "PASS"
  :failed       => "FAIL"
  :keep_waiting => "KEEP WAITING"
}

table finding_text(finding: Finding) -> Str {
  :within_allowance => "within"
  :too_slow         => "too slow"
  :unclear          => "unclear"
  :too_few          => "too few"
}

pub fn percent_text(percent: Percent) -> Text { percent.text().without_trailing_zeros() }

pub fn percentile_name(percentile: Percent) -> Text { "p{percent_text(percentile)}" }

// From 10 ms up, this rounds to a tenth.
pub fn milliseconds(micros: Int) -> Text {
  exact = Milliseconds.units(micros)
  rounded = exact.round(if micros.abs() < 10_000 { 3 } else { 1 }, :half_even)
    else panic("no time is near the limit of an Int")
  rounded.text().without_trailing_zeros().with_commas()
}

pub fn signed_milliseconds(micros: Int) -> Text {
  if micros > 0 { "+{milliseconds(micros)}" } else { milliseconds(micros) }
}

fn response_text(outcome: Response) -> Text {
  match outcome {
    :completed(micros) => milliseconds(micros)
    :timeout => "timeout"
  }
}

fn shift_text(shift: Shift) -> Text {
  match shift {
    :endlessly_faster => "-∞"
    :by(micros) => signed_milliseconds(micros)
    :endlessly_slower => "+∞"
  }
}

pub const column_titles: List<Text> = [
  "required", "current ms", "trial ms", "shift", "band", "allowed", "beyond", "finding",
]

// A cell for each of `column_titles`.
pub fn table_row(point: Point) -> List<Text> {
  var row: List<Text> = [percentile_name(point.percentile)]
  if point.reading is some(reading) {
    row.append([
      response_text(reading.current),
      response_text(reading.trial),
      reading.shift().map(shift_text) else "unknown",
      "{shift_text(reading.band.low)} to {shift_text(reading.band.high)}",
      signed_milliseconds(reading.allowed),
    ])
  } else {
    row.grow_by(5, "-")
  }

  row.push(min(point.current_beyond, point.trial_beyond).with_commas())
  row.push(finding_text(point.finding()))
  row
}

pub fn counted(count: Int, noun: Str) -> Text {
  if count == 1 { "1 {noun}" } else { "{count.with_commas()} {noun}s" }
}

pub fn totals(release: Release) -> Text { total_parts(release).join(", ") }

pub fn total_parts(release: Release) -> List<Text> {
  var parts: List<Text> = [
    counted(release.requests, "request"),
    counted(release.timeouts, "timeout"),
    counted(release.minutes, "minute") + " compared",
  ]
  if release.before_cutoff > 0 {
    parts.push(counted(release.before_cutoff, "request") + " before the cutoff")
  }

  if release.set_aside > 0 {
    parts.push(counted(release.set_aside, "request") + " outside the trial's minutes")
  }

  parts
}

pub fn judged_since(cutoff: Timestamp) -> Text { "Judged since {cutoff}." }

// A sentence for each thing that stands in the way of a pass, or one to say that nothing does.
pub fn reasons(result: Comparison, policy: Policy) -> List<Text> {
  if result.verdict is :passed {
    return ["The whole band is within the allowance at every required percentile."]
  }

  var sentences = List<Text>()
  if percentiles_with(result, point => point.finding() is :too_slow) is some(names) {
    sentences.push("The whole band is above the allowance at {names}.")
  }

  if percentiles_with(result, has_crossing_band) is some(names) {
    sentences.push("The band crosses the allowance at {names}.")
  }

  if percentiles_with(result, point => point.depends_on_slow_minutes()) is some(names) {
    sentences.push("The allowance at {names} depends on the current release's slower minutes.")
  }

  if percentiles_with(result, point => point.finding() is :too_few) is some(names) {
    sentences.push("Too few requests lie beyond {names}: each release needs {policy.min_beyond}.")
  }

  if result.missed_cover is some(found) { sentences.push(missed_cover_text(found)) }
  if result.share_change is some(change) { sentences.push(share_change_text(change)) }

  for (name, release) in [("current", result.current), ("trial", result.trial)] {
    if shortage_text(name, release, policy.min_minutes) is some(text) { sentences.push(text) }
    if not release.unmatched_types.is_empty() {
      types = type_list(release.unmatched_types)
      sentences.push("Only the {name} release has {types}, which can't be compared.")
    }
  }

  if not result.timing_out.is_empty() {
    sentences.push("{most_time_out} {type_list(result.timing_out)}.")
  }

  sentences
}

const most_time_out = "Most of the trial's requests time out for"

// The overall comparison's reasons, and then a sentence for each kind of type that stands out.
pub fn reasons_by_type(result: Breakdown, policy: Policy) -> List<Text> {
  is_overruled = result.overall.verdict is :passed and result.verdict is not :passed
  var sentences: List<Text> = if is_overruled { [] } else { reasons(result.overall, policy) }

  // Nothing else would say why a type that isn't waited for has prevented a pass.
  rare_timing_out = result.types.filter(each => {
    is_overruled and each.standing() is :too_rare and each.is_timing_out()
  })

  for (opening, names) in [
    (most_time_out, rare_timing_out.map(each => each.name)),
    ("Too slow when judged alone:", types_with(result, :failed)),
    ("Still waiting for", types_with(result, :awaited)),
    ("Too rare to wait for:", types_with(result, :too_rare)),
    ("Nothing to compare for", result.missing),
  ] {
    if not names.is_empty() { sentences.push("{opening} {type_list(names)}.") }
  }

  sentences
}

fn types_with(result: Breakdown, standing: Standing) -> List<Text> {
  result.types.filter(each => each.standing() == standing).map(each => each.name)
}

fn missed_cover_text(found: MissedCover) -> Text {
  (missed, total) = (found.missed.with_commas(), counted(found.total, "request"))
  "The current log misses the minutes of {missed} of the trial's {total}."
}

fn share_change_text(change: ShareChange) -> Text {
  end = Timestamp.of(Moment.from_seconds(60 * (change.minute + 1)))
  subject = change.type_name.map(name => quoted(name)) else "traffic"
  "The trial's share of {subject} changed: before {end}, it had {whole_percent(change.trial)}% "
    + "of its requests, and the current release {whole_percent(change.current)}%."
}

fn whole_percent(part: Part) -> Int {
  part.so_far.mul_div(100, part.total, :half_up) else panic("a change of share takes requests")
}

fn shortage_text(name: Str, release: Release, needed: Int) -> Text? {
  (minutes, worth) = (counted(release.minutes, "minute"), counted(release.worth, "minute"))
  match try release.shortage {
    :too_few_minutes => "The {name} release has {minutes} to resample, and needs {needed}."
    :bunched =>
      "The {name} release's requests are bunched: they're worth {worth}, and it needs {needed}."
  }
}

fn has_crossing_band(point: Point) -> Bool {
  point.finding() is :unclear and not point.depends_on_slow_minutes()
}

fn percentiles_with(result: Comparison, is_listed: fn(Point) -> Bool) -> Text? {
  points = result.required_points.filter(is_listed)
  if points.is_empty() { return none }
  points.map(point => percentile_name(point.percentile)).join(", ")
}

// The names come from the logs, so they may be many, long or unsafe to print.
fn type_list(names: [Text]) -> Text {
  shown = names.first_items(5).map(name => quoted(name))
  listed = shown.join(", ")
  if shown.size == names.size { return listed }
  "{listed} and {counted(names.size - shown.size, "more type")}"
}

pub fn quoted(name: Str) -> Text {
  "\"{unicode.truncate(printf.replace_control_chars(name), 40)}\""
}

// `since` is the cutoff, if the logs were split at one.
pub fn summary(result: Comparison, policy: Policy, since: Timestamp? = none) -> Text {
  summary_of(result.verdict, reasons(result, policy), result, since)
}

pub fn summary_by_type(result: Breakdown, policy: Policy, since: Timestamp? = none) -> Text {
  var text = summary_of(result.verdict, reasons_by_type(result, policy), result.overall, since)
  for each in result.types {
    text.add("\n\nType {quoted(each.name)}: {summary(each.alone, each.policy, since)}")
  }

  text
}

fn summary_of(outcome: Verdict, sentences: [Text], result: Comparison, since: Timestamp?) -> Text {
  rows = [column_titles] + result.required_points.map(table_row)
  figures = unicode.format_table(rows, [:left, :right, :right, :right, :right, :right, :right])
  var text = """
    {headline(outcome)}
    {sentences.join("\n")}

    {figures}
    current: {totals(result.current)}
    trial:   {totals(result.trial)}
    """
  if since is some(cutoff) { text.add("\n{judged_since(cutoff)}") }
  text
}
