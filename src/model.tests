// A slow, plain model of weighted percentiles and bands, for other tests to compare with. It shares
// no arithmetic with the program.
import random
import ./bands { Resampling }
import ./logs { Request, RequestLog }
import ./percentiles { Percentile }
import ./response { Response, Shift }

// There are few values of each, so that generated rows often tie, and share a minute or a type.
pub type Minute = Int where 0 <= it <= 3
pub type Kind = sign | log_in | status
pub type Time = Int where 0 <= it <= 9

// A row with no time is a timeout.
pub data Row { minute: Minute, kind: Kind, micros: Time? }

pub fn response_of(micros: Time?) -> Response {
  if micros is some(time) { :completed(time) } else { :timeout }
}

pub fn log_of(rows: [Row]) -> RequestLog {
  var log = RequestLog()
  for row in rows {
    log.add(row.kind.name, Request { minute: row.minute, response: response_of(row.micros) })
  }

  log
}

// The rows in minutes in which `others` has one.
pub fn covered_by(rows: [Row], others: [Row]) -> List<Row> {
  rows.filter(row => others.any(other => other.minute == row.minute))
}

// The current release's rows in the trial's span, less any pauses.
pub fn in_trial_minutes(current: [Row], trial: [Row]) -> List<Row> {
  active = [0, 1, 2, 3].filter(minute => trial.any(row => row.minute == minute))
  in_span = current.count(row => {
    active.any(minute => minute <= row.minute) and active.any(minute => minute >= row.minute)
  })

  minutes = [0, 1, 2, 3].filter(minute => {
    before = active.last_where(other => other <= minute) else return false
    after = active.first_where(other => other >= minute) else return false
    trial.size * current.count(row => before < row.minute < after) <= 30 * in_span
  })

  current.filter(row => minutes.has(row.minute))
}

fn count_of(rows: [Row], kind: Kind) -> Int { rows.count(row => row.kind == kind) }

// The kinds that both releases have, with their shares.
pub fn shares_of(current: [Row], trial: [Row], is_even: Bool) -> List<(Kind, Int)> {
  kinds = Kind.all.filter(kind => count_of(current, kind) > 0 and count_of(trial, kind) > 0)
  kinds.map(kind => (kind, if is_even { 1 } else { count_of(current, kind) }))
}

pub fn minutes_in(rows: [Row], shares: [(Kind, Int)]) -> List<Int> {
  [0, 1, 2, 3].filter(minute => {
    rows.any(row => row.minute == minute and shares.any(share => share.0 == row.kind))
  })
}

fn compared_rows(rows: [Row], shares: [(Kind, Int)]) -> List<Row> {
  rows.filter(row => shares.any(share => share.0 == row.kind))
}

// Tries each worth for the nearest, from the highest down, so that a half goes up.
pub fn worth_of(rows: [Row], shares: [(Kind, Int)]) -> Int {
  compared = compared_rows(rows, shares)
  if compared.is_empty() { return 0 }
  squares = [0, 1, 2, 3].sum(minute => compared.count(row => row.minute == minute).pow(2))
  [4, 3, 2, 1, 0].min_by(worth => (worth * squares - compared.size.pow(2)).abs())
    else panic("the list isn't empty")
}

// The minute with the gap, and the percentages that the current release and the trial had had by
// its end.
pub type Gap = (Int, Int, Int)

// If the trial's share changed, this has the kind to name, or none for a change overall.
pub fn share_change(current: [Row], trial: [Row], shares: [(Kind, Int)]) -> (Kind?, Gap)? {
  if wide_gap(current, trial, shares) is some(gap) { return (none, gap) }
  by_name = shares.sorted_by(share => share.0.name)
  for (kind, share) in by_name.sorted_by(each => -count_of(current, each.0)) {
    if 100 * share / shares.sum(each => each.1) == 0 { continue }
    if wide_gap(current, trial, [(kind, share)]) is some(gap) { return (kind, gap) }
  }

  none
}

fn wide_gap(current: [Row], trial: [Row], shares: [(Kind, Int)]) -> Gap? {
  (before, after) = (compared_rows(current, shares), compared_rows(trial, shares))
  if shares.is_empty() { return none }
  whole = before.size * after.size
  parts = [0, 1, 2, 3].map(
    minute => (minute, part_of(before, minute, whole), part_of(after, minute, whole))
  )
  (widest, current_part, trial_part) = parts.sorted_by(part => -(part.1 - part.2).abs())[0]
  gap = (current_part - trial_part).abs()
  if 10 * gap <= whole or gap.pow(2) * min(before.size, after.size) <= (2 * whole).pow(2) {
    return none
  }

  (widest, percent_of(current_part, whole), percent_of(trial_part, whole))
}

fn part_of(rows: [Row], last_minute: Int, whole: Int) -> Int {
  rows.count(row => row.minute <= last_minute) * whole / rows.size
}

// Counts the halfway marks that the part has reached.
fn percent_of(part: Int, whole: Int) -> Int {
  List.filled_by(100, percent => 2 * percent + 1).count(halves => halves * whole <= 200 * part)
}

fn timeouts_of(rows: [Row], kind: Kind) -> Int {
  rows.count(row => row.kind == kind and row.micros is none)
}

fn has_more_timeouts_than_times(rows: [Row], kind: Kind) -> Bool {
  timeouts_of(rows, kind) > rows.count(row => row.kind == kind and row.micros is not none)
}

// Whether this kind's timeouts prevent a pass.
pub fn times_out(kind: Kind, current: [Row], trial: [Row]) -> Bool {
  kept = in_trial_minutes(current, trial)
  count_of(kept, kind) > 0
    and timeouts_of(trial, kind) > 9
    and has_more_timeouts_than_times(trial, kind)
    and not has_more_timeouts_than_times(kept, kind)
}

// Writes out all of a minute's rows for each time that it's drawn.
pub fn resampled(rows: [Row], drawn_minutes: [Int]) -> List<Row> {
  drawn_minutes.flat_map(minute => rows.filter(row => row.minute == minute))
}

// Tries each time in turn. A kind with no rows is taken to respond in `if_missing`.
pub fn percentile_of(
  rows: [Row],
  shares: [(Kind, Int)],
  percentile: Percentile,
  if_missing: Time?,
) -> Time? {
  var filled = copy rows, denominator = 1
  for (kind, _) in shares {
    if count_of(rows, kind) == 0 { filled.push(Row { minute: 0, kind, micros: if_missing }) }
    denominator *= count_of(filled, kind)
  }

  all_weight = shares.sum(share => share.1) * denominator
  for limit in 0..=9 {
    weight = shares.sum(((kind, share)) => {
      done = filled.count(row => row.kind == kind and row.micros is some(time) and time <= limit)
      share * done * denominator / count_of(filled, kind)
    })

    if weight * 100_000 >= all_weight * percentile.units { return limit }
  }

  none
}

// The model's stand-in for a shift with no bound.
pub const endless = 100

pub fn shift_of(current: Time?, trial: Time?, if_unknown: Int) -> Int {
  match (current, trial) {
    (some(before), some(after)) => after - before
    (some(_), none) => endless
    (none, some(_)) => -endless
    (none, none) => if_unknown
  }
}

pub fn as_shift(number: Int) -> Shift {
  if number == endless { return :endlessly_slower }
  if number == -endless { :endlessly_faster } else { :by(number) }
}

// What to ask of the program, to get the resamples and the band that are modeled below.
pub fn resampling(seed: Int) -> Resampling { Resampling { seed, count: 19, confidence: 70 } }

// Both releases' rows in each of 19 resamples.
fn resamples_of(
  current: [Row],
  trial: [Row],
  shares: [(Kind, Int)],
  seed: Int,
) -> List<(List<Row>, List<Row>)> {
  minutes = minutes_in(current + trial, shares)
  List.filled_by(19, index => {
    var generator = random.stream(seed, index)
    drawn = minutes.map(_ => minutes[generator.below(minutes.size)])
    (resampled(current, drawn), resampled(trial, drawn))
  })
}

// The edges of a 70% band from 19 resamples.
pub fn band_of(
  current: [Row],
  trial: [Row],
  shares: [(Kind, Int)],
  percentile: Percentile,
  seed: Int,
) -> (Int, Int) {
  var lows = List<Int>(), highs = List<Int>()
  for (before, after) in resamples_of(current, trial, shares, seed) {
    slowest_before = percentile_of(before, shares, percentile, none)
    fastest_before = percentile_of(before, shares, percentile, 0)
    slowest_after = percentile_of(after, shares, percentile, none)
    fastest_after = percentile_of(after, shares, percentile, 0)
    lows.push(shift_of(slowest_before, fastest_after, -endless))
    highs.push(shift_of(fastest_before, slowest_after, endless))
  }

  (lows.sorted()[2], highs.sorted()[16])
}

// In how many of the 19 resamples the trial is over `percent` slower than the current release.
pub fn count_over(
  current: [Row],
  trial: [Row],
  shares: [(Kind, Int)],
  percentile: Percentile,
  seed: Int,
  percent: Int,
) -> Int {
  resamples_of(current, trial, shares, seed).count(((before, after)) => {
    trial_time = percentile_of(after, shares, percentile, none) else return true
    current_time = percentile_of(before, shares, percentile, 0) else return false
    100 * trial_time > (100 + percent) * current_time
  })
}
