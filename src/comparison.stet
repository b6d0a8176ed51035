// Compares two releases, from their requests to the verdict.
import ./allowance { Allowance }
import ./bands { Resampling, Spread }
import ./cover { MissedCover }
import ./logs { Request, RequestLog }
import ./matching { Matched, Mix, Side }
import ./minute_counts { Counts }
import ./minute_worth { Shortage, is_worth }
import ./percentiles { Percentile }
import ./response { Response }
import ./samples { Bounds, SharedType, is_count_beyond, is_percentile }
import ./traffic_share { ShareChange }
import ./trial_minutes
import ./verdict { Point, Reading, Verdict, is_wholly_above, is_wholly_within }
import ./weights { Positive }

pub type Required = List<Percentile> where not it.is_empty()

pub data Policy {
  required: Required,
  allowance: Allowance,
  mix: Mix,
  min_beyond: Positive,
  min_minutes: Positive,
  resampling: Resampling,
}

// `requests` and `timeouts` are plain counts of the whole log. A request is compared if it isn't
// before the cutoff or set aside, and both releases then have its type.
pub data Release {
  requests: Int,
  timeouts: Int,
  before_cutoff: Int = 0,
  set_aside: Int,  // the other requests outside the trial's minutes
  minutes: Int,    // those with a compared request
  worth: Int,      // what those minutes are worth, which is less if the requests are bunched
  shortage: Shortage?,
  unmatched_types: List<Text>,
}

fn Release.new(
  side: Side,
  requests: Int,
  timeouts: Int,
  set_aside: Int,
  policy: Policy,
) -> Release {
  minutes = side.counts.size
  worth = minute_worth.worth_of(side.counts.values())
  Release {
    requests,
    timeouts,
    set_aside,
    minutes,
    worth,
    shortage: minute_worth.find_shortage(minutes, worth, policy.min_minutes),
    unmatched_types: side.unmatched_types,
  }
}

pub data Comparison {
  current: Release,
  trial: Release,
  missed_cover: MissedCover?,
  share_change: ShareChange?,
  logs_allow_verdict: Bool,  // there's no missed cover, change of share or shortage
  timing_out: List<Text>,    // the compared types whose timeouts prevent a pass
  points: List<Point>,
  required_points: List<Point>,
  verdict: Verdict,
}

pub fn compare(take current_log: RequestLog, trial_log: RequestLog, policy: Policy) -> Comparison {
  // Only the totals and the cover take account of the requests that aren't kept.
  spec kept = trial_minutes.keep(old current_log, trial_log)
  spec types = matching.shared_types(kept, trial_log, policy.mix)
  spec current_counts = minute_counts.of_types(kept, types)
  spec trial_counts = minute_counts.of_types(trial_log, types)
  spec has_cover = cover.is_enough(old current_log, trial_log)
  spec has_changed_overall = traffic_share.has_changed(current_counts, trial_counts)
  spec is_steady = not has_changed_overall and traffic_share.is_mix_steady(kept, trial_log, types)

  // The verdict follows the rules exactly, and is fair to the trial and to its users.
  claim result.logs_allow_verdict
    == (has_cover
      and is_steady
      and min(result.current.worth, result.trial.worth) >= policy.min_minutes)
  claim (result.verdict is :passed)
    == (result.logs_allow_verdict
      and have_same_types(kept, trial_log)
      and result.timing_out.is_empty()
      and result.required_points.all(point => is_wholly_within(point)))
  claim (result.verdict is :failed)
    == (result.logs_allow_verdict and result.required_points.any(point => is_wholly_above(point)))
  claim if result.verdict is :passed { deserves_pass(result.points, policy) }
  claim if result.verdict is :failed { deserves_fail(result.points, policy) }
  claim if result.verdict is not :keep_waiting {
    result.current.minutes >= policy.min_minutes and result.trial.minutes >= policy.min_minutes
  }

  claim every name: Text {
    if is_timing_out(name, kept, trial_log) { result.verdict is not :passed }
  }

  // Whatever holds back a verdict, or just a pass, is reported with the right facts.
  claim (result.missed_cover is none) == has_cover
  claim if result.missed_cover is some(found) { cover.is_exact(found, old current_log, trial_log) }
  claim (result.share_change is none) == is_steady
  claim if result.share_change is some(change) {
    if has_changed_overall {
      change.type_name is none
        and traffic_share.is_first_widest(change, current_counts, trial_counts)
    } else {
      traffic_share.is_foremost_change(change, kept, trial_log, types)
    }
  }

  claim result.current.names_unmatched(kept, other: trial_log)
  claim result.trial.names_unmatched(trial_log, other: kept)
  claim every name: Text {
    result.timing_out.has(name) == is_timing_out(name, kept, trial_log)
  }

  // Each release's figures come from its own log.
  claim result.current.has_totals(old current_log, kept)
  claim result.trial.has_totals(trial_log, kept: trial_log)
  claim result.current.has_minutes(current_counts) and result.trial.has_minutes(trial_counts)

  // So do the plot's points, with both weighted to the same mix. The table has the required ones.
  claim every point in result.points { has_counts_beyond(point, kept, trial_log, types) }
  claim every point in result.points { has_times(point, kept, trial_log, types) }
  claim every point in result.points { is_drawn_if_supported(point, policy) }
  claim every point in result.points { is_judged_by(point, policy.allowance) }
  claim every point in result.points { has_shift_in_band(point) }
  claim have_own_resamples(result.points, matching.match_mix(kept, trial_log, policy.mix), policy)
  claim result.required_points.map(point => point.percentile) == policy.required
  claim every point in result.required_points { result.points.has(point) }

  (requests, timeouts) = (current_log.request_count(), current_log.timeout_count())
  missed_cover = cover.find_missed(current_log, trial_log)
  kept_log = trial_minutes.keep(current_log, trial_log)
  matched = matching.match_mix(kept_log, trial_log, policy.mix)
  set_aside = requests - kept_log.request_count()
  current = Release(matched.current, requests, timeouts, set_aside, policy)
  trial = Release(matched.trial, trial_log.request_count(), trial_log.timeout_count(), 0, policy)

  share_change = traffic_share.find_change(matched.current.counts, matched.trial.counts)
    else traffic_share.find_type_change(kept_log, trial_log, matched.types)
  logs_allow_verdict = missed_cover is none
    and share_change is none
    and current.shortage is none
    and trial.shortage is none

  has_same_types = current.unmatched_types.is_empty() and trial.unmatched_types.is_empty()
  timing_out = types_timing_out(kept_log, trial_log)
  types_allow_pass = has_same_types and timing_out.is_empty()

  points = measure(matched, policy)
  prove every point in points {
    is_count_beyond(point.current_beyond, kept, types, point.percentile)
  }

  prove if types.is_empty() {
    every point in points { point.reading is none }
  }

  required_points = policy.required.map(percentile => point_at(points, percentile))
  decision = verdict.decide(required_points, logs_allow_verdict, types_allow_pass)
  Comparison {
    current,
    trial,
    missed_cover,
    share_change,
    logs_allow_verdict,
    timing_out,
    points,
    required_points,
    verdict: decision,
  }
}

// A type that's rare in the mix can break altogether without moving any required percentile.
fn types_timing_out(current: RequestLog, trial: RequestLog) -> List<Text> {
  claim every name: Text { result.has(name) == is_timing_out(name, current, trial) }

  names = current.by_type.keys().filter(name => {
    before = current.by_type.get(name) else return false
    after = trial.by_type.get(name) else return false
    timeouts = timeouts_in(after)
    timeouts >= 10 and timeouts > after.size / 2 and timeouts_in(before) <= before.size / 2
  })

  names.sorted()
}

fn timeouts_in(requests: [Request]) -> Int {
  requests.count(request => request.response is :timeout)
}

spec fn is_timing_out(name: Str, current: RequestLog, trial: RequestLog) -> Bool {
  opaque

  current.by_type.has(name)
    and trial.of_type(name).count(request => request.response is :timeout) >= 10
    and mostly_time_out(trial.of_type(name))
    and not mostly_time_out(current.of_type(name))
}

spec fn mostly_time_out(requests: [Request]) -> Bool {
  2 * requests.count(request => request.response is :timeout) > requests.size
}

spec fn have_same_types(current: RequestLog, trial: RequestLog) -> Bool {
  (every name, _ in current.by_type { trial.by_type.has(name) })
    and every name, _ in trial.by_type { current.by_type.has(name) }
}

spec fn deserves_pass(points: [Point], policy: Policy) -> Bool {
  every percentile in policy.required {
    any point in points {
      point.percentile == percentile
        and is_wholly_within(point)
        and does_no_harm(point, policy.allowance)
    }
  }
}

spec fn deserves_fail(points: [Point], policy: Policy) -> Bool {
  any point in points {
    policy.required.has(point.percentile)
      and is_wholly_above(point)
      and not does_no_harm(point, policy.allowance)
  }
}

spec fn Release.names_unmatched(self, own: RequestLog, other: RequestLog) -> Bool {
  every name: Text {
    @unmatched_types.has(name) == (own.by_type.has(name) and not other.by_type.has(name))
  }
}

// The totals are of the whole log, even the requests that aren't compared.
spec fn Release.has_totals(self, whole: RequestLog, kept: RequestLog) -> Bool {
  @requests == whole.requests()
    and @timeouts == whole.timeouts()
    and @set_aside == whole.requests() - kept.requests()
}

spec fn Release.has_minutes(self, counts: Counts) -> Bool {
  @minutes == counts.size and is_worth(@worth, counts.values()) and @worth <= @minutes
}

spec fn has_counts_beyond(
  point: Point,
  current: RequestLog,
  trial: RequestLog,
  types: [SharedType],
) -> Bool {
  is_count_beyond(point.current_beyond, current, types, point.percentile)
    and is_count_beyond(point.trial_beyond, trial, types, point.percentile)
}

spec fn has_times(
  point: Point,
  current: RequestLog,
  trial: RequestLog,
  types: [SharedType],
) -> Bool {
  reading = point.reading else return true
  is_percentile(reading.current, current, types, point.percentile)
    and is_percentile(reading.trial, trial, types, point.percentile)
}

// A percentile is drawn exactly when both releases have enough requests beyond it.
spec fn is_drawn_if_supported(point: Point, policy: Policy) -> Bool {
  (point.reading is not none)
    == (point.current_beyond >= policy.min_beyond and point.trial_beyond >= policy.min_beyond)
}

// The allowed time is what was asked for, and a percentage is of the current release's time.
spec fn is_judged_by(point: Point, asked: Allowance) -> Bool {
  reading = point.reading else return true
  asked.comes_to(reading.allowed, reading.current)
}

// A point is often over, and so can't pass, exactly if too many of its own resamples are over.
spec fn have_own_resamples(points: [Point], matched: Matched, policy: Policy) -> Bool {
  opaque

  wanted = percentiles.plotted(policy.required)
  every at, point in points {
    wanted.get(at) == point.percentile
      and if point.reading is some(reading) {
        reading.is_often_over
          == bands.is_often_over(matched, wanted, at, policy.resampling, policy.allowance)
      }
  }
}

// Where both releases time out, the shift could be anything, and the band says so.
spec fn has_shift_in_band(point: Point) -> Bool {
  reading = point.reading else return true
  match reading.shift() {
    some(shift) => reading.band.low.rank() <= shift.rank() <= reading.band.high.rank()
    none => reading.band.low is :endlessly_faster and reading.band.high is :endlessly_slower
  }
}

// Whatever the band says, the trial's users didn't time out here, or wait longer than is allowed.
spec fn does_no_harm(point: Point, asked: Allowance) -> Bool {
  reading = point.reading else return false
  asked.covers(reading.current, reading.trial)
}

fn point_at(points: [Point], percentile: Percentile) -> Point {
  points.first_where(point => point.percentile == percentile)
    else panic("every required percentile is plotted")
}

fn measure(matched: Matched, policy: Policy) -> List<Point> {
  claim every point in result {
    point.current_beyond == matched.current.sample.count_beyond(point.percentile)
      and point.trial_beyond == matched.trial.sample.count_beyond(point.percentile)
  }

  claim every log: RequestLog, types: [SharedType] {
    every point in result {
      if not types.is_empty() and point.reading is some(reading) {
        (if matched.current.sample.is_of(log, types) {
          is_percentile(reading.current, log, types, point.percentile)
        })
          and if matched.trial.sample.is_of(log, types) {
            is_percentile(reading.trial, log, types, point.percentile)
          }
      }
    }
  }

  claim every point in result { is_drawn_if_supported(point, policy) }
  claim every point in result { is_judged_by(point, policy.allowance) }
  claim every point in result { has_shift_in_band(point) }
  claim have_own_resamples(result, matched, policy)
  claim every point in result {
    if is_wholly_within(point) { does_no_harm(point, policy.allowance) }
  }

  claim every point in result {
    if is_wholly_above(point) { not does_no_harm(point, policy.allowance) }
  }

  wanted = percentiles.plotted(policy.required)
  once = List.filled(matched.minute_count, u32(1))
  current = matched.current.sample.percentiles(once, wanted)
  trial = matched.trial.sample.percentiles(once, wanted)
  resampled = bands.resample(matched, wanted, policy.resampling, policy.allowance)

  var points = List<Point>()
  for at, percentile in wanted {
    current_beyond = matched.current.sample.count_beyond(percentile)
    trial_beyond = matched.trial.sample.count_beyond(percentile)
    var point = Point { percentile, current_beyond, trial_beyond, reading: none }
    if min(current_beyond, trial_beyond) >= policy.min_beyond {
      // Taking each minute once misses no type, so a percentile's two bounds are the same.
      point.reading =
        reading_of(current[at].slowest, trial[at].slowest, resampled[at], policy.allowance)
    }

    points.push(point)
  }

  points
}

// The band is stretched over the observed shift, so that no luck in resampling can overrule it.
fn reading_of(current: Response, trial: Response, spread: Spread, allowed: Allowance) -> Reading {
  observed = bands.possible_shifts(Bounds.exactly(current), Bounds.exactly(trial))
  Reading {
    current,
    trial,
    band: spread.band.widened_to(observed),
    allowed: allowed.micros_over(current),
    is_often_over: spread.is_often_over,
  }
}
