// What each percentile shows, and the verdict that follows from the required ones.
import ./bands { Band }
import ./percentiles { Percentile }
import ./response { Response, Shift }

// `allowed` is the allowed slowdown, in microseconds. `is_often_over` is as in a Spread.
pub data Reading {
  current: Response,
  trial: Response,
  band: Band,
  allowed: Int,
  is_often_over: Bool,
}

pub fn Reading.shift(self) -> Shift? { response.shift(@current, @trial) }

// A percentile with too few requests beyond it has no reading, so there's nothing to draw.
pub data Point { percentile: Percentile, current_beyond: Int, trial_beyond: Int, reading: Reading? }

pub type Finding = within_allowance | too_slow | unclear | too_few
pub type Verdict = passed | failed | keep_waiting

fn exceeds(shift: Shift, allowed: Int) -> Bool {
  match shift {
    :endlessly_faster => false
    :by(micros) => micros > allowed
    :endlessly_slower => true
  }
}

// The band is within the allowance only thanks to the current release's slower minutes.
pub fn Point.depends_on_slow_minutes(self) -> Bool {
  reading = @reading else return false
  reading.is_often_over and not exceeds(reading.band.high, reading.allowed)
}

pub fn Point.finding(self) -> Finding {
  reading = @reading else return :too_few
  if @depends_on_slow_minutes() { return :unclear }
  if not exceeds(reading.band.high, reading.allowed) { return :within_allowance }
  if exceeds(reading.band.low, reading.allowed) { :too_slow } else { :unclear }
}

pub fn decide(required: [Point], logs_allow_verdict: Bool, types_allow_pass: Bool) -> Verdict {
  claim (result is :passed)
    == (logs_allow_verdict and types_allow_pass and required.all(point => is_wholly_within(point)))
  claim (result is :failed)
    == (logs_allow_verdict and required.any(point => is_wholly_above(point)))

  if not logs_allow_verdict { return :keep_waiting }
  if required.any(point => point.finding() is :too_slow) { return :failed }
  is_all_within = required.all(point => point.finding() is :within_allowance)
  if is_all_within and types_allow_pass { :passed } else { :keep_waiting }
}

// The point is drawn, even the top of its band is within the allowance, and it isn't often over.
pub spec fn is_wholly_within(point: Point) -> Bool {
  reading = point.reading else return false
  if reading.is_often_over { return false }
  reading.band.high is :endlessly_faster
    or (reading.band.high is :by(most) and most <= reading.allowed)
}

// The point is drawn, and both edges of its band are above the allowance.
pub spec fn is_wholly_above(point: Point) -> Bool {
  reading = point.reading else return false
  is_above(reading.band.low, reading.allowed) and is_above(reading.band.high, reading.allowed)
}

spec fn is_above(edge: Shift, allowed: Int) -> Bool {
  edge is :endlessly_slower or (edge is :by(micros) and allowed < micros)
}
