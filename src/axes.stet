// Where percentiles and shifts go on the plot, in pixels, and which of them get a label.
import ./percentiles { Percentile, whole }

// Runs from p0 to `last`, and stretches the tail so that p99 and p99.9 are well apart.
pub data PercentileAxis { left: F64, right: F64, last: Percentile }

pub fn PercentileAxis.x(self, percentile: Percentile) -> F64 {
  @left + (@right - @left) * stretched(percentile) / stretched(@last)
}

fn stretched(percentile: Percentile) -> F64 {
  fraction = F64(percentile.units) / F64(whole)
  fraction - 0.4 * (1.0 - fraction).log10()
}

const usual_ticks: List<Percentile> = [50, 90, 99, 99.9, 99.99, 95, 75, 25, 10]

pub fn PercentileAxis.ticks(self, required: [Percentile]) -> List<Percentile> {
  candidates = required + usual_ticks.filter(percentile => percentile <= @last)
  spaced_out(candidates, 48.0, percentile => @x(percentile))
}

// Linear near zero and logarithmic past `knee`, so that a wide band in the tail neither flattens
// the rest of the curve nor has to be cut off. Values are in microseconds.
pub type ShiftAxis { top: F64, bottom: F64, knee: F64, highest: F64, lowest: F64 }

// Has room for zero and all of `values`.
pub fn ShiftAxis.new(top: F64, bottom: F64, values: [Int]) -> ShiftAxis {
  sizes = values.filter(value => value != 0).map(value => F64(value).abs()).sorted_by(size => size)
  typical = sizes.get(sizes.size * 3 / 4) else 1000.0
  knee = 2.0 * typical
  highest = (max(F64(values.max() else 0), typical / 4.0) / knee).asinh()
  lowest = (min(F64(values.min() else 0), -typical / 4.0) / knee).asinh()
  margin = 0.06 * (highest - lowest)
  ShiftAxis { top, bottom, knee, highest: highest + margin, lowest: lowest - margin }
}

pub fn ShiftAxis.y(self, micros: Int) -> F64 {
  @top + (@bottom - @top) * (@highest - (F64(micros) / @knee).asinh()) / (@highest - @lowest)
}

pub fn ShiftAxis.ticks(self) -> List<Int> {
  var candidates: List<Int> = [0]
  for leading_digit in [1, 5, 2] {
    for zeros in reverse 0..19 {
      size = leading_digit * 10.pow(zeros)
      candidates.extend([size, -size])
    }
  }

  visible = candidates.filter(micros => @top <= @y(micros) <= @bottom)
  spaced_out(visible, 24.0, micros => @y(micros))
}

// Keeps each candidate that's at least `gap` from those that were kept before it.
fn spaced_out<T: Copy>(candidates: [T], gap: F64, position: fn(T) -> F64) -> List<T> {
  var kept = List<T>()
  for candidate in candidates {
    if kept.all(other => (position(other) - position(candidate)).abs() >= gap) {
      kept.push(candidate)
    }
  }

  kept
}
