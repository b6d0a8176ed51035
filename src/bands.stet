// The band around each shift, from resampling whole minutes. Requests in one minute share its load
// and its hiccups, so resampling them one by one would make the band too narrow.
import parallel
import random
import ./allowance { Allowance }
import ./matching { Matched }
import ./percentiles { Percent, Percentile, whole }
import ./response { Shift }
import ./samples { Bounds }

pub data Band { low: Shift, high: Shift }

pub type Confidence = Percent where 50 <= it < 100
pub type ResampleCount = Int where 1 <= it <= 100_000

pub data Resampling { seed: Int, count: ResampleCount, confidence: Confidence }
  where edge_place(count, confidence) >= 1

// The place of a band's edge among the resamples, counted from 1 at the nearer end. It's 0 if there
// are too few resamples for that confidence.
pub fn edge_place(count: ResampleCount, confidence: Confidence) -> Int {
  (count + 1) * (whole - confidence.units) / (2 * whole)
}

// What the resamples show at one percentile. It's often over if the trial is slower than a
// percentage allows in more of them than the band may leave out above its top.
pub data Spread { band: Band, is_often_over: Bool }

// Each list has an item for each percentile. They're apart because that takes less memory.
data Resample { shifts: List<Band>, is_over: List<Bool> }

// Returns a spread for each of the percentiles, which are sorted.
pub fn resample(
  matched: Matched,
  wanted: [Percentile],
  resampling: Resampling,
  allowed: Allowance,
) -> List<Spread> {
  claim result.size == wanted.size
  claim every at, spread in result {
    spread.is_often_over == is_often_over(matched, wanted, at, resampling, allowed)
  }

  resamples = parallel.filled_by(resampling.count, index => {
    one_resample(matched, wanted, resampling.seed, index, allowed)
  })

  List.filled_by(wanted.size, at => Spread {
    band: central_band(resamples.map(each => each.shifts[at]), resampling),
    is_often_over: resamples.count(each => each.is_over[at])
      >= edge_place(resampling.count, resampling.confidence),
  })
}

// Whether too many resamples are over at `wanted[at]`. Above its top, a 95% band may leave out k of
// n resamples if (k + 1) / (n + 1) is at most 2.5%.
pub spec fn is_often_over(
  matched: Matched,
  wanted: [Percentile],
  at: Int,
  resampling: Resampling,
  allowed: Allowance,
) -> Bool {
  opaque

  over = range_list(0, resampling.count).count(index => {
    one_resample(matched, wanted, resampling.seed, index, allowed).is_over.get(at) == true
  })

  200_000 * (over + 1) > (resampling.count + 1) * (100_000 - resampling.confidence.units)
}

fn one_resample(
  matched: Matched,
  wanted: [Percentile],
  seed: Int,
  index: Int,
  allowed: Allowance,
) -> Resample {
  spec drawn = draw_minutes(matched.minute_count, seed, index)
  spec before = matched.current.sample.percentiles(drawn, wanted)
  spec after = matched.trial.sample.percentiles(drawn, wanted)
  claim result.is_over.size == wanted.size
  claim every at, is_over in result.is_over {
    is_over
      == (allowed is :relative(_) and not allowed.covers(before[at].fastest, after[at].slowest))
  }

  // Both releases get the same minutes, so that trouble which hit them both cancels out.
  draws = draw_minutes(matched.minute_count, seed, index)
  current = matched.current.sample.percentiles(draws, wanted)
  trial = matched.trial.sample.percentiles(draws, wanted)
  Resample {
    shifts: List.filled_by(wanted.size, at => possible_shifts(current[at], trial[at])),
    is_over: List.filled_by(wanted.size, at => {
      allowed.is_over_percentage(current[at].fastest, trial[at].slowest)
    }),
  }
}

// Draws as many minutes as there are, with replacement, and returns how often each came up.
fn draw_minutes(minute_count: Size, seed: Int, resample_index: Int) -> List<u32> {
  claim result.size == minute_count and result.sum() == minute_count

  var generator = random.stream(seed, resample_index)
  var draws = List.filled(minute_count, u32(0))
  for _ in 0..minute_count { draws[generator.below(minute_count)] += 1 }
  draws
}

// Every shift that the two could have. What isn't known counts against both a pass and a fail.
pub fn possible_shifts(current: Bounds, trial: Bounds) -> Band {
  claim (result.high is :endlessly_slower) == (trial.slowest is :timeout)
  claim (result.low is :endlessly_faster) == (current.slowest is :timeout)

  Band {
    low: response.shift(current.slowest, trial.fastest) else :endlessly_faster,
    high: response.shift(current.fastest, trial.slowest) else :endlessly_slower,
  }
}

fn central_band(resamples: [Band], resampling: Resampling) -> Band {
  require resamples.size == resampling.count

  // A 95% band leaves out at most 2.5% of the resamples on each side.
  spec allowed = resampling.count * (whole - resampling.confidence.units)
  claim 2 * whole * resamples.count(each => each.high.rank() > result.high.rank()) <= allowed
  claim 2 * whole * resamples.count(each => each.low.rank() < result.low.rank()) <= allowed

  // Nor is it needlessly wide: to within one resample, 2.5% of them are at each edge or past it.
  claim 2 * whole * (resamples.count(each => each.high.rank() >= result.high.rank()) + 1) > allowed
  claim 2 * whole * (resamples.count(each => each.low.rank() <= result.low.rank()) + 1) > allowed

  place = edge_place(resampling.count, resampling.confidence)
  by_low = resamples.sorted_by(each => each.low.rank())
  by_high = resamples.sorted_by(each => each.high.rank())
  Band { low: by_low[place - 1].low, high: by_high[resamples.size - place].high }
}

pub fn Band.widened_to(self, other: Band) -> Band {
  Band {
    low: if other.low.rank() < @low.rank() { other.low } else { @low },
    high: if other.high.rank() > @high.rank() { other.high } else { @high },
  }
}
