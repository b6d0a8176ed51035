// The arithmetic of reweighting. Each type of request has a share of the mix, and a release's
// requests of that type split the share evenly among themselves.
import big { Integer }
import ./percentiles { Percentile, whole }

pub type Positive = Int where it >= 1

// One type of request in one release. `share` is relative to the sum of all the types' shares.
pub data Stratum { share: Positive, requests: Positive }

// Returns how many requests there are beyond a percentile, after reweighting: the number of times
// that the heaviest request fits in the weight beyond it. With equal weights that's the plain
// count. Otherwise it's fewer, since a crowd of one type says nothing about a scarce type's tail.
pub fn count_beyond(strata: [Stratum], percentile: Percentile) -> Int {
  require not strata.is_empty()
  claim every stratum in strata { fits_beyond(result, stratum, strata, percentile) }
  claim any stratum in strata { not fits_beyond(result + 1, stratum, strata, percentile) }

  all_shares = strata.sum(stratum => stratum.share)
  counts = strata.map(stratum => {
    i128(whole - percentile.units) * all_shares * stratum.requests / (i128(whole) * stratum.share)
  })

  Int(counts.min() else panic("there's at least one stratum"))
}

// Whether `count` requests of this stratum weigh no more than what lies beyond the percentile.
spec fn fits_beyond(
  count: Int,
  stratum: Stratum,
  strata: [Stratum],
  percentile: Percentile,
) -> Bool {
  count * stratum.share * whole
    <= (whole - percentile.units) * strata.sum(each => each.share) * stratum.requests
}

// The fixed-point weight of one unit of a Percent.
const fine_unit = 1 << 44

// The weight of the requests that have been counted so far. Rounding mustn't decide whether a
// percentile lands on the last completed request or the first timeout, so it's compared exactly.
pub type Tally {
  strata: [Stratum],
  counted: List<Int>,
  // A request's weight in each stratum, in fixed point and rounded down, and their running sum.
  rough_weights: List<Int>,
  rough_total: Int,
  // The most that the rounding can lose, which is one for each request.
  max_loss: Int,
}

pub fn Tally.new(strata: [Stratum]) -> Tally {
  all_shares = strata.sum(stratum => stratum.share)
  Tally {
    strata,
    counted: List.filled(strata.size, 0),
    rough_weights: strata.map(stratum => {
      Int(i128(whole * fine_unit) * stratum.share / (i128(all_shares) * stratum.requests))
    }),
    rough_total: 0,
    max_loss: strata.sum(stratum => stratum.requests),
  }
}

pub inline fn Tally.add(edit self, stratum: Size, requests: Size) {
  @counted[stratum] += requests
  @rough_total += requests * @rough_weights[stratum]
}

// Whether at least this percentage of the weight has been counted. The rough total settles all but
// the closest calls.
pub inline fn Tally.has_reached(self, percentile: Percentile) -> Bool {
  shortfall = percentile.units * fine_unit - @rough_total
  shortfall <= @max_loss and (shortfall <= 0 or @has_exactly_reached(percentile))
}

fn Tally.has_exactly_reached(self, percentile: Percentile) -> Bool {
  // Strata of one size share a denominator, which keeps the fraction short when there are many.
  var counted_by_size = Map<Int, i128>()
  for at, stratum in @strata {
    counted_by_size.get_or_insert(stratum.requests, 0) += i128(stratum.share) * @counted[at]
  }

  var numerator = Integer.from_int(0), denominator = Integer.from_int(1)
  for size, counted in counted_by_size {
    numerator = numerator.mul_int(size).add(denominator.mul(Integer.from_i128(counted)))
    denominator = denominator.mul_int(size)
  }

  needed = denominator.mul_int(@strata.sum(stratum => stratum.share)).mul_int(percentile.units)
  numerator.mul_int(whole).compare(needed) >= 0
}
