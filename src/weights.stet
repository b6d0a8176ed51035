// The arithmetic of reweighting. Each type of request has a share of the mix, and a release's
// requests of that type split the share evenly among themselves.
part proofs/weights

import big { Integer }
import ./percentiles { Percentile, whole }

pub type Positive = Int where it >= 1

// One type of request in one release. `share` is relative to the sum of all the types' shares.
pub data Stratum { share: Positive, requests: Positive }

// Returns how many requests there are beyond a percentile, after reweighting: the number of times
// that the heaviest request fits in the weight beyond it. With equal weights that's the plain
// count. Otherwise it's fewer, since a crowd of one type says nothing about a scarce type's tail.
pub fn count_beyond(strata: [Stratum], percentile: Percentile) -> Int {
  require not strata.is_empty()
  claim every stratum in strata { fits_beyond(result, stratum, strata, percentile) }
  claim any stratum in strata { not fits_beyond(result + 1, stratum, strata, percentile) }

  all_shares = strata.sum(stratum => stratum.share)
  counts = strata.map(stratum => {
    i128(whole - percentile.units) * all_shares * stratum.requests / (i128(whole) * stratum.share)
  })

  Int(counts.min() else panic("there's at least one stratum"))
}

// Whether `count` requests of this stratum weigh no more than what lies beyond the percentile.
spec fn fits_beyond(
  count: Int,
  stratum: Stratum,
  strata: [Stratum],
  percentile: Percentile,
) -> Bool {
  count * stratum.share * whole
    <= (whole - percentile.units) * strata.sum(each => each.share) * stratum.requests
}

// Whether the counted requests have at least this percentage of the weight, when type t has
// `sizes[t]` requests that split `shares[t]`. Both sides are scaled so that nothing is rounded.
pub spec fn reaches(percentile: Percentile, counted: [Int], shares: [Int], sizes: [Int]) -> Bool {
  opaque

  100_000 * weight_of(counted, shares, sizes) >= percentile.units * shares.sum() * scale(sizes)
}

spec fn weight_of(counted: [Int], shares: [Int], sizes: [Int]) -> Int {
  range_list(0, counted.size).sum(at => counted[at] * request_weight(at, shares, sizes))
}

spec fn request_weight(at: Int, shares: [Int], sizes: [Int]) -> Int {
  (shares.get(at) else 0) * (scale(sizes) / max(sizes.get(at) else 1, 1))
}

// A common multiple of the sizes, which makes every request's weight a whole number.
spec fn scale(sizes: [Int]) -> Int {
  claim result >= 1

  last = sizes.last() else return 1
  scale(sizes[..sizes.size - 1]) * max(last, 1)
}

pub spec fn shares_of(strata: [Stratum]) -> [Int] { strata.map(each => Int(each.share)) }
pub spec fn sizes_of(strata: [Stratum]) -> [Int] { strata.map(each => Int(each.requests)) }

// The fixed-point weight of one unit of a Percent.
const fine_unit = 1 << 44

// The weight of the requests that have been counted so far. Rounding mustn't decide whether a
// percentile lands on the last completed request or the first timeout, so it's compared exactly.
pub type Tally {
  pub readonly strata: [Stratum],
  pub readonly counted: List<Int>,
  // A request's weight in each stratum, in fixed point and rounded down, and their running sum.
  rough_weights: List<Int>,
  rough_total: Int,
  // The most that the rounding can lose, which is one for each request.
  max_loss: Int,
}
  claim @counted.size == @strata.size and @rough_weights.size == @strata.size
  claim every count in @counted { count >= 0 }
  claim every at, rough in @rough_weights {
    rough
      == whole * fine_unit * @strata[at].share / (shares_of(@strata).sum() * @strata[at].requests)
  }
  claim @rough_total == dot(@counted, @rough_weights)
  claim @max_loss == sizes_of(@strata).sum()

pub fn Tally.new(strata: [Stratum]) -> Tally {
  all_shares = strata.sum(stratum => stratum.share)
  Tally {
    strata,
    counted: List.filled(strata.size, 0),
    rough_weights: strata.map(stratum => {
      Int(i128(whole * fine_unit) * stratum.share / (i128(all_shares) * stratum.requests))
    }),
    rough_total: 0,
    max_loss: strata.sum(stratum => stratum.requests),
  }
}

pub inline fn Tally.add(edit self, stratum: Size, requests: Size) {
  @counted[stratum] += requests
  @rough_total += requests * @rough_weights[stratum]
}

// Whether at least this percentage of the weight has been counted. The rough total settles all but
// the closest calls.
pub inline fn Tally.has_reached(self, percentile: Percentile) -> Bool {
  claim if not @strata.is_empty() and @counted.sum() <= sizes_of(@strata).sum() {
    result == reaches(percentile, @counted, shares_of(@strata), sizes_of(@strata))
  }

  proof rounding_is_bounded(
    @counted,
    @rough_weights,
    shares_of(@strata),
    sizes_of(@strata),
    percentile,
  )
  shortfall = percentile.units * fine_unit - @rough_total
  shortfall <= @max_loss and (shortfall <= 0 or @has_exactly_reached(percentile))
}

fn Tally.has_exactly_reached(self, percentile: Percentile) -> Bool {
  spec shares = shares_of(@strata)
  spec sizes = sizes_of(@strata)
  claim result == reaches(percentile, @counted, shares, sizes)

  spec common = scale(sizes)
  proof sizes_divide_scale(sizes)

  // Strata of one size share a denominator, which keeps the fraction short when there are many.
  var counted_by_size = Map<Int, i128>()
  for at, stratum in @strata {
    invariant every size, _ in counted_by_size { size >= 1 and common % size == 0 }
    invariant scaled_sum(counted_by_size.entry_list(), common)
      == range_list(0, at).sum(done => @counted[done] * request_weight(done, shares, sizes))

    spec before = counted_by_size.entry_list()
    spec had = counted_by_size.get(stratum.requests) else 0
    weight = i128(stratum.share) * @counted[at]
    counted_by_size.get_or_insert(stratum.requests, 0) += weight
    prove scaled_sum(counted_by_size.entry_list(), common)
      == scaled_sum(before, common)
        + scaled(had + weight, stratum.requests, common)
        - scaled(had, stratum.requests, common)
    prove weight * (common / stratum.requests) == @counted[at] * request_weight(at, shares, sizes)
  }

  var numerator = Integer.from_int(0), denominator = Integer.from_int(1)
  spec var added = 0
  for size, counted in counted_by_size {
    // The fraction so far is `added / common`, and the sizes that remain make up the rest.
    invariant numerator.value() * common == denominator.value() * added
    invariant added + scaled_sum(_rest.entry_list(), common) == weight_of(@counted, shares, sizes)

    proof fractions_add(numerator.value(), denominator.value(), added, counted, size, common)
    spec added += counted * (common / max(size, 1))
    numerator = numerator.mul_int(size).add(denominator.mul(Integer.from_i128(counted)))
    denominator = denominator.mul_int(size)
  }

  proof fractions_compare(
    numerator.value(),
    denominator.value(),
    added,
    common,
    shares.sum(),
    percentile.units,
  )
  needed = denominator.mul_int(@strata.sum(stratum => stratum.share)).mul_int(percentile.units)
  numerator.mul_int(whole).compare(needed) >= 0
}
