// Why a Tally's fixed-point shortcut and its exact fractions both agree with `reaches`.
part of weights

spec fn dot(counted: [Int], weights: [Int]) -> Int {
  range_list(0, counted.size).sum(at => counted[at] * (weights.get(at) else 0))
}

// The sum of the fractions value / key, times a common multiple of the keys.
spec fn scaled_sum(fractions: [MapEntry<Int, i128>], common: Int) -> Int {
  fractions.sum(entry => scaled(entry.value, entry.key, common))
}

spec fn scaled(value: Int, size: Int, common: Int) -> Int {
  opaque

  value * (common / max(size, 1))
}

proof fn sizes_divide_scale(sizes: [Int]) {
  claim every size in sizes { scale(sizes) % max(size, 1) == 0 }

  if sizes.last() is some(last) {
    earlier = sizes[..sizes.size - 1]
    sizes_divide_scale(earlier)
  }
}

// Each request loses less than one in rounding, so the rough total is short by at most their count.
proof fn rounding_is_bounded(
  counted: [Int],
  rough: [Int],
  shares: [Int],
  sizes: [Int],
  percentile: Percentile,
) {
  require rough.size == counted.size, shares.size == counted.size, sizes.size == counted.size
  require every at, count in counted { count >= 0 and shares[at] >= 1 and sizes[at] >= 1 }
  require every at, weight in rough {
    weight == whole * fine_unit * shares[at] / (shares.sum() * sizes[at])
  }

  claim if dot(counted, rough) >= percentile.units * fine_unit {
    reaches(percentile, counted, shares, sizes)
  }

  claim if counted.size > 0 and dot(counted, rough) + counted.sum() < percentile.units * fine_unit {
    not reaches(percentile, counted, shares, sizes)
  }

  sizes_divide_scale(sizes)
  total = shares.sum() * scale(sizes)
  exact = range_list(0, counted.size).map(at => request_weight(at, shares, sizes))
  prove every at, weight in rough {
    weight * total <= whole * fine_unit * exact[at] <= (weight + 1) * total
  } by {
    one_rounding(weight, shares[at], shares.sum(), sizes[at], scale(sizes))
  }

  roundings_add_up(counted, rough, exact, total)
  prove dot(counted, exact) == weight_of(counted, shares, sizes)
  scaling_keeps_order(dot(counted, rough), percentile.units * fine_unit, total)
  scaling_keeps_order(dot(counted, rough) + counted.sum(), percentile.units * fine_unit, total)
}

proof fn one_rounding(rough: Int, share: Int, all_shares: Int, size: Int, common: Int) {
  require share >= 1, all_shares >= 1, size >= 1, common >= 1, common % size == 0
  require rough == whole * fine_unit * share / (all_shares * size)
  claim rough * (all_shares * common)
    <= whole * fine_unit * (share * (common / size))
    <= (rough + 1) * (all_shares * common)

  mul_monotonic(rough * (all_shares * size), whole * fine_unit * share, common / size)
  mul_monotonic(whole * fine_unit * share, (rough + 1) * (all_shares * size), common / size)
}

proof fn roundings_add_up(counted: [Int], rough: [Int], exact: [Int], total: Int) {
  require counted.size <= rough.size, rough.size == exact.size
  require every count in counted { count >= 0 }
  require every at, weight in rough {
    weight * total <= whole * fine_unit * exact[at] <= (weight + 1) * total
  }

  claim dot(counted, rough) * total
    <= whole * fine_unit * dot(counted, exact)
    <= (dot(counted, rough) + counted.sum()) * total

  if counted.last() is some(count) {
    at = counted.size - 1
    roundings_add_up(counted[..at], rough, exact, total)
    prove dot(counted, rough) == dot(counted[..at], rough) + count * rough[at]
    prove dot(counted, exact) == dot(counted[..at], exact) + count * exact[at]
    mul_monotonic(whole * fine_unit * exact[at], (rough[at] + 1) * total, count)
  }
}

// If top / bottom is sum / common, it still is after adding value / size to both.
proof fn fractions_add(top: Int, bottom: Int, sum: Int, value: Int, size: Int, common: Int) {
  require size >= 1, common >= 1, common % size == 0, top * common == bottom * sum
  claim (top * size + bottom * value) * common == bottom * size * (sum + value * (common / size))
}

proof fn fractions_compare(
  top: Int,
  bottom: Int,
  sum: Int,
  common: Int,
  all_shares: Int,
  units: Int,
) {
  require bottom >= 1, common >= 1, top * common == bottom * sum
  claim (top * whole >= bottom * all_shares * units) == (whole * sum >= units * all_shares * common)
}

pub proof fn more_reaches_lower(
  high: Percentile,
  fewer: [Int],
  low: Percentile,
  more: [Int],
  shares: [Int],
  sizes: [Int],
) {
  require low <= high, fewer.size == more.size, every share in shares { share >= 1 }
  require every at, count in fewer { count <= more[at] }
  claim if reaches(high, fewer, shares, sizes) { reaches(low, more, shares, sizes) }

  prove weight_of(fewer, shares, sizes) <= weight_of(more, shares, sizes)
}

pub proof fn all_reach(percentile: Percentile, shares: [Int], sizes: [Int]) {
  require shares.size == sizes.size, every at, share in shares { share >= 1 and sizes[at] >= 1 }
  claim reaches(percentile, sizes, shares, sizes)

  sizes_divide_scale(sizes)

  sum_scaled(
    range_list(0, sizes.size),
    scale(sizes),
    at => shares[at],
    at => sizes[at] * request_weight(at, shares, sizes),
  )
  prove weight_of(sizes, shares, sizes) == shares.sum() * scale(sizes)
}

pub proof fn zero_falls_short(percentile: Percentile, counted: [Int], shares: [Int], sizes: [Int]) {
  require not shares.is_empty(), every share in shares { share >= 1 }
  require every count in counted { count == 0 }
  claim not reaches(percentile, counted, shares, sizes)
}
