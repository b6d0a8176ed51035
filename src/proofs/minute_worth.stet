// Why minutes are never worth more than their plain count.
part of minute_worth

proof fn even_is_worth_most(counts: [Int]) {
  claim counts.sum() * counts.sum() <= counts.size * counts.sum(count => count * count)

  if counts.last() is some(last) {
    even_is_worth_most(counts[..counts.size - 1])
    squared_gaps(counts[..counts.size - 1], last)
  }
}

// The squares of the counts' distances from `other` don't add up to less than 0.
proof fn squared_gaps(counts: [Int], other: Int) {
  claim 2 * other * counts.sum() <= counts.sum(count => count * count) + counts.size * other * other

  if counts.last() is some(last) { squared_gaps(counts[..counts.size - 1], other) }
}
