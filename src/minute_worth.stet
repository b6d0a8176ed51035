// What a release's minutes are worth. The band comes from resampling them, so it can't be trusted
// if most of the requests are bunched in a few.
part proofs/minute_worth

// Why a release's minutes aren't worth enough for a verdict.
pub type Shortage = too_few_minutes | bunched

pub fn find_shortage(minutes: Int, worth: Int, needed: Int) -> Shortage? {
  if minutes < needed { return :too_few_minutes }
  if worth < needed { :bunched } else { none }
}

// How many equally busy minutes are as good as minutes with these counts of requests.
pub fn worth_of(counts: [Int]) -> Int {
  claim is_worth(result, counts)
  claim result <= counts.size

  proof even_is_worth_most(counts)
  total = i128(counts.sum())
  squares = counts.sum(count => i128(count) * count)
  if squares == 0 { return 0 }
  Int((2 * total * total + squares) / (2 * squares))
}

// Whether `worth` is the whole number nearest to the square of the counts' sum over the sum of
// their squares, with a half going up.
pub spec fn is_worth(worth: Int, counts: [Int]) -> Bool {
  opaque

  squares = counts.sum(count => count * count)
  if squares == 0 { return worth == 0 }
  (2 * worth - 1) * squares <= 2 * counts.sum() * counts.sum() < (2 * worth + 1) * squares
}
