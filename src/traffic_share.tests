fn two_minutes(first: Int, second: Int) -> Counts { Map.of_pairs([(1, second), (0, first)]) }

test "with no compared requests, the share hasn't changed" {
  expect find_change(Map(), Map()) is none
}

test "the smaller release sets the limit, and four requests can't pass it" {
  many = two_minutes(0, 1000)
  for count in [4, 5] {
    few = two_minutes(count, 0)
    expect (find_change(many, few) is none) == (count == 4)
    expect (find_change(few, many) is none) == (count == 4)
  }
}

test "one request in a hundred billion takes the gap over a tenth" {
  tenth = 10_000_000_000
  even = two_minutes(5 * tenth, 5 * tenth)
  expect find_change(even, two_minutes(6 * tenth, 4 * tenth)) is none
  expect find_change(even, two_minutes(6 * tenth + 1, 4 * tenth))?.minute == 0
}
