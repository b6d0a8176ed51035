test "with equal weights, the count beyond is the plain count" {
  expect count_beyond([Stratum { share: 7, requests: 1000 }], 99) == 10
  expect count_beyond([Stratum { share: 7, requests: 999 }], 99) == 9
  expect count_beyond(
    [Stratum { share: 1, requests: 2500 }, Stratum { share: 3, requests: 7500 }],
    99.9,
  ) == 10
}

test "a crowd of one type doesn't make up for a scarce one" {
  strata = [Stratum { share: 1, requests: 1_000_000 }, Stratum { share: 1, requests: 20 }]
  expect count_beyond(strata, 50) == 20
  expect count_beyond(strata, 99) == 0
}

test "thirds and sevenths add up to exactly a half" {
  strata = [Stratum { share: 3, requests: 9 }, Stratum { share: 7, requests: 49 }]
  var tally = Tally(strata)
  tally.add(0, 3)
  tally.add(1, 27)
  expect not tally.has_reached(50)
  tally.add(1, 1)
  expect tally.has_reached(50)
  expect not tally.has_reached(50.001)
}

test "a miss that's too narrow for a float is still a miss" {
  // (1 / (n + 1) + (n - 1) / n) / 2 is short of a half by 1 / (2n(n + 1)).
  n = 1_000_000_000
  strata = [Stratum { share: 1, requests: n + 1 }, Stratum { share: 1, requests: n }]
  var tally = Tally(strata)
  tally.add(0, 1)
  tally.add(1, n - 1)
  expect not tally.has_reached(50)
  tally.add(0, 1)
  expect tally.has_reached(50)
}
