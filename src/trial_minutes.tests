fn kept(current: List<(Int, Int)>, trial: List<(Int, Int)>) -> List<Int> {
  find(Map.of_pairs(current), Map.of_pairs(trial)).keys().sorted()
}

test "a trial with no requests has no minutes" { expect kept([(0, 5)], []) == [] }

test "a silence is judged whole, and apart from the others" {
  current = List.filled_by(10, minute => (9 - minute, 10))
  expect kept(current, [(9, 30), (0, 40), (4, 30)]) == [0, 1, 2, 3, 4, 9]
}

test "one request in a hundred billion makes a silence a pause" {
  many = 100_000_000_000
  trial: List<(Int, Int)> = [(0, many), (2, many)]
  expect kept([(0, 2 * many - 30), (1, 30)], trial) == [0, 1]
  expect kept([(0, 2 * many - 31), (1, 30)], trial) == [0]
  expect kept([(1, many)], trial) == []
}

test "a span of thousands of years takes no time" {
  far = 4_000_000_000
  expect kept([(-far - 1, 1), (7, 1), (far, 1)], [(-far, 1), (far, 1)]) == [7, far]
}
