test "minutes are worth the nearest whole number, and a half goes up" {
  expect worth_of([]) == 0
  expect worth_of([7, 7, 7]) == 3
  expect worth_of([4, 1]) == 1           // 1.47
  expect worth_of([3, 1]) == 2           // 1.6
  expect worth_of([4, 2, 2, 2, 2]) == 5  // 4.5
  expect worth_of([5_000_000_000, 5_000_000_000]) == 2
}
