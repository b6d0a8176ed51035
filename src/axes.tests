const across = PercentileAxis { left: 0.0, right: 800.0, last: 99.9 }

test "a higher percentile is further right" (first: Percentile, second: Percentile) {
  expect (across.x(first) < across.x(second)) == (first < second)
}

test "a required percentile's label displaces a usual one" {
  expect across.ticks([51]).sorted() == [10, 25, 51, 75, 90, 95, 99, 99.9]
}

test "no value is cut off, and slower is higher" (values: List<Int>) {
  axis = ShiftAxis(100.0, 400.0, values)
  expect axis.ticks().has(0)
  for value in values {
    expect 100.0 < axis.y(value) < 400.0
    expect if value > 0 { axis.y(value) <= axis.y(0) } else { axis.y(value) >= axis.y(0) }
  }
}

test "a huge tail leaves room for the rest of the curve" {
  axis = ShiftAxis(0.0, 300.0, List.filled(99, 10_000) + [30_000_000])
  expect axis.y(0) - axis.y(10_000) > 10.0
}
