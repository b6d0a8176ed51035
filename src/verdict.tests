fn point_with(low: Shift, high: Shift, allowed: Int = 10) -> Point {
  reading = Reading {
    current: :completed(1),
    trial: :completed(1),
    band: Band { low, high },
    allowed,
    is_often_over: false,
  }

  Point { percentile: 50, current_beyond: 99, trial_beyond: 99, reading }
}

test "a band may touch the allowance" {
  expect point_with(:by(10), :by(10)).finding() == :within_allowance
  expect point_with(:by(10), :by(11)).finding() == :unclear
  expect point_with(:by(11), :by(11)).finding() == :too_slow
}

test "no speedup is too large, and no allowance covers a timeout" {
  expect point_with(:endlessly_faster, :by(-999)).finding() == :within_allowance
  expect point_with(:endlessly_slower, :endlessly_slower, Int.max_value()).finding() == :too_slow
}

test "a clear slowdown fails even while another percentile lacks requests" {
  good = point_with(:by(0), :by(1))
  undrawn = Point { ..good, reading: none }
  expect decide([good, good], true, true) == :passed
  expect decide([good, undrawn], true, true) == :keep_waiting
  expect decide([point_with(:by(50), :by(60)), undrawn], true, true) == :failed
}
