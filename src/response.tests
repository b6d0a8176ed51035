test "milliseconds are read to the nearest microsecond" {
  expect parse("0") == :completed(0)
  expect parse("120") == :completed(120_000)
  expect parse("1.001") == :completed(1001)
  expect parse("12.3456789") == :completed(12_346)
  expect parse("1000000000000") == :completed(max_micros)
}

test "a timeout is a word, in any case" {
  expect parse(each("timeout", "TIMEOUT", "Timeout")) == :timeout
}

test "anything else is refused" {
  expect parse(each("", "-1", "-0.0001", "nan", "inf", "1e999", "12ms", "1000000000001")) is none
}

test "a shift from or to a timeout has no bound" {
  expect shift(:completed(30), :completed(20)) == :by(-10)
  expect shift(:completed(max_micros), :timeout) == :endlessly_slower
  expect shift(:timeout, :completed(max_micros)) == :endlessly_faster
  expect shift(:timeout, :timeout) is none
}
