test "an allowance needs its unit, and can't be negative" {
  expect Allowance.read("2.5ms") == :fixed(2500)
  expect Allowance.read("10%") == :relative(10)
  expect Allowance.read(each("25", "ms", "%", "-1ms", "-1%", "1s", "0.0001ms", "100001%")) is none
}

test "an allowance reads back as it's shown" (allowance: Allowance) {
  expect Allowance.read("{allowance}") == allowance
}

test "a percentage is of the current release's time, rounded down" {
  expect Allowance.relative(10).micros_over(:completed(1999)) == 199
  expect Allowance.relative(10).micros_over(:timeout) == 0
  expect Allowance.relative(100_000).micros_over(:completed(response.max_micros))
    == 1000 * response.max_micros
  expect Allowance.fixed(70).micros_over(each(Response.timeout, Response.completed(5))) == 70
}

test "a type's allowance splits at its last =, and needs both parts" {
  expect TypeAllowance.read(" op=log in =5%")
    == TypeAllowance { name: "op=log in", allowance: :relative(5) }
  expect TypeAllowance.read(each("", "sign", "5ms", "sign=", "=5ms", " =5ms", "sign=5", "a=5ms="))
    is none
}
