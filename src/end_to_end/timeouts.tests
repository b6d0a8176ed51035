// A percentile that lands on a timeout, and a type whose requests mostly time out in the trial.
import server/scenarios
import ../main { with_tool }
import ./runs { all_within, each_type, expect_verdict, rows, run_on, signs_time_out, table_of }

test "a time beats the current release's timeout, and two timeouts are unclear" with scenarios {
  with_tool(() => {
    current = rows("auth", 10, 4, ms: 100) + rows("auth", 10, 6, ms: none)
    trial = rows("auth", 10, 8, ms: 100) + rows("auth", 10, 2, ms: none)
    ran = run_on(current, trial, "-p 50 -p 90")
    expect_verdict(ran, 3, ["The band crosses the allowance at p90."])
    expect table_of(ran) == [
      "p50 timeout 100 -∞ -∞ to -∞ 0 50 within",
      "p90 timeout timeout unknown -∞ to +∞ 0 10 unclear",
    ]
  })
}

test "a rare type that mostly times out prevents a pass, even if it's minor" with scenarios {
  with_tool(() => {
    current = rows("auth", 10, 20, ms: 100) + rows("sign", 1, 1, ms: 300, from: 4)
    trial =
      rows("auth", 10, 4, ms: 100) + rows("sign", 10, 1, ms: none) + rows("sign", 9, 1, ms: 300)
    expect_verdict(run_on(current, trial), 3, [signs_time_out])
    expect_verdict(run_on(current, trial, each_type), 3, [
      signs_time_out,
      `Too rare to wait for: "sign".`,
    ])
  })
}

test "just half, only nine, or the same trouble in the current release is no bar to a pass"
    with scenarios {
  with_tool(() => {
    current = rows("auth", 10, 20, ms: 100)
      + rows("sign", 1, 1, ms: 300, from: 4)
      + rows("revoke", 1, 1, ms: 300, from: 4)
      + rows("poll", 1, 1, ms: none, from: 4)
    trial = rows("auth", 10, 4, ms: 100)
      + rows("sign", 10, 1, ms: none)
      + rows("sign", 10, 1, ms: 300)
      + rows("revoke", 9, 1, ms: none)
      + rows("poll", 10, 1, ms: none)
    expect_verdict(run_on(current, trial), 0, [all_within])
  })
}

test "a minor type prevents a pass if its timeouts stand out only in its own minutes"
    with scenarios {
  (current_rate, trial_rate) = each((40, 20), (31, 6))
  with_tool(() => {
    // The current release's signs timed out only before the trial had any.
    current = rows("auth", 10, current_rate, ms: 100)
      + rows("sign", 2, 1, ms: none)
      + rows("sign", 1, 1, ms: 300, from: 6)
    trial = rows("auth", 10, trial_rate, ms: 100) + rows("sign", 5, 2, ms: none, from: 5)
    expect_verdict(run_on(current, trial), 0, [all_within])
    expect_verdict(run_on(current, trial, each_type), 3, [
      signs_time_out,
      `Too rare to wait for: "sign".`,
    ])
  })
}
