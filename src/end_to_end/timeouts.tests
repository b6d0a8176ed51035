// A type whose requests mostly time out in the trial.
import server/scenarios
import ../main { with_tool }
import ./runs { all_within, each_type, expect_verdict, rows, run_on, signs_time_out }

test "a rare type that mostly times out prevents a pass, even if it's minor" with scenarios {
  with_tool(() => {
    current = rows("auth", 10, 20, ms: 100) + rows("sign", 1, 1, ms: 300, from: 4)
    trial =
      rows("auth", 10, 4, ms: 100) + rows("sign", 10, 1, ms: none) + rows("sign", 9, 1, ms: 300)
    expect_verdict(run_on(current, trial), 3, [signs_time_out])
    expect_verdict(run_on(current, trial, each_type), 3, [
      signs_time_out,
      `Too rare to wait for: "sign".`,
    ])
  })
}

test "just half, only nine, or the same trouble in the current release is no bar to a pass"
    with scenarios {
  with_tool(() => {
    current = rows("auth", 10, 20, ms: 100)
      + rows("sign", 1, 1, ms: 300, from: 4)
      + rows("revoke", 1, 1, ms: 300, from: 4)
      + rows("poll", 1, 1, ms: none, from: 4)
    trial = rows("auth", 10, 4, ms: 100)
      + rows("sign", 10, 1, ms: none)
      + rows("sign", 10, 1, ms: 300)
      + rows("revoke", 9, 1, ms: none)
      + rows("poll", 10, 1, ms: none)
    expect_verdict(run_on(current, trial), 0, [all_within])
  })
}

test "a minor type prevents a pass if its timeouts stand out only in its own minutes"
    with scenarios {
  with_tool(() => {
    // The current release's signs timed out only before the trial had any.
    current = rows("auth", 10, 40, ms: 100)
      + rows("sign", 2, 1, ms: none)
      + rows("sign", 1, 1, ms: 300, from: 6)
    trial = rows("auth", 10, 20, ms: 100) + rows("sign", 5, 2, ms: none, from: 5)
    expect_verdict(run_on(current, trial), 0, [all_within])
    expect_verdict(run_on(current, trial, each_type), 3, [
      signs_time_out,
      `Too rare to wait for: "sign".`,
    ])
  })
}
