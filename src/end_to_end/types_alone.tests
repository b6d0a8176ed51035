// Runs with --by-type.
import server/scenarios
import ../main { with_tool }
import ./runs {
  all_within, each_type, expect_verdict, is_in_picture, rows, run_on, saved_picture, share_changed,
  signs_time_out,
}

fn with_status(ms: Int, name: Str = "status") -> List<Text> {
  rows("auth", 10, 6, ms: 200) + rows(name, 10, 2, ms)
}

fn with_revokes(auth_per_minute: Int) -> List<Text> {
  rows("auth", 10, auth_per_minute, ms: 200) + rows("revoke", 4, 1, ms: 300)
}

test "a quick type that takes twice as long fails the trial only with --by-type" with scenarios {
  with_tool(() => {
    expect_verdict(run_on(with_status(40), with_status(80)), 0, [all_within])

    ran = run_on(with_status(40), with_status(80), each_type)
    expect_verdict(ran, 1, [`Too slow when judged alone: "status".`])
    expect saved_picture().contains("<title>Old and new response times: FAIL</title>")
    expect saved_picture().contains("class='badge failed'") and is_in_picture("FAIL")
    expect ran.stderr == """
      FAIL
      Too slow when judged alone: "status".

      required  current ms  trial ms  shift    band  allowed  beyond  finding
      p50              200       200      0  0 to 0      +20      40  within

      current: 80 requests, 0 timeouts, 10 minutes compared
      trial:   80 requests, 0 timeouts, 10 minutes compared

      Type "status": FAIL
      The whole band is above the allowance at p50.

      required  current ms  trial ms  shift        band  allowed  beyond  finding
      p50               40        80    +40  +40 to +40       +4      10  too slow

      current: 20 requests, 0 timeouts, 10 minutes compared
      trial:   20 requests, 0 timeouts, 10 minutes compared

      Type "auth": PASS
      The whole band is within the allowance at every required percentile.

      required  current ms  trial ms  shift    band  allowed  beyond  finding
      p50              200       200      0  0 to 0      +20      30  within

      current: 60 requests, 0 timeouts, 10 minutes compared
      trial:   60 requests, 0 timeouts, 10 minutes compared

      """
  })
}

test "a type's summary is that of a run on just its rows, with every option" with scenarios {
  with_tool(() => {
    // The trial's first minute has no status check, and it has no request before that.
    var current = List<Text>(), trial = List<Text>()
    for minute in -2..20 {
      current.append(rows("status", 1, 3, ms: 40 + minute % 7, from: minute))
      if minute > 0 {
        trial.append(rows("status", 1, 2, ms: 45 + minute, from: minute))
      }
    }

    others = rows("auth", 20, 6, ms: 200)
    options = "-p 25 -p 80 --min-beyond 3 --min-minutes 5 --confidence 80 --resamples 19 --seed 4"
    alone = run_on(current, trial, "{options} --allow 30%")
    ran = run_on(others + current, others + trial, "{options} --by-type --allow-for status=30%")
    expect alone.stderr.contains("9 requests outside the trial's minutes")
    expect ran.stderr.contains("\n\nType \"status\": {alone.stderr}")
  })
}

test "with no type to judge, --by-type adds nothing" with scenarios {
  with_tool(() => {
    expect run_on(with_status(40), [], each_type) == run_on(with_status(40), [])
  })
}

test "a type with under 5% of the compared requests isn't waited for" with scenarios {
  with_tool(() => {
    expect_verdict(run_on(with_revokes(9), with_revokes(3), each_type), 0, [
      all_within,
      `Too rare to wait for: "revoke".`,
    ])

    // Of the 100 requests that aren't set aside, 5 are revokes.
    current = rows("auth", 10, 9, ms: 200)
      + rows("auth", 5, 1, ms: 200)
      + rows("auth", 1, 10, ms: 200, from: 20)
      + rows("revoke", 5, 1, ms: 300)
    expect_verdict(run_on(current, with_revokes(3), each_type), 3, [`Still waiting for "revoke".`])
    expect run_on(current, with_revokes(3), "{each_type} --minor 5.001").exit_code == 0
  })
}

test "minor types still fail, and go by the current release's requests" with scenarios {
  with_tool(() => {
    current =
      rows("auth", 10, 6, ms: 200) + rows("sign", 10, 2, ms: 400) + rows("status", 10, 3, ms: 40)
    trial = with_status(80) + rows("sign", 10, 3, ms: none)
    expect_verdict(run_on(current, trial, "{each_type} --minor 30"), 1, [
      signs_time_out,
      `Too slow when judged alone: "status", "sign".`,
    ])
  })
}

test "a change of the overall share keeps the trial waiting, though a type fails" with scenarios {
  with_tool(() => {
    current = rows("auth", 20, 5, ms: 200) + rows("status", 20, 1, ms: 40)
    trial = rows("auth", 10, 1, ms: 200)
      + rows("auth", 10, 9, ms: 200, from: 10)
      + rows("status", 20, 1, ms: 80)
    expect_verdict(run_on(current, trial, each_type), 3, [
      share_changed("09:10", 17, 50),
      `Too slow when judged alone: "status".`,
      `Still waiting for "auth".`,
    ])
  })
}

test "a type with an = in its name can have its own allowance" with scenarios {
  with_tool(() => {
    (current, trial) = (with_status(40, "op=status"), with_status(80, "op=status"))
    ran = run_on(current, trial, "{each_type} --allow-for op=status=40ms")
    expect_verdict(ran, 0, [all_within])
    expect ran.stderr.contains(`Type "op=status": PASS`)
  })
}

test "a named type is waited for, however rare or misspelled it is" with scenarios {
  with_tool(() => {
    options = "{each_type} --allow-for revoke=50% --allow-for atuh=5ms"
    expect_verdict(run_on(with_revokes(9), with_revokes(3), options), 3, [
      `Still waiting for "revoke".`,
      `Nothing to compare for "atuh".`,
    ])
  })
}
