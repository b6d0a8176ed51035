// The mix, the band and the allowance, as the table shows them.
import server/scenarios
import ../main { with_tool }
import ./runs { all_within, expect_verdict, is_in_picture, rows, run_on, slowing, table_of }

test "a rare type's slowdown decides p75 only in the even mix" with scenarios {
  with_tool(() => {
    current = slowing("sign", 90, ms: 100) + slowing("renew", 10, ms: 500)
    trial = slowing("sign", 90, ms: 100) + slowing("renew", 10, ms: 900)
    expect run_on(current, trial, "-p 75 --resamples 39").exit_code == 0
    expect run_on(current, trial, "-p 75 --resamples 39 --mix even").exit_code == 1
  })
}

// The current release takes 200 ms, but 8 s in its last minute.
fn with_bad_minute(minutes: Int, per_minute: Int) -> List<Text> {
  rows("auth", minutes - 1, per_minute, ms: 200)
    + rows("auth", 1, per_minute, ms: 8000, from: minutes - 1)
}

test "one bad minute doesn't buy the trial a larger allowance" with scenarios {
  with_tool(() => {
    expect_verdict(run_on(with_bad_minute(30, 40), rows("auth", 30, 40, ms: 590), "-p 99"), 3, [
      "The allowance at p99 depends on the current release's slower minutes.",
    ])

    (current, options) = (with_bad_minute(12, 4), "-p 95 --min-beyond=2")
    ran = run_on(current, rows("auth", 12, 4, ms: 590), options)
    expect_verdict(ran, 3, [
      "The allowance at p95 depends on the current release's slower minutes.",
    ])
    expect table_of(ran) == ["p95 8,000 590 -7,410 -7,410 to +390 +800 2 unclear"]
    expect is_in_picture("unclear")
  })
}

test "despite one bad minute, a trial may touch the percentage or a fixed allowance"
    with scenarios {
  with_tool(() => {
    (current, options) = (with_bad_minute(12, 4), "-p 95 --min-beyond=2")
    expect_verdict(run_on(current, rows("auth", 12, 4, ms: 220), options), 0, [all_within])
    expect_verdict(run_on(current, rows("auth", 12, 4, ms: 590), "{options} -a 390ms"), 0, [
      all_within,
    ])
  })
}
