// The mix, the band and the allowance, as the table shows them.
import server/scenarios
import ../main { with_tool }
import ./runs { all_within, expect_verdict, is_in_picture, rows, run_on, slowing, table_of }

test "a rare type's slowdown decides p75 only in the even mix" with scenarios {
  with_tool(() => {
    current = slowing("sign", 90, ms: 100) + slowing("renew", 10, ms: 500)
    trial = slowing("sign", 90, ms: 100) + slowing("renew", 10, ms: 900)
    expect run_on(current, trial, "-p 75 --resamples 39").exit_code == 0
    expect run_on(current, trial, "-p 75 --resamples 39 --mix even").exit_code == 1
  })
}

test "the even mix gives both releases the same shares, whatever each was sent" with scenarios {
  with_tool(() => {
    current = rows("auth", 10, 9, ms: 100) + rows("sign", 10, 1, ms: 500)
    trial = rows("auth", 10, 3, ms: 100) + rows("sign", 10, 2, ms: 900)
    ran = run_on(current, trial, "-p 25 -p 75 --mix=even --min-beyond=5")
    expect_verdict(ran, 1, ["The whole band is above the allowance at p75."])
    expect table_of(ran)
      == ["p25 100 100 0 0 to 0 +10 15 within", "p75 500 900 +400 +400 to +400 +50 5 too slow"]
  })
}

test "a hundred requests are enough for p90, but not for p95" with scenarios {
  with_tool(() => {
    ran = run_on(rows("auth", 10, 10, ms: 100), rows("auth", 10, 10, ms: 110), options: "")
    expect_verdict(ran, 3, ["Too few requests lie beyond p95, p99: each release needs 10."])
    expect table_of(ran) == [
      "p50 100 110 +10 +10 to +10 +10 50 within",
      "p90 100 110 +10 +10 to +10 +10 10 within",
      "p95 - - - - - 5 too few",
      "p99 - - - - - 1 too few",
    ]
  })
}

test "uneven minutes spread the band across the allowance" with scenarios {
  with_tool(() => {
    var current = List<Text>(), trial = List<Text>()
    for minute, ms in [110, 155, 200, 137, 182, 119, 164, 209, 146, 191, 128, 173] {
      current.append(rows("auth", 1, 3, ms: 100 + 7 * minute, from: minute))
      trial.append(rows("auth", 1, 2, ms, from: minute))
    }

    ran = run_on(current, trial, "-p 50 --allow=25ms --confidence=80 --resamples=59 --seed=7")
    expect_verdict(ran, 3, ["The band crosses the allowance at p50."])
    expect table_of(ran) == ["p50 135 155 +20 -5 to +38 +25 12 unclear"]
  })
}

// The current release takes 200 ms, but 8 s in its last minute.
fn with_bad_minute(minutes: Int, per_minute: Int) -> List<Text> {
  rows("auth", minutes - 1, per_minute, ms: 200)
    + rows("auth", 1, per_minute, ms: 8000, from: minutes - 1)
}

test "one bad minute doesn't buy the trial a larger allowance" with scenarios {
  with_tool(() => {
    expect_verdict(run_on(with_bad_minute(30, 40), rows("auth", 30, 40, ms: 590), "-p 99"), 3, [
      "The allowance at p99 depends on the current release's slower minutes.",
    ])

    (current, options) = (with_bad_minute(12, 4), "-p 95 --min-beyond=2")
    ran = run_on(current, rows("auth", 12, 4, ms: 590), options)
    expect_verdict(ran, 3, [
      "The allowance at p95 depends on the current release's slower minutes.",
    ])
    expect table_of(ran) == ["p95 8,000 590 -7,410 -7,410 to +390 +800 2 unclear"]
    expect is_in_picture("unclear")
  })
}

test "despite one bad minute, a trial may touch the percentage or a fixed allowance"
    with scenarios {
  with_tool(() => {
    (current, options) = (with_bad_minute(12, 4), "-p 95 --min-beyond=2")
    expect_verdict(run_on(current, rows("auth", 12, 4, ms: 220), options), 0, [all_within])
    expect_verdict(run_on(current, rows("auth", 12, 4, ms: 590), "{options} -a 390ms"), 0, [
      all_within,
    ])
  })
}
