// Which minutes are compared, whether the current log covers them, and what they're worth.
import server/scenarios
import ../main { with_tool }
import ./runs {
  all_within, expect_totals, expect_verdict, rows, run_on, share_changed, signs_time_out, table_of,
  too_slow,
}

test "a busy hour before the trial doesn't hide its slowdown" with scenarios {
  with_tool(() => {
    current = rows("auth", 30, 2, ms: 200, from: -30) + rows("auth", 10, 2, ms: 100)
    expect_verdict(run_on(current, rows("auth", 10, 2, ms: 130)), 1, [too_slow])
  })
}

test "a quiet hour before the trial counts only in the totals" with scenarios {
  with_tool(() => {
    earlier = rows("auth", 30, 2, ms: 100, from: -30) + rows("sign", 1, 1, ms: none, from: -5)
    ran = run_on(earlier + rows("auth", 10, 2, ms: 200), rows("auth", 10, 2, ms: 200))
    expect_verdict(ran, 0, [all_within])
    expect_totals(
      ran,
      "81 requests, 1 timeout, 10 minutes compared, 61 requests outside the trial's minutes",
      "20 requests, 0 timeouts, 10 minutes compared",
    )
  })
}

test "a steady, thin sliver is compared with all of the quiet minutes" with scenarios {
  with_tool(() => {
    current = rows("auth", 30, 10, ms: 100) + rows("auth", 100, 2, ms: 300, from: 30)
    var trial = rows("auth", 30, 1, ms: 100)
    for minute in 34..130 by 5 { trial.append(rows("auth", 1, 1, ms: 300, from: minute)) }
    ran = run_on(current, trial, "-p 80")
    expect_verdict(ran, 0, [all_within])
    expect_totals(
      ran,
      "500 requests, 0 timeouts, 130 minutes compared",
      "50 requests, 0 timeouts, 50 minutes compared",
    )
  })
}

test "a silence in which the trial was due 30 requests is chance, and any more is a pause"
    with scenarios {
  with_tool(() => {
    // The trial has 120 requests. Of the current release's 48 in its span, 12 are in the first
    // silence and 13 in the second.
    var current = rows("auth", 3, 1, ms: 100) + rows("auth", 2, 6, ms: 100, from: 7)
    var trial = List<Text>()
    current.append(rows("auth", 2, 6, ms: 900, from: 16) + rows("auth", 1, 1, ms: none, from: 17))
    for (from, minutes) in [(0, 7), (9, 7), (18, 6)] {
      current.append(rows("auth", minutes, 1, ms: 100, from))
      trial.append(rows("auth", minutes, 6, ms: 130, from))
    }

    outside = rows("auth", 2, 1, ms: 900, from: -2) + rows("auth", 1, 1, ms: 900, from: 24)
    ran = run_on(current + outside, trial)
    expect_verdict(ran, 1, [too_slow])
    expect_totals(
      ran,
      "51 requests, 1 timeout, 22 minutes compared, 16 requests outside the trial's minutes",
      "120 requests, 0 timeouts, 20 minutes compared",
    )
  })
}

test "a current log that stops early gives no verdict" with scenarios {
  with_tool(() => {
    trial = rows("auth", 10, 2, ms: 260) + rows("auth", 30, 2, ms: 130, from: 10)
    expect_verdict(run_on(rows("auth", 10, 2, ms: 200), trial), 3, [
      "The current log misses the minutes of 60 of the trial's 80 requests.",
      share_changed("09:10", 25, 100),
    ])
  })
}

test "the current log has to cover 90% of the trial's requests" with scenarios {
  with_tool(() => {
    current = rows("auth", 18, 2, ms: 100)
    covered = run_on(current, rows("auth", 20, 2, ms: 100))
    expect_verdict(covered, 0, [all_within])
    expect_totals(
      covered,
      "36 requests, 0 timeouts, 18 minutes compared",
      "40 requests, 0 timeouts, 20 minutes compared",
    )

    longer = rows("auth", 20, 2, ms: 130) + rows("auth", 1, 1, ms: 130, from: 20)
    expect_verdict(run_on(current, longer), 3, [
      too_slow,
      "The current log misses the minutes of 5 of the trial's 41 requests.",
    ])
  })
}

test "an earlier day can't serve as the current log" with scenarios {
  with_tool(() => {
    yesterday = rows("auth", 10, 100, ms: 100, from: -24 * 60)
    expect_verdict(run_on(yesterday, rows("auth", 10, 100, ms: 100)), 3, [
      "Too few requests lie beyond p50: each release needs 10.",
      "The current log misses the minutes of 1,000 of the trial's 1,000 requests.",
      "The current release has 0 minutes to resample, and needs 10.",
      "The trial release has 0 minutes to resample, and needs 10.",
      `Only the trial release has "auth", which can't be compared.`,
    ])
  })
}

test "by default, a verdict takes ten minutes" with scenarios {
  with_tool(() => {
    (ten, nine) = (rows("auth", 10, 4, ms: 100), rows("auth", 9, 4, ms: 100))
    expect run_on(ten, nine).exit_code == 3
    expect run_on(ten, nine, "-p 50 --min-minutes 9").exit_code == 0
  })
}

// One busy minute, and a stray request in each of the next nine.
fn bunched(busy: Int, ms: Int) -> List<Text> {
  rows("auth", 1, busy, ms) + rows("auth", 9, 1, ms, from: 1)
}

test "stray requests don't make up a release's minutes" with scenarios {
  with_tool(() => {
    even = rows("auth", 10, 4, ms: 100)
    for (busy, percent) in [(50, 85), (1000, 99)] {
      expect_verdict(run_on(even, bunched(busy, ms: 100)), 3, [
        share_changed("09:01", percent, 10),
        "The trial release's requests are bunched: they're worth 1 minute, and it needs 10.",
      ])
    }

    expect_verdict(run_on(bunched(50, ms: 100), bunched(50, ms: 100)), 3, [
      "The current release's requests are bunched: they're worth 1 minute, and it needs 10.",
      "The trial release's requests are bunched: they're worth 1 minute, and it needs 10.",
    ])

    ran = run_on(bunched(20, ms: 50), even)
    expect_verdict(ran, 3, [
      too_slow,
      share_changed("09:01", 10, 69),
      "The current release's requests are bunched: they're worth 2 minutes, and it needs 10.",
    ])
    expect_totals(
      ran,
      "29 requests, 0 timeouts, 10 minutes compared",
      "40 requests, 0 timeouts, 10 minutes compared",
    )
  })
}

test "the reasons about minutes keep their places among all the others" with scenarios {
  with_tool(() => {
    current = rows("auth", 6, 4, ms: 100) + rows("sign", 6, 1, ms: 300) + rows("old", 1, 1, ms: 50)
    trial = rows("auth", 1, 40, ms: 200)
      + rows("auth", 11, 2, ms: 200, from: 1)
      + rows("sign", 12, 1, ms: none)
      + rows("new", 1, 1, ms: 50)
    ran = run_on(current, trial, "-p 50 -p 99")
    expect_verdict(ran, 3, [
      too_slow,
      "Too few requests lie beyond p99: each release needs 10.",
      "The current log misses the minutes of 18 of the trial's 75 requests.",
      share_changed("09:01", 55, 17),
      "The current release has 6 minutes to resample, and needs 10.",
      `Only the current release has "old", which can't be compared.`,
      "The trial release's requests are bunched: they're worth 3 minutes, and it needs 10.",
      `Only the trial release has "new", which can't be compared.`,
      signs_time_out,
    ])
    expect table_of(ran)
      == ["p50 100 200 +100 +100 to +100 +10 15 too slow", "p99 - - - - - 0 too few"]
  })
}
