// A change in the trial's share of the traffic, or of one type's.
import server/scenarios
import ../main { with_tool }
import ./runs { all_within, expect_verdict, rows, run_on, share_changed, too_slow }

test "a slow trial that's ramped up at a quiet time waits, and each stage alone fails"
    with scenarios {
  with_tool(() => {
    current = rows("auth", 30, 5, ms: 200) + rows("auth", 10, 5, ms: 100, from: 30)
    (early, late) = (rows("auth", 30, 1, ms: 260), rows("auth", 10, 30, ms: 130, from: 30))
    expect_verdict(run_on(current, early + late), 3, [share_changed("09:30", 9, 75)])
    for stage in [early, late] { expect_verdict(run_on(current, stage), 1, [too_slow]) }
  })
}

test "a healthy trial that's ramped up at the peak waits, and each stage alone passes"
    with scenarios {
  with_tool(() => {
    current = rows("auth", 30, 5, ms: 100) + rows("auth", 10, 5, ms: 200, from: 30)
    (early, late) = (rows("auth", 30, 2, ms: 100), rows("auth", 10, 40, ms: 200, from: 30))
    expect_verdict(run_on(current, early + late), 3, [too_slow, share_changed("09:30", 13, 75)])
    for stage in [early, late] { expect_verdict(run_on(current, stage), 0, [all_within]) }
  })
}

test "a gap of a tenth is no change of share, but one more request makes it one" with scenarios {
  with_tool(() => {
    current = rows("auth", 20, 25, ms: 100)
    rising = rows("auth", 10, 20, ms: 100) + rows("auth", 10, 30, ms: 100, from: 10)
    expect_verdict(run_on(current, rising), 0, [all_within])

    falling = rows("auth", 10, 30, ms: 100) + rows("auth", 10, 20, ms: 100, from: 10)
    expect_verdict(run_on(current, falling), 0, [all_within])
    expect_verdict(run_on(current, falling + rows("auth", 1, 1, ms: 100)), 3, [
      share_changed("09:10", 60, 50),
    ])
  })
}

test "with 100 requests, the gap may be 0.2 and no more" with scenarios {
  with_tool(() => {
    current = rows("auth", 20, 10, ms: 100)
    trial = rows("auth", 10, 3, ms: 130) + rows("auth", 10, 7, ms: 130, from: 10)
    expect_verdict(run_on(current, trial), 1, [too_slow])
    expect_verdict(run_on(current, trial + rows("auth", 1, 1, ms: 130, from: 10)), 3, [
      too_slow,
      share_changed("09:10", 30, 50),
    ])
  })
}

test "the earlier of two equal gaps is given, in UTC, and 12.5% goes up" with scenarios {
  with_tool(() => {
    current = rows("auth", 30, 5, ms: 100, zone: "+02:00")
    trial = rows("auth", 30, 2, ms: 100, zone: "+02:00")
      + rows("auth", 10, 10, ms: 100, from: 10, zone: "+02:00")
    expect_verdict(run_on(current, trial), 3, [share_changed("07:10", 13, 33)])
  })
}

test "a burst of a type that isn't compared is no change of share" with scenarios {
  with_tool(() => {
    burst = rows("enroll", 5, 30, ms: 50, from: 15)
    expect_verdict(run_on(rows("auth", 20, 10, ms: 100), rows("auth", 20, 5, ms: 130) + burst), 1, [
      too_slow,
      `Only the trial release has "enroll", which can't be compared.`,
    ])
  })
}

test "a type whose share falls as it slows keeps the trial waiting" with scenarios {
  with_tool(() => {
    current = rows("auth", 20, 4, ms: 100)
      + rows("sign", 10, 6, ms: 300)
      + rows("sign", 10, 6, ms: 600, from: 10)
    early = rows("auth", 10, 1, ms: 100) + rows("sign", 10, 19, ms: 450)
    late = rows("auth", 10, 19, ms: 100, from: 10) + rows("sign", 10, 1, ms: 900, from: 10)
    expect_verdict(run_on(current, early + late, "-p 90"), 3, [
      share_changed("09:10", 95, 50, subject: `"sign"`),
    ])
  })
}

test "a change of mix can't fail the trial, and just its commonest type is named" with scenarios {
  with_tool(() => {
    current = rows("status", 40, 8, ms: 100)
      + rows("sign", 20, 2, ms: 300)
      + rows("sign", 20, 2, ms: 600, from: 20)
    early = rows("sign", 20, 1, ms: 300) + rows("status", 20, 7, ms: 100)
    late = rows("sign", 20, 7, ms: 600, from: 20) + rows("status", 20, 1, ms: 100, from: 20)
    expect_verdict(run_on(current, early + late, "-p 85 --by-type"), 3, [
      "The whole band is above the allowance at p85.",
      share_changed("09:20", 88, 50, subject: `"status"`),
      `Still waiting for "status", "sign".`,
    ])
  })
}
