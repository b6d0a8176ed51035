import ./cutoff
import ./logs { SplitLog }
import ./traffic { Batch, burst, dealt, median_policy, naming, steady }

test "times keep their microseconds only when they're short" {
  expect [0, 1, 9999, 10_049, -1_234_560, 1_000_000].map(signed_milliseconds)
    == ["0", "+0.001", "+9.999", "+10", "-1,234.6", "+1,000"]
}

test "the summary gives the verdict, its reasons and the figures" {
  result = comparison.compare(steady(2000, 100), steady(500, none), traffic.policy)
  expect summary(result, traffic.policy) == """
    FAIL
    The whole band is above the allowance at p50.
    Too few requests lie beyond p99: each release needs 10.
    Most of the trial's requests time out for "sign".

    required  current ms  trial ms  shift      band  allowed  beyond  finding
    p50              100   timeout     +∞  +∞ to +∞      +20     250  too slow
    p99                -         -      -         -        -       5  too few

    current: 2,000 requests, 0 timeouts, 10 minutes compared
    trial:   500 requests, 500 timeouts, 10 minutes compared
    """
}

test "each reason to wait is given" {
  strays = ["a\n", "b", "c", "d", "e", "f"].map(name => Batch { name, count: 1, ms: 1 })
  trial = dealt(strays + [burst(0, count: 1000, ms: none)])
  result = comparison.compare(steady(10_000, none), trial, traffic.policy)
  expect reasons(result, traffic.policy) == [
    "The band crosses the allowance at p50, p99.",
    "The current release has 1 minute to resample, and needs 10.",
    "The trial release has 1 minute to resample, and needs 10.",
    `Only the trial release has "a�", "b", "c", "d", "e" and 1 more type, which can't be compared.`,
  ]
}

test "the types that time out come last, by name and shortened" {
  current = ["f", "e", "d", "c", "b", "a\n"].map(name => Batch { name, count: 10, ms: 1 })
  trial = current.map(batch => Batch { ..batch, ms: none }) + [Batch { count: 10, ms: none }]
  expect reasons(comparison.compare(dealt(current), dealt(trial), median_policy), median_policy)
    == [
      "The whole band is above the allowance at p50.",
      `Only the trial release has "sign", which can't be compared.`,
      `Most of the trial's requests time out for "a�", "b", "c", "d", "e" and 1 more type.`,
    ]
}

test "a reason to wait names the release that it's about" {
  current =
    dealt([Batch { count: 1000, ms: 1, minutes: 9 }, Batch { name: "old", count: 1, ms: 1 }])
  expect reasons(comparison.compare(current, steady(1000, 1), traffic.policy), traffic.policy) == [
    "The current release has 9 minutes to resample, and needs 10.",
    `Only the current release has "old", which can't be compared.`,
  ]
}

test "each unclear percentile is listed under its own reason" {
  // The current release's last minute is bad, and the trial's first has some timeouts.
  current = dealt([Batch { count: 900, ms: 200, minutes: 9 }, burst(9, count: 100, ms: 8000)])
  trial = dealt([Batch { count: 1000, ms: 590 }, burst(0, count: 8, ms: none)])
  policy = Policy { ..traffic.policy, required: [50, 92, 95, 99], allowance: :relative(10) }
  expect reasons(comparison.compare(current, trial, policy), policy) == [
    "The whole band is above the allowance at p50.",
    "The band crosses the allowance at p99.",
    "The allowance at p92, p95 depends on the current release's slower minutes.",
  ]
}

test "a change of share is dated by the end of its minute, in any year" {
  part = Part { so_far: 1, total: 2 }
  for (start, end) in [
    ("0000-01-01T00:00:00Z", "0000-01-01T00:01:00Z"),
    ("1969-12-31T23:59:00Z", "1970-01-01T00:00:00Z"),
    ("9999-12-31T23:58:00Z", "9999-12-31T23:59:00Z"),
  ] {
    moment = time.parse(start) else panic("not a time")
    change = ShareChange { minute: moment.seconds() / 60, current: part, trial: part }
    expect share_change_text(change).contains(" before {end}, ")
  }
}

test "the types' reasons follow the overall ones, and their lists are shortened" {
  rare = ["f", "e", "d", "c", "b", "a\n"].map(name => Batch { name, count: 1, ms: 1 })
  others = rare + [Batch { name: "auth", count: 10, ms: 1 }]
  result = by_type.judge(
    dealt(others + [Batch { count: 100, ms: 100 }]),
    dealt(others + [Batch { count: 100, ms: 200 }, Batch { name: "new", count: 1, ms: 1 }]),
    median_policy,
    naming(["x".repeat(41), "new"]),
  )
  expect reasons_by_type(result, median_policy) == [
    "The whole band is above the allowance at p50.",
    `Only the trial release has "new", which can't be compared.`,
    `Too slow when judged alone: "sign".`,
    `Still waiting for "auth".`,
    `Too rare to wait for: "a�", "b", "c", "d", "e" and 1 more type.`,
    "Nothing to compare for \"new\", \"{"x".repeat(39)}…\".",
  ]
}

test "the sentence for a pass is left out if the types prevent one" {
  log = steady(100, 100)
  expect reasons_by_type(by_type.judge(log, log, median_policy, naming([])), median_policy)
    == ["The whole band is within the allowance at every required percentile."]
  expect reasons_by_type(by_type.judge(log, log, median_policy, naming(["sgin"])), median_policy)
    == [`Nothing to compare for "sgin".`]
}

test "a type's name can't add a line to its summary" {
  log = dealt([Batch { name: "a\nPASS", count: 1, ms: 1 }])
  expect summary_by_type(by_type.judge(log, log, median_policy, naming([])), median_policy)
    .contains(" compared\n\nType \"a�PASS\": KEEP WAITING\n")
}

test "the summary counts the earlier requests apart, and ends with the cutoff in UTC" {
  since = Timestamp.parse("1970-01-01T02:00:00.000+02:00")
  current = SplitLog {
    earlier: steady(7, 1),
    judged: dealt([Batch { count: 24, ms: 1, minutes: 12 }]),
  }

  trial = SplitLog { earlier: steady(1, none), judged: steady(20, 1) }
  result = cutoff.compare(current, trial, median_policy)
  expect summary(result, median_policy, since).lines().last_items(3) == [
    "current: 31 requests, 0 timeouts, 10 minutes compared, 7 requests before the cutoff, "
      + "4 requests outside the trial's minutes",
    "trial:   21 requests, 1 timeout, 10 minutes compared, 1 request before the cutoff",
    "Judged since 1970-01-01T00:00:00Z.",
  ]
}
