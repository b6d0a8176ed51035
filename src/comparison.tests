import random
import ./bands { Band }
import ./model { Kind, Minute, Row, Time, log_of }
import ./traffic { Batch, burst, deal, dealt, small_policy, steady }
import ./wording

const ten_percent = Policy { ..traffic.median_policy, allowance: :relative(10) }

// It allows no slowdown, and its band is narrow, so a few rows often get a pass or a fail.
fn strict_policy(required: Required, seed: Int, mix: Mix) -> Policy {
  Policy { ..small_policy(required, seed, mix, confidence: 50), allowance: :fixed(0) }
}

fn modeled_policy(required: Required, seed: Int, mix: Mix) -> Policy {
  Policy { ..small_policy(required, seed, mix), resampling: model.resampling(seed) }
}

fn verdict_on(trial: RequestLog) -> Verdict {
  compare(steady(5000, 100), trial, traffic.policy).verdict
}

test "a trial passes up to the allowance, and fails past it" {
  expect verdict_on(steady(1000, each(1, 100, 120))) == :passed
  expect verdict_on(steady(1000, 121)) == :failed
}

test "a percentage is of the current release's time, and not of the trial's" {
  policy = Policy { ..traffic.policy, allowance: :relative(10) }

  // 11 ms is within 10% of 111 ms.
  for (ms, outcome) in [(50, Verdict.passed), (110, Verdict.passed), (111, Verdict.failed)] {
    result = compare(steady(1000, 100), steady(1000, ms), policy)
    expect result.verdict == outcome
    expect result.required_points.all(point => point.reading?.allowed == 10_000)
  }
}

test "a slow tail fails, though the average is better" {
  expect verdict_on(dealt([Batch { count: 980, ms: 50 }, Batch { count: 20, ms: 900 }])) == :failed
}

test "one request too few leaves p99 undrawn, and prevents a pass" {
  result = compare(steady(each(999, 5000), 100), steady(999, 100), traffic.policy)
  expect result.verdict == :keep_waiting
  expect result.points.all(point => (point.reading is none) == (point.percentile >= 99))
  expect compare(steady(999, 100), steady(5000, 100), traffic.policy).verdict == :keep_waiting
}

test "each release has its own count beyond, which a scarce type lowers" {
  // The trial has 50 requests of the type that's half of the current release's mix.
  result = compare(two_types(1000, 1000, 500), two_types(3000, 50, 500), traffic.policy)
  expect result.required_points.map(point => (point.current_beyond, point.trial_beyond))
    == [(1000, 50), (20, 1)]
}

test "p99 is a timeout once more than 1% of requests are" {
  for (timeouts, p99) in [(10, Response.completed(100_000)), (11, Response.timeout)] {
    trial = dealt([Batch { count: 1000 - timeouts, ms: 100 }, Batch { count: timeouts, ms: none }])
    result = compare(steady(5000, 100), trial, traffic.policy)
    expect result.trial.timeouts == timeouts
    expect result.required_points[1].reading?.trial == p99
    expect (result.verdict is :passed) == (timeouts == 10)
  }
}

test "timeouts fail a trial, unless the current release has them too" {
  expect verdict_on(steady(1000, none)) == :failed
  expect compare(steady(1000, none), steady(1000, none), traffic.policy).verdict == :keep_waiting
  expect compare(steady(1000, none), steady(1000, 9000), traffic.policy).verdict == :passed
}

fn two_types(quick_count: Int, slow_count: Int, slow_ms: Int) -> RequestLog {
  dealt([
    Batch { name: "status", count: quick_count, ms: 10 },
    Batch { count: slow_count, ms: slow_ms },
  ])
}

test "a heavier mix isn't a slowdown, and a lighter one doesn't hide one" (mix: Mix) {
  policy = Policy { ..traffic.policy, required: [25, 75], mix }
  expect compare(two_types(900, 100, 500), two_types(100, 900, 500), policy).verdict == :passed
  expect compare(two_types(100, 900, 500), two_types(900, 100, 600), policy).verdict == :failed
}

test "a type that one release lacks prevents a pass but not a fail, and its timeouts count" {
  lost = Batch { name: "unknown", count: 7, ms: none }
  with_lost = dealt([Batch { count: 1000, ms: 100 }, lost])
  result = compare(steady(1000, 100), with_lost, traffic.policy)
  expect result.verdict == :keep_waiting
  expect result.trial == Release {
    requests: 1007,
    timeouts: 7,
    set_aside: 0,
    minutes: 10,
    worth: 10,
    shortage: none,
    unmatched_types: ["unknown"],
  }

  expect compare(with_lost, steady(1000, 100), traffic.policy).verdict == :keep_waiting
  expect verdict_on(dealt([Batch { count: 1000, ms: 200 }, lost])) == :failed
}

test "too few minutes give neither a pass nor a fail" {
  expect verdict_on(dealt([Batch { count: 1000, ms: each(100, 900), minutes: each(1, 9) }]))
    == :keep_waiting
}

test "the current release needs its minutes too" {
  current = dealt([Batch { count: 1000, ms: 100, minutes: 9 }])
  result = compare(current, steady(1000, each(100, 900)), traffic.policy)
  expect (result.current.minutes, result.trial.minutes) == (9, 10)
  expect result.verdict == :keep_waiting
}

test "with no requests, nothing is drawn" {
  result = compare(steady(each(0, 1000), 100), steady(0, 100), traffic.policy)
  expect result.verdict == :keep_waiting
  expect result.points.size == 108 and result.points.all(point => point.reading is none)
}

test "the order of the rows makes no difference" (current: List<Row>, trial: List<Row>, seed: Int) {
  policy = small_policy([50, 99], seed)
  var generator = random.new(seed)
  shuffled_current = generator.sample(current, current.size)
  shuffled_trial = generator.sample(trial, trial.size)
  expect compare(log_of(shuffled_current), log_of(shuffled_trial), policy)
    == compare(log_of(current), log_of(trial), policy)
}

test "the current release's requests outside the trial's span change only its totals" (
  current: List<Row>,
  trial: List<Row>,
  others: List<Row>,
  mix: Mix,
  allowed: Allowance,
  seed: Int,
) {
  policy = Policy { ..small_policy([10, 50], seed, mix), allowance: allowed }

  // The minute that the trial lacks can come before or after its own.
  gap: Minute = each(0, 3)
  inside = current.filter(row => row.minute != gap)
  all = others.map(row => Row { ..row, minute: gap }) + inside
  trial_log = log_of(trial.filter(row => row.minute != gap))
  result = compare(log_of(all), trial_log, policy)
  without = compare(log_of(inside), trial_log, policy)
  expect Comparison { ..result, current: without.current } == without
  expect result.current.minutes == without.current.minutes
  expect result.current.worth == without.current.worth
  expect result.current.unmatched_types == without.current.unmatched_types
  expect result.current.set_aside == without.current.set_aside + others.size
  expect result.current.requests == all.size
  expect result.current.timeouts == all.count(row => row.micros is none)
}

test "a type that can't be compared still gives its log a minute, and still needs cover" {
  sign = Row { minute: 0, kind: :sign, micros: 1 }
  (status, log_in) = (Row { ..sign, kind: :status }, Row { ..sign, kind: :log_in })
  result = compare(
    log_of([sign, Row { ..sign, minute: 1 }, Row { ..status, minute: 2 }]),
    log_of([
      sign,
      Row { ..log_in, minute: 1 },
      Row { ..sign, minute: 2 },
      Row { ..log_in, minute: 3 },
    ]),
    traffic.policy,
  )
  expect (result.current.set_aside, result.current.minutes) == (0, 2)
  expect result.missed_cover == MissedCover { missed: 1, total: 4 }
}

test "a point's times and band match the model's" (
  current: List<Row>,
  trial: List<Row>,
  mix: Mix,
  percentile: Percentile,
  seed: Int,
) {
  policy = modeled_policy([10, 50, percentile], seed, mix)
  kept = model.in_trial_minutes(current, trial)
  shares = model.shares_of(kept, trial, is_even: mix is :even)
  for point in compare(log_of(current), log_of(trial), policy).required_points {
    reading = point.reading else continue
    before = model.percentile_of(kept, shares, point.percentile, none)
    after = model.percentile_of(trial, shares, point.percentile, none)
    expect (reading.current, reading.trial) == (model.response_of(before), model.response_of(after))

    (low, high) = model.band_of(kept, trial, shares, point.percentile, seed)
    expect reading.band == Band {
      low: model.as_shift(min(low, model.shift_of(before, after, -model.endless))),
      high: model.as_shift(max(high, model.shift_of(before, after, model.endless))),
    }
  }
}

type Crowd = Int where 1 <= it <= 12

fn rows_of(crowds: [(Minute, Kind, Crowd)], micros: Time) -> List<Row> {
  crowds.flat_map(((minute, kind, size)) => List.filled(size, Row { minute, kind, micros }))
}

test "a clear result is a verdict just if it's covered and steady, in minutes worth enough" (
  current_crowds: [(Minute, Kind, Crowd); 8],
  trial_crowds: [(Minute, Kind, Crowd); 6],
  is_slower: Bool,
) {
  policy = Policy { ..strict_policy([10], seed: 1, :current), min_minutes: each(1, 2, 3, 4) }
  current = rows_of(current_crowds, 1)
  trial = rows_of(trial_crowds, if is_slower { 9 } else { 0 })
  kept = model.in_trial_minutes(current, trial)
  shares = model.shares_of(kept, trial, is_even: false)
  worths = (model.worth_of(kept, shares), model.worth_of(trial, shares))
  is_enough = min(worths.0, worths.1) >= policy.min_minutes
    and 10 * model.covered_by(trial, current).size >= 9 * trial.size
    and model.share_change(kept, trial, shares) is none
  has_same_types = (kept + trial).all(row => shares.any(share => share.0 == row.kind))

  result = compare(log_of(current), log_of(trial), policy)
  expect (result.current.worth, result.trial.worth) == worths
  finding = result.required_points[0].finding()
  expect (result.verdict is :failed) == (is_enough and finding is :too_slow)
  expect (result.verdict is :passed)
    == (is_enough and has_same_types and finding is :within_allowance)
}

// Each kind has up to `most` requests in each minute, but some kinds and minutes are left out.
fn crowded_rows(edit generator: random.Rng, most: Int, micros: Time) -> List<Row> {
  kinds = Kind.all.filter(_ => generator.below(4) > 0)
  var rows = List<Row>()
  for minute in 0..=3 {
    if generator.below(8) == 0 { continue }
    for kind in kinds {
      rows.grow_by(generator.below(most + 1), Row { minute, kind, micros })
    }
  }

  generator.shuffle(edit rows)
  rows
}

test "just the requests outside the trial's minutes are set aside, and only their counts matter" (
  seed: Int,
  mix: Mix,
  other: Row,
) {
  policy = Policy { ..small_policy([50], seed, mix), min_beyond: 10 }

  // At these sizes, a silent minute is seldom, sometimes and usually a pause.
  most = each(10, 40, 100)
  var generator = random.new(seed)
  current = crowded_rows(edit generator, most, 1)
  trial = crowded_rows(edit generator, most, 2).filter(row => row.minute != 1)
  kept = model.in_trial_minutes(current, trial)
  result = compare(log_of(current), log_of(trial), policy)
  expect result.current.set_aside == current.size - kept.size

  swapped =
    current.map(row => if kept.has(row) { row } else { Row { ..other, minute: row.minute } })
  totals = Release { ..result.current, timeouts: swapped.count(row => row.micros is none) }
  expect compare(log_of(swapped), log_of(trial), policy) == Comparison { ..result, current: totals }
}

test "a change of share prevents a verdict, and is reported just as the model finds it" (
  seed: Int,
  mix: Mix,
  is_slower: Bool,
) {
  policy = strict_policy([10], seed, mix)

  // The square root sets the limit below 400 requests, and the tenth above.
  most = each(10, 50, 250)
  var generator = random.new(seed)
  current = crowded_rows(edit generator, most, 1)
  trial = crowded_rows(edit generator, most, if is_slower { 9 } else { 0 })
  kept = model.in_trial_minutes(current, trial)
  change = model.share_change(kept, trial, model.shares_of(kept, trial, is_even: mix is :even))

  result = compare(log_of(current), log_of(trial), policy)
  reasons = wording.reasons(result, policy).filter(reason => reason.contains("share of"))
  if change is some((kind, (minute, current_percent, trial_percent))) {
    subject: Text = if kind is some(named) { "\"{named.name}\"" } else { "traffic" }
    expect result.verdict == :keep_waiting
    expect reasons == [
      "The trial's share of {subject} changed: before 1970-01-01T00:0{minute + 1}:00Z, it had "
        + "{trial_percent}% of its requests, and the current release {current_percent}%.",
    ]
  } else {
    expect reasons.is_empty()
  }
}

// Each kind has up to 14 timeouts, and up to 14 requests that take `micros`.
fn rows_with_timeouts(edit generator: random.Rng, micros: Time) -> List<Row> {
  var rows = List<Row>()
  for kind in Kind.all {
    rows.grow_by(generator.below(15), Row { minute: 0, kind, micros: none })
    rows.grow_by(generator.below(15), Row { minute: 0, kind, micros })
  }

  rows
}

test "types that mostly time out prevent a pass and nothing else, and are the last reason" (
  seed: Int,
  set_aside: List<Row>,
  mix: Mix,
  is_slower: Bool,
) {
  policy = strict_policy([5], seed, mix)
  var generator = random.new(seed)
  current = rows_with_timeouts(edit generator, 1) + set_aside.map(row => Row { ..row, minute: 1 })
  trial = rows_with_timeouts(edit generator, if is_slower { 9 } else { 0 })
  kinds = Kind.all.filter(kind => model.times_out(kind, current, trial))

  result = compare(log_of(current), log_of(trial), policy)
  finding = result.required_points[0].finding()
  has_same_types = (result.current.unmatched_types + result.trial.unmatched_types).is_empty()
  expect (result.verdict is :passed)
    == (kinds.is_empty() and has_same_types and finding is :within_allowance)
  expect (result.verdict is :failed) == (finding is :too_slow)

  last = wording.reasons(result, policy).last() else panic("there's always a reason")
  names = kinds.map(kind => "\"{kind.name}\"").sorted().join(", ")
  if kinds.is_empty() {
    expect not last.contains("time out")
  } else {
    expect last == "Most of the trial's requests time out for {names}."
  }
}

type StageMinutes = Int where 10 <= it <= 30
type Ramp = Int where 3 <= it <= 10
type Load = Int where 1 <= it <= 4

// A stage of a rollout, in which the current release takes 100 ms for each unit of `load`.
data Stage { minutes: StageMinutes, load: Load }

fn Stage.signs(self, from: Int, per_minute: Int, base_ms: Int) -> Batch {
  Batch { count: @minutes * per_minute, ms: @load * base_ms, from, minutes: @minutes }
}

test "a rollout that's ramped up or down waits, and each stage gets the verdict it deserves" (
  stages: [Stage; 2],
  ramp: Ramp,
  is_ramped_up: Bool,
  is_slower: Bool,
) {
  rates = if is_ramped_up { [5, 5 * ramp] } else { [5 * ramp, 5] }
  (trial_ms, deserved) = if is_slower { (130, Verdict.failed) } else { (100, Verdict.passed) }
  var current = RequestLog(), trial = RequestLog()
  for at, stage in stages {
    deal(edit current, stage.signs(30 * at, 10, 100))
    deal(edit trial, stage.signs(30 * at, rates[at], trial_ms))
  }

  expect compare(current, trial, ten_percent).verdict == :keep_waiting
  for at, stage in stages {
    cut = dealt([stage.signs(30 * at, rates[at], trial_ms)])
    expect compare(current, cut, ten_percent).verdict == deserved
  }
}

// Quick status checks make each minute up to 55 requests.
fn RequestLog.add_mixed_stage(edit self, start: Int, stage: Stage, signs: Int, base_ms: Int) {
  batch = stage.signs(start, signs, base_ms)
  deal(edit self, batch)
  deal(edit self, Batch { ..batch, name: "status", count: stage.minutes * (55 - signs), ms: 10 })
}

test "a mix that changes under a steady total waits, and each stage gets the verdict it deserves" (
  stages: [Stage; 2],
  ramp: Ramp,
  mix: Mix,
  is_ramped_up: Bool,
  is_slower: Bool,
) {
  policy = Policy { ..ten_percent, required: [75], mix }
  signs = if is_ramped_up { [5, 5 * ramp] } else { [5 * ramp, 5] }
  (trial_ms, deserved) = if is_slower { (130, Verdict.failed) } else { (100, Verdict.passed) }
  var current = RequestLog(), trial = RequestLog()
  for at, stage in stages {
    var cut = RequestLog()
    current.add_mixed_stage(30 * at, stage, 30, 100)
    trial.add_mixed_stage(30 * at, stage, signs[at], trial_ms)
    cut.add_mixed_stage(30 * at, stage, signs[at], trial_ms)
    expect compare(current, cut, policy).verdict == deserved
  }

  expect compare(current, trial, policy).verdict == :keep_waiting
}

test "a steady share gets its verdict, however the traffic rises and falls" (
  crowds: [Crowd; 12],
  is_slower: Bool,
) {
  policy = Policy { ..ten_percent, min_beyond: 1, min_minutes: 1 }
  (trial_ms, deserved) = if is_slower { (130, Verdict.failed) } else { (100, Verdict.passed) }
  var current = RequestLog(), trial = RequestLog()
  for minute, crowd in crowds {
    load = if crowd > 6 { 2 } else { 1 }
    deal(edit current, burst(minute, 3 * crowd * crowd, ms: load * 100))
    deal(edit trial, burst(minute, crowd * crowd, ms: load * trial_ms))
  }

  expect compare(current, trial, policy).verdict == deserved
}

type Spacing = Int where 1 <= it <= 8

test "a steady sliver shows its true shift, however many quiet minutes it misses" (
  spells: [(Spacing, Load); 12],
  is_slower: Bool,
) {
  policy = Policy { ..ten_percent, required: [20, 50, 80], min_beyond: 1, min_minutes: 1 }
  trial_ms = if is_slower { 130 } else { 100 }

  // In each spell, the current release has 24 requests, and the trial has one in the last minute.
  var current = RequestLog(), trial = RequestLog(), last = 0
  deal(edit current, burst(0, 24, ms: 100))
  deal(edit trial, burst(0, 1, ms: trial_ms))
  for (minutes, load) in spells {
    last += minutes
    for number in 0..24 {
      deal(edit current, burst(last - number % minutes, 1, ms: load * 100))
    }

    deal(edit trial, burst(last, 1, ms: load * trial_ms))
  }

  result = compare(current, trial, policy)
  expect result.verdict != if is_slower { Verdict.passed } else { Verdict.failed }
  for point in result.required_points {
    reading = point.reading else panic("there are enough requests")
    expect 100 * reading.trial.rank() == trial_ms * reading.current.rank()
  }

  expect result.current.set_aside == 0 and result.share_change is none
}

// Every minute has a speed of its own, and requests of two kinds. A few of them time out.
fn uneven_rows(edit generator: random.Rng, slowest: Time) -> List<Row> {
  var rows = List<Row>()
  for minute in 0..=3 {
    micros = generator.below(slowest + 1)
    for _ in 0..=generator.below(4) {
      rows.push(Row {
        minute,
        kind: if generator.below(4) == 0 { :status } else { :sign },
        micros: if generator.below(16) == 0 { none } else { micros },
      })
    }
  }

  rows
}

test "a percentile is within a percentage only if enough resamples are, each by its own time" (
  seed: Int,
  mix: Mix,
) {
  percent = each(0, 50, 100, 300)
  allowed = Allowance.read("{percent}%") else panic("not a percentage")
  policy = Policy { ..modeled_policy([25, 50, 75], seed, mix), allowance: allowed }
  var generator = random.new(seed)
  current = uneven_rows(edit generator, 9)
  trial = uneven_rows(edit generator, 4)
  shares = model.shares_of(current, trial, is_even: mix is :even)
  result = compare(log_of(current), log_of(trial), policy)
  for point in result.required_points {
    reading = point.reading else continue

    // The band may leave out two of the 19 above its top.
    is_often_over = model.count_over(current, trial, shares, point.percentile, seed, percent) > 2
    expect (point.finding() is :within_allowance)
      == (reading.band.high.rank() <= reading.allowed and not is_often_over)
    expect (point.finding() is :too_slow) == (reading.band.low.rank() > reading.allowed)
    expect reading.is_often_over == is_often_over
    if is_often_over { expect result.verdict != :passed }
  }
}

// Half an hour of requests that take `base_ms` and up to 100 ms more, and each minute's own delay.
fn noisy_log(edit generator: random.Rng, base_ms: Int) -> RequestLog {
  var log = RequestLog()
  for minute in 0..30 {
    delay = generator.below(40_000)
    for _ in 0..20 {
      micros = base_ms * 1000 + delay + generator.below(100_000)
      log.add("sign", logs.Request { minute, response: :completed(micros) })
    }
  }

  log
}

// Each edge of a 95% band should be wrong in about 2.5% of trials.
test "a trial that's exactly at the allowance seldom gets a pass or a fail" {
  set_time_limit(120s)
  policy = Policy { ..traffic.policy, required: [50] }
  var generator = random.new(1), verdicts = List<Verdict>()
  for _ in 0..400 {
    current = noisy_log(edit generator, 100)
    verdicts.push(compare(current, noisy_log(edit generator, 120), policy).verdict)
  }

  expect 4 <= verdicts.count(outcome => outcome is :passed) <= 20
  expect 4 <= verdicts.count(outcome => outcome is :failed) <= 20
}
