import ./logs
import ./model { Row, Time, log_of }

// The model's stand-in for a shift with no bound.
const endless = 100

fn model_shift(current: Time?, trial: Time?, if_unknown: Int) -> Int {
  match (current, trial) {
    (some(before), some(after)) => after - before
    (some(_), none) => endless
    (none, some(_)) => -endless
    (none, none) => if_unknown
  }
}

fn as_shift(number: Int) -> Shift {
  if number == endless { return :endlessly_slower }
  if number == -endless { :endlessly_faster } else { :by(number) }
}

test "a band matches the model's, which copies out whole minutes" (
  current: List<Row>,
  trial: List<Row>,
  percentile: Percentile,
  seed: Int,
) {
  shares = model.shares_of(current, trial, is_even: false)
  if shares.is_empty() { return }
  minutes = model.minutes_in(current + trial, shares)
  var lows = List<Int>(), highs = List<Int>()
  for index in 0..19 {
    var generator = random.stream(seed, index)
    drawn = minutes.map(_ => minutes[generator.below(minutes.size)])
    before = model.resampled(current, drawn)
    after = model.resampled(trial, drawn)
    slowest_before = model.percentile_of(before, shares, percentile, none)
    fastest_before = model.percentile_of(before, shares, percentile, 0)
    slowest_after = model.percentile_of(after, shares, percentile, none)
    fastest_after = model.percentile_of(after, shares, percentile, 0)
    lows.push(model_shift(slowest_before, fastest_after, -endless))
    highs.push(model_shift(fastest_before, slowest_after, endless))
  }

  matched = matching.match_mix(log_of(current), log_of(trial), :current)
  expect resample(matched, [percentile], Resampling { seed, count: 19, confidence: 70 })
    == [Band { low: as_shift(lows.sorted()[2]), high: as_shift(highs.sorted()[16]) }]
}

// Twenty minutes of fifty requests, which take 1 µs in a good minute and 9 µs in a bad one.
fn log_with_bad_minutes(bad_minutes: Int) -> logs.RequestLog {
  var log = logs.RequestLog()
  for number in 0..1000 {
    minute = number % 20
    micros = if minute < bad_minutes { 9 } else { 1 }
    log.add("sign", logs.Request { minute, response: :completed(micros) })
  }

  log
}

const usual = Resampling { seed: 1, count: 1000, confidence: 95 }

test "two bad minutes widen the band, as a hundred independent requests wouldn't" {
  matched = matching.match_mix(log_with_bad_minutes(0), log_with_bad_minutes(2), :current)
  expect resample(matched, [82], usual) == [Band { low: :by(0), high: :by(8) }]
}

test "minutes that were bad for both releases cancel out" {
  matched = matching.match_mix(log_with_bad_minutes(2), log_with_bad_minutes(2), :current)
  expect resample(matched, [each(82, 90, 95)], usual) == [Band { low: :by(0), high: :by(0) }]
}

test "a 95% band needs 39 resamples" {
  expect (edge_place(38, 95), edge_place(39, 95), edge_place(1000, 95)) == (0, 1, 25)
}
