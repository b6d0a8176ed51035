import ./logs { RequestLog }
import ./model { Row, log_of }
import ./traffic { burst, dealt }

fn bands_at(matched: Matched, wanted: [Percentile], resampling: Resampling) -> List<Band> {
  resample(matched, wanted, resampling, :relative(10)).map(spread => spread.band)
}

test "a band matches the model's, which copies out whole minutes" (
  current: List<Row>,
  trial: List<Row>,
  percentile: Percentile,
  seed: Int,
) {
  shares = model.shares_of(current, trial, is_even: false)
  if shares.is_empty() { return }
  (low, high) = model.band_of(current, trial, shares, percentile, seed)
  matched = matching.match_mix(log_of(current), log_of(trial), :current)
  expect bands_at(matched, [percentile], model.resampling(seed))
    == [Band { low: model.as_shift(low), high: model.as_shift(high) }]
}

// Twenty minutes of fifty requests, which take 1 ms in a good minute and 9 ms in a bad one.
fn log_with_bad_minutes(bad_minutes: Int) -> RequestLog {
  dealt(
    List.filled_by(20, minute => burst(minute, 50, ms: if minute < bad_minutes { 9 } else { 1 }))
  )
}

const usual = Resampling { seed: 1, count: 1000, confidence: 95 }

test "two bad minutes widen the band, as a hundred independent requests wouldn't" {
  matched = matching.match_mix(log_with_bad_minutes(0), log_with_bad_minutes(2), :current)
  expect bands_at(matched, [82], usual) == [Band { low: :by(0), high: :by(8000) }]
}

test "minutes that were bad for both releases cancel out" {
  matched = matching.match_mix(log_with_bad_minutes(2), log_with_bad_minutes(2), :current)
  expect bands_at(matched, [each(82, 90, 95)], usual) == [Band { low: :by(0), high: :by(0) }]
}

test "with the defaults, 24 resamples may be over a percentage, and 25 may not" {
  matched = matching.match_mix(log_with_bad_minutes(14), log_with_bad_minutes(20), :current)
  var counts = List<Int>()
  for seed in 0..40 {
    // The current release's p55 is fast in a resample that has at least 11 good minutes.
    over = List
      .filled_by(1000, index => draw_minutes(20, seed, index)[14..].sum())
      .count(good => good >= 11)
    spreads = resample(matched, [55], Resampling { ..usual, seed }, :relative(10))
    expect spreads[0].is_often_over == (over > 24)
    counts.push(over)
  }

  expect counts.has(24) and counts.has(25)
}

test "a 95% band needs 39 resamples" {
  expect (edge_place(38, 95), edge_place(39, 95), edge_place(1000, 95)) == (0, 1, 25)
}
