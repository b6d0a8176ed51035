import ./model { Minute, Row, log_of, response_of }
import ./percentiles { Percentile }

const wanted: List<Percentile> = [0.001, 10, 20, 25, 33.333, 50, 62.5, 75, 80, 90, 99.999]

test "a resample's percentiles match the model's" (
  current: List<Row>,
  trial: List<Row>,
  mix: Mix,
  drawn: List<Minute>,
) {
  shares = model.shares_of(current, trial, is_even: mix is :even)
  if shares.is_empty() { return }
  minutes = model.minutes_in(current + trial, shares)
  draws = minutes.map(minute => u32(drawn.count(each => each == minute)))
  matched = match_mix(log_of(current), log_of(trial), mix)
  expect matched.minute_count == minutes.size

  for (sample, rows) in [(matched.current.sample, current), (matched.trial.sample, trial)] {
    resample = model.resampled(rows, drawn)
    for at, bounds in sample.percentiles(draws, wanted) {
      expect bounds.fastest == response_of(model.percentile_of(resample, shares, wanted[at], 0))
      expect bounds.slowest == response_of(model.percentile_of(resample, shares, wanted[at], none))
    }
  }
}

test "more of one type, at the same speeds, moves no percentile" (rows: List<Row>, mix: Mix) {
  extra = rows.filter(row => row.kind is :sign)
  matched = match_mix(log_of(rows), log_of(rows + extra + extra), mix)
  once = List.filled(matched.minute_count, u32(1))
  expect matched.trial.sample.percentiles(once, wanted)
    == matched.current.sample.percentiles(once, wanted)
}

test "the requests that are counted beyond a percentile are really there" (
  current: List<Row>,
  trial: List<Row>,
  mix: Mix,
) {
  matched = match_mix(log_of(current), log_of(trial), mix)
  once = List.filled(matched.minute_count, u32(1))
  for at, bounds in matched.trial.sample.percentiles(once, wanted) {
    at_or_beyond = trial.count(row => response_of(row.micros).rank() >= bounds.slowest.rank())
    expect matched.trial.sample.count_beyond(wanted[at]) <= max(at_or_beyond - 1, 0)
  }
}

test "a type that only one release has is named, and its minutes aren't counted" {
  both = Row { minute: 0, kind: :sign, micros: 1 }
  matched = match_mix(
    log_of([both, Row { minute: 1, kind: :status, micros: 1 }, Row { ..both, minute: 2 }]),
    log_of([both, Row { minute: 3, kind: :log_in, micros: none }]),
    :current,
  )
  expect matched.current.unmatched_types == ["status"]
  expect matched.trial.unmatched_types == ["log_in"]
  expect (matched.current.counts.size, matched.trial.counts.size) == (2, 1)
}
