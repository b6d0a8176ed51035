import ./bands { Resampling }
import ./model { Row, log_of }
import ./traffic { Batch, dealt, median_policy, naming, steady }

test "a cold start's timeouts are counted, but don't fail the trial" {
  current = SplitLog { earlier: steady(70, 100), judged: steady(100, 100) }
  trial = SplitLog { earlier: steady(900, none), judged: steady(100, 100) }
  result = compare(current, trial, median_policy)
  expect result.verdict == :passed
  expect result.current is Release { requests: 170, timeouts: 0, before_cutoff: 70, .. }
  expect result.trial is Release { requests: 1000, timeouts: 900, before_cutoff: 900, .. }
  expect result.current.set_aside == 0
}

test "a type that both had only earlier is waited for only if it's named" {
  earlier = dealt([Batch { name: "warm-up", count: 900, ms: 5 }])
  log = SplitLog { earlier, judged: steady(100, 100) }
  expect judge_by_type(log, log, median_policy, naming([])).verdict == :passed

  named = judge_by_type(log, log, median_policy, naming(["warm-up"]))
  expect named.verdict == :keep_waiting and named.missing == ["warm-up"]
}

data Rows { earlier: List<Row>, judged: List<Row> }

fn Rows.log(self) -> SplitLog {
  SplitLog { earlier: log_of(@earlier), judged: log_of(@judged) }
}

fn expect_totals(release: Release, rows: Rows, is_counted: fn(Row) -> Bool) {
  counted = (rows.earlier + rows.judged).filter(is_counted)
  expect release.requests == counted.size
  expect release.timeouts == counted.count(row => row.micros is none)
  expect release.before_cutoff == rows.earlier.count(is_counted)
}

test "the totals are of the whole logs, overall and for each type" (current: Rows, trial: Rows) {
  policy = Policy { ..median_policy, resampling: Resampling { seed: 1, count: 19, confidence: 70 } }
  result = judge_by_type(current.log(), trial.log(), policy, naming([]))
  expect result.overall == compare(current.log(), trial.log(), policy)
  expect_totals(result.overall.current, current, _ => true)
  expect_totals(result.overall.trial, trial, _ => true)
  for judged in result.types {
    expect_totals(judged.alone.current, current, row => row.kind.name == judged.name)
    expect_totals(judged.alone.trial, trial, row => row.kind.name == judged.name)
  }
}
