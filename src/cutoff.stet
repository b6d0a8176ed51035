// Judges the requests from the cutoff on. The earlier ones only join the totals, after the verdict.
import ./by_type { Breakdown, TypePolicy }
import ./comparison { Comparison, Policy, Release }
import ./logs { RequestLog, SplitLog }

pub fn compare(take current: SplitLog, trial: SplitLog, policy: Policy) -> Comparison {
  var result = comparison.compare(take current.judged, trial.judged, policy)
  add_earlier(edit result, current.earlier, trial.earlier)
  result
}

pub fn judge_by_type(
  take current: SplitLog,
  trial: SplitLog,
  policy: Policy,
  type_policy: TypePolicy,
) -> Breakdown {
  var result = by_type.judge(take current.judged, trial.judged, policy, type_policy)
  add_earlier(edit result.overall, current.earlier, trial.earlier)
  for edit each in result.types {
    add_earlier(edit each.alone, current.earlier.only(each.name), trial.earlier.only(each.name))
  }

  result
}

fn add_earlier(edit judged: Comparison, current: RequestLog, trial: RequestLog) {
  add_to_totals(edit judged.current, current)
  add_to_totals(edit judged.trial, trial)
}

fn add_to_totals(edit release: Release, earlier: RequestLog) {
  release.before_cutoff = earlier.request_count()
  release.requests += earlier.request_count()
  release.timeouts += earlier.timeout_count()
}
