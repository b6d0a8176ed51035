// Judges the requests from the cutoff on. The earlier ones only join the totals, after the verdict.
import ./by_type { Breakdown, JudgedType, TypePolicy }
import ./comparison { Comparison, Policy, Release }
import ./logs { RequestLog, SplitLog }

pub fn compare(take current: SplitLog, trial: SplitLog, policy: Policy) -> Comparison {
  // No earlier request has any say in the verdict, or in anything else but the totals.
  spec cut_by_hand = comparison.compare((old current).judged, trial.judged, policy)
  claim result.verdict == cut_by_hand.verdict
  claim adds_only_totals(cut_by_hand, result, (old current).earlier, trial.earlier)

  // No request or timeout drops out of the totals.
  claim result.current.requests == (old current).requests()
  claim result.current.timeouts == (old current).timeouts()
  claim result.trial.requests == trial.requests()
  claim result.trial.timeouts == trial.timeouts()

  var result = comparison.compare(take current.judged, trial.judged, policy)
  add_earlier(edit result, current.earlier, trial.earlier)
  result
}

pub fn judge_by_type(
  take current: SplitLog,
  trial: SplitLog,
  policy: Policy,
  type_policy: TypePolicy,
) -> Breakdown {
  // Nor has it any say in which types are judged or minor, or in a type's verdict.
  spec cut_by_hand = by_type.judge((old current).judged, trial.judged, policy, type_policy)
  claim result.verdict == cut_by_hand.verdict and result.missing == cut_by_hand.missing
  claim adds_only_totals(cut_by_hand.overall, result.overall, (old current).earlier, trial.earlier)
  claim result.types.size == cut_by_hand.types.size
  claim every at, each in cut_by_hand.types {
    result.types[at] == JudgedType { ..each, alone: result.types[at].alone }
      and adds_only_totals(
        each.alone,
        result.types[at].alone,
        (old current).earlier.only(each.name),
        trial.earlier.only(each.name),
      )
  }

  var result = by_type.judge(take current.judged, trial.judged, policy, type_policy)
  add_earlier(edit result.overall, current.earlier, trial.earlier)
  for edit each in result.types {
    add_earlier(edit each.alone, current.earlier.only(each.name), trial.earlier.only(each.name))
  }

  result
}

fn add_earlier(edit judged: Comparison, current: RequestLog, trial: RequestLog) {
  add_to_totals(edit judged.current, current)
  add_to_totals(edit judged.trial, trial)
}

fn add_to_totals(edit release: Release, earlier: RequestLog) {
  release.before_cutoff = earlier.request_count()
  release.requests += earlier.request_count()
  release.timeouts += earlier.timeout_count()
}

// The same comparison, except that each release's totals also count its earlier requests.
spec fn adds_only_totals(
  before: Comparison,
  after: Comparison,
  current: RequestLog,
  trial: RequestLog,
) -> Bool {
  after == Comparison { ..before, current: after.current, trial: after.trial }
    and has_earlier_in_totals(before.current, after.current, current)
    and has_earlier_in_totals(before.trial, after.trial, trial)
}

spec fn has_earlier_in_totals(before: Release, after: Release, earlier: RequestLog) -> Bool {
  Release { requests, timeouts, before_cutoff, .. } = after
  after == Release { ..before, requests, timeouts, before_cutoff }
    and requests == before.requests + earlier.requests()
    and timeouts == before.timeouts + earlier.timeouts()
    and before_cutoff == earlier.requests()
}
