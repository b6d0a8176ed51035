// Judges each type of request alone, as well as all of them together.
part proofs/by_type

import ./allowance { Allowance }
import ./comparison { Comparison, Policy }
import ./logs { RequestLog }
import ./matching
import ./percentiles { Percent, whole }
import ./trial_minutes
import ./verdict { Verdict }

pub type MinorLimit = Percent where 0 <= it <= 100

// `allowances` has the types that were named, each with its own allowance.
pub data TypePolicy { minor_under: MinorLimit, allowances: Map<Text, Allowance> }

pub data JudgedType {
  name: Text,
  requests: Int,  // the current release's, of those that the overall comparison compares
  is_minor: Bool,
  policy: Policy,
  alone: Comparison,
}

// The types are listed in this order.
pub type Standing = failed | awaited | passed | too_rare

pub fn JudgedType.standing(self) -> Standing {
  match @alone.verdict {
    :failed => :failed
    :passed => :passed
    :keep_waiting => if @is_minor { :too_rare } else { :awaited }
  }
}

// Alone, a type has its own minutes, so its timeouts can show there though they don't overall.
pub fn JudgedType.is_timing_out(self) -> Bool { not @alone.timing_out.is_empty() }

pub data Breakdown {
  overall: Comparison,
  types: List<JudgedType>,
  missing: List<Text>,  // the types that were named, but aren't compared
  verdict: Verdict,
}

pub fn judge(
  take current: RequestLog,
  trial: RequestLog,
  policy: Policy,
  type_policy: TypePolicy,
) -> Breakdown {
  // The overall comparison is that of a run without --by-type.
  claim result.overall == comparison.compare(old current, trial, policy)
  claim result.types == judge_types(old current, trial, policy, type_policy)
  claim every name: Text {
    result.missing.has(name)
      == (type_policy.allowances.has(name) and not is_compared(name, old current, trial))
  }

  claim (result.verdict is :failed)
    == (result.overall.logs_allow_verdict
      and (result.overall.verdict is :failed
        or result.types.any(each => each.alone.verdict is :failed)))
  claim (result.verdict is :passed)
    == (result.overall.verdict is :passed
      and result.missing.is_empty()
      and result.types.all(each => each.alone.timing_out.is_empty())
      and result.types.all(each => {
        each.alone.verdict is :passed or (each.is_minor and each.alone.verdict is :keep_waiting)
      }))

  // Whatever is minor or left out, a pass hides no type that would fail in a run of its own.
  claim every name: Text {
    if comparison.compare(
      (old current).only(name),
      trial.only(name),
      policy_for(name, policy, type_policy),
    ) returns alone {
      not (result.verdict is :passed and alone.verdict is :failed)
    }
  } by {
    // Either the type was judged, or the trial has none of it.
    pass_compares_trial_type(old current, trial, policy, name)

    // With none of it, a run of its own has no minutes, and so no verdict.
    waits_without_trial(old current, trial, policy_for(name, policy, type_policy), name)
  }

  types = judge_types(current, trial, policy, type_policy)
  missing = type_policy.allowances.keys().filter(name => not types.any(each => each.name == name))
  overall = comparison.compare(current, trial, policy)
  decision = decide(overall, types, missing)
  Breakdown { overall, types, missing: missing.sorted(), verdict: decision }
}

fn judge_types(
  current: RequestLog,
  trial: RequestLog,
  policy: Policy,
  type_policy: TypePolicy,
) -> List<JudgedType> {
  // The types that the overall comparison compares are judged, each as in a run on just its rows.
  claim every name: Text {
    result.any(each => each.name == name) == is_compared(name, current, trial)
  }

  claim every each in result {
    each.policy == policy_for(each.name, policy, type_policy)
      and each.alone
        == comparison.compare(current.only(each.name), trial.only(each.name), each.policy)
  }

  // A minor type isn't named, and has under the limit of the current release's compared requests.
  spec kept = trial_minutes.keep(current, trial)
  spec all_compared =
    matching.shared_types(kept, trial, :current).sum(each => kept.of_type(each.name).size)
  claim every each in result { each.requests == kept.of_type(each.name).size }
  claim every each in result {
    each.is_minor
      == (not type_policy.allowances.has(each.name)
        and 100_000 * each.requests < type_policy.minor_under.units * all_compared)
  }

  // In the current release's mix, a type's share is its plain count of compared requests.
  compared = matching.shared_types(trial_minutes.keep(current, trial), trial, :current)
  total = compared.sum(each => Int(each.share))
  prove total == all_compared
  var types = compared.map(each => {
    named = type_policy.allowances.get(each.name)
    own_policy = Policy { ..policy, allowance: named else policy.allowance }
    JudgedType {
      name: each.name,
      requests: each.share,
      is_minor: named is none and each.share * whole < type_policy.minor_under.units * total,
      policy: own_policy,
      alone: comparison.compare(current.only(each.name), trial.only(each.name), own_policy),
    }
  })

  prove every name: Text { kept.by_type.has(name) == not kept.of_type(name).is_empty() }
  prove every name: Text {
    compared.map(each => each.name).has(name) == is_compared(name, current, trial)
  }

  prove types.map(each => each.name) == compared.map(each => each.name)

  types.sort_by(each => (Int(each.standing()), -each.requests, each.name[..]))
  types
}

// Whether both releases have this type in the trial's minutes.
spec fn is_compared(name: Str, current: RequestLog, trial: RequestLog) -> Bool {
  trial.by_type.has(name)
    and current.of_type(name).any(request => trial_minutes.includes(request.minute, current, trial))
}

spec fn policy_for(name: Str, policy: Policy, type_policy: TypePolicy) -> Policy {
  own = type_policy.allowances.get(name) else return policy
  Policy { ..policy, allowance: own }
}

fn decide(overall: Comparison, types: [JudgedType], missing: [Text]) -> Verdict {
  if not overall.logs_allow_verdict { return :keep_waiting }
  if overall.verdict is :failed or types.any(each => each.standing() is :failed) { return :failed }
  is_waiting =
    types.any(each => each.standing() is :awaited or each.is_timing_out()) or not missing.is_empty()
  if is_waiting { :keep_waiting } else { overall.verdict }
}
