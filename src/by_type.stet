// Judges each type of request alone, as well as all of them together.
import ./allowance { Allowance }
import ./comparison { Comparison, Policy }
import ./logs { RequestLog }
import ./matching
import ./percentiles { Percent, whole }
import ./verdict { Verdict }

pub type MinorLimit = Percent where 0 <= it <= 100

// `allowances` has the types that were named, each with its own allowance.
pub data TypePolicy { minor_under: MinorLimit, allowances: Map<Text, Allowance> }

pub data JudgedType {
  name: Text,
  requests: Int,  // the current release's, of those that the overall comparison compares
  is_minor: Bool,
  policy: Policy,
  alone: Comparison,
}

// The types are listed in this order.
pub type Standing = failed | awaited | passed | too_rare

pub fn JudgedType.standing(self) -> Standing {
  match @alone.verdict {
    :failed => :failed
    :passed => :passed
    :keep_waiting => if @is_minor { :too_rare } else { :awaited }
  }
}

pub data Breakdown {
  overall: Comparison,
  types: List<JudgedType>,
  missing: List<Text>,  // the types that were named, but aren't compared
  verdict: Verdict,
}

pub fn judge(
  take current: RequestLog,
  trial: RequestLog,
  policy: Policy,
  type_policy: TypePolicy,
) -> Breakdown {
  // In the current release's mix, a type's share is its plain count of compared requests.
  compared = matching.shared_types(current.during(trial), trial, :current)
  total = compared.sum(each => Int(each.share))
  var types = compared.map(each => {
    named = type_policy.allowances.get(each.name)
    own_policy = Policy { ..policy, allowance: named else policy.allowance }
    JudgedType {
      name: each.name,
      requests: each.share,
      is_minor: named is none and each.share * whole < type_policy.minor_under.units * total,
      policy: own_policy,
      alone: comparison.compare(current.only(each.name), trial.only(each.name), own_policy),
    }
  })

  types.sort_by(each => (Int(each.standing()), -each.requests, each.name[..]))
  missing = type_policy.allowances.keys().filter(name => not types.any(each => each.name == name))
  overall = comparison.compare(current, trial, policy)
  decision = decide(overall, types, missing)
  Breakdown { overall, types, missing: missing.sorted(), verdict: decision }
}

fn decide(overall: Comparison, types: [JudgedType], missing: [Text]) -> Verdict {
  if not overall.has_enough_minutes { return :keep_waiting }
  if overall.verdict is :failed or types.any(each => each.standing() is :failed) { return :failed }
  is_waiting = types.any(each => each.standing() is :awaited) or not missing.is_empty()
  if is_waiting { :keep_waiting } else { overall.verdict }
}
