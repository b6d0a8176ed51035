// Why a type that isn't compared can't fail alone while the overall comparison passes.
part of by_type

proof fn pass_compares_trial_type(
  current: RequestLog,
  trial: RequestLog,
  policy: Policy,
  name: Str,
) {
  claim if comparison.compare(current, trial, policy) returns overall {
    if overall.verdict is :passed and trial.by_type.has(name) { is_compared(name, current, trial) }
  }
}

proof fn waits_without_trial(current: RequestLog, trial: RequestLog, policy: Policy, name: Str) {
  claim if comparison.compare(current.only(name), trial.only(name), policy) returns alone {
    if not trial.by_type.has(name) { alone.verdict is :keep_waiting }
  }
}
