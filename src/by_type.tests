import random
import ./bands { Resampling }
import ./matching { Mix }
import ./model { Kind, Row, Time, log_of }
import ./traffic { Batch, burst, deal, dealt, median_policy, naming }

const usual = naming([])

fn minor_types(log: RequestLog, type_policy: TypePolicy, mix: Mix = :current) -> List<Text> {
  result = judge(log, log, Policy { ..median_policy, mix }, type_policy)
  result.types.filter(each => each.is_minor).map(each => each.name)
}

test "a type is minor under the limit, but not at it, in either mix" {
  log = dealt([Batch { count: 190, ms: 1 }, Batch { name: "rare", count: 10, ms: 1 }])
  mix = each(Mix.all)
  expect minor_types(log, TypePolicy { ..usual, minor_under: each(0, 5) }, mix) == []
  expect minor_types(log, TypePolicy { ..usual, minor_under: 5.001 }, mix) == ["rare"]
  expect minor_types(log, TypePolicy { ..usual, minor_under: 100 }, mix) == ["sign", "rare"]
  expect minor_types(log.only("sign"), TypePolicy { ..usual, minor_under: 100 }, mix) == []
}

test "a type that's named is never minor" {
  log = dealt([Batch { count: 199, ms: 1 }, Batch { name: "rare", count: 1, ms: 1 }])
  expect minor_types(log, usual) == ["rare"]
  expect minor_types(log, naming(["rare"])) == []
}

test "types are ordered by their standing, then by their requests, and then by name" {
  current: List<Batch> = [
    Batch { name: "too rare", count: 30, ms: 100 },
    Batch { name: "b", count: 400, ms: 100 },
    Batch { name: "a", count: 400, ms: 100 },
    Batch { name: "minor pass", count: 20, ms: 100 },
    Batch { name: "c", count: 500, ms: 100 },
    Batch { name: "awaited", count: 200, ms: 100 },
    Batch { name: "slow", count: 20, ms: 10 },
  ]
  trial = current.map(batch => {
    is_scarce = batch.name == "too rare" or batch.name == "awaited"
    Batch { name: batch.name, count: if is_scarce { 5 } else { 20 }, ms: 100 }
  })

  expect judge(dealt(current), dealt(trial), median_policy, usual).types.map(each => each.name)
    == ["slow", "awaited", "c", "a", "b", "minor pass", "too rare"]
}

test "a named type is missing unless both releases have it in the trial's minutes" {
  both = Batch { count: 20, ms: 1 }
  current = dealt([both, Batch { ..both, name: "old" }, burst(10, count: 1, ms: none, "late")])
  trial = dealt([both, Batch { ..both, name: "new" }, Batch { ..both, name: "late" }])
  result = judge(current, trial, median_policy, naming(["sign", "old", "Sign", "new", "late"]))
  expect result.types.map(each => each.name) == ["sign"]
  expect result.missing == ["Sign", "late", "new", "old"]
}

// A tenth of the traffic is quick status checks.
fn with_status(status_ms: Int, sign_ms: Int = 400) -> RequestLog {
  dealt([Batch { count: 180, ms: sign_ms }, Batch { name: "status", count: 20, ms: status_ms }])
}

test "a slow type fails a trial that passes overall, even if it's minor" {
  type_policy = TypePolicy { ..usual, minor_under: each(5, 50) }
  result = judge(with_status(40), with_status(80), median_policy, type_policy)
  expect (result.overall.verdict, result.verdict) == (:passed, :failed)
}

test "a type's own allowance applies just where it's judged alone" {
  expect judge(with_status(40), with_status(90), median_policy, naming(["status"])).verdict
    == :passed
  expect judge(with_status(40), with_status(91), median_policy, naming(["status"])).verdict
    == :failed

  result = judge(with_status(40), with_status(40, sign_ms: 450), median_policy, naming(["sign"]))
  expect result.types.all(each => each.alone.verdict is :passed) and result.verdict == :failed
}

test "a type that only one release has prevents a pass, however rare it is, but not a fail" {
  var trial = with_status(40)
  deal(edit trial, burst(0, count: 1, ms: 1, "new"))
  expect judge(with_status(40), trial, median_policy, usual).verdict == :keep_waiting
  expect judge(trial, with_status(40), median_policy, usual).verdict == :keep_waiting
  expect judge(with_status(10), trial, median_policy, usual).verdict == :failed
}

test "a type can't fail a trial whose overall cover or worth rules out a verdict" {
  var uncovered = with_status(80), bunched = with_status(40), slow_bunched = with_status(80)
  deal(edit uncovered, burst(10, count: 200, ms: 1, "new"))
  deal(edit bunched, burst(0, count: 200, ms: 1))
  deal(edit slow_bunched, burst(0, count: 200, ms: 1))

  for (current, trial) in [(with_status(40), uncovered), (bunched, slow_bunched)] {
    result = judge(current, trial, median_policy, usual)
    expect result.overall.share_change is none and result.types[0].alone.verdict == :failed
    expect result.verdict == :keep_waiting
  }
}

// Each kind has its own speed and rate, and is now and then left out of a minute or of the log.
fn made_up_rows(edit generator: random.Rng, slowest: Time) -> List<Row> {
  var rows = List<Row>()
  for kind in Kind.all {
    if generator.below(12) == 0 { continue }
    (micros, rate) = (generator.below(slowest + 1), 1 + generator.below(6))
    for minute in 0..=3 {
      if generator.below(12) == 0 { continue }
      row = Row { minute, kind, micros: if generator.below(24) == 0 { none } else { micros } }
      rows.grow_by(rate, row)
    }
  }

  generator.shuffle(edit rows)
  rows
}

data Case { current: List<Row>, trial: List<Row>, policy: Policy, type_policy: TypePolicy }

fn Case.new(seed: Int) -> Case {
  var generator = random.new(seed)
  named = Kind.all.filter(_ => generator.below(4) == 0)
  Case {
    current: made_up_rows(edit generator, 9),
    trial: made_up_rows(edit generator, 6),
    policy: Policy {
      required: [50],
      allowance: :relative(50),
      mix: Mix.all[generator.below(2)],
      min_beyond: 1 + generator.below(4),
      min_minutes: 1 + generator.below(3),
      resampling: Resampling { seed, count: 9, confidence: 60 },
    },
    type_policy: TypePolicy {
      minor_under: Percent.units(5000 * generator.below(11)),
      allowances: Map.of(named, kind => (kind.name, Allowance.fixed(generator.below(5)))),
    },
  }
}

fn Case.judged(self) -> Breakdown {
  judge(log_of(@current), log_of(@trial), @policy, @type_policy)
}

// A run without --by-type, on logs that have just this kind's rows.
fn Case.run_on_only(self, kind: Kind) -> Comparison {
  comparison.compare(
    log_of(@current.filter(row => row.kind == kind)),
    log_of(@trial.filter(row => row.kind == kind)),
    Policy { ..@policy, allowance: @type_policy.allowances.get(kind.name) else @policy.allowance },
  )
}

test "each compared type gets what a run on just its rows does, and the model's count" (seed: Int) {
  case = Case(seed)
  result = case.judged()
  expect result.overall == comparison.compare(log_of(case.current), log_of(case.trial), case.policy)

  shares =
    model.shares_of(model.in_trial_minutes(case.current, case.trial), case.trial, is_even: false)
  expect result.types.size == shares.size
  for (kind, count) in shares {
    [judged] = result.types.filter(each => each.name == kind.name) else panic("not judged once")
    expect judged.alone == case.run_on_only(kind)
    expect judged.requests == count

    is_rare = 100_000 * count < case.type_policy.minor_under.units * shares.sum(share => share.1)
    expect judged.is_minor == (is_rare and not case.type_policy.allowances.has(kind.name))
  }
}

// The rules for a verdict with --by-type, one after another, from separate runs on each kind's
// rows.
fn Case.deserved_verdict(self) -> Verdict {
  kept = model.in_trial_minutes(@current, @trial)
  shares = model.shares_of(kept, @trial, is_even: false)
  if 10 * model.covered_by(@trial, @current).size < 9 * @trial.size
      or model.share_change(kept, @trial, shares) is not none
      or min(model.worth_of(kept, shares), model.worth_of(@trial, shares)) < @policy.min_minutes {
    return :keep_waiting
  }

  overall = comparison.compare(log_of(@current), log_of(@trial), @policy).verdict
  if overall is :failed or shares.any(share => @run_on_only(share.0).verdict is :failed) {
    return :failed
  }

  named = @type_policy.allowances.keys()
  limit = @type_policy.minor_under.units * shares.sum(share => share.1)
  major = shares.filter(((kind, count)) => 100_000 * count >= limit or named.has(kind.name))
  is_pass = overall is :passed
    and major.all(share => @run_on_only(share.0).verdict is :passed)
    and Kind.all.all(kind => {
      (current, trial) =
        (@current.filter(row => row.kind == kind), @trial.filter(row => row.kind == kind))
      not model.times_out(kind, current, trial)
    })
    and named.all(name => shares.any(share => share.0.name == name))
  if is_pass { :passed } else { :keep_waiting }
}

test "the verdict is the model's, and no pass hides a type that fails" (first_seed: u32) {
  case = Case(Int(first_seed) * 10 + each(0..10))
  outcome = case.judged().verdict
  expect outcome == case.deserved_verdict()
  if outcome is :passed {
    expect Kind.all.all(kind => case.run_on_only(kind).verdict is not :failed)
  }
}

test "the order of the rows makes no difference to the types" (seed: Int) {
  case = Case(seed)
  reversed = Case { ..case, current: case.current.reversed(), trial: case.trial.reversed() }
  expect reversed.judged() == case.judged()
}

test "the made-up cases have each way in which the types can change a verdict" {
  changes = Set.of(List.filled_by(300, seed => {
    result = Case(seed).judged()
    (result.overall.verdict, result.verdict, result.types.any(each => each.standing() is :too_rare))
  }))

  expect changes.has((:passed, :failed, false)) and changes.has((:keep_waiting, :failed, false))
  expect changes.has((:passed, :keep_waiting, false)) and changes.has((:passed, :passed, true))
}

test "a type that's judged alone has its own span and pauses" {
  // The trial pauses in minutes 4 and 5, but was due too few revokes there to show it.
  var trial = RequestLog()
  for minute in [0, 1, 2, 3, 6, 7, 8, 9] {
    deal(edit trial, burst(minute, count: 30, ms: 1))
    if minute > 0 { deal(edit trial, burst(minute, count: 1, ms: 1, "revoke")) }
  }

  current = dealt([Batch { count: 300, ms: 1 }, Batch { name: "revoke", count: 10, ms: 1 }])
  result = judge(current, trial, median_policy, usual)
  expect result.overall.current.set_aside == 62
  expect result.types.map(each => (each.name[..], each.alone.current.set_aside))
    == [("sign", 60), ("revoke", 1)]
}

test "one type's change of share keeps the trial waiting, though it's minor and another fails" {
  var current = with_status(40), trial = with_status(80)
  deal(edit current, burst(0, count: 5, ms: 1, "revoke"))
  deal(edit trial, burst(9, count: 5, ms: 1, "revoke"))

  result = judge(current, trial, median_policy, usual)
  expect result.types.map(each => each.standing()) == [:failed, :passed, :too_rare]
  expect result.verdict == :keep_waiting
}
