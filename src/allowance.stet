// How much slower the trial may be.
import ./percentiles { Percent, whole }
import ./response { Micros, Milliseconds, Response }

// The limit keeps this percentage of any response within an Int.
pub type Slowdown = Percent where 0 <= it <= 100_000

// The same time at every percentile, or a percentage of the current release's time there.
pub type Allowance = fixed(Micros) | relative(Slowdown)

pub fn Allowance.micros_over(self, current: Response) -> Int {
  claim @comes_to(result, current)

  match (self, current) {
    (:fixed(micros), _) => micros
    (:relative(percent), :completed(micros)) => Int(i128(micros) * percent.units / whole)
    (:relative(_), :timeout) => 0  // There's no time to take a percentage of.
  }
}

// A fixed allowance is the same in every resample, so the band alone judges it.
pub fn Allowance.is_over_percentage(self, current: Response, trial: Response) -> Bool {
  claim result == (self is :relative(_) and not @covers(current, trial))

  if self is :fixed(_) { return false }
  match (current, trial) {
    (_, :timeout) => true
    (:timeout, :completed(_)) => false
    (:completed(before), :completed(after)) => after - before > @micros_over(current)
  }
}

// Whether `allowed` is the most whole microseconds that this allowance adds to a current response.
pub spec fn Allowance.comes_to(self, allowed: Int, current: Response) -> Bool {
  match (self, current) {
    (:fixed(micros), _) => allowed == micros
    (:relative(percent), :completed(before)) =>
      allowed * 100_000 <= before * percent.units < (allowed + 1) * 100_000
    (:relative(_), :timeout) => allowed == 0
  }
}

// Whether a user who got `trial` in place of `current` was answered, and no later than is allowed.
pub spec fn Allowance.covers(self, current: Response, trial: Response) -> Bool {
  :completed(after) = trial else return false
  :completed(before) = current else return true
  match self {
    :fixed(micros) => after <= before + micros
    :relative(percent) => after * 100_000 <= before * (100_000 + percent.units)
  }
}

pub Allowance is Shown {
  fn text(self) -> Text {
    match self {
      :fixed(micros) => "{Milliseconds.units(micros).text().without_trailing_zeros()}ms"
      :relative(percent) => "{percent.text().without_trailing_zeros()}%"
    }
  }
}

pub Allowance is FromText {
  misfit = "must be a time such as 25ms, or a percentage such as 10%"

  fn read(text: Str) -> Allowance? {
    if text.strip_suffix("%") is some(number) {
      return :relative(try Slowdown.of(try Percent.read(number)))
    }

    milliseconds = try Milliseconds.read(try text.strip_suffix("ms"))
    :fixed(try Micros.of(milliseconds.units))
  }
}

// An allowance for one type of request, whose name may itself have an `=`.
pub data TypeAllowance { name: Text, allowance: Allowance }

pub TypeAllowance is Shown {
  fn text(self) -> Text { "{@name}={@allowance}" }
}

pub TypeAllowance is FromText {
  misfit = "must be a type and its allowance, such as sign=50ms or sign=20%"

  fn read(text: Str) -> TypeAllowance? {
    (before, after) = text.cut_last('=')
    name = before.trim()  // as a log's types are
    if name.is_empty() { return none }
    TypeAllowance { name, allowance: try Allowance.read(try after) }
  }
}
