// How much slower the trial may be.
import ./percentiles { Percent, whole }
import ./response { Micros, Response }

type Milliseconds = Decimal(3)

// The limit keeps this percentage of any response within an Int.
pub type Slowdown = Percent where 0 <= it <= 100_000

// The same time at every percentile, or a percentage of the current release's time there.
pub type Allowance = fixed(Micros) | relative(Slowdown)

pub fn Allowance.micros_over(self, current: Response) -> Int {
  match (self, current) {
    (:fixed(micros), _) => micros
    (:relative(percent), :completed(micros)) => Int(i128(micros) * percent.units / whole)
    (:relative(_), :timeout) => 0  // There's no time to take a percentage of.
  }
}

pub Allowance is Shown {
  fn text(self) -> Text {
    match self {
      :fixed(micros) => "{Milliseconds.units(micros).text().without_trailing_zeros()}ms"
      :relative(percent) => "{percent.text().without_trailing_zeros()}%"
    }
  }
}

pub Allowance is FromText {
  misfit = "must be a time such as 25ms, or a percentage such as 10%"

  fn read(text: Str) -> Allowance? {
    if text.strip_suffix("%") is some(number) {
      return :relative(try Slowdown.of(try Percent.read(number)))
    }

    milliseconds = try Milliseconds.read(try text.strip_suffix("ms"))
    :fixed(try Micros.of(milliseconds.units))
  }
}
