// Percentiles are exact decimals, so that p99.9 leaves exactly one request in a thousand beyond it.

pub type Percent = Decimal(3)
pub type Percentile = Percent where 0 < it < 100

// A percentile that the user asks for. One under 1 is likely a fraction, such as 0.99 for p99.
pub data Requested { percentile: Percentile } where percentile >= 1

pub Requested is Shown {
  fn text(self) -> Text { @percentile.text() }
}

pub Requested is FromText {
  misfit = "has to be a number with at most 3 decimal places, at least 1 and less than 100: write 99 for p99"

  fn read(text: Str) -> Requested? {
    percentile = try Percent.read(text)
    if 1 <= percentile < 100 { Requested { percentile } } else { none }
  }
}

// 100%, in a Percent's units.
pub const whole = 100_000

// Every whole percentile, the tenths from p99 up, and the required ones, in order.
pub fn plotted(required: [Percentile]) -> List<Percentile> {
  var all = copy required
  for units in 1000..=99_000 by 1000 { all.push(Percent.units(units)) }
  for units in 99_100..=99_900 by 100 { all.push(Percent.units(units)) }
  all.sort()
  all.dedup()
  all
}
