// Percentiles are exact decimals, so that p99.9 leaves exactly one request in a thousand beyond it.

pub type Percent = Decimal(3)
pub type Percentile = Percent where 0 < it < 100

// 100%, in a Percent's units.
pub const whole = 100_000
