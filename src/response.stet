// How a request ended, and how much slower one response is than another.

// About 31 years. Up to here, a float holds every whole number of microseconds.
pub const max_micros = 1_000_000_000_000_000

pub type Micros = Int where 0 <= it <= max_micros
pub type Response = completed(Micros) | timeout

// A time as people write it. Its units are microseconds.
pub type Milliseconds = Decimal(3)

// Reads the word "timeout", or a number of milliseconds, which is rounded to a microsecond.
pub fn parse(text: Str) -> Response? {
  // A timeout is never refused or given a time, and no time is taken for a timeout.
  claim (result == :timeout) == says_timeout(text)

  if text.equals_no_case_ascii("timeout") { return :timeout }
  milliseconds = try text.to_float()
  if milliseconds < 0.0 { return none }
  :completed(try (milliseconds * 1000.0).round().to_int(0, max_micros))
}

pub spec fn says_timeout(text: Str) -> Bool { text.equals_no_case_ascii("timeout") }

// A key that sorts responses from the fastest to the slowest. It isn't a time.
pub fn Response.rank(self) -> Int {
  match self {
    :completed(micros) => micros
    :timeout => max_micros + 1
  }
}

claim every micros: Micros { Response.completed(micros).rank() < Response.timeout.rank() }
claim every micros: Micros { Response.completed(micros).rank() == micros }

pub type Difference = Int where -max_micros <= it <= max_micros

// The trial's time minus the current release's. Nobody knows how long a request that timed out
// would have taken, so a difference from one has no bound.
pub type Shift = endlessly_faster | by(Difference) | endlessly_slower

// A key that sorts shifts from the best for the trial to the worst. It isn't a time.
pub fn Shift.rank(self) -> Int {
  match self {
    :endlessly_faster => -max_micros - 1
    :by(micros) => micros
    :endlessly_slower => max_micros + 1
  }
}

// Returns none if both timed out, since either might then have been the slower.
pub fn shift(current: Response, trial: Response) -> Shift? {
  claim if current is :completed(before) and trial is :completed(after) {
    result is some(:by(micros)) and before + micros == after
  }

  claim if current is :completed(_) and trial is :timeout { result == :endlessly_slower }
  claim if current is :timeout and trial is :completed(_) { result == :endlessly_faster }
  claim (result is none) == (current is :timeout and trial is :timeout)

  match (current, trial) {
    (:completed(before), :completed(after)) => :by(after - before)
    (:completed(_), :timeout) => :endlessly_slower
    (:timeout, :completed(_)) => :endlessly_faster
    (:timeout, :timeout) => none
  }
}
