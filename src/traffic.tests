// Made-up traffic, and a policy to judge it by, for other tests.
import ./allowance { Allowance }
import ./bands { Resampling }
import ./by_type { TypePolicy }
import ./comparison { Policy }
import ./logs { Request, RequestLog }

pub const policy = Policy {
  required: [50, 99],
  allowance: :fixed(20_000),
  mix: :current,
  min_beyond: 10,
  min_minutes: 10,
  resampling: Resampling { seed: 1, count: 99, confidence: 95 },
}

pub const median_policy = Policy { ..policy, required: [50] }

// Each of these types is allowed 50 ms.
pub fn naming(names: [Text]) -> TypePolicy {
  TypePolicy { minor_under: 5, allowances: Map.of(names, name => (name, Allowance.fixed(50_000))) }
}

// Requests of one type that all take `ms`, or time out if that's none.
pub data Batch { name: Text = "sign", count: Int, ms: Int? }

// Deals each batch's requests out over the minutes in turn.
pub fn dealt(batches: [Batch], minutes: Int = 10) -> RequestLog {
  var log = RequestLog()
  for batch in batches {
    for number in 0..batch.count {
      log.add(batch.name, Request {
        minute: number % minutes,
        response: if batch.ms is some(ms) { :completed(ms * 1000) } else { :timeout },
      })
    }
  }

  log
}

pub fn steady(count: Int, ms: Int?) -> RequestLog { dealt([Batch { count, ms }]) }
