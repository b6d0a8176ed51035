// Made-up traffic, and a policy to judge it by, for other tests.
import ./allowance { Allowance }
import ./bands { Confidence, Resampling }
import ./by_type { TypePolicy }
import ./comparison { Policy, Required }
import ./logs { Request, RequestLog }
import ./matching { Mix }

pub const policy = Policy {
  required: [50, 99],
  allowance: :fixed(20_000),
  mix: :current,
  min_beyond: 10,
  min_minutes: 10,
  resampling: Resampling { seed: 1, count: 99, confidence: 95 },
}

pub const median_policy = Policy { ..policy, required: [50] }

// One minute is enough for a verdict, and one request beyond a percentile. It takes nine resamples.
pub fn small_policy(
  required: Required,
  seed: Int,
  mix: Mix = :current,
  confidence: Confidence = 60,
) -> Policy {
  Policy {
    ..policy,
    required,
    mix,
    min_beyond: 1,
    min_minutes: 1,
    resampling: Resampling { seed, count: 9, confidence },
  }
}

// Each of these types is allowed 50 ms.
pub fn naming(names: [Text]) -> TypePolicy {
  TypePolicy { minor_under: 5, allowances: Map.of(names, name => (name, Allowance.fixed(50_000))) }
}

// Requests of one type that all take `ms`, or time out if that's none. They're dealt out in turn
// over a run of minutes, which starts at minute `from`.
pub data Batch { name: Text = "sign", count: Int, ms: Int?, from: Int = 0, minutes: Int = 10 }

// A batch that comes all in one minute.
pub fn burst(minute: Int, count: Int, ms: Int?, name: Str = "sign") -> Batch {
  Batch { name, count, ms, from: minute, minutes: 1 }
}

pub fn deal(edit log: RequestLog, batch: Batch) {
  for number in 0..batch.count {
    log.add(batch.name, Request {
      minute: batch.from + number % batch.minutes,
      response: if batch.ms is some(ms) { :completed(ms * 1000) } else { :timeout },
    })
  }
}

pub fn dealt(batches: [Batch]) -> RequestLog {
  var log = RequestLog()
  for batch in batches { deal(edit log, batch) }
  log
}

pub fn steady(count: Int, ms: Int?) -> RequestLog { dealt([Batch { count, ms }]) }
