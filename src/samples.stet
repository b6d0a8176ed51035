// One release's requests, sorted once, so that each resample finds its percentiles in one pass.
import ./logs { RequestLog }
import ./percentiles { Percentile }
import ./response { Response }
import ./weights { Positive, Stratum, Tally }

// A type of request that both releases have, with its share of the mix that they're weighted to.
pub data SharedType { name: Text, share: Positive }

// Positions in the lists of minutes and types that a sample was made with. They're narrow because
// every resample reads one of these for each request.
data Group { minute: u32, request_type: u32 }

pub type Sample {
  shares: List<Positive>,
  responses: List<Response>,  // from the fastest to the slowest
  groups: List<Group>,        // one for each response
  group_sizes: Map<Group, Int>,
}

// A percentile's response. The two ends differ only in a resample that missed a type altogether:
// that type's share of the weight could then lie anywhere from no time to a timeout.
pub data Bounds { fastest: Response, slowest: Response }

pub fn Bounds.exactly(known: Response) -> Bounds { Bounds { fastest: known, slowest: known } }

// Whether `count` is how many times the log's heaviest request fits in the weight beyond the
// percentile. A request weighs its type's share, divided by the log's requests of that type.
pub spec fn is_count_beyond(
  count: Int,
  log: RequestLog,
  types: [SharedType],
  percentile: Percentile,
) -> Bool {
  if types.is_empty() { return count == 0 }
  beyond = (100_000 - percentile.units) * types.sum(each => each.share)
  (every each in types {
    count * each.share * 100_000 <= beyond * log.of_type(each.name).size
  })
    and any each in types {
      (count + 1) * each.share * 100_000 > beyond * log.of_type(each.name).size
    }
}

// Whether this sample has these types' shares, and as many requests of each as the log does.
pub spec fn Sample.is_of(self, log: RequestLog, types: [SharedType]) -> Bool {
  @shares == types.map(each => each.share) and every at, each in types {
    size_of(@group_sizes, at) == log.of_type(each.name).size and size_of(@group_sizes, at) > 0
  }
}

spec fn size_of(group_sizes: Map<Group, Int>, request_type: Int) -> Int {
  group_sizes.entry_list()
    .sum(entry => if entry.key.request_type == request_type { entry.value } else { 0 })
}

// `minutes` is sorted, and has every minute in which the log has one of these types.
pub fn Sample.new(log: RequestLog, types: [SharedType], minutes: [Int]) -> Sample {
  claim result.is_of(log, types)

  var entries = List<(Response, Group)>(), group_sizes = Map<Group, Int>()
  for at, request_type in types {
    invariant every other in 0..types.size {
      size_of(group_sizes, other)
        == if other < at { log.of_type(types[other].name).size } else { 0 }
    }

    requests = log.by_type.get(request_type.name) else panic("both releases have a shared type")
    for done, request in requests {
      invariant every other in 0..types.size {
        size_of(group_sizes, other)
          == if other < at {
            log.of_type(types[other].name).size
          } else if other == at {
            done
          } else {
            0
          }
      }

      minute = minutes.partition_point(earlier => earlier < request.minute)
      group = Group { minute: u32(minute), request_type: u32(at) }
      entries.push((request.response, group))
      group_sizes.get_or_insert(group, 0) += 1
    }
  }

  entries.sort_by_int(entry => entry.0.rank())
  Sample {
    shares: types.map(request_type => request_type.share),
    responses: entries.map(entry => entry.0),
    groups: entries.map(entry => entry.1),
    group_sizes,
  }
}

pub fn Sample.count_beyond(self, percentile: Percentile) -> Int {
  claim every log: RequestLog, types: [SharedType] {
    if @is_of(log, types) { is_count_beyond(result, log, types, percentile) }
  }

  if @shares.is_empty() { return 0 }
  sizes = @type_sizes(_ => 1)
  prove every at, size in sizes { size == size_of(@group_sizes, at) }
  strata = @strata(sizes)
  prove strata.map(each => each.share) == @shares
  prove strata.sum(each => each.share) == @shares.sum()
  count = weights.count_beyond(strata, percentile)
  prove every log: RequestLog, types: [SharedType] {
    if @is_of(log, types) { is_count_beyond(count, log, types, percentile) }
  } by {
    prove types.sum(each => each.share) == @shares.sum()
    prove every at, each in types {
      strata[at].share == each.share and strata[at].requests == log.of_type(each.name).size
    }
  }

  count
}

// For each percentile, returns the fastest response with at least that much of the weight at or
// below it, when minute m is taken `draws[m]` times.
pub fn Sample.percentiles(self, draws: [u32], wanted: [Percentile]) -> List<Bounds> {
  require wanted.is_sorted()

  sizes = @type_sizes(minute => draws[minute])
  strata = @strata(sizes)
  slowest = @scan(Tally(strata), draws, wanted)
  if not sizes.has(0) { return slowest.map(found => Bounds.exactly(found)) }

  var head_start = Tally(strata)
  for at, size in sizes {
    if size == 0 { head_start.add(at, 1) }
  }

  fastest = @scan(head_start, draws, wanted)
  List.filled_by(wanted.size, at => Bounds { fastest: fastest[at], slowest: slowest[at] })
}

fn Sample.type_sizes(self, times_drawn: fn(u32) -> u32) -> List<Int> {
  claim result.size == @shares.size
  claim every at, size in result {
    size == @group_sizes.entry_list().sum(entry => if entry.key.request_type == at {
      entry.value * times_drawn(entry.key.minute)
    } else {
      0
    })
  }

  var sizes = List.filled(@shares.size, 0)
  for group, size in @group_sizes {
    sizes[group.request_type] += size * times_drawn(group.minute)
  }

  sizes
}

// A type with no requests gets one stand-in, which carries its whole share.
fn Sample.strata(self, sizes: [Int]) -> List<Stratum> {
  List.filled_by(sizes.size, at => Stratum { share: @shares[at], requests: max(sizes[at], 1) })
}

// Stand-ins that `tally` has already counted take no time, and the others rank as timeouts.
fn Sample.scan(self, take tally: Tally, draws: [u32], wanted: [Percentile]) -> List<Response> {
  var found = List<Response>(), passed = 0
  for percentile in wanted {
    while passed < @groups.size and not tally.has_reached(percentile) {
      group = @groups[passed]
      tally.add(group.request_type, draws[group.minute])
      passed += 1
    }

    if not tally.has_reached(percentile) {
      found.push(:timeout)
    } else {
      found.push(if passed == 0 { :completed(0) } else { @responses[passed - 1] })
    }
  }

  found
}
