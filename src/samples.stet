// One release's requests, sorted once, so that each resample finds its percentiles in one pass.
part proofs/samples

import ./logs { Request, RequestLog }
import ./percentiles { Percentile }
import ./response { Response }
import ./weights { Positive, Stratum, Tally, reaches, shares_of, sizes_of }

// A type of request that both releases have, with its share of the mix that they're weighted to.
pub data SharedType { name: Text, share: Positive }

// Positions in the lists of minutes and types that a sample was made with. They're narrow because
// every resample reads one of these for each request.
data Group { minute: u32, request_type: u32 }

pub type Sample {
  shares: List<Positive>,
  responses: List<Response>,  // from the fastest to the slowest
  groups: List<Group>,        // one for each response
  group_sizes: Map<Group, Int>,
}

// A percentile's response. The two ends differ only in a resample that missed a type altogether:
// that type's share of the weight could then lie anywhere from no time to a timeout.
pub data Bounds { fastest: Response, slowest: Response }

pub fn Bounds.exactly(known: Response) -> Bounds { Bounds { fastest: known, slowest: known } }

// Whether `count` is how many times the log's heaviest request fits in the weight beyond the
// percentile. A request weighs its type's share, divided by the log's requests of that type.
pub spec fn is_count_beyond(
  count: Int,
  log: RequestLog,
  types: [SharedType],
  percentile: Percentile,
) -> Bool {
  opaque

  if types.is_empty() { return count == 0 }
  beyond = (100_000 - percentile.units) * types.sum(each => each.share)
  (every each in types {
    count * each.share * 100_000 <= beyond * log.of_type(each.name).size
  })
    and any each in types {
      (count + 1) * each.share * 100_000 > beyond * log.of_type(each.name).size
    }
}

// Whether `found` is the fastest response with at least this percentage of the log's weight at or
// below it.
pub spec fn is_percentile(
  found: Response,
  log: RequestLog,
  types: [SharedType],
  percentile: Percentile,
) -> Bool {
  opaque

  shares = types.map(each => Int(each.share))
  sizes = types.map(each => Int(log.of_type(each.name).size))
  reaches(percentile, types.map(each => log.count_up_to(each.name, found.rank())), shares, sizes)
    and not reaches(
      percentile,
      types.map(each => log.count_up_to(each.name, found.rank() - 1)),
      shares,
      sizes,
    )
}

// Whether this sample has just the log's requests of these types. Their minutes aren't covered.
pub spec fn Sample.is_of(self, log: RequestLog, types: [SharedType]) -> Bool {
  opaque

  @has_sizes_of(log, types) and @has_responses_of(log, types)
}

// `minutes` is sorted, and has every minute in which the log has one of these types.
pub fn Sample.new(log: RequestLog, types: [SharedType], minutes: [Int]) -> Sample {
  claim result.is_of(log, types)

  var entries = List<(Response, Group)>(), group_sizes = Map<Group, Int>()
  for at, request_type in types {
    invariant has_taken(entries, group_sizes, log, types, at, 0)

    requests = log.by_type.get(request_type.name) else panic("both releases have a shared type")
    for done, request in requests {
      invariant has_taken(entries, group_sizes, log, types, at, done)

      minute = minutes.partition_point(earlier => earlier < request.minute)
      group = Group { minute: u32(minute), request_type: u32(at) }
      entries.push((request.response, group))
      group_sizes.get_or_insert(group, 0) += 1
    }
  }

  spec unsorted = entries
  entries.sort_by_int(entry => entry.0.rank())
  prove every rank: Int {
    every at in 0..types.size {
      count_up_to(entries, at, rank) == count_up_to(unsorted, at, rank)
    }
  }

  sample = Sample {
    shares: types.map(request_type => request_type.share),
    responses: entries.map(entry => entry.0),
    groups: entries.map(entry => entry.1),
    group_sizes,
  }

  prove sample.entries() == entries
  sample
}

pub fn Sample.count_beyond(self, percentile: Percentile) -> Int {
  claim every log: RequestLog, types: [SharedType] {
    if @is_of(log, types) { is_count_beyond(result, log, types, percentile) }
  }

  if @shares.is_empty() { return 0 }
  strata = @strata(@type_sizes(_ => 1))
  count = weights.count_beyond(strata, percentile)
  prove every log: RequestLog, types: [SharedType] {
    if @is_of(log, types) { is_count_beyond(count, log, types, percentile) }
  } by {
    prove every at, each in types {
      strata[at].share == each.share and strata[at].requests == log.of_type(each.name).size
    }
  }

  count
}

// For each percentile, returns the fastest response with at least that much of the weight at or
// below it, when minute m is taken `draws[m]` times.
pub fn Sample.percentiles(self, draws: [u32], wanted: [Percentile]) -> List<Bounds> {
  require wanted.is_sorted()
  claim result.size == wanted.size
  claim every log: RequestLog, types: [SharedType] {
    if @is_of(log, types) and not types.is_empty() and draws.all(times => times == 1) {
      every at, bounds in result { is_percentile(bounds.slowest, log, types, wanted[at]) }
    }
  }

  sizes = @type_sizes(minute => draws[minute])
  strata = @strata(sizes)
  slowest = @scan(Tally(strata), draws, wanted)
  prove if draws.all(times => times == 1) { @has_observed(slowest, wanted) } by {
    prove every at, size in sizes { size == size_of(@group_sizes, at) }
    scan_finds_observed(self, strata, slowest, wanted)
  }

  if not sizes.has(0) { return slowest.map(found => Bounds.exactly(found)) }

  var head_start = Tally(strata)
  for at, size in sizes {
    if size == 0 { head_start.add(at, 1) }
  }

  fastest = @scan(head_start, draws, wanted)
  List.filled_by(wanted.size, at => Bounds { fastest: fastest[at], slowest: slowest[at] })
}

fn Sample.type_sizes(self, times_drawn: fn(u32) -> u32) -> List<Int> {
  claim result.size == @shares.size
  claim every at, size in result {
    size == @group_sizes.entry_list().sum(entry => if entry.key.request_type == at {
      entry.value * times_drawn(entry.key.minute)
    } else {
      0
    })
  }

  var sizes = List.filled(@shares.size, 0)
  for group, size in @group_sizes {
    sizes[group.request_type] += size * times_drawn(group.minute)
  }

  sizes
}

// A type with no requests gets one stand-in, which carries its whole share.
fn Sample.strata(self, sizes: [Int]) -> List<Stratum> {
  List.filled_by(sizes.size, at => Stratum { share: @shares[at], requests: max(sizes[at], 1) })
}

// Stand-ins that `tally` has already counted take no time, and the others rank as timeouts.
fn Sample.scan(self, take tally: Tally, draws: [u32], wanted: [Percentile]) -> List<Response> {
  spec entries = @entries()
  spec strata = (old tally).strata
  spec is_observed = @responses.size == @groups.size
    and is_whole(entries, strata)
    and wanted.is_sorted()
    and draws.all(times => times == 1)
    and (old tally).counted.all(count => count == 0)
  claim result.size == wanted.size
  claim if is_observed {
    every at, each in result { is_first_to_reach(each, entries, strata, wanted[at]) }
  }

  var found = List<Response>(), passed = 0
  for done, percentile in wanted {
    invariant found.size == done and tally.strata == strata and 0 <= passed <= @groups.size
    invariant if is_observed {
      tally.counted == counts(entries[..passed], strata, last_rank)
    }

    invariant if is_observed {
      if done == 0 { passed == 0 } else { needs_all(entries, passed, strata, wanted[done - 1]) }
    }

    invariant if is_observed {
      every at, each in found { is_first_to_reach(each, entries, strata, wanted[at]) }
    }

    prove if is_observed and passed > 0 { needs_all(entries, passed, strata, percentile) } by {
      higher_needs_more(entries, passed, strata, wanted[done - 1], percentile)
    }

    while passed < @groups.size and not tally.has_reached(percentile) {
      invariant tally.strata == strata and 0 <= passed <= @groups.size
      invariant if is_observed {
        tally.counted == counts(entries[..passed], strata, last_rank)
      }

      invariant if is_observed { needs_all(entries, passed, strata, percentile) }

      prove if is_observed { not reach(entries[..passed], strata, last_rank, percentile) } by {
        counts_fit(entries, passed, strata)
      }

      group = @groups[passed]
      tally.add(group.request_type, draws[group.minute])
      passed += 1
    }

    prove if is_observed { tally.counted.sum() <= sizes_of(strata).sum() } by {
      counts_fit(entries, passed, strata)
    }

    prove if is_observed {
      reach(entries[..passed], strata, last_rank, percentile)
        and passed > 0
        and is_first_to_reach(@responses[passed - 1], entries, strata, percentile)
    } by {
      stops_at_percentile(entries, passed, strata, percentile)
    }

    if not tally.has_reached(percentile) {
      found.push(:timeout)
    } else {
      found.push(if passed == 0 { :completed(0) } else { @responses[passed - 1] })
    }
  }

  found
}
