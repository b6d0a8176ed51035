// How a sample stands for its log, and why one pass over it finds the log's percentiles.
part of samples

type Entry = (Response, Group)

// Whether this sample has these types' shares, and as many requests of each as the log does.
spec fn Sample.has_sizes_of(self, log: RequestLog, types: [SharedType]) -> Bool {
  @shares == types.map(each => each.share) and every at, each in types {
    size_of(@group_sizes, at) == log.of_type(each.name).size and size_of(@group_sizes, at) > 0
  }
}

spec fn size_of(group_sizes: Map<Group, Int>, request_type: Int) -> Int {
  group_sizes.entry_list()
    .sum(entry => if entry.key.request_type == request_type { entry.value } else { 0 })
}

// Whether this sample has the log's responses of each type, in order.
spec fn Sample.has_responses_of(self, log: RequestLog, types: [SharedType]) -> Bool {
  @responses.size == @groups.size and is_in_order(@entries()) and every rank: Int {
    every at, each in types {
      count_up_to(@entries(), at, rank) == log.count_up_to(each.name, rank)
    }
  }
}

spec fn Sample.entries(self) -> [Entry] {
  range_list(0, min(@responses.size, @groups.size)).map(at => (@responses[at], @groups[at]))
}

spec fn is_in_order(entries: [Entry]) -> Bool {
  every i in 0..entries.size {
    every j in i..entries.size { entries[i].0.rank() <= entries[j].0.rank() }
  }
}

spec fn count_up_to(entries: [Entry], request_type: Int, rank: Int) -> Int {
  entries.count(entry => entry.1.request_type == request_type and entry.0.rank() <= rank)
}

// Sample.new has taken every request of the types before `at`, and `done` requests of that type.
spec fn has_taken(
  entries: [Entry],
  group_sizes: Map<Group, Int>,
  log: RequestLog,
  types: [SharedType],
  at: Int,
  done: Int,
) -> Bool {
  (every other, each in types {
    size_of(group_sizes, other) == taken(log.of_type(each.name), other, at, done).size
  })
    and every rank: Int {
      every other, each in types {
        count_up_to(entries, other, rank) == taken(log.of_type(each.name), other, at, done)
          .count(request => request.response.rank() <= rank)
      }
    }
}

spec fn taken(requests: [Request], request_type: Int, at: Int, done: Int) -> [Request] {
  if request_type < at { return requests }
  if request_type == at and 0 <= done <= requests.size { requests[..done] } else { [] }
}

const last_rank = Response.timeout.rank()

spec fn counts(entries: [Entry], strata: [Stratum], rank: Int) -> [Int] {
  range_list(0, strata.size).map(at => count_up_to(entries, at, rank))
}

spec fn reach(entries: [Entry], strata: [Stratum], rank: Int, percentile: Percentile) -> Bool {
  reaches(percentile, counts(entries, strata, rank), shares_of(strata), sizes_of(strata))
}

spec fn is_first_to_reach(
  found: Response,
  entries: [Entry],
  strata: [Stratum],
  percentile: Percentile,
) -> Bool {
  reach(entries, strata, found.rank(), percentile)
    and not reach(entries, strata, found.rank() - 1, percentile)
}

// The strata count just these entries, with no stand-ins.
spec fn is_whole(entries: [Entry], strata: [Stratum]) -> Bool {
  is_in_order(entries)
    and not strata.is_empty()
    and counts(entries, strata, last_rank) == sizes_of(strata)
}

// The scan couldn't have stopped sooner.
spec fn needs_all(
  entries: [Entry],
  passed: Int,
  strata: [Stratum],
  percentile: Percentile,
) -> Bool {
  passed == 0
    or (0 < passed <= entries.size
      and not reach(entries[..passed - 1], strata, last_rank, percentile))
}

proof fn higher_needs_more(
  entries: [Entry],
  passed: Int,
  strata: [Stratum],
  low: Percentile,
  high: Percentile,
) {
  require passed > 0, low <= high, needs_all(entries, passed, strata, low)
  claim needs_all(entries, passed, strata, high)
}

proof fn counts_fit(entries: [Entry], passed: Int, strata: [Stratum]) {
  require is_whole(entries, strata), 0 <= passed <= entries.size
  claim counts(entries[..passed], strata, last_rank).sum() <= sizes_of(strata).sum()

  prove every at in 0..strata.size {
    count_up_to(entries[..passed], at, last_rank) <= count_up_to(entries, at, last_rank)
  }
}

// Responses that tie with the last one passed may lie on either side of it, which moves nothing.
proof fn stops_at_percentile(
  entries: [Entry],
  passed: Int,
  strata: [Stratum],
  percentile: Percentile,
) {
  require is_whole(entries, strata), needs_all(entries, passed, strata, percentile)
  require passed == entries.size or reach(entries[..passed], strata, last_rank, percentile)
  claim reach(entries[..passed], strata, last_rank, percentile)
  claim passed > 0 and is_first_to_reach(entries[passed - 1].0, entries, strata, percentile)

  (shares, sizes) = (shares_of(strata), sizes_of(strata))
  weights.all_reach(percentile, shares, sizes)
  weights.zero_falls_short(percentile, counts(entries[..0], strata, last_rank), shares, sizes)
  rank = entries[passed - 1].0.rank()
  prove every at in 0..strata.size {
    count_up_to(entries[..passed], at, last_rank) <= count_up_to(entries, at, rank)
      and count_up_to(entries, at, rank - 1) <= count_up_to(entries[..passed - 1], at, last_rank)
  } by {
    splits_at(entries, passed - 1, at)
  }

  weights.more_reaches_lower(
    percentile,
    counts(entries[..passed], strata, last_rank),
    percentile,
    counts(entries, strata, rank),
    shares,
    sizes,
  )
  weights.more_reaches_lower(
    percentile,
    counts(entries, strata, rank - 1),
    percentile,
    counts(entries[..passed - 1], strata, last_rank),
    shares,
    sizes,
  )
}

proof fn splits_at(entries: [Entry], place: Int, at: Int) {
  require is_in_order(entries), 0 <= place < entries.size

  spec rank = entries[place].0.rank()
  claim count_up_to(entries[..place + 1], at, last_rank) <= count_up_to(entries, at, rank)
  claim count_up_to(entries, at, rank - 1) <= count_up_to(entries[..place], at, last_rank)
}

// The sample's own percentiles are the log's.
proof fn stands_for_log(sample: Sample, strata: [Stratum], log: RequestLog, types: [SharedType]) {
  require sample.has_responses_of(log, types), not types.is_empty(), strata.size == types.size
  require every at, each in types {
    strata[at].share == each.share and strata[at].requests == log.of_type(each.name).size
  }

  claim is_whole(sample.entries(), strata)
  claim every found: Response, percentile: Percentile {
    if is_first_to_reach(found, sample.entries(), strata, percentile) {
      is_percentile(found, log, types, percentile)
    }
  }

  prove shares_of(strata) == types.map(each => Int(each.share))
  prove sizes_of(strata) == types.map(each => Int(log.of_type(each.name).size))
  prove every rank: Int {
    counts(sample.entries(), strata, rank) == types.map(each => log.count_up_to(each.name, rank))
  }
}

spec fn Sample.has_observed(self, found: [Response], wanted: [Percentile]) -> Bool {
  found.size == wanted.size and every log: RequestLog, types: [SharedType] {
    if @is_of(log, types) and not types.is_empty() {
      every at, each in found { is_percentile(each, log, types, wanted[at]) }
    }
  }
}

proof fn scan_finds_observed(
  sample: Sample,
  strata: [Stratum],
  found: [Response],
  wanted: [Percentile],
) {
  require strata.size == sample.shares.size, found.size == wanted.size
  require every at, stratum in strata {
    stratum.share == sample.shares[at]
      and stratum.requests == max(size_of(sample.group_sizes, at), 1)
  }

  require if sample.responses.size == sample.groups.size and is_whole(sample.entries(), strata) {
    every at, each in found {
      is_first_to_reach(each, sample.entries(), strata, wanted[at])
    }
  }

  claim sample.has_observed(found, wanted)

  prove every log: RequestLog, types: [SharedType] {
    if sample.is_of(log, types) and not types.is_empty() {
      every at, each in found { is_percentile(each, log, types, wanted[at]) }
    }
  } by {
    stands_for_log(sample, strata, log, types)
  }
}
