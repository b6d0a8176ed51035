import ./comparison { Policy }
import ./matching { Mix }
import ./traffic { burst, deal }

fn two_minutes(first: Int, second: Int) -> Counts { Map.of_pairs([(1, second), (0, first)]) }

test "with no compared requests, the share hasn't changed" {
  expect find_change(Map(), Map()) is none
}

test "the smaller release sets the limit, and four requests can't pass it" {
  many = two_minutes(0, 1000)
  for count in [4, 5] {
    few = two_minutes(count, 0)
    expect (find_change(many, few) is none) == (count == 4)
    expect (find_change(few, many) is none) == (count == 4)
  }
}

test "one request in a hundred billion takes the gap over a tenth" {
  tenth = 10_000_000_000
  even = two_minutes(5 * tenth, 5 * tenth)
  expect find_change(even, two_minutes(6 * tenth, 4 * tenth)) is none
  expect find_change(even, two_minutes(6 * tenth + 1, 4 * tenth))?.minute == 0
}

// Each type has this many requests in the first minute, and this many in the second.
fn two_minute_log(types: [(Text, Int, Int)]) -> RequestLog {
  var log = RequestLog()
  for (name, first, second) in types {
    for minute, count in [first, second] { deal(edit log, burst(minute, count, ms: 1, name)) }
  }

  log
}

fn changed_type(current: RequestLog, trial: RequestLog, mix: Mix) -> Text? {
  change = try comparison.compare(current, trial, Policy { ..traffic.policy, mix }).share_change
  change.type_name else panic("the overall share is steady")
}

test "a type's share is checked from 1% of the mix, whatever part of the trial it is" {
  trial = two_minute_log([("auth", 200, 200), ("sign", 30, 0)])
  for (last_auths, found) in [(490, true), (491, false)] {
    current = two_minute_log([("auth", 500, last_auths), ("sign", 0, 10), ("old", 50, 50)])
    expect (changed_type(current, trial, :current) == "sign") == found
    expect changed_type(current, trial, :even) == "sign"
  }
}

test "in an even mix of over a hundred types, none has 1%" {
  count = each(99, 100)
  others: List<(Text, Int, Int)> = List.filled_by(count, at => ("t{at}", 1, 1))
  (current, trial) =
    (two_minute_log(others + [("sign", 0, 9)]), two_minute_log(others + [("sign", 9, 0)]))
  expect (changed_type(current, trial, :even) == "sign") == (count == 99)
}

test "the changed type with the most current requests is named, and then the first by name" {
  current = two_minute_log([("c", 0, 30), ("a", 20, 0), ("b", 30, 0), ("steady", 200, 200)])
  trial = two_minute_log([("a", 0, 50), ("c", 60, 0), ("b", 0, 10), ("steady", 200, 200)])
  expect changed_type(current, trial, each(Mix.all)) == "b"
}
