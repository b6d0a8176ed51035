import ./logs { RequestLog }
import ./model { Row, log_of }
import ./traffic { Batch, burst, dealt, small_policy, steady }

fn chart_of(trial: RequestLog, policy: Policy = traffic.policy) -> List<Html> {
  draw(comparison.compare(steady(10_000, 100), trial, policy), policy)
}

// Reads back the corners of every line and polygon whose class starts with these words.
fn spots_in(shapes: [Html], class: Str) -> List<Spot> {
  var spots = List<Spot>()
  for shape in shapes {
    (start, some(rest)) = shape.text().cut_text("points='") else continue
    if not start.contains("class='{class}") { continue }
    for pair in rest.cut('\'').0.words() {
      [x, y] = pair.split(',').filter_map(number => number.to_float()) else panic("not a point")
      spots.push(Spot { x, y })
    }
  }

  spots
}

test "nothing is drawn past the last percentile that has enough requests" {
  shapes = chart_of(steady(100, 110))
  p90 = PercentileAxis { left, right, last: 99.9 }.x(90)
  expect spots_in(shapes, "shift").size == 90 and spots_in(shapes, "band").size == 180
  expect spots_in(shapes, each("shift", "band", "marker")).all(spot => spot.x < p90 + 0.1)
  expect shapes.any(shape => shape.text().contains("undrawn"))
}

test "with enough requests, every percentile is drawn" {
  shapes = chart_of(steady(10_000, 110))
  expect spots_in(shapes, "shift").size == 108
  expect not shapes.any(shape => shape.text().contains("undrawn"))
}

test "the band is drawn on the side of the allowance that the verdict says" {
  allowed = each(Allowance.fixed(20_000), Allowance.relative(20))
  for (ms, finding) in [(110, "within_allowance"), (130, "too_slow")] {
    shapes = chart_of(steady(1000, ms), Policy { ..traffic.policy, allowance: allowed })
    line = spots_in(shapes, "allowance")[0].y
    expect spots_in(shapes, "band").all(spot => (spot.y < line) == (ms > 120))
    expect spots_in(shapes, "marker {finding}").size == 12
  }
}

test "a band that's unclear is drawn across the allowance" {
  // Three of the ten minutes are slow.
  trial = dealt([
    Batch { count: 700, ms: 100, minutes: 7 },
    Batch { count: 300, ms: 200, from: 7, minutes: 3 },
  ])
  shapes = chart_of(trial, Policy { ..traffic.policy, required: [70] })
  line = spots_in(shapes, "allowance")[0].y
  band = spots_in(shapes, "band")
  expect band[69].y < line < band[band.size - 70].y
  expect spots_in(shapes, "marker unclear").last_items(2) == [band[69], band[band.size - 70]]
}

test "timeouts are drawn in their lane, off the scale" {
  curve = spots_in(
    chart_of(dealt([Batch { count: 950, ms: 100 }, Batch { count: 50, ms: none }])),
    "shift",
  )
  expect curve.map(spot => spot.y < top + lane_height) == List.filled_by(99, at => at >= 95)
}

test "the current release's timeouts are drawn in the lower lane" {
  result = comparison.compare(steady(1000, none), steady(1000, 100), traffic.policy)
  curve = spots_in(draw(result, traffic.policy), "shift")
  expect curve.size == 99 and curve.all(spot => bottom - lane_height < spot.y < bottom)
}

test "a fixed allowance is shown even with nothing else to draw" {
  shapes = chart_of(steady(0, 100))
  expect spots_in(shapes, "allowance").size == 2 and spots_in(shapes, "band").is_empty()
}

test "the curve and a relative allowance stop where both releases time out" {
  log = dealt([Batch { count: 950, ms: 100 }, Batch { count: 50, ms: none }])
  policy = Policy { ..traffic.policy, allowance: :relative(10) }
  shapes = draw(comparison.compare(log, log, policy), policy)
  expect spots_in(shapes, each("shift", "allowance")).size == 95
}

// Where the one label with these words is.
fn label_at(shapes: [Html], words: Str) -> Spot {
  [label] = shapes.filter(shape => shape.text().contains(">{words}<")) else panic("not one label")
  [x, y] = label.text().split('\'').filter_map(part => part.to_float()) else panic("not a point")
  Spot { x, y }
}

test "the curve, the band and the allowance can be read off the axes" {
  current = dealt([Batch { count: 6000, ms: 100 }, Batch { count: 4000, ms: 500 }])
  trial = dealt([Batch { count: 6000, ms: 50 }, Batch { count: 4000, ms: 600 }])
  policy = Policy { ..traffic.policy, required: [50, 90], allowance: :relative(100) }
  shapes = draw(comparison.compare(current, trial, policy), policy)
  for (percentile, class, ms) in [
    (50, "shift", "-50"),
    (50, "band", "-50"),
    (50, "allowance", "+100"),
    (90, "shift", "+100"),
    (90, "band", "+100"),
    (90, "allowance", "+500"),
  ] {
    spot = spots_in(shapes, class)[percentile - 1]
    expect spot.x == label_at(shapes, "p{percentile}").x

    // A label's baseline is 4 pixels below its grid line.
    expect (spot.y + 4.0).to_fixed(1) == label_at(shapes, ms).y.to_fixed(1)
  }

  curve = spots_in(shapes, "shift")
  expect shapes.filter(shape => shape.text().starts_with("<circle"))
    == [curve[49], curve[89]].map(spot => svg.dot("marker within_allowance", spot.x, spot.y))
}

test "the curve and its dot are at the observed shift, inside a wide band" {
  trial = dealt(List.filled_by(10, minute => burst(minute, count: 100, ms: 110 + 10 * minute)))
  shapes = chart_of(trial, Policy { ..traffic.policy, required: [50], allowance: :fixed(50_000) })
  median = spots_in(shapes, "shift")[49]
  band = spots_in(shapes, "band")
  expect (median.y + 4.0).to_fixed(1) == label_at(shapes, "+50").y.to_fixed(1)
  expect band[49].y < median.y < band[band.size - 50].y
  expect shapes.has(svg.dot("marker unclear", median.x, median.y))
}

// A renewal is 3% of the mix, and comes in only one minute, so many resamples miss it.
fn with_renewals(ms: Int) -> RequestLog {
  dealt([Batch { count: 970, ms: 100 }, burst(0, count: 30, ms, "renew")])
}

test "a large shift stays on the scale, though its band has no bound" {
  for (before, after, label) in [(300, 5300, "+5,000"), (5300, 300, "-5,000")] {
    result = comparison.compare(with_renewals(before), with_renewals(after), traffic.policy)
    shapes = draw(result, traffic.policy)
    p99 = spots_in(shapes, "shift")[98]
    expect top + lane_height < p99.y < bottom - lane_height
    expect (p99.y + 4.0).to_fixed(1) == label_at(shapes, label).y.to_fixed(1)
  }
}

type Place = upper_lane | scale | lower_lane | outside

fn place_of(spot: Spot) -> Place {
  if not (left <= spot.x <= right and top <= spot.y <= bottom) { return :outside }
  if spot.y <= top + lane_height { return :upper_lane }
  if spot.y >= bottom - lane_height { :lower_lane } else { :scale }
}

table place_for(shift: Shift) -> Place {
  :endlessly_slower => :upper_lane
  :by(_)            => :scale
  :endlessly_faster => :lower_lane
}

test "every time is drawn on the scale, and only timeouts are in the lanes" (
  current: List<Row>,
  trial: List<Row>,
  allowed: Allowance,
  percentile: Percentile,
  seed: Int,
) {
  policy = Policy { ..small_policy([percentile], seed, confidence: 80), allowance: allowed }
  result = comparison.compare(log_of(current), log_of(trial), policy)
  shapes = draw(result, policy)
  readings = result.points.filter_map(point => point.reading)
  shifts = readings.filter_map(reading => reading.shift())
  expect spots_in(shapes, "shift").map(place_of) == shifts.map(place_for)

  edges = readings.map(reading => reading.band.high)
    + readings.reversed().map(reading => reading.band.low)
  expect spots_in(shapes, "band").map(place_of) == edges.map(place_for)
  expect spots_in(shapes, "allowance").all(spot => place_of(spot) is :scale)
  expect spots_in(shapes, "marker").all(spot => top <= spot.y <= bottom)
}

test "a small plot's curve, band and allowance can be read off its own axes" {
  current = dealt([Batch { count: 6000, ms: 100 }, Batch { count: 4000, ms: 500 }])
  trial = dealt([Batch { count: 6000, ms: 0 }, Batch { count: 4000, ms: 600 }])
  policy = Policy { ..traffic.policy, required: [50, 90], allowance: :fixed(100_000) }
  shapes = draw_small(comparison.compare(current, trial, policy), policy, 500.0, 900.0, y: 40.0)
  for (percentile, ms) in [(50, "-100"), (90, "+100")] {
    spot = spots_in(shapes, each("shift", "band"))[percentile - 1]
    expect spot.x == label_at(shapes, "p{percentile}").x
    expect (spot.y + 4.0).to_fixed(1) == label_at(shapes, ms).y.to_fixed(1)
  }

  expect spots_in(shapes, "allowance").map(spot => (spot.y + 4.0).to_fixed(1))
    == List.filled(2, label_at(shapes, "+100").y.to_fixed(1))
}

test "a small plot stays in its place, and its scale has more labels than 0" (
  current: List<Row>,
  trial: List<Row>,
  allowed: Allowance,
  percentile: Percentile,
) {
  policy = Policy { ..traffic.policy, required: [percentile], allowance: allowed, min_beyond: 1 }
  result = comparison.compare(log_of(current), log_of(trial), policy)
  shapes = draw_small(result, policy, 500.0, 900.0, y: 40.0)
  expect spots_in(shapes, "")
    .all(spot => 500.0 < spot.x <= 906.0 and 40.0 < spot.y < 40.0 + small_height)

  // Two of these are the lanes'.
  expect shapes.count(shape => shape.text().starts_with("<text class='note end'")) >= 4
}
