// The plot itself: the shift at each percentile, its band and the allowance.
import markup
import ./allowance { Allowance }
import ./axes { PercentileAxis, ShiftAxis }
import ./comparison { Comparison, Policy }
import ./percentiles { Percentile }
import ./response { Shift }
import ./svg { Spot }
import ./verdict { Point, Reading }
import ./wording

pub const height = 440.0
const left = 92.0
const right = 924.0
const top = 22.0
const bottom = 392.0

// A shift to or from a timeout has no size, so it's drawn in a lane above or below the scale.
const lane_height = 22.0

// A plot's edges, with its lanes but not its labels.
data Area { left: F64, right: F64, top: F64, bottom: F64 }

type Frame { area: Area, across: PercentileAxis, up: ShiftAxis }

// A reading, and where it goes from left to right.
data Placed { x: F64, reading: Reading }

pub fn draw(result: Comparison, policy: Policy) -> List<Html> {
  frame = Frame(Area { left, right, top, bottom }, result.points, policy.allowance)
  frame.plot(result, policy, note_y: bottom - 36.0) + captions()
}

pub const small_height = 238.0

// A small plot with axes of its own. Its labels begin at `start`, and its plot stops at `end`.
pub fn draw_small(result: Comparison, policy: Policy, start: F64, end: F64, y: F64) -> List<Html> {
  var area = Area { left: start, right: end, top: y + 22.0, bottom: y + small_height - 42.0 }

  // Makes room for the longest label on the scale, at 7 pixels a character.
  ticks = Frame(area, result.points, policy.allowance).up.ticks()
  longest = ticks.map(micros => wording.signed_milliseconds(micros).size).max() else 0
  area.left += 8.0 + 7.0 * F64(max(longest, 6))

  frame = Frame(area, result.points, policy.allowance)
  frame.plot(result, policy, note_y: area.bottom - 7.0) + area.small_captions()
}

// `note_y` is where to say that there are too few requests, if there are.
fn Frame.plot(self, result: Comparison, policy: Policy, note_y: F64) -> List<Html> {
  // The count beyond a percentile only falls as it rises, so the drawn ones come first, with no
  // gap.
  drawn = result.points.filter_map(point => {
    Placed { x: @across.x(point.percentile), reading: try point.reading }
  })

  var shapes = @area.undrawn_region(drawn.last()?.x else @area.left, note_y)
  shapes.append(@area.lanes())
  shapes.append(@grid(policy.required))
  shapes.push(@band(drawn))
  shapes.append(@allowance_line(drawn, policy.allowance))
  shapes.push(@curve(drawn))
  for point in result.required_points { shapes.append(@marker(point)) }
  shapes
}

fn Frame.new(area: Area, points: [Point], allowed: Allowance) -> Frame {
  var values = List<Int>()
  if allowed is :fixed(micros) { values.push(micros) }
  for point in points {
    reading = point.reading else continue
    values.push(reading.allowed)
    for edge in [reading.band.low, reading.band.high] {
      if edge is :by(micros) { values.push(micros) }
    }

    // The band includes the shift, but an edge with no bound makes no room for it.
    if reading.shift() is some(:by(micros)) { values.push(micros) }
  }

  last = points[points.size - 1].percentile
  Frame {
    area,
    across: PercentileAxis { left: area.left, right: area.right, last },
    up: ShiftAxis(area.top + lane_height, area.bottom - lane_height, values),
  }
}

fn Frame.y(self, shift: Shift) -> F64 {
  match shift {
    :endlessly_slower => @area.top + lane_height / 2.0
    :by(micros) => @up.y(micros)
    :endlessly_faster => @area.bottom - lane_height / 2.0
  }
}

fn Area.undrawn_region(self, start: F64, note_y: F64) -> List<Html> {
  var shapes = List<Html>()
  if start < @right {
    shapes.push(svg.rectangle("undrawn", start, @top, @right - start, @bottom - @top))
  }

  if @right - start >= 110.0 {
    shapes.push(svg.label("note middle", (start + @right) / 2.0, note_y, "too few requests"))
  }

  shapes
}

fn Area.lanes(self) -> List<Html> {
  [@top, @bottom - lane_height].map(
    y => svg.rectangle("lane", @left, y, @right - @left, lane_height)
  )
}

fn Frame.grid(self, required: [Percentile]) -> List<Html> {
  var shapes = List<Html>()
  for percentile in @across.ticks(required) {
    x = @across.x(percentile)
    class = if required.has(percentile) { "strong middle" } else { "note middle" }
    shapes.push(svg.vertical("grid", x, @area.top + lane_height, @area.bottom + 5.0))
    shapes.push(svg.label(class, x, @area.bottom + 19.0, wording.percentile_name(percentile)))
  }

  for micros in @up.ticks() {
    y = @up.y(micros)
    class = if micros == 0 { "zero" } else { "grid" }
    shapes.push(svg.horizontal(class, @area.left, @area.right, y))
    shapes.push(
      svg.label("note end", @area.left - 8.0, y + 4.0, wording.signed_milliseconds(micros))
    )
  }

  shapes
}

fn captions() -> List<Html> {
  [
    svg.label("note", left, top - 8.0, "Trial minus current, in ms. Higher is slower."),
    svg.label("note end", right, top - 8.0, "The scale tightens away from 0."),
    svg.label("note end", left - 8.0, top + 13.0, "+∞"),
    svg.label("note", left + 8.0, top + 15.0, "the trial may time out"),
    svg.label("note end", left - 8.0, bottom - 5.0, "-∞"),
    svg.label("note", left + 8.0, bottom - 7.0, "the current release may time out"),
    svg.label("note middle", (left + right) / 2.0, bottom + 38.0, "Percentile of response time"),
  ]
}

fn Area.small_captions(self) -> List<Html> {
  [
    svg.label("note", @left, @top - 8.0, "Trial minus current, in ms"),
    svg.label("note end", @left - 8.0, @top + 12.0, "+∞"),
    svg.label("note end", @left - 8.0, @bottom - 4.0, "-∞"),
    svg.label("note middle", (@left + @right) / 2.0, @bottom + 36.0, "Percentile of response time"),
  ]
}

fn Frame.band(self, drawn: [Placed]) -> Html {
  upper = drawn.map(placed => Spot { x: placed.x, y: @y(placed.reading.band.high) })
  lower = drawn.map(placed => Spot { x: placed.x, y: @y(placed.reading.band.low) })
  svg.polygon("band", upper + lower.reversed())
}

// A relative allowance depends on the current release's time, so it ends where that's unknown.
fn Frame.allowance_line(self, drawn: [Placed], allowed: Allowance) -> List<Html> {
  timed = drawn.filter(placed => placed.reading.current is not :timeout)
  spots: List<Spot> = match allowed {
    :fixed(micros) => [@area.left, @area.right].map(x => Spot { x, y: @up.y(micros) })
    :relative(_) => timed.map(placed => Spot { x: placed.x, y: @up.y(placed.reading.allowed) })
  }

  ends = spots.last_items(1) + spots.first_items(1)
  corners = ends.map(end => Spot { x: end.x, y: @area.top + lane_height })
  [svg.polygon("excess", spots + corners), svg.polyline("allowance", spots)]
}

// The curve stops where both releases time out, which they then do at every higher percentile.
fn Frame.curve(self, drawn: [Placed]) -> Html {
  spots = drawn.filter_map(placed => { Spot { x: placed.x, y: @y(try placed.reading.shift()) } })
  svg.polyline("shift", spots)
}

fn Frame.marker(self, point: Point) -> List<Html> {
  reading = point.reading else return []
  class = "marker {point.finding().name}"
  x = @across.x(point.percentile)
  (upper, lower) = (@y(reading.band.high), @y(reading.band.low))
  var shapes = [upper, lower].map(y => svg.horizontal(class, x - 6.0, x + 6.0, y))
  shapes.push(svg.vertical(class, x, upper, lower))
  if reading.shift() is some(shift) { shapes.push(svg.dot(class, x, @y(shift))) }
  shapes
}
