// The whole SVG: the verdict, the chart, and the figures behind them.
import markup
import time { Timestamp }
import unicode/wrapping
import ./allowance { Allowance }
import ./by_type { Breakdown, JudgedType }
import ./chart
import ./comparison { Comparison, Policy, Release }
import ./fitting
import ./svg
import ./verdict { Point, Verdict }
import ./wording

const width = 960
const left = 36.0
const right = 924.0
const line_height = 20.0

// Each section measures y from its own top.
data Section { shapes: List<Html>, height: F64 }

// `since` is the cutoff, if the logs were split at one.
pub fn draw(result: Comparison, policy: Policy, since: Timestamp? = none) -> Text {
  page(result.verdict, wording.reasons(result, policy), comparison_sections(result, policy, since))
}

pub fn draw_by_type(result: Breakdown, policy: Policy, since: Timestamp? = none) -> Text {
  sections = comparison_sections(result.overall, policy, since) + type_sections(result.types)
  page(result.verdict, wording.reasons_by_type(result, policy), sections)
}

fn comparison_sections(result: Comparison, policy: Policy, since: Timestamp?) -> List<Section> {
  [
    Section { shapes: chart.draw(result, policy), height: chart.height },
    legend(policy),
    figures(result.required_points),
    footnotes(result, policy, since),
  ]
}

fn page(outcome: Verdict, reasons: [Text], sections: [Section]) -> Text {
  var groups = List<Html>(), y = 24.0
  for section in [heading(outcome, reasons)] + sections {
    groups.push(svg.moved_down(y, section.shapes))
    y += section.height + 12.0
  }

  height = y.to_fixed(0)
  document: Html = """
    <svg xmlns='http://www.w3.org/2000/svg' width='{width}' height='{height}' viewBox='0 0 {width} {height}' role='img'>
    <title>Old and new response times: {wording.headline(outcome)}</title>
    <desc>{reasons.join(" ")}</desc>
    {style}{svg.rectangle("paper", 0.0, 0.0, F64(width), y)}{groups}</svg>

    """
  document.xml()
}

const style: Html = embed "style.html"

fn heading(outcome: Verdict, reasons: [Text]) -> Section {
  badge_width = 176.0
  var shapes: List<Html> = [
    svg.label("title", left, 24.0, "Response times: trial against current release"),
    svg.rectangle("badge {outcome.name}", right - badge_width, 0.0, badge_width, 34.0),
    svg.label("verdict middle", right - badge_width / 2.0, 23.0, wording.headline(outcome)),
  ]
  var y = 32.0
  for line in wrapping.at_spaces(reasons.join("\n"), right - left, fitting.estimated_width) {
    y += line_height
    shapes.push(fitting.label("reason", left, y, line, font_size: 14.0, room: right - left))
  }

  Section { shapes, height: y + 8.0 }
}

fn allowance_text(allowed: Allowance) -> Text {
  match allowed {
    :fixed(_) => "allowed slowdown: {allowed}"
    :relative(_) => "allowed slowdown: {allowed} of the current time"
  }
}

fn legend(policy: Policy) -> Section {
  Section {
    shapes: [
      svg.horizontal("shift", 92.0, 120.0, 8.0),
      svg.label("key", 128.0, 12.0, "shift"),
      svg.rectangle("band", 186.0, 1.0, 28.0, 14.0),
      svg.label("key", 222.0, 12.0, "{wording.percent_text(policy.resampling.confidence)}% band"),
      svg.rectangle("undrawn", 326.0, 1.0, 28.0, 14.0),
      svg.label("key", 362.0, 12.0, "under {policy.min_beyond} requests beyond"),
      svg.horizontal("allowance", 556.0, 584.0, 8.0),
      svg.label("key", 592.0, 12.0, allowance_text(policy.allowance)),
    ],
    height: 24.0,
  }
}

// The first column's left edge, and then the others' right edges.
const column_edges = [left, 210.0, 310.0, 410.0, 600.0, 710.0, 810.0, right]

fn table_row(class: Str, y: F64, cells: [Text], last_class: Str) -> List<Html> {
  var shapes = List.filled_by(cells.size, at => {
    look = if at == cells.size - 1 { last_class } else { class }
    svg.label(if at == 0 { "{look}" } else { "{look} end" }, column_edges[at], y, cells[at])
  })

  shapes.push(svg.horizontal("grid", left, right, y + 7.0))
  shapes
}

fn figures(points: [Point]) -> Section {
  var y = 12.0
  var shapes = table_row("note", y, wording.column_titles, "note")
  for point in points {
    y += 24.0
    shapes.append(table_row("cell", y, wording.table_row(point), "strong {point.finding().name}"))
  }

  Section { shapes, height: y + 8.0 }
}

// This many fit, even with billions of requests.
const totals_per_line = 4

// A line that the next one continues ends with a comma.
fn wrapped_totals(release: Release) -> List<Text> {
  var lines = wording.total_parts(release).chunks(totals_per_line).map(parts => parts.join(", "))
  for at in 0..lines.size - 1 { lines[at].add(",") }
  lines
}

fn footnotes(result: Comparison, policy: Policy, since: Timestamp?) -> Section {
  mix = match policy.mix {
    :current => "the current release's mix of requests"
    :even => "an even share for each type of request"
  }

  resamples = "{policy.resampling.count.with_commas()} resamples of whole minutes"
  method =
    "Both are weighted to {mix}. The band is from {resamples}, with seed {policy.resampling.seed}."
  var shapes = List<Html>(), y = 14.0
  for (name, release) in [("Current", result.current), ("Trial", result.trial)] {
    shapes.push(svg.label("strong", left, y, name))
    for line in wrapped_totals(release) {
      shapes.push(svg.label("totals", left + 64.0, y, line))
      y += line_height
    }
  }

  if since is some(cutoff) {
    shapes.push(svg.label("strong", left, y, wording.judged_since(cutoff)))
    y += line_height
  }

  shapes.push(svg.label("note", left, y + 4.0, method))
  Section { shapes, height: y + 16.0 }
}

const most_panels = 6
const panel_width = 420.0

fn type_sections(types: [JudgedType]) -> List<Section> {
  if types.is_empty() { return [] }
  var sections: List<Section> = [
    Section { shapes: [svg.label("title", left, 24.0, "Each type alone")], height: 28.0 },
  ]
  for pair in types.first_items(most_panels).chunks(2) {
    var shapes = panel(pair[0], left)
    if pair.get(1) is some(second) { shapes.append(panel(second, right - panel_width)) }
    sections.push(Section { shapes, height: 46.0 + chart.small_height })
  }

  if types.size > most_panels {
    rest = "And {wording.counted(types.size - most_panels, "more type")}, judged but not drawn."
    sections.push(Section { shapes: [svg.label("key", left, 12.0, rest)], height: 24.0 })
  }

  sections
}

fn panel(judged: JudgedType, start: F64) -> List<Html> {
  (end, outcome) = (start + panel_width, judged.alone.verdict)
  name = wording.quoted(judged.name)
  var shapes: List<Html> = [
    svg.horizontal("grid", start, end, 0.0),
    fitting.label("strong", start, 19.0, name, font_size: 13.0, room: panel_width),
    svg.label("strong {outcome.name}", start, 38.0, wording.headline(outcome)),
    svg.label("note end", end, 38.0, allowance_text(judged.policy.allowance)),
  ]
  shapes.append(chart.draw_small(judged.alone, judged.policy, start, end, y: 42.0))
  shapes
}
