import ./bands { Resampling }
import ./cover { MissedCover }
import ./logs { RequestLog }
import ./percentiles
import ./traffic { Batch, dealt, median_policy, naming, steady }
import ./traffic_share { Part, ShareChange }

// Reads a section's labels as a viewer would: from the top down, and each line from the left.
fn lines_of(section: Str) -> List<Text> {
  labels = labels_in(section).map(line => {
    [_, _, _, x, _, y, ..] = line.split('\'').list() else panic("a label has a class, x and y")
    (pixels(y), pixels(x), between(line, ">", "</text>").replace("&#39;", "'"))
  })

  in_order = labels.sorted_by(label => (label.0, label.1))
  in_order.chunks_by(label => label.0).map(line => line.map(label => label.2).join(" | "))
}

fn pixels(number: Str) -> F64 { number.to_float() else panic("not a number") }

fn between(text: Str, start: Str, end: Str) -> Text {
  (text.cut_text(start).1 else panic("the start is missing")).cut_text(end).0
}

// A picture's sections, from the top down.
fn sections_of(picture: Str) -> List<Text> {
  picture.split_text("<g ").map(group => "{group.cut_text("</g>").0}")[1..]
}

fn top_of(section: Str) -> F64 { pixels(between(section, "translate(0 ", ")")) }

fn height_of(picture: Str) -> F64 { pixels(between(picture, "viewBox='0 0 960 ", "'")) }

fn labels_in(section: Str) -> List<Str> {
  section.lines().filter(line => line.starts_with("<text "))
}

// The sections around the chart, in a picture without --by-type.
data Page { heading: Text, legend: Text, figures: Text, footnotes: Text }

fn Page.new(picture: Str) -> Page {
  [top, _, key, rows, bottom] = sections_of(picture) else panic("five sections")
  Page { heading: top, legend: key, figures: rows, footnotes: bottom }
}

fn page_of(current: RequestLog, trial: RequestLog, policy: Policy = traffic.policy) -> Page {
  Page(draw(comparison.compare(current, trial, policy), policy))
}

test "the picture has the whole chart" {
  result = comparison.compare(steady(1000, 100), steady(1000, 110), traffic.policy)
  shapes: Html = "{chart.draw(result, traffic.policy)}"
  expect draw(result, traffic.policy).contains(shapes.xml())
}

test "each release's totals are beside its name" {
  current = dealt([Batch { count: 2000, ms: 100, minutes: 12 }, Batch { count: 3, ms: none }])
  trial = dealt([Batch { count: 1000, ms: 100 }, Batch { name: "new", count: 7, ms: none }])
  expect lines_of(page_of(current, trial).footnotes).first_items(2) == [
    "Current | 2,003 requests, 3 timeouts, 10 minutes compared, "
      + "332 requests outside the trial's minutes",
    "Trial | 1,007 requests, 7 timeouts, 10 minutes compared",
  ]
}

test "the table has a row for each required percentile, under the right titles" {
  // Three of the trial's ten minutes are slow, and each has some timeouts.
  trial = dealt([
    Batch { count: 665, ms: 105, minutes: 7 },
    Batch { count: 285, ms: 200, from: 7, minutes: 3 },
    Batch { count: 50, ms: none },
  ])
  page =
    page_of(steady(20_000, 100), trial, Policy { ..traffic.policy, required: [10, 70, 99, 99.9] })
  expect lines_of(page.figures) == [
    "required | current ms | trial ms | shift | band | allowed | beyond | finding",
    "p10 | 100 | 105 | +5 | +5 to +5 | +20 | 900 | within",
    "p70 | 100 | 200 | +100 | +5 to +100 | +20 | 300 | unclear",
    "p99 | 100 | timeout | +∞ | +∞ to +∞ | +20 | 10 | too slow",
    "p99.9 | - | - | - | - | - | 1 | too few",
  ]
  expect page.figures.split_text("class='strong ")
      .list()[1..]
      .map(rest => rest.cut(' ').0)
      .join(" ")
    == "within_allowance unclear too_slow too_few"
}

test "the table gives the current release's timeouts no time, and the lower count beyond" {
  trial = dealt([Batch { count: 4000, ms: 100 }, Batch { count: 1000, ms: none }])
  expect lines_of(page_of(steady(1000, none), trial).figures)[1..] == [
    "p50 | timeout | 100 | -∞ | -∞ to -∞ | +20 | 500 | within",
    "p99 | timeout | timeout | unknown | -∞ to +∞ | +20 | 10 | unclear",
  ]
}

test "the heading has the verdict, in its color, and every reason for it" {
  cases: List<(RequestLog, Str, Str, List<Text>)> = [
    (
      steady(1000, 100),
      "PASS",
      "passed",
      ["The whole band is within the allowance at every required percentile."],
    ),
    (
      steady(500, 100),
      "KEEP WAITING",
      "keep_waiting",
      ["Too few requests lie beyond p99: each release needs 10."],
    ),
    (
      steady(500, 200),
      "FAIL",
      "failed",
      [
        "The whole band is above the allowance at p50.",
        "Too few requests lie beyond p99: each release needs 10.",
      ],
    ),
  ]
  for (trial, headline, class, reasons) in cases {
    top = page_of(steady(1000, 100), trial).heading
    lines = lines_of(top)
    expect lines[0] == headline and lines[2..] == reasons
    expect top.contains("class='badge {class}'")
  }
}

// The widths of Helvetica's and Arial's characters from space to ~, in thousandths of the font
// size.
const character_widths: List<Int> = [
  278, 278, 355, 556, 556, 889, 667, 191, 333, 333, 389, 584, 278, 333, 278, 278, 556, 556, 556,
  556, 556, 556, 556, 556, 556, 556, 278, 278, 584, 584, 584, 556, 1015, 667, 667, 722, 722, 667,
  611, 778, 722, 278, 500, 667, 556, 833, 722, 778, 667, 778, 722, 667, 611, 722, 667, 944, 667,
  667, 611, 278, 278, 278, 469, 556, 333, 556, 556, 500, 556, 556, 278, 556, 556, 222, 222, 500,
  222, 833, 556, 556, 556, 556, 333, 500, 278, 556, 500, 722, 500, 500, 500, 334, 260, 334, 584,
]

fn width_of(words: Str, font_size: F64) -> F64 {
  shown =
    words.replace("&quot;", `"`).replace("&lt;", "<").replace("&gt;", ">").replace("&amp;", "&")
  font_size * F64(shown.bytes.sum(byte => character_widths[byte - ' '])) / 1000.0
}

// Where the longest line of reasons ends, when only the trial has types with these ASCII names.
fn end_of_reasons(names: [Text]) -> F64 {
  trial = dealt(names.map(name => Batch { name, count: 1, ms: 1 }))
  widths = lines_of(page_of(steady(0, 1), trial).heading)[2..].map(line => width_of(line, 14.0))
  left + (widths.max_by(each => each) else panic("there's always a reason"))
}

test "types that are named in capitals aren't cut off at the edge of the page" {
  names: List<Text> = [
    "MOBILE_ID_AUTHENTICATION_SESSION_OPEN",
    "MOBILE_ID_AUTHENTICATION_SESSION_POLL",
    "SMART_ID_AUTHENTICATION_SESSION_OPEN",
    "SMART_ID_AUTHENTICATION_SESSION_POLL",
    "SMART_ID_SIGNATURE_SESSION_DOWNLOAD",
  ]
  expect end_of_reasons(names) <= right
}

type Printable = u8 where ' ' <= it <= '~'
type NameSize = Int where 1 <= it <= 40

test "the reasons fit the page, whatever their names are made of" (
  runs: [(Printable, NameSize); 5],
) {
  expect end_of_reasons(runs.map(((byte, size)) => "{Char(byte)}".repeat(size))) <= right
}

test "the reasons and totals are all there and fit, with billions of requests and every percentile" {
  policy = Policy { ..traffic.policy, required: percentiles.plotted([]), min_minutes: 100_000 }
  many = 99_999_999_999
  var result = comparison.compare(steady(10_000, 100), steady(10_000, 100), policy)
  result.missed_cover = MissedCover { missed: many, total: many }
  result.share_change = ShareChange {
    minute: 0,
    current: Part { so_far: many, total: many },
    trial: Part { so_far: many / 2, total: many },
  }

  result.current = comparison.Release {
    requests: many,
    timeouts: many,
    set_aside: many,
    minutes: 999_999,
    worth: 99_999,
    shortage: :bunched,
    unmatched_types: [],
  }

  result.trial = comparison.Release { ..result.current, set_aside: 0 }
  for edit point in result.required_points {
    if edit point.reading is some(reading) { reading.is_often_over = true }
  }

  page = Page(draw(result, policy))
  reasons = wording.reasons(result, policy)
  lines = lines_of(page.heading)
  expect reasons.size == 5 and lines[2..].join(" ") == reasons.join(" ")
  expect lines[2..].all(line => left + width_of(line, 14.0) <= right)

  totals = wording.totals(result.current)
  expect lines_of(page.footnotes)[0] == "Current | {totals}"
  expect pixels(between(page.footnotes, "class='totals' x='", "'")) + width_of(totals, 13.0)
    <= right
}

test "the legend and the footnote give the policy" {
  policy = Policy {
    ..traffic.policy,
    allowance: :relative(7.5),
    min_beyond: 4,
    resampling: Resampling { seed: 8, count: 49, confidence: 90 },
  }

  page = page_of(steady(100, 100), steady(100, 100), policy)
  expect lines_of(page.legend)
    == ["shift | 90% band | under 4 requests beyond | allowed slowdown: 7.5% of the current time"]
  expect lines_of(page.footnotes)[2]
    == "Both are weighted to the current release's mix of requests. "
      + "The band is from 49 resamples of whole minutes, with seed 8."
}

test "the page grows with its table, so that no section is covered or cut off" {
  policy = Policy { ..traffic.policy, required: percentiles.plotted([]).first_items(each(1, 108)) }
  picture = draw(comparison.compare(steady(100, 100), steady(100, 200), policy), policy)
  var lowest = 0.0
  for section in sections_of(picture) {
    top = top_of(section)
    expect top >= lowest
    for line in labels_in(section) {
      lowest = max(lowest, top + pixels(between(line, " y='", "'")))
    }
  }

  expect lowest < height_of(picture)
}

// Types that are named t1, t2 and so on. The trial's last one is too slow.
fn numbered_types(count: Int) -> Breakdown {
  current = List.filled_by(count, at => Batch { name: "t{at + 1}", count: 20, ms: 100 })
  var trial = copy current
  trial[count - 1].ms = 200
  by_type.judge(dealt(current), dealt(trial), median_policy, naming(["t1"]))
}

test "the first six types get a panel, in order, and a line counts the rest" {
  sections = sections_of(draw_by_type(numbered_types(8), median_policy))
  (usual, own) = ("allowed slowdown: 20ms", "allowed slowdown: 50ms")
  expect sections[5..].map(section => lines_of(section).first_items(2).join(" / ")) == [
    "Each type alone",
    "&quot;t8&quot; | &quot;t1&quot; / FAIL | {usual} | PASS | {own}",
    "&quot;t2&quot; | &quot;t3&quot; / PASS | {usual} | PASS | {usual}",
    "&quot;t4&quot; | &quot;t5&quot; / PASS | {usual} | PASS | {usual}",
    "And 2 more types, judged but not drawn.",
  ]
  expect sections[6].contains("class='strong failed'")
    and sections[6].contains("class='strong passed'")
}

test "no type is counted unless it lacks a panel" {
  count = each(1, 5, 6, 7)
  picture = draw_by_type(numbered_types(count), median_policy)
  expect picture.count(">Trial minus current, in ms<") == min(count, 6)
  expect picture.contains("not drawn") == (count == 7)
  expect picture.contains(">And 1 more type,") == (count == 7)
}

test "each panel has its own type's plot, below the overall comparison as it was" {
  result = numbered_types(2)
  sections = sections_of(draw_by_type(result, median_policy))
  before = sections_of(draw(result.overall, median_policy))
  for at in 1..5 { expect sections[at].cut('>').1 == before[at].cut('>').1 }

  for (judged, start) in [(result.types[0], 36.0), (result.types[1], 504.0)] {
    shapes: Html = "{chart.draw_small(judged.alone, judged.policy, start, start + 420.0, y: 42.0)}"
    expect sections[6].contains(shapes.xml())
  }
}

data Box { left: F64, right: F64, top: F64, bottom: F64 }

// Where a label of ASCII or ∞ is. Bold text is taken to be a tenth wider.
fn box_of(label: Str, section_top: F64) -> Box {
  class = between(label, "class='", "'")
  var size = if class.contains("title") {
    21.0
  } else if class.contains("note") {
    12.0
  } else {
    13.0
  }

  if label.contains("' style='") { size = pixels(between(label, "font-size: ", "px")) }

  words = between(label, ">", "</text>").replace("&#39;", "'").replace("∞", "W").replace("…", "@")
  span = width_of(words, size) * if class.contains("strong") { 1.1 } else { 1.0 }
  before = if class.contains("end") {
    span
  } else if class.contains("middle") {
    span / 2.0
  } else {
    0.0
  }

  (x, y) = (pixels(between(label, " x='", "'")), section_top + pixels(between(label, " y='", "'")))
  Box { left: x - before, right: x - before + span, top: y - 0.9 * size, bottom: y + 0.2 * size }
}

// From the totals down, no label overlaps another or runs off the page.
fn expect_labels_apart(picture: Str) {
  height = height_of(picture)
  boxes = sections_of(picture)[4..].flat_map(section => {
    labels_in(section).map(label => box_of(label, top_of(section)))
  })

  for at, box in boxes {
    expect 0.0 < box.left and box.right < 960.0 and box.bottom < height
    expect boxes[..at].all(other => {
      other.right <= box.left
        or box.right <= other.left
        or other.bottom <= box.top
        or box.bottom <= other.top
    })
  }
}

type Digits = Int where 0 <= it <= 12

test "no label of a panel overlaps another or runs off, whatever the names and figures" (
  types: [(Printable, Digits, Digits, Allowance); 7],
  percentile: percentiles.Percentile,
) {
  var current = List<Batch>(), trial = List<Batch>(), type_policy = naming([])
  for at, (byte, before, after, allowed) in types {
    name = "{at}" + "{Char(byte)}".repeat(10 * at)
    current.push(Batch { name, count: 30, ms: 10.pow(before) })
    trial.push(Batch { name, count: 10 * at + 1, ms: 10.pow(after) })
    type_policy.allowances[name] = allowed
  }

  policy = Policy { ..median_policy, required: [percentile] }
  picture = draw_by_type(by_type.judge(dealt(current), dealt(trial), policy, type_policy), policy)
  expect_labels_apart(picture)
}

test "an odd name is kept in its place, in the reasons and on its panel, and adds no markup" {
  log = dealt([Batch { name: "<b>&\u{FFFF}\u{202E}" + "‱".repeat(99), count: 1, ms: 1 }])
  picture = draw_by_type(by_type.judge(log, log, median_policy, naming([])), median_policy)
  labels = labels_in(picture).filter(label => label.contains("‱"))
  expect labels.size == 2 and labels.all(label => label.contains("&lt;b&gt;&amp;��‱"))
  expect pixels(between(labels[0], "textLength='", "'")) <= right - left
  expect pixels(between(labels[1], "textLength='", "'")) <= panel_width
}

// The heading when the first of these types has changed its share, and they all time out.
fn heading_for(names: [Text]) -> Text {
  var result = comparison.compare(steady(20, 100), steady(20, none), median_policy)
  part = Part { so_far: 1, total: 1 }
  result.share_change = ShareChange { minute: 0, current: part, trial: part, type_name: names[0] }
  result.timing_out = names
  Page(draw(result, median_policy)).heading
}

test "the reasons about a type's share and timeouts fit, whatever the names" (
  runs: [(Printable, NameSize); 6],
) {
  lines = lines_of(heading_for(runs.map(((byte, size)) => "{Char(byte)}".repeat(size))))[2..]
  expect lines[1].starts_with("The trial's share of &quot;")
  expect lines.join(" ").ends_with("&quot; and 1 more type.")
  expect lines.all(line => left + width_of(line, 14.0) <= right)
}

test "an odd name is kept in its place without --by-type too" {
  accent = "\u{301}"
  top = heading_for(["<b>a{accent.repeat(50)}" + "‱".repeat(99)])
  labels = top.lines().filter(line => line.contains("‱"))
  expect labels.size == 2
  for label in labels {
    expect label.contains("&lt;b&gt;a{accent}{accent}‱")
    expect pixels(between(label, "textLength='", "'")) <= right - left
  }
}

test "the cutoff is shown once, below the totals, which wrap so that billions of requests fit" {
  since = Timestamp.parse("2027-01-08T11:30:00.123456789+02:00")
  (many, shown) = (99_999_999_999, "99,999,999,999")
  var result = by_type.judge(steady(20, 100), steady(20, 100), median_policy, naming([]))
  result.overall.trial = comparison.Release {
    ..result.overall.trial,
    requests: many,
    timeouts: many,
    before_cutoff: many,
    minutes: 999_999,
  }

  result.overall.current = comparison.Release { ..result.overall.trial, set_aside: many }
  picture =
    each(draw(result.overall, median_policy, since), draw_by_type(result, median_policy, since))
  totals = "{shown} requests, {shown} timeouts, 999,999 minutes compared, "
    + "{shown} requests before the cutoff"
  expect lines_of(sections_of(picture)[4]).first_items(4) == [
    "Current | {totals},",
    "{shown} requests outside the trial's minutes",
    "Trial | {totals}",
    "Judged since 2027-01-08T09:30:00.123456789Z.",
  ]
  expect picture.count("Judged since") == 1
  expect_labels_apart(picture)
}
