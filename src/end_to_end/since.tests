// Runs with --since.
import time { Timestamp }
import server/scenarios
import ../main { with_tool }
import ../model
import ./runs {
  all_within, each_type, expect_verdict, is_in_picture, ms_cell, rows, run_on, saved_picture,
  share_changed, table_of, too_slow,
}

const since_ten_past = "-p 50 --since 2027-01-08T09:10:00Z"

test "the time in the reason for a change of share gets the latest stage its verdict"
    with scenarios {
  with_tool(() => {
    current = rows("auth", 10, 8, ms: 200) + rows("auth", 10, 8, ms: 100, from: 10)
    trial = rows("auth", 10, 1, ms: 240) + rows("auth", 10, 6, ms: 120, from: 10)
    expect run_on(current, trial).stderr.contains(share_changed("09:10", 14, 50))

    ran = run_on(current, trial, since_ten_past)
    expect_verdict(ran, 1, [too_slow])
    expect table_of(ran) == ["p50 100 120 +20 +20 to +20 +10 30 too slow"]
  })
}

test "--since takes any zone, and is shown in UTC after the whole logs' totals" with scenarios {
  with_tool(() => {
    current = rows("auth", 10, 8, ms: 100) + rows("auth", 10, 8, ms: 200, from: 10)
    trial = rows("auth", 10, 1, ms: 100) + rows("auth", 10, 6, ms: 200, from: 10)
    ran = run_on(current, trial, "-p 50 --since 2027-01-08T11:10:00+02:00")
    expect_verdict(ran, 0, [all_within])
    expect ran.stderr.ends_with("""
      current: 160 requests, 0 timeouts, 10 minutes compared, 80 requests before the cutoff
      trial:   70 requests, 0 timeouts, 10 minutes compared, 10 requests before the cutoff
      Judged since 2027-01-08T09:10:00Z.

      """)
    expect is_in_picture("Judged since 2027-01-08T09:10:00Z.")
  })
}

test "a cold start is skipped, in whatever order and zone its rows come" with scenarios {
  with_tool(() => {
    cold_start = rows("auth", 10, 2, ms: 400) + ["2027-01-08T11:09:59.999+02:00,warm-up,900"]
    trial = rows("auth", 10, 2, ms: 105, from: 10) + cold_start
    ran = run_on(rows("auth", 20, 2, ms: 100), trial, since_ten_past)
    expect_verdict(ran, 0, [all_within])
    expect table_of(ran) == ["p50 100 105 +5 +5 to +5 +10 10 within"]
  })
}

test "a type that the trial had only before --since is one that it lacks" with scenarios {
  with_tool(() => {
    current = rows("auth", 20, 3, ms: 100) + rows("sign", 20, 1, ms: 300)
    ran = run_on(
      current,
      rows("auth", 20, 3, ms: 100) + rows("sign", 10, 1, ms: 300),
      since_ten_past,
    )
    expect_verdict(ran, 3, [`Only the current release has "sign", which can't be compared.`])
    expect table_of(ran) == ["p50 100 100 0 0 to 0 +10 15 within"]
  })
}

test "the current log has to cover just the trial's requests from --since on" with scenarios {
  with_tool(() => {
    trial = rows("auth", 10, 20, ms: 100) + rows("auth", 12, 2, ms: 100, from: 10)
    expect_verdict(run_on(rows("auth", 20, 2, ms: 100), trial, since_ten_past), 3, [
      "The current log misses the minutes of 4 of the trial's 24 requests.",
    ])
    expect_verdict(run_on(rows("auth", 12, 2, ms: 100, from: 10), trial, since_ten_past), 0, [
      all_within,
    ])

    stray = rows("auth", 1, 15, ms: 100) + rows("sign", 1, 1, ms: 100, from: 10)
    expect run_on(rows("auth", 1, 16, ms: 100), stray, since_ten_past).stderr
      .contains("The current log misses the minutes of 1 of the trial's 1 request.")
  })
}

test "requests before --since are counted apart from those that are set aside or uncovered"
    with scenarios {
  with_tool(() => {
    trial = rows("auth", 5, 3, ms: none) + rows("auth", 12, 2, ms: 100, from: 12)
    ran = run_on(rows("auth", 22, 2, ms: 100), trial, since_ten_past)
    expect_verdict(ran, 3, ["The current log misses the minutes of 4 of the trial's 24 requests."])
    expect table_of(ran) == ["p50 100 100 0 0 to 0 +10 10 within"]
    expect ran.stderr.lines().last_items(3) == [
      "current: 44 requests, 0 timeouts, 10 minutes compared, 20 requests before the cutoff, "
        + "4 requests outside the trial's minutes",
      "trial:   39 requests, 15 timeouts, 12 minutes compared, 15 requests before the cutoff",
      "Judged since 2027-01-08T09:10:00Z.",
    ]
  })
}

test "a --since after every request means keep waiting" with scenarios {
  with_tool(() => {
    log = rows("auth", 20, 2, ms: 100)
    ran = run_on(log, log, "-p 50 --since 2027-01-08T10:00:00Z")
    expect_verdict(ran, 3, [
      "Too few requests lie beyond p50: each release needs 10.",
      "The current release has 0 minutes to resample, and needs 10.",
      "The trial release has 0 minutes to resample, and needs 10.",
    ])
    expect table_of(ran) == ["p50 - - - - - 0 too few"]
  })
}

test "requests before --since neither fail a type nor keep it from being minor" with scenarios {
  with_tool(() => {
    others = rows("auth", 20, 4, ms: 200) + rows("revoke", 11, 1, ms: 300)
    trial = others + rows("status", 10, 2, ms: 90) + rows("status", 10, 2, ms: 40, from: 10)
    ran = run_on(others + rows("status", 20, 2, ms: 40), trial, "{since_ten_past} --by-type")
    expect_verdict(ran, 0, [all_within, `Too rare to wait for: "revoke".`])
    expect table_of(ran) == ["p50 200 200 0 0 to 0 +20 30 within"]
  })
}

test "a --since before every request only adds its line, to each type's summary too"
    with scenarios {
  with_tool(() => {
    current = rows("auth", 10, 3, ms: 100) + rows("sign", 10, 2, ms: 300)
    trial = rows("auth", 10, 3, ms: 100) + rows("sign", 10, 2, ms: 360)
    expected = run_on(current, trial, each_type).stderr.lines().map(line => {
      if line.starts_with("trial: ") {
        "{line}\nJudged since 2027-01-08T08:00:00Z.\n"
      } else {
        "{line}\n"
      }
    })

    ran = run_on(current, trial, "{each_type} --since 2027-01-08T08:00:00Z")
    expect_verdict(ran, 1, [`Too slow when judged alone: "sign".`])
    expect ran.stderr == expected.join("")
    expect ran.stderr.count("Judged since") == 3 and saved_picture().count("Judged since") == 1
  })
}

// There are few times, 20 seconds apart, so that a cutoff often ties with a row or splits a minute.
type Tick = Int where 0 <= it <= 11

data TimedRow { tick: Tick, zone: time.Offset, kind: model.Kind, ms: model.Time? }

fn time_at(tick: Tick, zone: time.Offset) -> Text {
  Timestamp.of(Moment.from_seconds(20 * tick)).format_with_offset(zone)
}

fn rows_from(first: Tick, timed: [TimedRow]) -> List<Text> {
  timed
    .filter(row => row.tick >= first)
    .map(row => "{time_at(row.tick, row.zone)},{row.kind.name},{ms_cell(row.ms)}")
}

// The exit code, the summary and the picture's sections, apart from the totals and the cutoff.
fn judgment_of(current: [Text], trial: [Text], options: Str) -> (Int, Text, List<Text>) {
  ran = run_on(current, trial, options)
  expect ran.exit_code is 0 | 1 | 3
  lines = ran.stderr.lines().filter(line => {
    not ["current: ", "trial: ", "Judged since "].any(start => line.starts_with(start))
  })

  // The cutoff's line makes the page taller, and moves the panels down.
  picture = saved_picture()
  sections = picture.split_text("<g ").list()[1..].filter_map(group => { "{try group.cut('>').1}" })
  (ran.exit_code, lines.join("\n"), sections.filter(section => not section.contains("'totals'")))
}

test "--since judges just as a run on logs that were cut by hand" (
  current: [TimedRow; 16],
  trial: [TimedRow; 16],
  first: Tick,
  zone: time.Offset,
  is_by_type: Bool,
) with scenarios {
  var options = "-p 25 -a 2ms --min-beyond 1 --min-minutes 1 --confidence 70 --resamples 19"
  if is_by_type { options.add(" --by-type --minor 30") }
  with_tool(() => {
    since = "--since {time_at(first, zone)}"
    expect judgment_of(rows_from(0, current), rows_from(0, trial), "{options} {since}")
      == judgment_of(rows_from(first, current), rows_from(first, trial), options)
  })
}
