// These tests run the real main on a simulated machine.
import server/scenarios { CommandResult, run_command }
import ./model

// Rows of one type for a run of minutes, which starts `from` minutes after 09:00 on 2027-01-08.
// They all take `ms`, or time out if that's none.
fn rows(
  name: Str,
  minutes: Int,
  per_minute: Int,
  ms: Int?,
  from: Int = 0,
  zone: Str = "Z",
) -> List<Text> {
  nine = time.parse("2027-01-08T09:00:00Z") else panic("not a time")
  outcome = ms_cell(ms)
  var lines = List<Text>()
  for minute in from..from + minutes {
    clock = time.format(nine + 1m * minute)
    for number in 0..per_minute {
      lines.push("{clock.cut_last(':').0}:{(number % 60).zero_pad(2)}{zone},{name},{outcome}")
    }
  }

  lines
}

fn ms_cell(ms: Int?) -> Text {
  if ms is some(number) { "{number}" } else { "timeout" }
}

// Ten minutes of rows, which take `ms` in the first minute and 1 ms more in each of the others.
fn slowing(name: Str, per_minute: Int, ms: Int) -> List<Text> {
  var lines = List<Text>()
  for minute in 0..10 {
    lines.append(rows(name, 1, per_minute, ms + minute, from: minute))
  }

  lines
}

fn log_file(lines: [Text], ending: Str = "\n") -> Text {
  "time,type,ms{ending}" + lines.map(line => line + ending).join("")
}

fn sample(per_minute: Int, ms: Int) -> Text {
  log_file(slowing("sign", per_minute, ms), ending: "\r\n")
}

fn with_tool(scene: fn()) { scenarios.run(main, autostart: false, scene) }

// The tool, on a machine that already has these logs.
fn with_samples(scene: fn()) {
  files: List<(Text, Text)> = [
    ("current", sample(100, ms: 100)),
    ("similar", sample(100, ms: 105)),
    ("slow", sample(100, ms: 150)),
    ("sliver", sample(10, ms: 100)),
    ("odd", sample(100, ms: 100) + "2027-01-08T09:00:00Z,<script>&õ,timeout\n"),
    ("broken", log_file(["2027-01-08T09:00:00Z,sign,-4"])),
  ]
  scenarios.run(main, autostart: false, files: files.map(file => (file.0[..], file.1.bytes)), scene)
}

fn code_of(arguments: Str) -> Int { run_command("{arguments} --resamples 39").exit_code }

fn run_on(current: [Text], trial: [Text], options: Str = "-p 50") -> CommandResult {
  scenarios.write_file("current.csv", log_file(current))
  scenarios.write_file("trial.csv", log_file(trial))
  run_command("current.csv trial.csv -o plot.svg {options}")
}

fn refusal(message: Str) -> CommandResult {
  CommandResult { exit_code: 2, stderr: "shiftplot: {message}\n" }
}

// The summary has just these reasons, and so does the picture, where a long one is wrapped.
fn expect_verdict(ran: CommandResult, code: Int, reasons: [Str]) {
  expect ran.exit_code == code and ran.stdout == ""
  expect ran.stderr.cut_text("\n\n").0.lines()[1..] == reasons
  labels = saved_picture().lines().filter(line => line.starts_with("<text class='reason' "))
  shown = labels.filter_map(label => label.trim_suffix("</text>").cut('>').1)
  expect shown.join(" ") == reasons.join(" ")
}

fn expect_totals(ran: CommandResult, current: Str, trial: Str) {
  expect ran.stderr.ends_with("\ncurrent: {current}\ntrial:   {trial}\n")
  expect is_in_picture(current) and is_in_picture(trial)
}

// The rows of the summary's first table, with single spaces.
fn table_of(ran: CommandResult) -> List<Text> {
  figures = ran.stderr.split_text("\n\n").get(1) else panic("no table")
  figures.lines()[1..].map(row => row.words().list().join(" "))
}

fn is_in_picture(label: Str) -> Bool { saved_picture().contains(">{label}</text>") }

fn saved_picture() -> Text {
  saved = scenarios.read_file("plot.svg") else panic("no picture was saved")
  saved.replace("&#39;", "'").replace("&quot;", `"`)
}

const all_within = "The whole band is within the allowance at every required percentile."
const too_slow = "The whole band is above the allowance at p50."
const signs_time_out = `Most of the trial's requests time out for "sign".`

fn share_changed(clock: Str, trial: Int, current: Int, subject: Str = "traffic") -> Text {
  "The trial's share of {subject} changed: before 2027-01-08T{clock}:00Z, "
    + "it had {trial}% of its requests, and the current release {current}%."
}

const each_type = "-p 50 --by-type"
const since_ten_past = "-p 50 --since 2027-01-08T09:10:00Z"

test "each verdict has its exit code" with scenarios {
  with_samples(() => {
    expect code_of("current similar") == 0
    expect code_of("current slow") == 1
    expect code_of("slow current") == 0
    expect code_of("current sliver") == 3
  })
}

test "the options set the policy" with scenarios {
  with_samples(() => {
    expect code_of("current slow --allow 50ms") == 0
    expect code_of("current slow --allow 49.999ms") == 1
    expect code_of("current similar --allow 4%") == 1
    expect code_of("current sliver -p 90 -p 12.5 -p 90") == 0
    expect code_of("current sliver --min-beyond 1") == 0
    expect code_of("current similar --min-minutes 11") == 3
  })
}

test "by default, it weights to the current mix and draws a 95% band" with scenarios {
  with_samples(() => {
    printed = run_command("current sliver").stdout
    expect printed.contains("weighted to the current release&#39;s mix")
    expect printed.contains(">95% band<") and printed.contains(">under 10 requests beyond<")
    expect printed.contains("from 1,000 resamples of whole minutes, with seed 1.")
  })
}

test "the options for resampling reach the picture" with scenarios {
  with_samples(() => {
    printed = run_command("current sliver --confidence 80 --resamples 70 --seed 6").stdout
    expect printed.contains(">80% band<")
    expect printed.contains("from 70 resamples of whole minutes, with seed 6.")
  })
}

test "a rare type's slowdown decides p75 only in the even mix" with scenarios {
  with_tool(() => {
    for (name, ms) in [("before", 500), ("after", 900)] {
      scenarios.write_file(name, log_file(slowing("sign", 90, ms: 100) + slowing("renew", 10, ms)))
    }

    expect code_of("before after -p 75") == 0
    expect code_of("before after -p 75 --mix even") == 1
  })
}

test "by default, a verdict takes ten minutes" with scenarios {
  with_tool(() => {
    (ten, nine) = (rows("auth", 10, 4, ms: 100), rows("auth", 9, 4, ms: 100))
    expect run_on(ten, nine).exit_code == 3
    expect run_on(ten, nine, "-p 50 --min-minutes 9").exit_code == 0
  })
}

test "by default, it allows 10% at p50, p90, p95 and p99" with scenarios {
  with_samples(() => {
    ran = run_command("current similar")
    expect ran.exit_code == 0
    expect ran.stderr == """
      PASS
      The whole band is within the allowance at every required percentile.

      required  current ms  trial ms  shift      band  allowed  beyond  finding
      p50              104       109     +5  +5 to +5    +10.4     500  within
      p90              108       113     +5  +5 to +5    +10.8     100  within
      p95              109       114     +5  +5 to +5    +10.9      50  within
      p99              109       114     +5  +5 to +5    +10.9      10  within

      current: 1,000 requests, 0 timeouts, 10 minutes compared
      trial:   1,000 requests, 0 timeouts, 10 minutes compared

      """
  })
}

test "timeouts count in repeated rows, in any spelling and on an unfinished line" with scenarios {
  with_samples(() => {
    timeouts =
      ["timeout", "timeout", " TIMEOUT ", `"Timeout"`].map(ms => "2027-01-08T09:00:00Z,sign,{ms}")
    scenarios.write_file("trial", sample(10, ms: 100) + "\n" + timeouts.join("\n"))
    expect run_command("current trial --resamples 39").stderr
      .contains("trial:   104 requests, 4 timeouts,")
  })
}

test "a mistake gives a message and no verdict" with scenarios {
  with_samples(() => {
    expect run_command("current x") == refusal(`"x": no such file or folder`)
    expect run_command("current broken")
      == refusal("broken, line 2: expected the word timeout, or milliseconds from 0 to 10^12")
    expect run_command("current ./current") == refusal("CURRENT and TRIAL are the same file")
    expect run_command("current slow --resamples 38")
      == refusal("that --confidence needs more --resamples")
    for option in [
      "-p 0", "-p 100", "--allow 5", "--min-beyond 0", "--confidence 0.95", "--mix x",
    ] {
      expect code_of("current similar {option}") == 2
    }
  })
}

test "the picture is printed or saved, and shows the verdict and the allowance" with scenarios {
  with_samples(() => {
    for (trial, shown) in [("similar", "PASS"), ("slow", "FAIL"), ("sliver", "KEEP WAITING")] {
      arguments = "current {trial} --resamples 39 --allow 12.5ms --mix even"
      printed = run_command(arguments).stdout
      expect printed.starts_with("<svg ") and printed.ends_with("</svg>\n")
      expect printed.contains(">{shown}<") and printed.contains(">allowed slowdown: 12.5ms<")
      expect printed.contains("an even share")
      expect run_command("{arguments} -o plot.svg").stdout == ""
      expect scenarios.read_file("plot.svg") == printed
    }
  })
}

test "a type's name can't add markup to the picture" with scenarios {
  with_samples(() => {
    printed = run_command("current odd --resamples 39").stdout
    expect printed.contains("&lt;script&gt;&amp;õ") and not printed.contains("<script")
    expect printed.contains(">1,001 requests, 1 timeout, 10 minutes compared<")
  })
}

test "a picture that can't be saved is an error, and never replaces an input" with scenarios {
  with_samples(() => {
    expect code_of("current similar -o missing/plot.svg") == 2
    expect run_command("current similar -o similar") == refusal("--out is one of the inputs")
    expect scenarios.read_file("similar") == sample(100, ms: 105)
    expect run_command("current similar -o ./current") == refusal("--out is one of the inputs")
    expect scenarios.read_file("current") == sample(100, ms: 100)
  })
}

test "a busy hour before the trial doesn't hide its slowdown" with scenarios {
  with_tool(() => {
    ran = run_on(
      rows("auth", 30, 2, ms: 200, from: -30) + rows("auth", 10, 2, ms: 100),
      rows("auth", 10, 2, ms: 130),
    )
    expect_verdict(ran, 1, [too_slow])
  })
}

test "a quiet hour before the trial counts only in the totals" with scenarios {
  with_tool(() => {
    earlier = rows("auth", 30, 2, ms: 100, from: -30) + rows("sign", 1, 1, ms: none, from: -5)
    ran = run_on(earlier + rows("auth", 10, 2, ms: 200), rows("auth", 10, 2, ms: 200))
    expect_verdict(ran, 0, [all_within])
    expect_totals(
      ran,
      "81 requests, 1 timeout, 10 minutes compared, 61 requests outside the trial's minutes",
      "20 requests, 0 timeouts, 10 minutes compared",
    )
  })
}

test "a current log that stops early gives no verdict" with scenarios {
  with_tool(() => {
    ran = run_on(
      rows("auth", 10, 2, ms: 200),
      rows("auth", 10, 2, ms: 260) + rows("auth", 30, 2, ms: 130, from: 10),
    )
    expect_verdict(ran, 3, [
      "The current log misses the minutes of 60 of the trial's 80 requests.",
      share_changed("09:10", 25, 100),
    ])
  })
}

test "the current log has to cover 90% of the trial's requests" with scenarios {
  with_tool(() => {
    current = rows("auth", 18, 2, ms: 100)
    covered = run_on(current, rows("auth", 20, 2, ms: 100))
    expect_verdict(covered, 0, [all_within])
    expect_totals(
      covered,
      "36 requests, 0 timeouts, 18 minutes compared",
      "40 requests, 0 timeouts, 20 minutes compared",
    )
    expect_verdict(
      run_on(current, rows("auth", 20, 2, ms: 130) + rows("auth", 1, 1, ms: 130, from: 20)),
      3,
      [too_slow, "The current log misses the minutes of 5 of the trial's 41 requests."],
    )
  })
}

test "an earlier day can't serve as the current log" with scenarios {
  with_tool(() => {
    yesterday = rows("auth", 10, 100, ms: 100, from: -24 * 60)
    expect_verdict(run_on(yesterday, rows("auth", 10, 100, ms: 100)), 3, [
      "Too few requests lie beyond p50: each release needs 10.",
      "The current log misses the minutes of 1,000 of the trial's 1,000 requests.",
      "The current release has 0 minutes to resample, and needs 10.",
      "The trial release has 0 minutes to resample, and needs 10.",
      `Only the trial release has "auth", which can't be compared.`,
    ])
  })
}

// The current release takes 200 ms, but 8 s in its last minute.
fn with_bad_minute(minutes: Int, per_minute: Int) -> List<Text> {
  rows("auth", minutes - 1, per_minute, ms: 200)
    + rows("auth", 1, per_minute, ms: 8000, from: minutes - 1)
}

test "one bad minute doesn't buy the trial a larger allowance" with scenarios {
  with_tool(() => {
    expect_verdict(run_on(with_bad_minute(30, 40), rows("auth", 30, 40, ms: 590), "-p 99"), 3, [
      "The allowance at p99 depends on the current release's slower minutes.",
    ])

    (current, options) = (with_bad_minute(12, 4), "-p 95 --min-beyond=2")
    ran = run_on(current, rows("auth", 12, 4, ms: 590), options)
    expect_verdict(ran, 3, [
      "The allowance at p95 depends on the current release's slower minutes.",
    ])
    expect table_of(ran) == ["p95 8,000 590 -7,410 -7,410 to +390 +800 2 unclear"]
    expect is_in_picture("unclear")
  })
}

test "despite one bad minute, a trial may touch the percentage or a fixed allowance"
    with scenarios {
  with_tool(() => {
    (current, options) = (with_bad_minute(12, 4), "-p 95 --min-beyond=2")
    expect_verdict(run_on(current, rows("auth", 12, 4, ms: 220), options), 0, [all_within])
    expect_verdict(run_on(current, rows("auth", 12, 4, ms: 590), "{options} -a 390ms"), 0, [
      all_within,
    ])
  })
}

// One busy minute, and a stray request in each of the next nine.
fn bunched(busy: Int, ms: Int) -> List<Text> {
  rows("auth", 1, busy, ms) + rows("auth", 9, 1, ms, from: 1)
}

test "stray requests don't make up a release's minutes" with scenarios {
  with_tool(() => {
    even = rows("auth", 10, 4, ms: 100)
    for (busy, percent) in [(50, 85), (1000, 99)] {
      expect_verdict(run_on(even, bunched(busy, ms: 100)), 3, [
        share_changed("09:01", percent, 10),
        "The trial release's requests are bunched: they're worth 1 minute, and it needs 10.",
      ])
    }

    expect_verdict(run_on(bunched(50, ms: 100), bunched(50, ms: 100)), 3, [
      "The current release's requests are bunched: they're worth 1 minute, and it needs 10.",
      "The trial release's requests are bunched: they're worth 1 minute, and it needs 10.",
    ])

    ran = run_on(bunched(20, ms: 50), even)
    expect_verdict(ran, 3, [
      too_slow,
      share_changed("09:01", 10, 69),
      "The current release's requests are bunched: they're worth 2 minutes, and it needs 10.",
    ])
    expect_totals(
      ran,
      "29 requests, 0 timeouts, 10 minutes compared",
      "40 requests, 0 timeouts, 10 minutes compared",
    )
  })
}

test "a slow trial that's ramped up at a quiet time waits, and each stage alone fails"
    with scenarios {
  with_tool(() => {
    current = rows("auth", 30, 5, ms: 200) + rows("auth", 10, 5, ms: 100, from: 30)
    (early, late) = (rows("auth", 30, 1, ms: 260), rows("auth", 10, 30, ms: 130, from: 30))
    expect_verdict(run_on(current, early + late), 3, [share_changed("09:30", 9, 75)])
    for stage in [early, late] { expect_verdict(run_on(current, stage), 1, [too_slow]) }
  })
}

test "a healthy trial that's ramped up at the peak waits, and each stage alone passes"
    with scenarios {
  with_tool(() => {
    current = rows("auth", 30, 5, ms: 100) + rows("auth", 10, 5, ms: 200, from: 30)
    (early, late) = (rows("auth", 30, 2, ms: 100), rows("auth", 10, 40, ms: 200, from: 30))
    expect_verdict(run_on(current, early + late), 3, [too_slow, share_changed("09:30", 13, 75)])
    for stage in [early, late] { expect_verdict(run_on(current, stage), 0, [all_within]) }
  })
}

test "a gap of a tenth is no change of share, but one more request makes it one" with scenarios {
  with_tool(() => {
    current = rows("auth", 20, 25, ms: 100)
    rising = rows("auth", 10, 20, ms: 100) + rows("auth", 10, 30, ms: 100, from: 10)
    expect_verdict(run_on(current, rising), 0, [all_within])

    falling = rows("auth", 10, 30, ms: 100) + rows("auth", 10, 20, ms: 100, from: 10)
    expect_verdict(run_on(current, falling), 0, [all_within])
    expect_verdict(run_on(current, falling + rows("auth", 1, 1, ms: 100)), 3, [
      share_changed("09:10", 60, 50),
    ])
  })
}

test "with 100 requests, the gap may be 0.2 and no more" with scenarios {
  with_tool(() => {
    current = rows("auth", 20, 10, ms: 100)
    trial = rows("auth", 10, 3, ms: 130) + rows("auth", 10, 7, ms: 130, from: 10)
    expect_verdict(run_on(current, trial), 1, [too_slow])
    expect_verdict(run_on(current, trial + rows("auth", 1, 1, ms: 130, from: 10)), 3, [
      too_slow,
      share_changed("09:10", 30, 50),
    ])
  })
}

test "the earlier of two equal gaps is given, in UTC, and 12.5% goes up" with scenarios {
  with_tool(() => {
    current = rows("auth", 30, 5, ms: 100, zone: "+02:00")
    trial = rows("auth", 30, 2, ms: 100, zone: "+02:00")
      + rows("auth", 10, 10, ms: 100, from: 10, zone: "+02:00")
    expect_verdict(run_on(current, trial), 3, [share_changed("07:10", 13, 33)])
  })
}

test "a burst of a type that isn't compared is no change of share" with scenarios {
  with_tool(() => {
    burst = rows("enroll", 5, 30, ms: 50, from: 15)
    expect_verdict(run_on(rows("auth", 20, 10, ms: 100), rows("auth", 20, 5, ms: 130) + burst), 1, [
      too_slow,
      `Only the trial release has "enroll", which can't be compared.`,
    ])
  })
}

fn with_status(ms: Int, name: Str = "status") -> List<Text> {
  rows("auth", 10, 6, ms: 200) + rows(name, 10, 2, ms)
}

test "a quick type that takes twice as long fails the trial only with --by-type" with scenarios {
  with_tool(() => {
    expect_verdict(run_on(with_status(40), with_status(80)), 0, [all_within])

    ran = run_on(with_status(40), with_status(80), each_type)
    expect_verdict(ran, 1, [`Too slow when judged alone: "status".`])
    expect saved_picture().contains("<title>Old and new response times: FAIL</title>")
    expect saved_picture().contains("class='badge failed'") and is_in_picture("FAIL")
    expect ran.stderr == """
      FAIL
      Too slow when judged alone: "status".

      required  current ms  trial ms  shift    band  allowed  beyond  finding
      p50              200       200      0  0 to 0      +20      40  within

      current: 80 requests, 0 timeouts, 10 minutes compared
      trial:   80 requests, 0 timeouts, 10 minutes compared

      Type "status": FAIL
      The whole band is above the allowance at p50.

      required  current ms  trial ms  shift        band  allowed  beyond  finding
      p50               40        80    +40  +40 to +40       +4      10  too slow

      current: 20 requests, 0 timeouts, 10 minutes compared
      trial:   20 requests, 0 timeouts, 10 minutes compared

      Type "auth": PASS
      The whole band is within the allowance at every required percentile.

      required  current ms  trial ms  shift    band  allowed  beyond  finding
      p50              200       200      0  0 to 0      +20      30  within

      current: 60 requests, 0 timeouts, 10 minutes compared
      trial:   60 requests, 0 timeouts, 10 minutes compared

      """
  })
}

test "a type with an = in its name can have its own allowance" with scenarios {
  with_tool(() => {
    (current, trial) = (with_status(40, "op=status"), with_status(80, "op=status"))
    ran = run_on(current, trial, "{each_type} --allow-for op=status=40ms")
    expect_verdict(ran, 0, [all_within])
    expect ran.stderr.contains(`Type "op=status": PASS`)
  })
}

fn with_revokes(auth_per_minute: Int) -> List<Text> {
  rows("auth", 10, auth_per_minute, ms: 200) + rows("revoke", 4, 1, ms: 300)
}

test "a type with under 5% of the compared requests isn't waited for" with scenarios {
  with_tool(() => {
    expect_verdict(run_on(with_revokes(9), with_revokes(3), each_type), 0, [
      all_within,
      `Too rare to wait for: "revoke".`,
    ])

    // Of the 100 requests that aren't set aside, 5 are revokes.
    current = rows("auth", 10, 9, ms: 200)
      + rows("auth", 5, 1, ms: 200)
      + rows("auth", 1, 10, ms: 200, from: 20)
      + rows("revoke", 5, 1, ms: 300)
    expect_verdict(run_on(current, with_revokes(3), each_type), 3, [`Still waiting for "revoke".`])
    expect run_on(current, with_revokes(3), "{each_type} --minor 5.001").exit_code == 0
  })
}

test "minor types still fail, and go by the current release's requests" with scenarios {
  with_tool(() => {
    current =
      rows("auth", 10, 6, ms: 200) + rows("sign", 10, 2, ms: 400) + rows("status", 10, 3, ms: 40)
    trial = with_status(80) + rows("sign", 10, 3, ms: none)
    expect_verdict(run_on(current, trial, "{each_type} --minor 30"), 1, [
      signs_time_out,
      `Too slow when judged alone: "status", "sign".`,
    ])
  })
}

test "a change of the overall share keeps the trial waiting, though a type fails" with scenarios {
  with_tool(() => {
    current = rows("auth", 20, 5, ms: 200) + rows("status", 20, 1, ms: 40)
    trial = rows("auth", 10, 1, ms: 200)
      + rows("auth", 10, 9, ms: 200, from: 10)
      + rows("status", 20, 1, ms: 80)
    expect_verdict(run_on(current, trial, each_type), 3, [
      share_changed("09:10", 17, 50),
      `Too slow when judged alone: "status".`,
      `Still waiting for "auth".`,
    ])
  })
}

test "a named type is waited for, however rare or misspelled it is" with scenarios {
  with_tool(() => {
    options = "{each_type} --allow-for revoke=50% --allow-for atuh=5ms"
    expect_verdict(run_on(with_revokes(9), with_revokes(3), options), 3, [
      `Still waiting for "revoke".`,
      `Nothing to compare for "atuh".`,
    ])
  })
}

test "a type's summary is that of a run on just its rows, with every option" with scenarios {
  with_tool(() => {
    // The trial's first minute has no status check, and it has no request before that.
    var current = List<Text>(), trial = List<Text>()
    for minute in -2..20 {
      current.append(rows("status", 1, 3, ms: 40 + minute % 7, from: minute))
      if minute > 0 {
        trial.append(rows("status", 1, 2, ms: 45 + minute, from: minute))
      }
    }

    others = rows("auth", 20, 6, ms: 200)
    options = "-p 25 -p 80 --min-beyond 3 --min-minutes 5 --confidence 80 --resamples 19 --seed 4"
    alone = run_on(current, trial, "{options} --allow 30%")
    ran = run_on(others + current, others + trial, "{options} --by-type --allow-for status=30%")
    expect alone.stderr.contains("9 requests outside the trial's minutes")
    expect ran.stderr.contains("\n\nType \"status\": {alone.stderr}")
  })
}

test "with no type to judge, --by-type adds nothing" with scenarios {
  with_tool(() => {
    expect run_on(with_status(40), [], each_type) == run_on(with_status(40), [])
  })
}

test "a mistake in the options for types gives no verdict" with scenarios {
  with_samples(() => {
    expect run_command("current similar --allow-for status=40ms")
      == refusal("--allow-for needs --by-type")
    expect run_command("current similar --minor 5") == refusal("--minor needs --by-type")
    expect run_command("current similar --by-type --allow-for sign=5ms --allow-for sign=5ms")
      == refusal(`--allow-for names "sign" twice`)
    for option in [
      "--minor -1", "--minor 100.001", "--minor 0.0001", "--minor 5%", "--allow-for sign",
      "--allow-for =5ms", "--allow-for sign=5",
    ] {
      expect code_of("current similar --by-type {option}") == 2
    }

    for option in ["--minor 0", "--minor 100", "--minor 0.001"] {
      expect code_of("current similar --by-type {option}") == 0
    }
  })
}

test "the time in the reason for a change of share gets the latest stage its verdict"
    with scenarios {
  with_tool(() => {
    current = rows("auth", 10, 8, ms: 200) + rows("auth", 10, 8, ms: 100, from: 10)
    trial = rows("auth", 10, 1, ms: 240) + rows("auth", 10, 6, ms: 120, from: 10)
    expect run_on(current, trial).stderr.contains(share_changed("09:10", 14, 50))

    ran = run_on(current, trial, since_ten_past)
    expect_verdict(ran, 1, [too_slow])
    expect table_of(ran) == ["p50 100 120 +20 +20 to +20 +10 30 too slow"]
  })
}

test "--since takes any zone, and is shown in UTC after the whole logs' totals" with scenarios {
  with_tool(() => {
    current = rows("auth", 10, 8, ms: 100) + rows("auth", 10, 8, ms: 200, from: 10)
    trial = rows("auth", 10, 1, ms: 100) + rows("auth", 10, 6, ms: 200, from: 10)
    ran = run_on(current, trial, "-p 50 --since 2027-01-08T11:10:00+02:00")
    expect_verdict(ran, 0, [all_within])
    expect ran.stderr.ends_with("""
      current: 160 requests, 0 timeouts, 10 minutes compared, 80 requests before the cutoff
      trial:   70 requests, 0 timeouts, 10 minutes compared, 10 requests before the cutoff
      Judged since 2027-01-08T09:10:00Z.

      """)
    expect is_in_picture("Judged since 2027-01-08T09:10:00Z.")
  })
}

test "a cold start is skipped, in whatever order and zone its rows come" with scenarios {
  with_tool(() => {
    cold_start = rows("auth", 10, 2, ms: 400) + ["2027-01-08T11:09:59.999+02:00,warm-up,900"]
    trial = rows("auth", 10, 2, ms: 105, from: 10) + cold_start
    ran = run_on(rows("auth", 20, 2, ms: 100), trial, since_ten_past)
    expect_verdict(ran, 0, [all_within])
    expect table_of(ran) == ["p50 100 105 +5 +5 to +5 +10 10 within"]
  })
}

test "a type that the trial had only before --since is one that it lacks" with scenarios {
  with_tool(() => {
    current = rows("auth", 20, 3, ms: 100) + rows("sign", 20, 1, ms: 300)
    ran = run_on(
      current,
      rows("auth", 20, 3, ms: 100) + rows("sign", 10, 1, ms: 300),
      since_ten_past,
    )
    expect_verdict(ran, 3, [`Only the current release has "sign", which can't be compared.`])
    expect table_of(ran) == ["p50 100 100 0 0 to 0 +10 15 within"]
  })
}

test "the current log has to cover just the trial's requests from --since on" with scenarios {
  with_tool(() => {
    trial = rows("auth", 10, 20, ms: 100) + rows("auth", 12, 2, ms: 100, from: 10)
    expect_verdict(run_on(rows("auth", 20, 2, ms: 100), trial, since_ten_past), 3, [
      "The current log misses the minutes of 4 of the trial's 24 requests.",
    ])
    expect_verdict(run_on(rows("auth", 12, 2, ms: 100, from: 10), trial, since_ten_past), 0, [
      all_within,
    ])

    stray = rows("auth", 1, 15, ms: 100) + rows("sign", 1, 1, ms: 100, from: 10)
    expect run_on(rows("auth", 1, 16, ms: 100), stray, since_ten_past).stderr
      .contains("The current log misses the minutes of 1 of the trial's 1 request.")
  })
}

test "a --since after every request means keep waiting" with scenarios {
  with_tool(() => {
    log = rows("auth", 20, 2, ms: 100)
    ran = run_on(log, log, "-p 50 --since 2027-01-08T10:00:00Z")
    expect_verdict(ran, 3, [
      "Too few requests lie beyond p50: each release needs 10.",
      "The current release has 0 minutes to resample, and needs 10.",
      "The trial release has 0 minutes to resample, and needs 10.",
    ])
    expect table_of(ran) == ["p50 - - - - - 0 too few"]
  })
}

test "requests before --since neither fail a type nor keep it from being minor" with scenarios {
  with_tool(() => {
    others = rows("auth", 20, 4, ms: 200) + rows("revoke", 11, 1, ms: 300)
    trial = others + rows("status", 10, 2, ms: 90) + rows("status", 10, 2, ms: 40, from: 10)
    ran = run_on(others + rows("status", 20, 2, ms: 40), trial, "{since_ten_past} --by-type")
    expect_verdict(ran, 0, [all_within, `Too rare to wait for: "revoke".`])
    expect table_of(ran) == ["p50 200 200 0 0 to 0 +20 30 within"]
  })
}

test "a --since before every request only adds its line, to each type's summary too"
    with scenarios {
  with_tool(() => {
    current = rows("auth", 10, 3, ms: 100) + rows("sign", 10, 2, ms: 300)
    trial = rows("auth", 10, 3, ms: 100) + rows("sign", 10, 2, ms: 360)
    expected = run_on(current, trial, each_type).stderr.lines().map(line => {
      if line.starts_with("trial: ") {
        "{line}\nJudged since 2027-01-08T08:00:00Z.\n"
      } else {
        "{line}\n"
      }
    })

    ran = run_on(current, trial, "{each_type} --since 2027-01-08T08:00:00Z")
    expect_verdict(ran, 1, [`Too slow when judged alone: "sign".`])
    expect ran.stderr == expected.join("")
    expect ran.stderr.count("Judged since") == 3 and saved_picture().count("Judged since") == 1
  })
}

test "a mistake in --since, or in a row before it, gives no verdict" with scenarios {
  with_samples(() => {
    for since in [
      "2027-01-08T07:10:00", "2027-01-08", "2027-01-08T09:10Z", "2027-02-30T09:10:00Z",
      "2027-01-08T09:10:00Z,", "9999-12-31T23:59:59-01:00", "1799399400", "",
    ] {
      expect run_command("current similar --since={since}")
        == refusal("--since: expected a time with its zone, such as 2027-01-08T09:30:00+02:00")
    }

    expect run_command("current broken {since_ten_past}")
      == refusal("broken, line 2: expected the word timeout, or milliseconds from 0 to 10^12")
  })
}

// There are few times, 20 seconds apart, so that a cutoff often ties with a row or splits a minute.
type Tick = Int where 0 <= it <= 11

data TimedRow { tick: Tick, zone: time.Offset, kind: model.Kind, ms: model.Time? }

fn time_at(tick: Tick, zone: time.Offset) -> Text {
  Timestamp.of(Moment.from_seconds(20 * tick)).format_with_offset(zone)
}

fn rows_from(first: Tick, timed: [TimedRow]) -> List<Text> {
  timed
    .filter(row => row.tick >= first)
    .map(row => "{time_at(row.tick, row.zone)},{row.kind.name},{ms_cell(row.ms)}")
}

// The exit code, the summary and the picture's sections, apart from the totals and the cutoff.
fn judgment_of(current: [Text], trial: [Text], options: Str) -> (Int, Text, List<Text>) {
  ran = run_on(current, trial, options)
  expect ran.exit_code is 0 | 1 | 3
  lines = ran.stderr.lines().filter(line => {
    not ["current: ", "trial: ", "Judged since "].any(start => line.starts_with(start))
  })

  // The cutoff's line makes the page taller, and moves the panels down.
  picture = saved_picture()
  sections = picture.split_text("<g ").list()[1..].filter_map(group => { "{try group.cut('>').1}" })
  (ran.exit_code, lines.join("\n"), sections.filter(section => not section.contains("'totals'")))
}

test "--since judges just as a run on logs that were cut by hand" (
  current: [TimedRow; 16],
  trial: [TimedRow; 16],
  first: Tick,
  zone: time.Offset,
  is_by_type: Bool,
) with scenarios {
  var options = "-p 25 -a 2ms --min-beyond 1 --min-minutes 1 --confidence 70 --resamples 19"
  if is_by_type { options.add(" --by-type --minor 30") }
  with_tool(() => {
    since = "--since {time_at(first, zone)}"
    expect judgment_of(rows_from(0, current), rows_from(0, trial), "{options} {since}")
      == judgment_of(rows_from(first, current), rows_from(first, trial), options)
  })
}

test "a steady, thin sliver is compared with all of the quiet minutes" with scenarios {
  with_tool(() => {
    current = rows("auth", 30, 10, ms: 100) + rows("auth", 100, 2, ms: 300, from: 30)
    var trial = rows("auth", 30, 1, ms: 100)
    for minute in 34..130 by 5 { trial.append(rows("auth", 1, 1, ms: 300, from: minute)) }
    ran = run_on(current, trial, "-p 80")
    expect_verdict(ran, 0, [all_within])
    expect_totals(
      ran,
      "500 requests, 0 timeouts, 130 minutes compared",
      "50 requests, 0 timeouts, 50 minutes compared",
    )
  })
}

test "a silence in which the trial was due 30 requests is chance, and any more is a pause"
    with scenarios {
  with_tool(() => {
    // The trial has 120 requests. Of the current release's 48 in its span, 12 are in the first
    // silence and 13 in the second.
    var current = rows("auth", 3, 1, ms: 100) + rows("auth", 2, 6, ms: 100, from: 7)
    var trial = List<Text>()
    current.append(rows("auth", 2, 6, ms: 900, from: 16) + rows("auth", 1, 1, ms: none, from: 17))
    for (from, minutes) in [(0, 7), (9, 7), (18, 6)] {
      current.append(rows("auth", minutes, 1, ms: 100, from))
      trial.append(rows("auth", minutes, 6, ms: 130, from))
    }

    outside = rows("auth", 2, 1, ms: 900, from: -2) + rows("auth", 1, 1, ms: 900, from: 24)
    ran = run_on(current + outside, trial)
    expect_verdict(ran, 1, [too_slow])
    expect_totals(
      ran,
      "51 requests, 1 timeout, 22 minutes compared, 16 requests outside the trial's minutes",
      "120 requests, 0 timeouts, 20 minutes compared",
    )
  })
}

test "a type whose share falls as it slows keeps the trial waiting" with scenarios {
  with_tool(() => {
    current = rows("auth", 20, 4, ms: 100)
      + rows("sign", 10, 6, ms: 300)
      + rows("sign", 10, 6, ms: 600, from: 10)
    early = rows("auth", 10, 1, ms: 100) + rows("sign", 10, 19, ms: 450)
    late = rows("auth", 10, 19, ms: 100, from: 10) + rows("sign", 10, 1, ms: 900, from: 10)
    expect_verdict(run_on(current, early + late, "-p 90"), 3, [
      share_changed("09:10", 95, 50, subject: `"sign"`),
    ])
  })
}

test "a change of mix can't fail the trial, and just its commonest type is named" with scenarios {
  with_tool(() => {
    current = rows("status", 40, 8, ms: 100)
      + rows("sign", 20, 2, ms: 300)
      + rows("sign", 20, 2, ms: 600, from: 20)
    early = rows("sign", 20, 1, ms: 300) + rows("status", 20, 7, ms: 100)
    late = rows("sign", 20, 7, ms: 600, from: 20) + rows("status", 20, 1, ms: 100, from: 20)
    expect_verdict(run_on(current, early + late, "-p 85 --by-type"), 3, [
      "The whole band is above the allowance at p85.",
      share_changed("09:20", 88, 50, subject: `"status"`),
      `Still waiting for "status", "sign".`,
    ])
  })
}

test "a rare type that mostly times out prevents a pass, even if it's minor" with scenarios {
  with_tool(() => {
    current = rows("auth", 10, 20, ms: 100) + rows("sign", 1, 1, ms: 300, from: 4)
    trial =
      rows("auth", 10, 4, ms: 100) + rows("sign", 10, 1, ms: none) + rows("sign", 9, 1, ms: 300)
    expect_verdict(run_on(current, trial), 3, [signs_time_out])
    expect_verdict(run_on(current, trial, each_type), 3, [
      signs_time_out,
      `Too rare to wait for: "sign".`,
    ])
  })
}

test "just half, only nine, or the same trouble in the current release is no bar to a pass"
    with scenarios {
  with_tool(() => {
    current = rows("auth", 10, 20, ms: 100)
      + rows("sign", 1, 1, ms: 300, from: 4)
      + rows("revoke", 1, 1, ms: 300, from: 4)
      + rows("poll", 1, 1, ms: none, from: 4)
    trial = rows("auth", 10, 4, ms: 100)
      + rows("sign", 10, 1, ms: none)
      + rows("sign", 10, 1, ms: 300)
      + rows("revoke", 9, 1, ms: none)
      + rows("poll", 10, 1, ms: none)
    expect_verdict(run_on(current, trial), 0, [all_within])
  })
}

test "a minor type prevents a pass if its timeouts stand out only in its own minutes"
    with scenarios {
  with_tool(() => {
    // The current release's signs timed out only before the trial had any.
    current = rows("auth", 10, 40, ms: 100)
      + rows("sign", 2, 1, ms: none)
      + rows("sign", 1, 1, ms: 300, from: 6)
    trial = rows("auth", 10, 20, ms: 100) + rows("sign", 5, 2, ms: none, from: 5)
    expect_verdict(run_on(current, trial), 0, [all_within])
    expect_verdict(run_on(current, trial, each_type), 3, [
      signs_time_out,
      `Too rare to wait for: "sign".`,
    ])
  })
}

fn expect_hint(ran: CommandResult) {
  expect ran.exit_code == 2 and ran.stdout == "" and ran.stderr.contains("write 99 for p99")
}

test "p99 that's written as a fraction gives no verdict" with scenarios {
  with_tool(() => {
    trial = rows("auth", 10, 1, ms: 100) + rows("auth", 10, 9, ms: 900)
    expect_hint(run_on(rows("auth", 10, 10, ms: 100), trial, "-p 0.99"))
  })
}

type Fraction = Decimal(5) where -1 <= it < 1

test "any required percentile under 1 is refused, however many digits it has" (
  fraction: Fraction,
  is_first: Bool,
) with scenarios {
  options = if is_first { "--require={fraction} -p 50" } else { "-p 50 -p {fraction}" }
  with_tool(() => expect_hint(run_on([], [], options)))
}

test "a required percentile can be from 1 to 99.999" with scenarios {
  with_tool(() => {
    expect run_on([], [], "-p 1 -p 99.999 -p 99.9000 -p 5e1").stderr
      .contains("beyond p1, p50, p99.9, p99.999:")
  })
}

test "two stray quotes can't hide the timeouts between them" with scenarios {
  with_tool(() => {
    row = "2027-01-08T09:00:00Z,auth,100,"
    trial = "time,type,ms,note\n{row}\"a, \"\"b\"\"\"\n{row}\"x\n"
      + rows("auth", 10, 6, ms: none).map(line => "{line},\n").join("")
      + "{row}y\"\n"
      + rows("auth", 10, 4, ms: 100).map(line => "{line},\n").join("")
    scenarios.write_file("current.csv", log_file(rows("auth", 10, 4, ms: 100)))
    scenarios.write_file("trial.csv", trial)
    expect run_command("current.csv trial.csv -p 50")
      == refusal("trial.csv, line 3: a quote isn't closed")
  })
}
