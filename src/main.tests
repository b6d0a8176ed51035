// These tests run the real main on a simulated machine, and cover its output, its options and its
// refusals, in that order. Those in end_to_end/ do the same for each rule of the verdict.
import server/scenarios { CommandResult, run_command }
import ./end_to_end/runs { log_file, rows, run_on, slowing }

pub fn with_tool(scene: fn()) { scenarios.run(main, autostart: false, scene) }

// The tool, on a machine that already has these logs.
fn with_samples(scene: fn()) {
  files: List<(Text, Text)> = [
    ("current", sample(100, ms: 100)),
    ("similar", sample(100, ms: 105)),
    ("slow", sample(100, ms: 150)),
    ("sliver", sample(10, ms: 100)),
    ("odd", sample(100, ms: 100) + "2027-01-08T09:00:00Z,<script>&õ,timeout\n"),
    ("broken", log_file(["2027-01-08T09:00:00Z,sign,-4"])),
  ]
  scenarios.run(main, autostart: false, files: files.map(file => (file.0[..], file.1.bytes)), scene)
}

fn sample(per_minute: Int, ms: Int) -> Text {
  log_file(slowing("sign", per_minute, ms), ending: "\r\n")
}

fn code_of(arguments: Str) -> Int { run_command("{arguments} --resamples 39").exit_code }

fn refusal(message: Str) -> CommandResult {
  CommandResult { exit_code: 2, stderr: "shiftplot: {message}\n" }
}

fn expect_hint(ran: CommandResult) {
  expect ran.exit_code == 2 and ran.stdout == "" and ran.stderr.contains("write 99 for p99")
}

test "each verdict has its exit code" with scenarios {
  with_samples(() => {
    expect code_of("current similar") == 0
    expect code_of("current slow") == 1
    expect code_of("slow current") == 0
    expect code_of("current sliver") == 3
  })
}

test "the picture is printed or saved, and shows the verdict and the allowance" with scenarios {
  with_samples(() => {
    for (trial, shown) in [("similar", "PASS"), ("slow", "FAIL"), ("sliver", "KEEP WAITING")] {
      arguments = "current {trial} --resamples 39 --allow 12.5ms --mix even"
      printed = run_command(arguments).stdout
      expect printed.starts_with("<svg ") and printed.ends_with("</svg>\n")
      expect printed.contains(">{shown}<") and printed.contains(">allowed slowdown: 12.5ms<")
      expect printed.contains("an even share")
      expect run_command("{arguments} -o plot.svg").stdout == ""
      expect scenarios.read_file("plot.svg") == printed
    }
  })
}

test "a type's name can't add markup to the picture" with scenarios {
  with_samples(() => {
    printed = run_command("current odd --resamples 39").stdout
    expect printed.contains("&lt;script&gt;&amp;õ") and not printed.contains("<script")
    expect printed.contains(">1,001 requests, 1 timeout, 10 minutes compared<")
  })
}

test "timeouts count in repeated rows, in any spelling and on an unfinished line" with scenarios {
  with_samples(() => {
    timeouts =
      ["timeout", "timeout", " TIMEOUT ", `"Timeout"`].map(ms => "2027-01-08T09:00:00Z,sign,{ms}")
    scenarios.write_file("trial", sample(10, ms: 100) + "\n" + timeouts.join("\n"))
    expect run_command("current trial --resamples 39").stderr
      .contains("trial:   104 requests, 4 timeouts,")
  })
}

test "by default, it allows 10% at p50, p90, p95 and p99" with scenarios {
  with_samples(() => {
    ran = run_command("current similar")
    expect ran.exit_code == 0
    expect ran.stderr == """
      PASS
      The whole band is within the allowance at every required percentile.

      required  current ms  trial ms  shift      band  allowed  beyond  finding
      p50              104       109     +5  +5 to +5    +10.4     500  within
      p90              108       113     +5  +5 to +5    +10.8     100  within
      p95              109       114     +5  +5 to +5    +10.9      50  within
      p99              109       114     +5  +5 to +5    +10.9      10  within

      current: 1,000 requests, 0 timeouts, 10 minutes compared
      trial:   1,000 requests, 0 timeouts, 10 minutes compared

      """
  })
}

test "by default, it weights to the current mix and draws a 95% band" with scenarios {
  with_samples(() => {
    printed = run_command("current sliver").stdout
    expect printed.contains("weighted to the current release&#39;s mix")
    expect printed.contains(">95% band<") and printed.contains(">under 10 requests beyond<")
    expect printed.contains("from 1,000 resamples of whole minutes, with seed 1.")
  })
}

test "the options set the policy" with scenarios {
  with_samples(() => {
    expect code_of("current slow --allow 50ms") == 0
    expect code_of("current slow --allow 49.999ms") == 1
    expect code_of("current similar --allow 4%") == 1
    expect code_of("current sliver -p 90 -p 12.5 -p 90") == 0
    expect code_of("current sliver --min-beyond 1") == 0
    expect code_of("current similar --min-minutes 11") == 3
  })
}

test "the options for resampling reach the picture" with scenarios {
  with_samples(() => {
    printed = run_command("current sliver --confidence 80 --resamples 70 --seed 6").stdout
    expect printed.contains(">80% band<")
    expect printed.contains("from 70 resamples of whole minutes, with seed 6.")
  })
}

test "a required percentile can be from 1 to 99.999" with scenarios {
  with_tool(() => {
    expect run_on([], [], "-p 1 -p 99.999 -p 99.9000 -p 5e1").stderr
      .contains("beyond p1, p50, p99.9, p99.999:")
  })
}

test "a mistake gives a message and no verdict" with scenarios {
  with_samples(() => {
    expect run_command("current x") == refusal(`"x": no such file or folder`)
    expect run_command("current broken")
      == refusal("broken, line 2: expected the word timeout, or milliseconds from 0 to 10^12")
    expect run_command("current ./current") == refusal("CURRENT and TRIAL are the same file")
    expect run_command("current slow --resamples 38")
      == refusal("that --confidence needs more --resamples")
    for option in [
      "-p 0", "-p 100", "--allow 5", "--min-beyond 0", "--confidence 0.95", "--mix x",
    ] {
      expect code_of("current similar {option}") == 2
    }
  })
}

test "a picture that can't be saved is an error, and never replaces an input" with scenarios {
  with_samples(() => {
    expect code_of("current similar -o missing/plot.svg") == 2
    expect run_command("current similar -o similar") == refusal("--out is one of the inputs")
    expect scenarios.read_file("similar") == sample(100, ms: 105)
    expect run_command("current similar -o ./current") == refusal("--out is one of the inputs")
    expect scenarios.read_file("current") == sample(100, ms: 100)
  })
}

test "a bad row is found after good ones, whatever their columns" with scenarios {
  with_samples(() => {
    scenarios.write_file(
      "trial.csv",
      "ms,host,type,time\r\n"
        + " TIMEOUT ,\"a, b\",auth,2027-01-08T09:00:00+02:00\r\n"
        + "12.5,c,auth,2027-01-08T07:01:00Z\r\n"
        + "-4,c,auth,2027-01-08T07:02:00Z\r\n",
    )
    expect run_command("current trial.csv -o plot.svg")
      == refusal("trial.csv, line 4: expected the word timeout, or milliseconds from 0 to 10^12")
  })
}

test "two stray quotes can't hide the timeouts between them" with scenarios {
  with_tool(() => {
    row = "2027-01-08T09:00:00Z,auth,100,"
    trial = "time,type,ms,note\n{row}\"a, \"\"b\"\"\"\n{row}\"x\n"
      + rows("auth", 10, 6, ms: none).map(line => "{line},\n").join("")
      + "{row}y\"\n"
      + rows("auth", 10, 4, ms: 100).map(line => "{line},\n").join("")
    scenarios.write_file("current.csv", log_file(rows("auth", 10, 4, ms: 100)))
    scenarios.write_file("trial.csv", trial)
    expect run_command("current.csv trial.csv -p 50")
      == refusal("trial.csv, line 3: a quote isn't closed")
  })
}

test "a mistake in the options for types gives no verdict" with scenarios {
  with_samples(() => {
    expect run_command("current similar --allow-for status=40ms")
      == refusal("--allow-for needs --by-type")
    expect run_command("current similar --minor 5") == refusal("--minor needs --by-type")
    expect run_command("current similar --by-type --allow-for sign=5ms --allow-for sign=5ms")
      == refusal(`--allow-for names "sign" twice`)
    for option in [
      "--minor -1", "--minor 100.001", "--minor 0.0001", "--minor 5%", "--allow-for sign",
      "--allow-for =5ms", "--allow-for sign=5",
    ] {
      expect code_of("current similar --by-type {option}") == 2
    }

    for option in ["--minor 0", "--minor 100", "--minor 0.001"] {
      expect code_of("current similar --by-type {option}") == 0
    }
  })
}

test "a mistake in --since, or in a row before it, gives no verdict" with scenarios {
  with_samples(() => {
    for since in [
      "2027-01-08T07:10:00", "2027-01-08", "2027-01-08T09:10Z", "2027-02-30T09:10:00Z",
      "2027-01-08T09:10:00Z,", "9999-12-31T23:59:59-01:00", "1799399400", "",
    ] {
      expect run_command("current similar --since={since}")
        == refusal("--since: expected a time with its zone, such as 2027-01-08T09:30:00+02:00")
    }

    expect run_command("current broken -p 50 --since 2027-01-08T09:10:00Z")
      == refusal("broken, line 2: expected the word timeout, or milliseconds from 0 to 10^12")
  })
}

test "p99 that's written as a fraction gives no verdict" with scenarios {
  with_tool(() => {
    trial = rows("auth", 10, 1, ms: 100) + rows("auth", 10, 9, ms: 900)
    expect_hint(run_on(rows("auth", 10, 10, ms: 100), trial, "-p 0.99"))
  })
}

type Fraction = Decimal(5) where -1 <= it < 1

test "any required percentile under 1 is refused, however many digits it has" (
  fraction: Fraction,
  is_first: Bool,
) with scenarios {
  options = if is_first { "--require={fraction} -p 50" } else { "-p 50 -p {fraction}" }
  with_tool(() => expect_hint(run_on([], [], options)))
}
