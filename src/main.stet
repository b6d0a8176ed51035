// shiftplot CURRENT TRIAL [-o PLOT.svg]
//
// This is the only module that touches files or the terminal.
import cli
import io
import system
import time { Timestamp }
import ./allowance { Allowance, TypeAllowance }
import ./bands { Confidence, ResampleCount, Resampling }
import ./by_type { MinorLimit, TypePolicy }
import ./comparison { Policy, Required }
import ./cutoff
import ./log_reader { InvalidLine, Problem, Reader }
import ./logs { SplitLog }
import ./matching { Mix }
import ./percentiles { Requested }
import ./picture
import ./verdict { Verdict }
import ./weights { Positive }
import ./wording

// Compares a trial release's response times with the current one's, at every percentile. Each file
// is CSV with the columns time, type and ms, where ms is a number or the word timeout. Exits with 0
// for pass, 1 for fail, 3 for keep waiting and 2 for an error.
data Options {
  current: cli.File,
  trial: cli.File,
  out: cli.File?,                    // save the SVG here, in place of printing it
  allow: Allowance = :relative(10),  // the allowed slowdown, such as 25ms or 5%
  required: List<Requested>,         // has to pass, in place of 50, 90, 95 and 99
  mix: Mix = :current,               // the mix of request types to weight both to
  min_beyond: Positive = 10,         // requests needed beyond a percentile to draw it
  min_minutes: Positive = 10,        // minutes needed for a pass or a fail
  confidence: Confidence = 95,       // the band's confidence
  resamples: ResampleCount = 1000,   // how many times to resample the minutes
  seed: Int = 1,                     // the seed for resampling
  since: Text?,                      // judge only the requests from this time on
  by_type: Bool,                     // also judge each type of request alone
  minor: MinorLimit?,                // don't wait for a type under this share (5 by default)
  allow_for: List<TypeAllowance>,    // replaces --allow where that type is judged alone
}

Options is cli.Cli {
  current as "CURRENT",
  trial as "TRIAL",
  out as "-o --out FILE",
  allow as "-a --allow SLOWDOWN",
  required as "-p --require PERCENTILE",
  mix as "--mix",
  confidence as "--confidence PERCENT",
  since as "--since TIME",
  minor as "--minor PERCENT",
  allow_for as "--allow-for TYPE=SLOWDOWN"
}

table exit_code(outcome: Verdict) -> u8 {
  :passed       => 0
  :failed       => 1
  :keep_waiting => 3
}

const error_exit_code: u8 = 2

type Failure { message: Text }

fn policy_from(options: Options) -> Policy {
  if bands.edge_place(options.resamples, options.confidence) < 1 {
    fail Failure { message: "that --confidence needs more --resamples" }
  }

  Policy {
    required: required_from(options),
    allowance: options.allow,
    mix: options.mix,
    min_beyond: options.min_beyond,
    min_minutes: options.min_minutes,
    resampling: Resampling {
      seed: options.seed,
      count: options.resamples,
      confidence: options.confidence,
    },
  }
}

fn required_from(options: Options) -> Required {
  if options.required.is_empty() { return [50, 90, 95, 99] }
  var required = options.required.map(each => each.percentile).sorted()
  required.dedup()
  required
}

// Returns none without --since.
fn cutoff_from(options: Options) -> Timestamp? {
  text = try options.since
  log_reader.parse_time(text.trim())
    else fail Failure { message: "--since: {Problem.bad_time.message()}" }
}

// Returns none without --by-type.
fn type_policy_from(options: Options) -> TypePolicy? {
  if not options.by_type {
    if options.minor is not none { fail Failure { message: "--minor needs --by-type" } }
    if not options.allow_for.is_empty() { fail Failure { message: "--allow-for needs --by-type" } }
    return none
  }

  var allowances = Map<Text, Allowance>()
  for each in options.allow_for {
    if allowances.has(each.name) {
      fail Failure { message: "--allow-for names {wording.quoted(each.name)} twice" }
    }

    allowances[each.name] = each.allowance
  }

  TypePolicy { minor_under: options.minor else 5, allowances }
}

fn read_log(file: cli.File, since: Timestamp?) -> SplitLog {
  var reader = Reader.new(since)
  {
    io.reader(file.path()).each_line(line => reader.add_line(line))
    reader.finish()
  } catch InvalidLine(invalid) {
    fail Failure { message: "{file.text()}, line {invalid.line}: {invalid.problem.message()}" }
  }
}

fn run(options: Options) -> Verdict {
  policy = policy_from(options)
  since = cutoff_from(options)
  type_policy = type_policy_from(options)

  // A release that's compared with itself would pass, whatever the real trial did.
  if io.is_same_file(options.current.path(), options.trial.path()) {
    fail Failure { message: "CURRENT and TRIAL are the same file" }
  }

  if options.out is some(out) {
    for input in [options.current, options.trial] {
      if io.is_same_file(out.path(), input.path()) {
        fail Failure { message: "--out is one of the inputs" }
      }
    }
  }

  current = read_log(options.current, since)
  trial = read_log(options.trial, since)
  (outcome, svg, summary) = if type_policy is some(rules) {
    result = cutoff.judge_by_type(current, trial, policy, rules)
    (
      result.verdict,
      picture.draw_by_type(result, policy, since),
      wording.summary_by_type(result, policy, since),
    )
  } else {
    result = cutoff.compare(current, trial, policy)
    (result.verdict, picture.draw(result, policy, since), wording.summary(result, policy, since))
  }

  io.save_or_print(options.out?.path(), add => add(svg))
  io.print_error(summary)
  outcome
}

fn main() -> u8 {
  options = cli.read<Options>("shiftplot") catch e { return cli.report(e) }
  outcome = run(options) catch e {
    message: Text = match e {
      Failure(failure) => failure.message
      io.Error(problem) => "{problem}"
    }

    return io.report(error_exit_code, "shiftplot: {system.unquoted_line(message)}")
  }

  exit_code(outcome)
}
