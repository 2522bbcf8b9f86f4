// channel-plan [FILE]
//
// Reads a survey, passes it to the planner, and prints the plan or the conflicts.
import channel_planner { Conflicts, Dbm, Limit, Mistake, Survey, Tuning }
import cli
import io
import json
import system
import ./cap { Cap }
import ./report

const exit_conflict = 1
const exit_bad_input = 2
const exit_output_lost = 3

const defaults = Tuning {}

// Plans access points' channels and widths from a survey file, or from standard input.
data Options {
  file: cli.FileOrDash?,
  json: Bool,  // print the plan or the conflicts as JSON
  compare: Bool,  // show each radio before and after, and what it gains
  max_retunes: Limit?,  // retune at most this many radios, or just those that are "forced"
  max_width: Cap?,  // choose only channels that are at most this many MHz wide
  client_dbm: Dbm = defaults.client_dbm,  // clients' signal; higher favors wider channels
  effort: u32 = defaults.effort,  // random moves to try for each radio
  seed: Int = defaults.seed,  // another seed may find another plan
}

Options is cli.Cli {
  file as "FILE"
  max_retunes as "--max-retunes N"
  max_width as "--max-width N"
}

spec fn is_as_asked(given: Tuning, options: Options) -> Bool {
  identical(given.client_dbm, options.client_dbm)
    and given.effort == options.effort
    and given.seed == options.seed
    and given.max_retunes == options.max_retunes
    and given.max_width == options.max_width?.mhz
}

fn run(options: Options) -> Text {
  // The planner gets each option as it was given.
  claim before channel_planner.plan(_, given) { is_as_asked(given, options) }
  claim before channel_planner.compare(_, given) { is_as_asked(given, options) }

  survey = Survey.from_json(io.reader_or_stdin(options.file?.path()).read_all())
  tuning = Tuning {
    client_dbm: options.client_dbm,
    effort: options.effort,
    seed: options.seed,
    max_retunes: options.max_retunes,
    max_width: options.max_width?.mhz,
  }

  if options.compare {
    found = channel_planner.compare(survey, tuning)
    return if options.json {
      report.comparison_json(found)
    } else {
      report.comparison_table(found, tuning)
    }
  }

  plan = channel_planner.plan(survey, tuning)
  if options.json { report.plan_json(plan) } else { report.plan_table(plan, tuning) }
}

// Prints the message on standard error, with any control characters escaped, and returns the code.
fn report_error(exit_code: u8, message: Str) -> u8 {
  io.report(exit_code, "channel-plan: {system.unquoted_line(message)}")
}

// Returns `exit_code` if all of the output was written.
fn print(exit_code: u8, output: Str) -> u8 {
  io.with_stdout(add => add(output)) catch e {
    return report_error(exit_output_lost, "the output is incomplete: {e}")
  }

  exit_code
}

fn report_conflicts(conflicts: Conflicts, as_json: Bool) -> u8 {
  if as_json {
    return print(exit_conflict, report.conflicts_json(conflicts))
  }

  for conflict in conflicts.all { _ = report_error(exit_conflict, "conflict: {conflict}") }
  report_error(exit_conflict, "no plan can keep the rules")
}

fn main() -> u8 {
  options = cli.read<Options>("channel-plan", prints_help: false) catch e {
    if e.reason is :help { return print(0, e.help.map(line => "{line}\n").join("")) }
    return cli.report(e)
  }

  output = run(options) catch failure {
    return match failure {
      Conflicts(conflicts) => report_conflicts(conflicts, options.json)
      Mistake(mistake) => report_error(exit_bad_input, "bad survey: {mistake}")
      json.Error(e) => report_error(exit_bad_input, "bad survey: {e}")
      io.Error(e) => report_error(exit_bad_input, "{e}")
    }
  }

  print(0, output)
}
