// The command: it reads the files, and prints what the other modules make of them.
import cli
import io
import system
import ./plan
import ./report
import ./schedule { Hour }
import ./sheet

// Fits each hour of a radio show's plan.
data Options {
  plan: cli.File,  // CSV with the columns hour, segment, kind, start, length, min and max
}

Options is cli.Cli { plan as "PLAN" }

type Failure = impossible_hours(List<Text>) | bad_input(Text) | write_failed(Text)

// Parses a file, and puts its name in any error.
fn load<T: Owned>(file: cli.File, parse: fn(Str) -> T fails sheet.BadLine) -> T {
  text = io.read_text(file.path()) catch e { fail Failure.bad_input("{e.unquoted()}") }
  parse(text) catch e {
    fail Failure.bad_input("{file.text()}, line {e.line}: {e.message}")
  }
}

// Fails with a message for every impossible hour, so that all can be mended in one go.
fn fit_hours(drafts: [plan.Draft]) -> List<Hour> {
  var hours = List<Hour>(), problems = List<Text>()
  for draft in drafts {
    hours.push(Hour(draft)) catch problem { problems.push(schedule.explain(draft, problem)) }
  }

  if not problems.is_empty() { fail Failure.impossible_hours(problems) }
  hours
}

fn run(options: Options) {
  hours = fit_hours(load(options.plan, text => plan.parse(text)))
  output = report.render(hours)
  io.with_stdout(add => add(output)) catch e { fail Failure.write_failed("{e.unquoted()}") }
}

fn complain(message: Str) { Log.line("showclock: {system.unquoted_line(message)}") }

fn main() -> u8 {
  options = cli.read<Options>("showclock") catch e { return cli.report(e) }
  run(options) catch failure {
    match failure {
      :impossible_hours(messages) => {
        for message in messages { complain(message) }
        return 1
      }
      :bad_input(message) => {
        complain(message)
        return 2
      }
      :write_failed(message) => {
        complain(message)
        return 3
      }
    }
  }

  0
}
