// The command: it reads the files, and prints or saves what the other modules make of them.
import cli
import file_details
import io
import system
import ./airings
import ./chart
import ./fit
import ./logs { Logbook, Morning }
import ./plan
import ./playout
import ./report
import ./review { Review }
import ./schedule { Hour }
import ./sheet
import ./times

// Fits each hour of a radio show's plan, and charts it against what aired, as SVG.
data Options {
  plan: cli.File,  // CSV with the columns hour, segment, kind, start, length, min and max
  logs: List<cli.File>,  // CSV with the columns date, start, length and segment
  playout: cli.File?,  // CSV with the columns logged and segment, for logs that list every title
  out: cli.File?,  // save to this file instead of printing
  text: Bool,  // write a text report instead of the chart
  title: Text = "The Breakfast Show Clock",  // the chart's heading
  tolerance: times.Seconds = 15,  // let a segment run this much too long
  round: fit.Step = 1,  // round flexible lengths to multiples of this, where they can be
}

Options is cli.Cli {
  plan as "PLAN",
  logs as "LOG",
  playout as "--playout FILE",
  out as "-o --out FILE",
  tolerance as "--tolerance SECONDS",
  round as "--round SECONDS"
}

fn Options.inputs(self) -> List<cli.File> {
  var files = [@plan] + @logs
  if @playout is some(file) { files.push(file) }
  files
}

type Failure = impossible_hours(List<Text>) | bad_input(Text) | write_failed(Text)

// Parses a file, and puts its name in any error.
fn load<T: Owned>(file: cli.File, parse: fn(Str) -> T fails sheet.BadLine) -> T {
  text = io.read_text(file.path()) catch e { fail Failure.bad_input("{e.unquoted()}") }
  parse(text) catch e {
    fail Failure.bad_input("{file.text()}, line {e.line}: {e.message}")
  }
}

// Fails with a message for every impossible hour, so that all can be mended in one go.
fn fit_hours(drafts: [plan.Draft], step: fit.Step) -> List<Hour> {
  claim if succeeds {
    result.map(hour => hour.number) == drafts.map(draft => draft.number)
      and every at, hour in result { hour.slots.map(slot => slot.segment) == drafts[at].segments }
  }

  spec impossible = drafts.count(draft => Hour(draft, step) fails)
  claim succeeds == (impossible == 0)
  claim if fails Failure(failure) {
    failure is :impossible_hours(messages) and messages.size == impossible
  }

  var hours = List<Hour>(), problems = List<Text>()
  for draft in drafts {
    hours.push(Hour(draft, step)) catch problem { problems.push(schedule.explain(draft, problem)) }
  }

  if not problems.is_empty() { fail Failure.impossible_hours(problems) }
  hours
}

fn load_mornings(options: Options, hours: [Hour]) -> List<Morning> {
  claim if succeeds {
    logs.are_in_order(result) and every morning in result {
      every entry in morning.entries { airings.is_well_formed(entry) }
    }
  }

  var logbook = Logbook()
  for file in options.logs { load(file, text => logbook.add(text)) }
  mornings = logbook.mornings()
  file = options.playout else return mornings
  names = load(file, text => playout.parse(text, hours))
  mornings.map(morning => names.interpret(morning))
}

fn warn_of_unused(mornings: [Morning], reviews: [Review]) {
  for morning in mornings {
    if morning.entries.is_empty() and morning.jingles.is_empty() {
      complain("{morning.date} is left out, since every length in its log is 0:00")
    } else if morning.entries.is_empty() {
      complain("{morning.date} is left out, since only jingles aired")
    } else if not reviews.any(hour => hour.rings.any(ring => ring.date == morning.date)) {
      complain("{morning.date} is left out, since none of its log is in a planned hour")
    }
  }
}

fn refuse_to_overwrite(out: Path?, inputs: [cli.File]) {
  path = out else return
  protected = protected_name(path, inputs) catch e { fail Failure.bad_input("{e.unquoted()}") }
  if protected is some(name) { fail Failure.bad_input("--out would overwrite {name}") }
}

// Names the file at `out` if a save mustn't replace it: an input, or any CSV file. With the chart's
// name forgotten, `-o` takes the first log, which then isn't among the inputs.
fn protected_name(out: Path, inputs: [cli.File]) -> Text? {
  for input in inputs {
    if io.is_same_file(input.path(), out) { return input.text() }
  }

  names_replaced(out).first_where(name => name.lower_ascii().ends_with(".csv"))
}

// The names of the file that a save would replace, if there is one. A save follows links.
fn names_replaced(path: Path) -> List<Text> {
  if io.stat(path)?.kind != :file { return [] }

  // A link that's denied here is one that a save won't replace anything through. It may lead to a
  // standard stream, which can still be written.
  target = file_details.resolve_link(path) catch io.Error { reason: :denied, .. } { path }
  [path.display(), target.display()]
}

fn run(options: Options) {
  // If any hour is impossible, nothing is written.
  claim before io.save_or_print(_, _) { fit_hours returned _ }

  // No file is written unless it passed the check for inputs and CSV files.
  claim before io.save_or_print(out, _) { refuse_to_overwrite(out, _) returned _ }
  claim never uses files except [files.read, io.save_or_print]

  refuse_to_overwrite(options.out?.path(), options.inputs())
  hours = fit_hours(load(options.plan, text => plan.parse(text)), options.round)
  mornings = load_mornings(options, hours)
  reviews = review.review_show(hours, mornings, options.tolerance)
  warn_of_unused(mornings, reviews)
  output = if options.text { report.render(reviews) } else { chart.render(options.title, reviews) }
  io.save_or_print(options.out?.path(), add => add(output)) catch e {
    fail Failure.write_failed("{e.unquoted()}")
  }
}

fn complain(message: Str) { Log.line("showclock: {system.unquoted_line(message)}") }

fn main() -> u8 {
  options = cli.read<Options>("showclock") catch e { return cli.report(e) }
  run(options) catch failure {
    match failure {
      :impossible_hours(messages) => {
        for message in messages { complain(message) }
        return 1
      }
      :bad_input(message) => {
        complain(message)
        return 2
      }
      :write_failed(message) => {
        complain(message)
        return 3
      }
    }
  }

  0
}
