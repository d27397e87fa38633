// Runs the real main on a simulated machine. The tests that do so are in end_to_end/, by rule.
import server/scenarios { CommandResult, run_command, write_file }

pub const plan_header = "hour,segment,kind,start,length,min,max\n"
pub const log_header = "date,start,length,segment\n"

pub const small_plan = """
  hour,segment,kind,start,length,min,max
  6,News,news,0:00,5:00,,
  6,Music,music,,20:00,10:00,
  6,Traffic,traffic,30:00,2:00,,
  6,Calls,calls,,20:00,5:00,24:00
  6,Ads,ads,,4:00,,
  """

pub const small_log = """
  date,start,length,segment
  2027-01-04,06:00:00,6:00,News
  2027-01-04,06:06:00,25:00,Music
  2027-01-04,06:31:00,2:10,Traffic
  2027-01-04,06:33:10,27:00,Calls
  2027-01-05,06:00:00,5:40,News
  2027-01-05,06:05:40,25:00,Music
  2027-01-05,06:30:40,2:10,Traffic
  2027-01-05,06:32:50,0:30,Newsflash
  2027-01-05,06:33:20,24:00,Calls
  """

// The machine starts with the small plan and log, as plan.csv and log.csv.
pub fn with_tool(scene: fn()) {
  scenarios.run(
    main,
    autostart: false,
    files: [("plan.csv", small_plan), ("log.csv", small_log)],
    scene,
  )
}

// What the plan, the log and the `--playout` file hold, and the rest of the command line.
pub data Given { planned: Text, log: Text? = none, names: Text? = none, options: Text = "" }

// Runs the command with `--text`, and compares all that it prints.
pub fn check_report(given: Given, expected: CommandResult) {
  with_tool(() => {
    var arguments = "plan.csv"
    write_file("plan.csv", given.planned)
    if given.log is some(log) {
      write_file("log.csv", log)
      arguments.add(" log.csv")
    }

    if given.names is some(names) {
      write_file("names.csv", names)
      arguments.add(" --playout names.csv")
    }

    expect run_command("{arguments} --text {given.options}") == expected
  })
}

pub fn refused(message: Str) -> CommandResult {
  CommandResult { exit_code: 2, stderr: "showclock: {message}\n" }
}

// Repeats a morning's rows for each of these days of January 2027, with its date in front.
pub fn on_days(days: [Int], rows: Str) -> Text {
  days.flat_map(day => rows.lines().map(row => "2027-01-{day.zero_pad(2)},{row}\n")).join("")
}
