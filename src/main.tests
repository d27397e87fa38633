// These tests run the real main on a simulated machine.
import server/scenarios { CommandResult, run_command, write_file }

const plan_header = "hour,segment,kind,start,length,min,max\n"

const small_plan = """
  hour,segment,kind,start,length,min,max
  6,News,news,0:00,5:00,,
  6,Music,music,,20:00,10:00,
  6,Traffic,traffic,30:00,2:00,,
  6,Calls,calls,,20:00,5:00,24:00
  6,Ads,ads,,4:00,,
  """

fn with_tool(scene: fn()) {
  scenarios.run(main, autostart: false, files: [("plan.csv", small_plan)], scene)
}

test "the fitted plan is printed" with scenarios {
  stdout = """
    The 06:00 hour
    start            segment  length
    06:00:00  fixed  News       5:00
    06:05:00         Music     25:00
    06:30:00  fixed  Traffic    2:00
    06:32:00         Calls     24:00
    06:56:00         Ads        4:00

    """
  with_tool(() => { expect run_command("plan.csv") == CommandResult { stdout } })
}

test "every impossible hour is reported, and nothing is printed" with scenarios {
  rows = """
    5,Music,music,,,1:00,
    6,News,news,0:00,5:00,,
    6,Music,music,,,26:00,
    6,Traffic,traffic,30:00,30:00,,
    7,Music,music,,,1:00,59:00
    8,News,news,0:10,59:50,,
    9,Music,music,,,1:00,
    9,Traffic,traffic,30:00,2:00,,
    9,Ads,ads,20:00,2:00,,
    """
  stderr = """
    showclock: the 06:00 hour is impossible: 06:00:00 to 06:30:00 is 1:00 too short for News, Music, at their shortest
    showclock: the 07:00 hour is impossible: 07:00:00 to 08:00:00 is 1:00 too long for Music, at their longest
    showclock: the 08:00 hour is impossible: nothing is planned from 08:00:00 to 08:00:10
    showclock: the 09:00 hour is impossible: Ads is fixed at 09:20:00, but is listed after Traffic, which is fixed at 09:30:00

    """
  with_tool(() => {
    write_file("plan.csv", "{plan_header}{rows}")
    expect run_command("plan.csv") == CommandResult { exit_code: 1, stderr }
  })
}

fn refused(message: Str) -> CommandResult {
  CommandResult { exit_code: 2, stderr: "showclock: {message}\n" }
}

test "a plan that can't be read is named" with scenarios {
  with_tool(() => {
    write_file("bad.csv", "{plan_header}6,News,news,,,,\n")
    expect run_command("bad.csv") == refused("bad.csv, line 2: give a length or a min")
    expect run_command("gone.csv") == refused("gone.csv: no such file or folder")
  })
}
