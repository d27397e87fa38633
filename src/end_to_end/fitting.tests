// Fitting the plan, and the hours that can't be fitted.
import server/scenarios { CommandResult, run_command, write_file }
import /src/main { Given, check_report, plan_header, with_tool }

test "the fitted plan is printed" with scenarios {
  stdout = """
    The 06:00 hour, no mornings logged
    start            segment  length
    06:00:00  fixed  News       5:00
    06:05:00         Music     25:00
    06:30:00  fixed  Traffic    2:00
    06:32:00         Calls     24:00
    06:56:00         Ads        4:00

    """
  with_tool(() => {
    expect run_command("plan.csv --text") == CommandResult { stdout }
  })
}

test "what a max holds back goes to the other segments, and an odd second to the earlier"
    with scenarios {
  planned = """
    hour,segment,kind,start,length,min,max
    6,News,news,0:00,4:59,,
    6,Music,music,,10:00,5:00,
    6,Papers,news,,8:00,5:00,10:00
    6,Calls,calls,,10:00,5:00,
    """
  stdout = """
    The 06:00 hour, no mornings logged
    start            segment  length
    06:00:00  fixed  News       4:59
    06:04:59         Music     22:31
    06:27:30         Papers    10:00
    06:37:30         Calls     22:30

    """
  check_report(Given { planned }, CommandResult { stdout })
}

test "every impossible hour is reported, and nothing is printed" with scenarios {
  rows = """
    5,Music,music,,,1:00,
    6,News,news,0:00,5:00,,
    6,Music,music,,,26:00,
    6,Traffic,traffic,30:00,30:00,,
    7,Music,music,,,1:00,59:00
    8,News,news,0:10,59:50,,
    9,Music,music,,,1:00,
    9,Traffic,traffic,30:00,2:00,,
    9,Ads,ads,20:00,2:00,,
    """
  stderr = """
    showclock: the 06:00 hour is impossible: 06:00:00 to 06:30:00 is 1:00 too short for News, Music, at their shortest
    showclock: the 07:00 hour is impossible: 07:00:00 to 08:00:00 is 1:00 too long for Music, at their longest
    showclock: the 08:00 hour is impossible: nothing is planned from 08:00:00 to 08:00:10
    showclock: the 09:00 hour is impossible: Ads is fixed at 09:20:00, but is listed after Traffic, which is fixed at 09:30:00

    """
  with_tool(() => {
    write_file("plan.csv", "{plan_header}{rows}")
    expect run_command("plan.csv") == CommandResult { exit_code: 1, stderr }
  })
}

test "an hour that's a second too short is impossible, though another hour fits" with scenarios {
  planned = """
    hour,segment,kind,start,length,min,max
    6,Music,music,,,1:00,
    7,News,news,0:00,5:00,,
    7,Music,music,,30:00,25:01,
    7,Calls,calls,30:00,30:00,,
    """
  stderr = "showclock: the 07:00 hour is impossible: "
    + "07:00:00 to 07:30:00 is 0:01 too short for News, Music, at their shortest\n"
  check_report(Given { planned }, CommandResult { exit_code: 1, stderr })
}
