// What counts as an overrun, and as a habit.
import server/scenarios { CommandResult, run_command }
import /src/main { Given, check_report, log_header, on_days, with_tool }
import ./plans { one_hour, three_segments }

test "the logs are compared with the plan" with scenarios {
  stdout = """
    The 06:00 hour, 2 mornings
    start            segment  length  aired  usual start  habitual overrun
    06:00:00  fixed  News       5:00      2         0:00  +0:40 on 2 of 2 mornings
    06:05:00         Music     25:00      2        +0:40
    06:30:00  fixed  Traffic    2:00      2        +0:40
    06:32:00         Calls     24:00      2        +1:10
    06:56:00         Ads        4:00      0
    2027-01-04  didn't air: Ads, planned for 06:56:00
    2027-01-05  didn't air: Ads, planned for 06:56:00
    2027-01-05  not in the plan: Newsflash, 0:30 from 06:32:50

    """
  with_tool(() => {
    expect run_command("plan.csv log.csv --text") == CommandResult { stdout }
    expect run_command("plan.csv log.csv --text --tolerance 9").stdout.contains("+0:10 on 2 of 2")
    expect run_command("plan.csv log.csv --tolerance=-1").exit_code == 2
  })
}

test "an overrun on half of the mornings isn't a habit, and the figures are medians"
    with scenarios {
  log = """
    date,start,length,segment
    2027-01-04,06:00:00,6:00,News
    2027-01-04,06:06:00,25:20,Calls
    2027-01-04,06:31:20,28:40,Music
    2027-01-05,06:00:00,6:00,News
    2027-01-05,06:06:00,25:30,Calls
    2027-01-05,06:31:30,28:30,Music
    2027-01-06,06:00:00,5:00,News
    2027-01-06,06:05:00,26:00,Calls
    2027-01-06,06:31:00,29:00,Music
    2027-01-07,06:00:00,5:00,News
    2027-01-07,06:05:00,25:00,Calls
    2027-01-07,06:30:00,30:00,Music
    """
  stdout = """
    The 06:00 hour, 4 mornings
    start            segment  length  aired  usual start  habitual overrun
    06:00:00  fixed  News       5:00      4         0:00
    06:05:00         Calls     25:00      4         0:00  +0:30 on 3 of 4 mornings
    06:30:00         Music     30:00      4        +1:00

    """
  check_report(Given { planned: three_segments, log }, CommandResult { stdout })
}

test "a filler that starts early and ends on time isn't called out" with scenarios {
  rows = """
    06:00:00,4:00,News
    06:04:00,26:00,Music
    06:30:00,2:00,Traffic
    06:32:00,26:00,Calls
    06:58:00,2:00,Ads
    """
  log = log_header + on_days([4, 5], rows)
  stdout = """
    The 06:00 hour, 2 mornings
    start            segment  length  aired  usual start  habitual overrun
    06:00:00  fixed  News       5:00      2         0:00
    06:05:00         Music     25:00      2        -1:00
    06:30:00  fixed  Traffic    2:00      2         0:00
    06:32:00         Calls     26:00      2         0:00
    06:58:00  fixed  Ads        2:00      2         0:00

    """
  check_report(Given { planned: one_hour, log }, CommandResult { stdout })
}

test "an early segment is blamed only for the time past its planned end" with scenarios {
  log = """
    date,start,length,segment
    2027-01-04,06:00:00,4:00,News
    2027-01-04,06:04:00,26:15,Music
    2027-01-04,06:30:15,2:00,Traffic
    2027-01-04,06:32:15,26:20,Calls
    2027-01-04,06:58:35,2:00,Ads
    2027-01-05,06:00:00,4:00,News
    2027-01-05,06:04:00,26:16,Music
    2027-01-05,06:30:16,2:00,Traffic
    2027-01-05,06:32:16,26:20,Calls
    2027-01-05,06:58:36,2:00,Ads
    2027-01-06,06:00:00,4:00,News
    2027-01-06,06:04:00,26:40,Music
    2027-01-06,06:30:40,2:00,Traffic
    2027-01-06,06:32:40,26:20,Calls
    2027-01-06,06:59:00,2:00,Ads
    """
  stdout = """
    The 06:00 hour, 3 mornings
    start            segment  length  aired  usual start  habitual overrun
    06:00:00  fixed  News       5:00      3         0:00
    06:05:00         Music     25:00      3        -1:00  +0:16 on 2 of 3 mornings
    06:30:00  fixed  Traffic    2:00      3        +0:16
    06:32:00         Calls     26:00      3        +0:16  +0:20 on 3 of 3 mornings
    06:58:00  fixed  Ads        2:00      3        +0:36

    """
  check_report(Given { planned: one_hour, log }, CommandResult { stdout })
}
