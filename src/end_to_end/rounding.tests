// Rounding the plan with `--round`, and judging the mornings against it.
import server/scenarios { CommandResult, run_command, write_file }
import /src/main { Given, check_report, log_header, on_days, with_tool }
import /src/protractor
import ./plans { lagos_hour }

test "the example plan is rounded to half minutes" with scenarios {
  second_hour = """
    7,World News,news,0:00,5:00,,
    7,Music,music,,4:00,3:00,
    7,Naira Watch,news,,3:00,2:00,3:00
    7,Ads,ads,,3:00,,
    7,Traffic,traffic,15:00,3:00,,
    7,Guest Interview,other,,10:00,8:00,12:00
    7,Ads,ads,,3:00,,
    7,Pidgin News,news,30:00,3:00,,
    7,Music,music,,4:00,3:00,
    7,Talk Your Own,calls,,8:00,5:00,
    7,Traffic,traffic,45:00,2:00,,
    7,Shout-outs,calls,,4:00,2:00,4:00
    7,Music,music,,6:00,3:00,
    7,Ads,ads,57:00,3:00,,
    """
  stdout = """
    The 06:00 hour, no mornings logged
    start            segment             length
    06:00:00  fixed  World News            5:00
    06:05:00         Good Morning Lagos    2:00
    06:07:00         Music                 6:00
    06:13:00         Ads                   2:00
    06:15:00  fixed  Traffic               2:00
    06:17:00         Paper Review          5:30
    06:22:30         Music                 5:00
    06:27:30         Ads                   2:30
    06:30:00  fixed  Ìròyìn                3:00
    06:33:00         Wetin Dey Happen     10:00
    06:43:00         Ads                   2:00
    06:45:00  fixed  Traffic               2:00
    06:47:00         Sports                4:00
    06:51:00         Music                 7:00
    06:58:00  fixed  Ads                   2:00

    The 07:00 hour, no mornings logged
    start            segment          length
    07:00:00  fixed  World News         5:00
    07:05:00         Music              4:00
    07:09:00         Naira Watch        3:00
    07:12:00         Ads                3:00
    07:15:00  fixed  Traffic            3:00
    07:18:00         Guest Interview    9:00
    07:27:00         Ads                3:00
    07:30:00  fixed  Pidgin News        3:00
    07:33:00         Music              4:00
    07:37:00         Talk Your Own      8:00
    07:45:00  fixed  Traffic            2:00
    07:47:00         Shout-outs         4:00
    07:51:00         Music              6:00
    07:57:00  fixed  Ads                3:00

    """
  planned = "{lagos_hour}\n{second_hour}"
  check_report(Given { planned, options: "--round 30" }, CommandResult { stdout })
}

test "the example's first hour is rounded to quarter minutes" with scenarios {
  stdout = """
    The 06:00 hour, no mornings logged
    start            segment             length
    06:00:00  fixed  World News            5:00
    06:05:00         Good Morning Lagos    1:45
    06:06:45         Music                 6:15
    06:13:00         Ads                   2:00
    06:15:00  fixed  Traffic               2:00
    06:17:00         Paper Review          5:45
    06:22:45         Music                 4:45
    06:27:30         Ads                   2:30
    06:30:00  fixed  Ìròyìn                3:00
    06:33:00         Wetin Dey Happen     10:00
    06:43:00         Ads                   2:00
    06:45:00  fixed  Traffic               2:00
    06:47:00         Sports                4:00
    06:51:00         Music                 7:00
    06:58:00  fixed  Ads                   2:00

    """
  check_report(Given { planned: lagos_hour, options: "--round 15" }, CommandResult { stdout })
}

test "a flexible length is rounded though its start is fixed, and an exact one isn't"
    with scenarios {
  planned = """
    hour,segment,kind,start,length,min,max
    6,Headlines,news,0:00,1:45,1:00,3:00
    6,Promo,ads,,0:40,,
    6,Music,music,,3:07,2:00,
    6,Papers,news,,3:08,2:00,5:00
    6,Ads,ads,,1:20,,
    6,Calls,calls,10:00,50:00,,
    """
  stdout = """
    The 06:00 hour, no mornings logged
    start            segment    length
    06:00:00  fixed  Headlines    2:00
    06:02:00         Promo        0:40
    06:02:40         Music        3:00
    06:05:40         Papers       3:00
    06:08:40         Ads          1:20
    06:10:00  fixed  Calls       50:00

    """
  check_report(Given { planned, options: "--round 30" }, CommandResult { stdout })
}

test "one length keeps the odd seconds if the nearest multiples don't fit" with scenarios {
  planned = """
    hour,segment,kind,start,length,min,max
    6,Papers,news,,5:44,4:00,6:00
    6,Music,music,,4:46,3:00,
    6,Calls,calls,10:30,49:30,,
    """
  stdout = """
    The 06:00 hour, no mornings logged
    start            segment  length
    06:00:00         Papers     5:30
    06:05:30         Music      5:00
    06:10:30  fixed  Calls     49:30

    """
  check_report(Given { planned, options: "--round 60" }, CommandResult { stdout })
}

const lagos_opening = """
  hour,segment,kind,start,length,min,max
  6,World News,news,0:00,5:00,,
  6,Good Morning Lagos,other,,2:00,1:00,2:30
  6,Music,music,,7:00,4:00,
  6,Ads,ads,,2:00,,
  6,Calls,calls,15:00,45:00,,
  """

const lagos_morning = """
  06:00:00,5:00,World News
  06:05:00,2:10,Good Morning Lagos
  06:07:10,6:22,Music
  06:13:32,2:00,Ads
  06:15:32,44:28,Calls
  """

const flood_morning = """
  06:00:00,5:00,World News
  06:05:00,2:10,Good Morning Lagos
  06:07:10,5:50,Flood Warning
  06:13:00,2:00,Ads
  06:15:00,45:00,Calls
  """

const lagos_log = log_header + on_days([4, 5], lagos_morning) + on_days([6], flood_morning)

test "the mornings are judged against the rounded plan" with scenarios {
  stdout = """
    The 06:00 hour, 3 mornings
    start            segment             length  aired  usual start  habitual overrun
    06:00:00  fixed  World News            5:00      3         0:00
    06:05:00         Good Morning Lagos    2:00      3         0:00
    06:07:00         Music                 6:00      2        +0:10  +0:22 on 2 of 2 mornings
    06:13:00         Ads                   2:00      3        +0:32
    06:15:00  fixed  Calls                45:00      3        +0:32
    2027-01-06  didn't air: Music, planned for 06:07:00
    2027-01-06  not in the plan: Flood Warning, 5:50 from 06:07:10

    """
  given = Given { planned: lagos_opening, log: lagos_log, options: "--round 30" }
  check_report(given, CommandResult { stdout })
}

test "rounding to a second changes nothing" with scenarios {
  stdout = """
    The 06:00 hour, 3 mornings
    start            segment             length  aired  usual start  habitual overrun
    06:00:00  fixed  World News            5:00      3         0:00
    06:05:00         Good Morning Lagos    1:47      3         0:00  +0:23 on 3 of 3 mornings
    06:06:47         Music                 6:13      2        +0:23
    06:13:00         Ads                   2:00      3        +0:32
    06:15:00  fixed  Calls                45:00      3        +0:32
    2027-01-06  didn't air: Music, planned for 06:06:47
    2027-01-06  not in the plan: Flood Warning, 5:50 from 06:07:10

    """
  with_tool(() => {
    write_file("plan.csv", lagos_opening)
    write_file("log.csv", lagos_log)
    expect run_command("plan.csv log.csv --round 1 --text") == CommandResult { stdout }
    expect run_command("plan.csv log.csv --round 1") == run_command("plan.csv log.csv")
  })
}

test "the chart is that of a plan that was written with the round lengths" with scenarios {
  with_tool(() => {
    write_file("plan.csv", lagos_opening)
    write_file("round.csv", lagos_opening.replace(",7:00,4:00,", ",6:00,,"))
    write_file("log.csv", lagos_log)
    svg = run_command("plan.csv log.csv --round 30").stdout
    expect protractor.wedges(svg, "planned").map(wedge => wedge.length)
      == [300, 120, 360, 120, 2700]
    expect svg == run_command("round.csv log.csv").stdout
  })
}

test "rows are shared by the rounded lengths" with scenarios {
  planned = """
    hour,segment,kind,start,length,min,max
    6,News,news,0:00,5:00,,
    6,Music,music,,5:25,3:00,
    6,Link,other,,1:00,,
    6,Music,music,,6:35,3:00,
    6,Calls,calls,18:00,42:00,,
    """
  names = "logged,segment\nMUS *,Music\n"
  log = """
    date,start,length,segment
    2027-01-04,06:00:00,5:00,News
    2027-01-04,06:05:00,4:10,MUS Ye
    2027-01-04,06:09:10,2:10,MUS Joromi
    2027-01-04,06:11:20,3:20,MUS Essence
    2027-01-04,06:14:40,3:20,MUS Calm Down
    2027-01-04,06:18:00,42:00,Calls
    """
  stdout = """
    The 06:00 hour, 1 morning
    start            segment  length  aired  usual start  habitual overrun
    06:00:00  fixed  News       5:00      1         0:00
    06:05:00         Music      5:00      1         0:00
    06:10:00         Link       1:00      0
    06:11:00         Music      7:00      1        -1:50
    06:18:00  fixed  Calls     42:00      1         0:00
    2027-01-04  didn't air: Link, planned for 06:10:00

    """
  check_report(Given { planned, log, names, options: "--round 60" }, CommandResult { stdout })
}

test "--round takes only a whole number from 1 to 300" with scenarios {
  with_tool(() => {
    write_file("plan.csv", lagos_opening)
    expect run_command("plan.csv --round 300 --text").exit_code == 0
    for value in ["0", "301", "-30", "1.5", "0:30", "30s", "99999999999999999999", ""] {
      ran = run_command("plan.csv --text --round {value}")
      expect ran.exit_code == 2 and ran.stdout == "" and ran.stderr.lines()[0].contains("--round")
    }
  })
}
