// Segments that moved, like a break that's held for the news.
import server/scenarios { CommandResult }
import /src/main { Given, check_report, log_header, on_days }
import ./plans { one_hour }

const two_hours = """
  {one_hour}
  7,World News,news,0:00,5:00,,
  7,Papers,news,,8:00,,
  7,Highlife,music,,47:00,20:00,
  """

test "a break that's held for the news counts for its planned hour" with scenarios {
  log = """
    date,start,length,segment
    2027-01-04,06:00:00,5:00,News
    2027-01-04,06:05:00,25:00,Music
    2027-01-04,06:30:00,2:00,Traffic
    2027-01-04,06:32:00,28:00,Calls
    2027-01-04,07:00:00,5:00,World News
    2027-01-04,07:05:00,2:30,Ads
    2027-01-04,07:07:30,8:00,Papers
    2027-01-04,07:15:30,44:30,Highlife
    2027-01-05,06:00:00,5:00,News
    2027-01-05,06:05:00,25:00,Music
    2027-01-05,06:30:00,2:00,Traffic
    2027-01-05,06:32:00,28:00,Calls
    2027-01-05,07:00:00,5:00,World News
    2027-01-05,07:05:00,2:20,Ads
    2027-01-05,07:07:20,8:00,Papers
    2027-01-05,07:15:20,44:40,Highlife
    """
  stdout = """
    The 06:00 hour, 2 mornings
    start            segment  length  aired  usual start  habitual overrun
    06:00:00  fixed  News       5:00      2         0:00
    06:05:00         Music     25:00      2         0:00
    06:30:00  fixed  Traffic    2:00      2         0:00
    06:32:00         Calls     26:00      2         0:00  +2:00 on 2 of 2 mornings
    06:58:00  fixed  Ads        2:00      2        +7:00  +0:20 on 2 of 2 mornings

    The 07:00 hour, 2 mornings
    start            segment     length  aired  usual start  habitual overrun
    07:00:00  fixed  World News    5:00      2         0:00
    07:05:00         Papers        8:00      2        +2:20
    07:13:00         Highlife     47:00      2        +2:20

    """
  check_report(Given { planned: two_hours, log }, CommandResult { stdout })
}

test "the news aired, and keeps its callout, when a break is held for it" with scenarios {
  planned = """
    hour,segment,kind,start,length,min,max
    6,Calls,calls,,58:00,,
    6,Ads,ads,,2:00,,
    7,News,news,0:00,5:00,,
    7,Music,music,,55:00,,
    """
  long_news = """
    06:00:00,60:00,Calls
    07:00:00,6:00,News
    07:06:00,2:00,Ads
    07:08:00,52:00,Music
    """
  news_a_second_over = """
    06:00:00,60:00,Calls
    07:00:00,5:01,News
    07:05:01,2:00,Ads
    07:07:01,52:59,Music
    """
  log = log_header + on_days([4, 5], long_news) + on_days([6], news_a_second_over)
  stdout = """
    The 06:00 hour, 3 mornings
    start       segment  length  aired  usual start  habitual overrun
    06:00:00    Calls     58:00      3         0:00  +2:00 on 3 of 3 mornings
    06:58:00    Ads        2:00      3        +8:00

    The 07:00 hour, 3 mornings
    start            segment  length  aired  usual start  habitual overrun
    07:00:00  fixed  News       5:00      3         0:00  +1:00 on 2 of 3 mornings
    07:05:00         Music     55:00      3        +3:00

    """
  check_report(Given { planned, log }, CommandResult { stdout })
}

test "a held break isn't looked for past 15:00, or among two of its name" with scenarios {
  log = """
    date,start,length,segment
    2027-01-04,06:00:00,5:00,News
    2027-01-04,06:05:00,25:00,Music
    2027-01-04,06:30:00,2:00,Traffic
    2027-01-04,06:32:00,28:00,Calls
    2027-01-04,07:00:00,5:00,World News
    2027-01-04,07:05:00,8:00,Papers
    2027-01-04,07:13:00,2:00,Ads
    2027-01-04,07:15:00,45:00,Highlife
    2027-01-05,06:00:00,5:00,News
    2027-01-05,06:05:00,25:00,Music
    2027-01-05,06:30:00,2:00,Traffic
    2027-01-05,06:32:00,28:00,Calls
    2027-01-05,07:00:00,5:00,World News
    2027-01-05,07:05:00,8:01,Papers
    2027-01-05,07:13:01,2:00,Ads
    2027-01-05,07:15:01,44:59,Highlife
    2027-01-06,06:00:00,5:00,News
    2027-01-06,06:05:00,25:00,Music
    2027-01-06,06:30:00,2:00,Traffic
    2027-01-06,06:32:00,28:00,Calls
    2027-01-06,07:00:00,5:00,World News
    2027-01-06,07:05:00,1:00,Ads
    2027-01-06,07:06:00,6:00,Papers
    2027-01-06,07:12:00,1:00,Ads
    2027-01-06,07:13:00,47:00,Highlife
    """
  stdout = """
    The 06:00 hour, 3 mornings
    start            segment  length  aired  usual start  habitual overrun
    06:00:00  fixed  News       5:00      3         0:00
    06:05:00         Music     25:00      3         0:00
    06:30:00  fixed  Traffic    2:00      3         0:00
    06:32:00         Calls     26:00      3         0:00  +2:00 on 3 of 3 mornings
    06:58:00  fixed  Ads        2:00      1       +15:00
    2027-01-05  didn't air: Ads, planned for 06:58:00
    2027-01-06  didn't air: Ads, planned for 06:58:00

    The 07:00 hour, 3 mornings
    start            segment     length  aired  usual start  habitual overrun
    07:00:00  fixed  World News    5:00      3         0:00
    07:05:00         Papers        8:00      3         0:00
    07:13:00         Highlife     47:00      3        +2:00
    2027-01-05  not in the plan: Ads, 2:00 from 07:13:01
    2027-01-06  not in the plan: Ads, 1:00 from 07:05:00
    2027-01-06  not in the plan: Ads, 1:00 from 07:12:00

    """
  check_report(Given { planned: two_hours, log }, CommandResult { stdout })
}

test "a segment may move to the hour before, but not from an hour that doesn't count"
    with scenarios {
  log = """
    date,start,length,segment
    2027-01-04,06:00:00,5:00,News
    2027-01-04,06:05:00,25:00,Music
    2027-01-04,06:30:00,2:00,Traffic
    2027-01-04,06:32:00,18:00,Calls
    2027-01-04,06:50:00,8:00,Papers
    2027-01-04,06:58:00,2:00,Ads
    2027-01-04,07:00:00,5:00,World News
    2027-01-04,07:05:00,55:00,Highlife
    2027-01-05,07:00:00,5:00,World News
    2027-01-05,07:05:00,2:00,Ads
    2027-01-05,07:07:00,8:00,Papers
    2027-01-05,07:15:00,45:00,Highlife
    """
  stdout = """
    The 06:00 hour, 1 morning
    start            segment  length  aired  usual start  habitual overrun
    06:00:00  fixed  News       5:00      1         0:00
    06:05:00         Music     25:00      1         0:00
    06:30:00  fixed  Traffic    2:00      1         0:00
    06:32:00         Calls     26:00      1         0:00
    06:58:00  fixed  Ads        2:00      1         0:00

    The 07:00 hour, 2 mornings
    start            segment     length  aired  usual start  habitual overrun
    07:00:00  fixed  World News    5:00      2         0:00
    07:05:00         Papers        8:00      2       -15:00
    07:13:00         Highlife     47:00      2        -8:00
    2027-01-05  not in the plan: Ads, 2:00 from 07:05:00

    """
  check_report(Given { planned: two_hours, log }, CommandResult { stdout })
}
