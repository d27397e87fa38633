// Whether a segment with no airing is "not logged" or "didn't air".
import server/scenarios { CommandResult }
import /src/main { Given, check_report }
import ./plans { one_hour }

test "what's planned after a log stops, or before it begins, is not logged" with scenarios {
  log = """
    date,start,length,segment
    2027-01-04,06:00:00,5:00,News
    2027-01-04,06:05:00,25:00,Music
    2027-01-05,06:00:00,5:00,News
    2027-01-05,06:05:00,25:01,Music
    2027-01-06,06:30:00,2:00,Traffic
    2027-01-06,06:32:00,26:00,Calls
    2027-01-06,06:58:00,2:00,Ads
    """
  stdout = """
    The 06:00 hour, 3 mornings
    start            segment  length  aired  usual start  habitual overrun
    06:00:00  fixed  News       5:00      2         0:00
    06:05:00         Music     25:00      2         0:00
    06:30:00  fixed  Traffic    2:00      1         0:00
    06:32:00         Calls     26:00      1         0:00
    06:58:00  fixed  Ads        2:00      1         0:00
    2027-01-04  not logged: Traffic, planned for 06:30:00
    2027-01-04  not logged: Calls, planned for 06:32:00
    2027-01-04  not logged: Ads, planned for 06:58:00
    2027-01-05  didn't air: Traffic, planned for 06:30:00
    2027-01-05  not logged: Calls, planned for 06:32:00
    2027-01-05  not logged: Ads, planned for 06:58:00
    2027-01-06  not logged: News, planned for 06:00:00
    2027-01-06  not logged: Music, planned for 06:05:00

    """
  check_report(Given { planned: one_hour, log }, CommandResult { stdout })
}

test "a segment that was skipped didn't air, though the log stops before it" with scenarios {
  log = """
    date,start,length,segment
    2027-01-04,06:00:00,5:00,News
    2027-01-04,06:05:00,25:00,Music
    2027-01-04,06:30:00,2:00,Traffic
    2027-01-04,06:32:00,25:55,Calls
    2027-01-04,06:57:55,0:00,Ads
    2027-01-05,06:00:00,5:00,News
    2027-01-05,06:05:00,25:00,Music
    2027-01-05,06:30:00,2:00,Traffic
    2027-01-05,06:32:00,25:55,Calls
    """
  stdout = """
    The 06:00 hour, 2 mornings
    start            segment  length  aired  usual start  habitual overrun
    06:00:00  fixed  News       5:00      2         0:00
    06:05:00         Music     25:00      2         0:00
    06:30:00  fixed  Traffic    2:00      2         0:00
    06:32:00         Calls     26:00      2         0:00
    06:58:00  fixed  Ads        2:00      0
    2027-01-04  didn't air: Ads, planned for 06:58:00
    2027-01-05  not logged: Ads, planned for 06:58:00

    """
  check_report(Given { planned: one_hour, log }, CommandResult { stdout })
}

test "a segment didn't air if a late log has one that was planned before it" with scenarios {
  planned = """
    hour,segment,kind,start,length,min,max
    6,News,news,0:00,5:00,,
    6,Ads,ads,,2:00,,
    6,Music,music,,53:00,10:00,
    """
  log = """
    date,start,length,segment
    2027-01-04,06:10:00,5:00,News
    2027-01-04,06:15:00,45:00,Music
    2027-01-05,06:10:00,50:00,Music
    """
  stdout = """
    The 06:00 hour, 2 mornings
    start            segment  length  aired  usual start  habitual overrun
    06:00:00  fixed  News       5:00      1       +10:00
    06:05:00         Ads        2:00      0
    06:07:00         Music     53:00      2        +3:00
    2027-01-04  didn't air: Ads, planned for 06:05:00
    2027-01-05  not logged: News, planned for 06:00:00
    2027-01-05  not logged: Ads, planned for 06:05:00

    """
  check_report(Given { planned, log }, CommandResult { stdout })
}
