// Which namesake a log begins or ends on.
import server/scenarios { CommandResult }
import /src/main { Given, check_report, log_header, on_days }
import ./plans { lagos_hour }

test "a log that ends on an overrun keeps it, and says nothing of the rest" with scenarios {
  rows = """
    06:00:00,5:00,World News
    06:05:00,1:47,Good Morning Lagos
    06:06:47,6:13,Music
    06:13:00,2:00,Ads
    06:15:00,2:00,Traffic
    06:17:00,5:44,Paper Review
    06:22:44,6:00,Music
    """
  log = log_header + on_days([4, 5], rows)
  stdout = """
    The 06:00 hour, 2 mornings
    start            segment             length  aired  usual start  habitual overrun
    06:00:00  fixed  World News            5:00      2         0:00
    06:05:00         Good Morning Lagos    1:47      2         0:00
    06:06:47         Music                 6:13      2         0:00
    06:13:00         Ads                   2:00      2         0:00
    06:15:00  fixed  Traffic               2:00      2         0:00
    06:17:00         Paper Review          5:44      2         0:00
    06:22:44         Music                 4:46      2         0:00  +1:14 on 2 of 2 mornings
    06:27:30         Ads                   2:30      0
    06:30:00  fixed  Ìròyìn                3:00      0
    06:33:00         Wetin Dey Happen     10:00      0
    06:43:00         Ads                   2:00      0
    06:45:00  fixed  Traffic               2:00      0
    06:47:00         Sports                4:00      0
    06:51:00         Music                 7:00      0
    06:58:00  fixed  Ads                   2:00      0
    2027-01-04  didn't air: Ads, planned for 06:27:30
    2027-01-04  not logged: Ìròyìn, planned for 06:30:00
    2027-01-04  not logged: Wetin Dey Happen, planned for 06:33:00
    2027-01-04  not logged: Ads, planned for 06:43:00
    2027-01-04  not logged: Traffic, planned for 06:45:00
    2027-01-04  not logged: Sports, planned for 06:47:00
    2027-01-04  not logged: Music, planned for 06:51:00
    2027-01-04  not logged: Ads, planned for 06:58:00
    2027-01-05  didn't air: Ads, planned for 06:27:30
    2027-01-05  not logged: Ìròyìn, planned for 06:30:00
    2027-01-05  not logged: Wetin Dey Happen, planned for 06:33:00
    2027-01-05  not logged: Ads, planned for 06:43:00
    2027-01-05  not logged: Traffic, planned for 06:45:00
    2027-01-05  not logged: Sports, planned for 06:47:00
    2027-01-05  not logged: Music, planned for 06:51:00
    2027-01-05  not logged: Ads, planned for 06:58:00

    """
  check_report(Given { planned: lagos_hour, log }, CommandResult { stdout })
}

test "a log that begins on an overrun keeps it, and says nothing of what came before"
    with scenarios {
  rows = """
    06:22:44,6:00,Music
    06:28:44,2:30,Ads
    06:31:14,3:00,Ìròyìn
    06:34:14,10:00,Wetin Dey Happen
    06:44:14,2:00,Ads
    06:46:14,2:00,Traffic
    06:48:14,4:00,Sports
    06:52:14,7:00,Music
    06:59:14,2:00,Ads
    """
  log = log_header + on_days([4, 5], rows)
  stdout = """
    The 06:00 hour, 2 mornings
    start            segment             length  aired  usual start  habitual overrun
    06:00:00  fixed  World News            5:00      0
    06:05:00         Good Morning Lagos    1:47      0
    06:06:47         Music                 6:13      0
    06:13:00         Ads                   2:00      0
    06:15:00  fixed  Traffic               2:00      0
    06:17:00         Paper Review          5:44      0
    06:22:44         Music                 4:46      2         0:00  +1:14 on 2 of 2 mornings
    06:27:30         Ads                   2:30      2        +1:14
    06:30:00  fixed  Ìròyìn                3:00      2        +1:14
    06:33:00         Wetin Dey Happen     10:00      2        +1:14
    06:43:00         Ads                   2:00      2        +1:14
    06:45:00  fixed  Traffic               2:00      2        +1:14
    06:47:00         Sports                4:00      2        +1:14
    06:51:00         Music                 7:00      2        +1:14
    06:58:00  fixed  Ads                   2:00      2        +1:14
    2027-01-04  not logged: World News, planned for 06:00:00
    2027-01-04  not logged: Good Morning Lagos, planned for 06:05:00
    2027-01-04  not logged: Music, planned for 06:06:47
    2027-01-04  not logged: Ads, planned for 06:13:00
    2027-01-04  not logged: Traffic, planned for 06:15:00
    2027-01-04  not logged: Paper Review, planned for 06:17:00
    2027-01-05  not logged: World News, planned for 06:00:00
    2027-01-05  not logged: Good Morning Lagos, planned for 06:05:00
    2027-01-05  not logged: Music, planned for 06:06:47
    2027-01-05  not logged: Ads, planned for 06:13:00
    2027-01-05  not logged: Traffic, planned for 06:15:00
    2027-01-05  not logged: Paper Review, planned for 06:17:00

    """
  check_report(Given { planned: lagos_hour, log }, CommandResult { stdout })
}

test "a first airing within 5 seconds of its segment's length is that one, however late"
    with scenarios {
  planned = """
    hour,segment,kind,start,length,min,max
    6,Music,music,,6:00,,
    6,Papers,news,,6:00,,
    6,Music,music,,3:00,,
    6,Calls,calls,,45:00,,
    """
  rows = """
    06:12:00,6:05,Music
    06:18:05,41:55,Calls
    """
  log = log_header + on_days([4, 5], rows)
  stdout = """
    The 06:00 hour, 2 mornings
    start       segment  length  aired  usual start  habitual overrun
    06:00:00    Music      6:00      2       +12:00
    06:06:00    Papers     6:00      0
    06:12:00    Music      3:00      0
    06:15:00    Calls     45:00      2        +3:05
    2027-01-04  didn't air: Papers, planned for 06:06:00
    2027-01-04  didn't air: Music, planned for 06:12:00
    2027-01-05  didn't air: Papers, planned for 06:06:00
    2027-01-05  didn't air: Music, planned for 06:12:00

    """
  check_report(Given { planned, log }, CommandResult { stdout })
}
