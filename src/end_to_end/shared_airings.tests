// How `--playout` shares an airing among segments that ran together.
import server/scenarios { CommandResult }
import /src/main { Given, check_report, log_header, on_days }
import ./plans { busy_hour }

test "two ad breaks that ran together both aired" with scenarios {
  names = "logged,segment\nMUS *,Music\nCOM *,Ads\nCaller*,Calls\nJIN *,\n"
  log = """
    date,start,length,segment
    2027-01-04,06:00:00,5:00,News
    2027-01-04,06:05:00,7:00,MUS Zombie
    2027-01-04,06:12:00,6:00,MUS Lady
    2027-01-04,06:18:00,1:00,COM Noodles
    2027-01-04,06:19:00,1:00,COM Bank
    2027-01-04,06:20:00,0:05,JIN Sting
    2027-01-04,06:20:05,1:00,COM Malt
    2027-01-04,06:21:05,1:00,COM Soap
    2027-01-04,06:22:05,13:55,Caller 1
    2027-01-05,06:00:00,5:00,News
    2027-01-05,06:05:00,7:00,MUS Zombie
    2027-01-05,06:12:00,6:00,MUS Lady
    2027-01-05,06:18:00,1:30,COM Noodles
    2027-01-05,06:19:30,1:00,COM Bank
    2027-01-05,06:20:30,1:00,COM Malt
    2027-01-05,06:21:30,14:30,Caller 1
    """
  stdout = """
    The 06:00 hour, 2 mornings
    start            segment  length  aired  usual start  habitual overrun
    06:00:00  fixed  News       5:00      2         0:00
    06:05:00         Music     10:00      2         0:00  +3:00 on 2 of 2 mornings
    06:15:00         Ads        2:00      2        +3:00
    06:17:00  fixed  Traffic    2:00      0
    06:19:00         Ads        2:00      2        +0:30
    06:21:00         Calls     15:00      2        +0:30
    06:36:00         Music     10:00      0
    06:46:00         Link       1:00      0
    06:47:00         Music      7:00      0
    06:54:00         Sports     6:00      0
    2027-01-04  didn't air: Traffic, planned for 06:17:00
    2027-01-04  not logged: Music, planned for 06:36:00
    2027-01-04  not logged: Link, planned for 06:46:00
    2027-01-04  not logged: Music, planned for 06:47:00
    2027-01-04  not logged: Sports, planned for 06:54:00
    2027-01-04  jingles between segments: 0:05
    2027-01-05  didn't air: Traffic, planned for 06:17:00
    2027-01-05  not logged: Music, planned for 06:36:00
    2027-01-05  not logged: Link, planned for 06:46:00
    2027-01-05  not logged: Music, planned for 06:47:00
    2027-01-05  not logged: Sports, planned for 06:54:00

    """
  check_report(Given { planned: busy_hour, log, names }, CommandResult { stdout })
}

test "rows are shared across 5:00 of the plan and the top of an hour, but not across 5:01"
    with scenarios {
  planned = """
    hour,segment,kind,start,length,min,max
    6,Talk,other,,40:59,,
    6,Music,music,,4:00,,
    6,Papers,news,,5:01,,
    6,Music,music,,3:00,,
    6,Link,other,,1:00,,
    6,Music,music,,6:00,,
    7,News,news,0:00,5:00,,
    7,Music,music,,9:00,,
    7,Calls,calls,,46:00,,
    """
  names = "logged,segment\nMUS *,Music\n"
  log = """
    date,start,length,segment
    2027-01-04,06:00:00,56:00,Talk
    2027-01-04,06:56:00,3:00,MUS A
    2027-01-04,06:59:00,3:00,MUS B
    2027-01-04,07:02:00,3:00,MUS C
    2027-01-04,07:05:00,3:00,MUS D
    2027-01-04,07:08:00,3:00,MUS E
    2027-01-04,07:11:00,3:00,MUS F
    2027-01-04,07:14:00,46:00,Calls
    """
  stdout = """
    The 06:00 hour, 1 morning
    start       segment  length  aired  usual start  habitual overrun
    06:00:00    Talk      40:59      1         0:00
    06:40:59    Music      4:00      0
    06:44:59    Papers     5:01      0
    06:50:00    Music      3:00      1        +6:00
    06:53:00    Link       1:00      0
    06:54:00    Music      6:00      1        +5:00
    2027-01-04  didn't air: Music, planned for 06:40:59
    2027-01-04  didn't air: Papers, planned for 06:44:59
    2027-01-04  didn't air: Link, planned for 06:53:00

    The 07:00 hour, 1 morning
    start            segment  length  aired  usual start  habitual overrun
    07:00:00  fixed  News       5:00      0
    07:05:00         Music      9:00      1         0:00
    07:14:00         Calls     46:00      1         0:00
    2027-01-04  didn't air: News, planned for 07:00:00

    """
  check_report(Given { planned, log, names }, CommandResult { stdout })
}

test "nothing is shared within the tolerance, with what's not logged, or out of one row"
    with scenarios {
  planned = """
    hour,segment,kind,start,length,min,max
    6,Calls,calls,,36:00,,
    6,Music,music,,10:00,,
    6,Link,other,,1:00,,
    6,Music,music,,7:00,,
    6,Sports,other,,6:00,,
    """
  names = "logged,segment\nMUS *,Music\n"
  log = """
    date,start,length,segment
    2027-01-04,06:36:00,5:00,MUS A
    2027-01-04,06:41:00,5:00,MUS B
    2027-01-04,06:46:00,0:30,MUS C
    2027-01-04,06:46:30,13:30,Sports
    2027-01-05,06:36:00,5:00,MUS A
    2027-01-05,06:41:00,5:00,MUS B
    2027-01-05,06:46:00,0:31,MUS C
    2027-01-05,06:46:31,13:29,Sports
    2027-01-06,06:47:00,4:00,MUS A
    2027-01-06,06:51:00,4:00,MUS B
    2027-01-06,06:55:00,5:00,Sports
    2027-01-07,06:36:00,18:00,MUS Long mix
    2027-01-07,06:54:00,6:00,Sports
    """
  stdout = """
    The 06:00 hour, 4 mornings
    start       segment  length  aired  usual start  habitual overrun
    06:00:00    Calls     36:00      0
    06:36:00    Music     10:00      3         0:00
    06:46:00    Link       1:00      0
    06:47:00    Music      7:00      2        -1:00
    06:54:00    Sports     6:00      4        -7:29
    2027-01-04  not logged: Calls, planned for 06:00:00
    2027-01-04  didn't air: Link, planned for 06:46:00
    2027-01-04  didn't air: Music, planned for 06:47:00
    2027-01-05  not logged: Calls, planned for 06:00:00
    2027-01-05  didn't air: Link, planned for 06:46:00
    2027-01-06  not logged: Calls, planned for 06:00:00
    2027-01-06  not logged: Music, planned for 06:36:00
    2027-01-06  not logged: Link, planned for 06:46:00
    2027-01-07  not logged: Calls, planned for 06:00:00
    2027-01-07  didn't air: Link, planned for 06:46:00
    2027-01-07  didn't air: Music, planned for 06:47:00

    """
  check_report(Given { planned, log, names, options: "--tolerance 30" }, CommandResult { stdout })
}

test "a late start isn't an overrun, though the opening songs run together" with scenarios {
  planned = """
    hour,segment,kind,start,length,min,max
    6,Music,music,,3:00,,
    6,Link,other,,1:00,,
    6,Music,music,,6:00,,
    6,Calls,calls,,50:00,,
    """
  names = "logged,segment\nMUS *,Music\n"
  late = """
    06:03:00,3:00,MUS A
    06:06:00,3:00,MUS B
    06:09:00,3:00,MUS C
    06:12:00,48:00,Calls
    """
  latest = """
    06:15:00,3:00,MUS A
    06:18:00,3:00,MUS B
    06:21:00,3:00,MUS C
    06:24:00,36:00,Calls
    """
  log = log_header + on_days([4, 5], late) + on_days([6], latest)
  stdout = """
    The 06:00 hour, 3 mornings
    start       segment  length  aired  usual start  habitual overrun
    06:00:00    Music      3:00      3        +3:00
    06:03:00    Link       1:00      0
    06:04:00    Music      6:00      3        +2:00
    06:10:00    Calls     50:00      3        +2:00
    2027-01-04  didn't air: Link, planned for 06:03:00
    2027-01-05  didn't air: Link, planned for 06:03:00
    2027-01-06  didn't air: Link, planned for 06:03:00

    """
  check_report(Given { planned, log, names }, CommandResult { stdout })
}

test "a late start frees a namesake for any airing, and not just the first" with scenarios {
  planned = """
    hour,segment,kind,start,length,min,max
    6,Music,music,,3:00,,
    6,Link,other,,1:00,,
    6,Music,music,,6:00,,
    6,Calls,calls,,50:00,,
    """
  names = "logged,segment\nMUS *,Music\n"
  log = """
    date,start,length,segment
    2027-01-04,06:03:00,0:30,Apology
    2027-01-04,06:03:30,3:00,MUS A
    2027-01-04,06:06:30,3:00,MUS B
    2027-01-04,06:09:30,3:00,MUS C
    2027-01-04,06:12:30,47:30,Calls
    """
  stdout = """
    The 06:00 hour, 1 morning
    start       segment  length  aired  usual start  habitual overrun
    06:00:00    Music      3:00      1        +3:30
    06:03:00    Link       1:00      0
    06:04:00    Music      6:00      1        +2:30
    06:10:00    Calls     50:00      1        +2:30
    2027-01-04  didn't air: Link, planned for 06:03:00
    2027-01-04  not in the plan: Apology, 0:30 from 06:03:00

    """
  check_report(Given { planned, log, names }, CommandResult { stdout })
}
