// How `--playout` names and joins rows, and totals the jingles.
import server/scenarios { CommandResult, run_command, write_file }
import /src/main { Given, check_report, log_header, on_days, refused, with_tool }
import /src/protractor
import ./plans { busy_hour }

test "a playout file may only name the plan's segments" with scenarios {
  names = "logged,segment\nMUS *,music\nCOM *,Adverts\n"
  log = "date,start,length,segment\n2027-01-04,06:00:00,5:00,News\n"
  check_report(
    Given { planned: busy_hour, log, names },
    refused("names.csv, line 3: segment should be in the plan, or blank, but is 'Adverts'"),
  )
}

test "a row takes the name of the first line that matches it, and joins within 1:00"
    with scenarios {
  planned = """
    hour,segment,kind,start,length,min,max
    6,News,news,0:00,5:00,,
    6,Music,music,,10:00,,
    6,Ads,ads,,2:00,,
    6,Calls,calls,,43:00,,
    """
  names = "logged,segment\nMUS * bed,\nMUS *,Music\nCOM *,Ads\n*bulletin,News\n"
  log = """
    date,start,length,segment
    2027-01-04,06:00:00,5:00,6am  BULLETIN
    2027-01-04,06:05:00,3:00,mus Essence
    2027-01-04,06:08:00,0:20,MUS Drum bed
    2027-01-04,06:09:00,6:00,Music
    2027-01-04,06:15:00,0:00,COM Bank
    2027-01-05,06:00:00,5:00,Bulletin
    2027-01-05,06:05:00,3:00,MUS Essence
    2027-01-05,06:09:01,3:00,MUS Ye
    2027-01-05,06:12:01,0:00,Weather
    2027-01-05,06:12:01,2:59,MUS Fall
    2027-01-05,06:15:00,0:40,Bulletin promo
    2027-01-05,06:15:40,0:20,Musa (live)
    """
  stdout = """
    The 06:00 hour, 2 mornings
    start            segment  length  aired  usual start  habitual overrun
    06:00:00  fixed  News       5:00      2         0:00
    06:05:00         Music     10:00      2         0:00
    06:15:00         Ads        2:00      0
    06:17:00         Calls     43:00      0
    2027-01-04  didn't air: Ads, planned for 06:15:00
    2027-01-04  not logged: Calls, planned for 06:17:00
    2027-01-05  didn't air: Ads, planned for 06:15:00
    2027-01-05  not logged: Calls, planned for 06:17:00
    2027-01-05  not in the plan: Music, 3:00 from 06:05:00
    2027-01-05  not in the plan: Bulletin promo, 0:40 from 06:15:00
    2027-01-05  not in the plan: Musa (live), 0:20 from 06:15:40

    """
  check_report(Given { planned, log, names }, CommandResult { stdout })
}

test "rows are joined though the playout file has just its heading" with scenarios {
  planned = """
    hour,segment,kind,start,length,min,max
    6,Calls,calls,,30:00,,
    6,Music,music,,30:00,,
    """
  names = "logged,segment\n"
  rows = """
    06:00:00,10:00,Calls
    06:10:30,12:00,Calls
    06:12:00,1:00,Calls
    06:23:00,9:00,Calls
    06:32:00,14:00,Music
    06:46:00,16:00,Music
    """
  log = log_header + on_days([4, 5], rows)
  stdout = """
    The 06:00 hour, 2 mornings
    start       segment  length  aired  usual start  habitual overrun
    06:00:00    Calls     30:00      2         0:00  +2:00 on 2 of 2 mornings
    06:30:00    Music     30:00      2        +2:00

    """
  check_report(Given { planned, log, names }, CommandResult { stdout })
}

test "an airing is one arc, whose hover text lists its rows" with scenarios {
  log = """
    date,start,length,segment
    2027-01-04,06:00:00,5:00,News
    2027-01-04,06:05:00,3:30,MUS <R&B> mix
    2027-01-04,06:08:27,3:03,MUS Calm Down
    """
  news = "<title>2027-01-04 News: 5:00 from 06:00:00, start 0:00, length 0:00"
  music = """
    <title>2027-01-04 Music: 6:30 from 06:05:00, start 0:00, length -18:30
    06:05:00 3:30 MUS &lt;R&amp;B&gt; mix
    06:08:27 3:03 MUS Calm Down</title>
    """
  with_tool(() => {
    write_file("names.csv", "logged,segment\nMUS *,Music\n")
    write_file("log.csv", log)
    svg = run_command("plan.csv log.csv --playout names.csv").stdout
    expect svg.contains("{news}\n06:00:00 5:00 News</title>") and svg.contains(music)
    expect protractor.wedges(svg, "aired").map(wedge => (wedge.from, wedge.length))
      == [(0, 300), (300, 390)]
    expect run_command("plan.csv log.csv").stdout.contains("{news}</title>")
  })
}

test "songs, spots and callers add up to their segments, and jingles to a total" with scenarios {
  names = "logged,segment\nMUS *,Music\nCOM *,Ads\nCaller*,Calls\nJIN *,\n"
  rows = """
    06:00:00,5:00,News
    06:05:00,3:30,MUS Essence
    06:08:27,3:03,MUS Calm Down
    06:11:30,0:05,JIN Sweeper
    06:12:00,3:00,MUS Joromi
    06:15:00,1:00,COM Noodles
    06:16:00,0:30,COM Bank
    06:16:30,0:30,COM Malt
    06:17:00,0:30,COM Cement
    06:17:30,2:00,Traffic
    06:19:30,1:00,COM Data
    06:20:30,1:00,COM Soap
    06:21:30,0:10,JIN Phones
    06:21:40,7:00,Caller 1
    06:29:00,7:40,Caller 2
    06:36:40,5:00,MUS Water No Get Enemy
    06:41:40,4:20,MUS Sweet Mother
    06:46:00,1:00,Link
    06:47:00,3:30,MUS Ye
    06:50:30,3:30,MUS Fall
    06:54:00,6:00,Sports
    """
  log = log_header + on_days([4, 5], rows)
  stdout = """
    The 06:00 hour, 2 mornings
    start            segment  length  aired  usual start  habitual overrun
    06:00:00  fixed  News       5:00      2         0:00
    06:05:00         Music     10:00      2         0:00
    06:15:00         Ads        2:00      2         0:00  +0:30 on 2 of 2 mornings
    06:17:00  fixed  Traffic    2:00      2        +0:30
    06:19:00         Ads        2:00      2        +0:30
    06:21:00         Calls     15:00      2        +0:40
    06:36:00         Music     10:00      2        +0:40
    06:46:00         Link       1:00      2         0:00
    06:47:00         Music      7:00      2         0:00
    06:54:00         Sports     6:00      2         0:00
    2027-01-04  jingles between segments: 0:10
    2027-01-05  jingles between segments: 0:10

    """
  check_report(Given { planned: busy_hour, log, names }, CommandResult { stdout })
}

test "jingles count once, in each hour that the morning counts for" with scenarios {
  planned = """
    hour,segment,kind,start,length,min,max
    6,Calls,calls,,30:00,,
    6,Music,music,,30:00,,
    7,News,news,0:00,5:00,,
    7,Sports,other,,55:00,,
    """
  names = "logged,segment\nMUS *,Music\nJIN *,\n"
  log = """
    date,start,length,segment
    2027-01-04,06:00:00,29:00,Calls
    2027-01-04,06:28:55,0:15,JIN A
    2027-01-04,06:29:05,0:15,JIN B
    2027-01-04,06:29:20,0:20,Flood Alert
    2027-01-04,06:29:40,0:05,JIN Sting
    2027-01-04,06:29:45,0:15,flood alert
    2027-01-04,06:30:00,29:50,MUS Mix
    2027-01-04,06:59:50,0:18,JIN Top of hour
    2027-01-04,07:00:08,4:52,News
    2027-01-04,07:05:00,0:10,JIN C
    2027-01-05,06:00:00,30:00,Calls
    2027-01-05,06:30:00,29:55,MUS Mix
    2027-01-05,06:59:55,0:18,JIN Top of hour
    2027-01-06,06:29:55,0:10,JIN A
    """
  stdout = """
    The 06:00 hour, 2 mornings
    start       segment  length  aired  usual start  habitual overrun
    06:00:00    Calls     30:00      2         0:00
    06:30:00    Music     30:00      2         0:00
    2027-01-04  not in the plan: Flood Alert, 0:40 from 06:29:20
    2027-01-04  jingles between segments: 0:30
    2027-01-05  jingles between segments: 0:05

    The 07:00 hour, 1 morning
    start            segment  length  aired  usual start  habitual overrun
    07:00:00  fixed  News       5:00      1        +0:08
    07:05:00         Sports    55:00      0
    2027-01-04  not logged: Sports, planned for 07:05:00
    2027-01-04  jingles between segments: 0:18

    """
  stderr = "showclock: 2027-01-06 is left out, since only jingles aired\n"
  check_report(Given { planned, log, names }, CommandResult { stdout, stderr })
}
