// Reading the files: what's refused, and which mornings are left out.
import server/scenarios { CommandResult, run_command, write_file }
import /src/main { plan_header, refused, with_tool }
import ./plans { three_segments }

test "a file that can't be read is named" with scenarios {
  with_tool(() => {
    write_file("bad.csv", "{plan_header}6,News,news,,,,\n")
    expect run_command("bad.csv") == refused("bad.csv, line 2: give a length or a min")
    expect run_command("plan.csv log.csv log.csv")
      == refused("log.csv, line 2: News at 06:00:00 on 2027-01-04 is logged twice")
    expect run_command("gone.csv") == refused("gone.csv: no such file or folder")
  })
}

test "a morning's rows may be in several files, in any order and any case" with scenarios {
  first = """
    date,start,length,segment
    2027-01-04,06:30:40,29:20,MUSIC
    2027-01-05,09:00:00,5:00,News
    """
  second = """
    date,start,length,segment
    2027-01-04,06:05:10,25:30,calls
    2027-01-04,06:00:00,5:10,News
    """
  stdout = """
    The 06:00 hour, 1 morning
    start            segment  length  aired  usual start  habitual overrun
    06:00:00  fixed  News       5:00      1         0:00
    06:05:00         Calls     25:00      1        +0:10
    06:30:00         Music     30:00      1        +0:40

    """
  stderr = "showclock: 2027-01-05 is left out, since none of its log is in a planned hour\n"
  with_tool(() => {
    write_file("plan.csv", three_segments)
    write_file("a.csv", first)
    write_file("b.csv", second)
    expect run_command("plan.csv a.csv b.csv --text") == CommandResult { stdout, stderr }
  })
}

test "a row that's in two files is refused, though its length and spelling differ" with scenarios {
  first = """
    date,start,length,segment
    2027-01-04,06:00:00,5:00,News
    """
  second = """
    date,start,length,segment
    2027-01-04,06:05:00,25:00,Calls
    2027-01-04,06:00:00,5:10,NE\u{200b}WS
    """
  with_tool(() => {
    write_file("plan.csv", three_segments)
    write_file("a.csv", first)
    write_file("b.csv", second)
    expect run_command("plan.csv a.csv b.csv --text")
      == refused("b.csv, line 3: NE\u{200b}WS at 06:00:00 on 2027-01-04 is logged twice")
  })
}

test "a row is logged twice only if its own title is, even a jingle's" with scenarios {
  with_tool(() => {
    write_file("names.csv", "logged,segment\nMUS *,Music\nJIN *,\n")
    for (file, title) in [("a", "MUS Ye"), ("b", "MUS Fall"), ("c", "JIN Sting")] {
      write_file(file, "date,start,length,segment\n2027-01-04,06:05:00,3:00,{title}\n")
    }

    expect run_command("plan.csv a b c --playout names.csv").exit_code == 0
    expect run_command("plan.csv a a --playout names.csv")
      == refused("a, line 2: MUS Ye at 06:05:00 on 2027-01-04 is logged twice")
    expect run_command("plan.csv c c --playout names.csv")
      == refused("c, line 2: JIN Sting at 06:05:00 on 2027-01-04 is logged twice")
  })
}

test "a morning that misses every planned hour gets a warning" with scenarios {
  stderr = "showclock: 2027-01-06 is left out, since none of its log is in a planned hour\n"
  with_tool(() => {
    write_file("utc.csv", "date,start,length,segment\n2027-01-06,05:00:00,5:00,News\n")
    stdout = run_command("plan.csv log.csv").stdout
    expect run_command("plan.csv log.csv utc.csv") == CommandResult { stdout, stderr }
  })
}

test "a morning on which everything was skipped gets a warning" with scenarios {
  with_tool(() => {
    write_file("off.csv", "date,start,length,segment\n2027-01-06,06:00:00,0:00,News\n")
    expect run_command("plan.csv log.csv off.csv").stderr
      == "showclock: 2027-01-06 is left out, since every length in its log is 0:00\n"
  })
}

test "a morning of only jingles is left out, with a warning" with scenarios {
  stderr = "showclock: 2027-01-06 is left out, since only jingles aired\n"
  with_tool(() => {
    write_file("names.csv", "logged,segment\nJIN *,\n")
    write_file("off.csv", "date,start,length,segment\n2027-01-06,06:29:55,0:10,JIN Sting\n")
    stdout = run_command("plan.csv log.csv --text").stdout
    expect run_command("plan.csv log.csv off.csv --playout names.csv --text")
      == CommandResult { stdout, stderr }
  })
}
