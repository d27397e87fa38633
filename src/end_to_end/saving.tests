// Saving with `-o`, and what it may replace.
import file_details
import system
import server/scenarios {
  CommandResult, check_all_or_nothing, main_host, read_file, run_command, write_file,
}
import /src/main { plan_header, refused, small_log, small_plan, with_tool }
import ./plans { three_segments }

test "the chart is printed, or saved" with scenarios {
  with_tool(() => {
    printed = run_command("plan.csv log.csv --title Daybreak").stdout
    expect printed.starts_with("<svg") and printed.contains(">Daybreak</text>")
    expect run_command("plan.csv log.csv --title Daybreak -o clock.svg") == CommandResult {}
    expect read_file("clock.svg") == printed
    expect run_command("plan.csv -o nowhere/clock.svg").exit_code == 3
  })
}

test "a chart that can't be saved is named, and isn't printed" with scenarios {
  with_tool(() => {
    write_file("plan.csv", three_segments)
    ran = run_command("plan.csv -o nowhere/clock.svg")
    expect ran.exit_code == 3 and ran.stdout == "" and ran.stderr.contains("nowhere")
  })
}

test "whatever fails, the saved chart is the old one or the new one" with scenarios {
  with_tool(() => {
    write_file("clock.svg", "last week's")
    check_all_or_nothing("plan.csv -o clock.svg")
  })
}

test "an input is never overwritten" with scenarios {
  with_tool(() => {
    expect run_command("plan.csv log.csv -o ./log.csv") == refused("--out would overwrite log.csv")
    expect run_command("plan.csv -o plan.csv") == refused("--out would overwrite plan.csv")
    expect read_file("log.csv") == small_log and read_file("plan.csv") == small_plan
  })
}

test "the playout file is never overwritten" with scenarios {
  with_tool(() => {
    write_file("names.csv", "logged,segment\n")
    expect run_command("plan.csv --playout names.csv -o ./names.csv")
      == refused("--out would overwrite names.csv")
    expect read_file("names.csv") == "logged,segment\n"
  })
}

test "a log isn't lost when the chart's name is forgotten" with scenarios {
  monday = """
    date,start,length,segment
    2027-01-04,06:00:00,6:00,News
    2027-01-04,06:06:00,54:00,Music
    """
  stdout = """
    The 06:00 hour, 2 mornings
    start            segment  length  aired  usual start  habitual overrun
    06:00:00  fixed  News       5:00      2         0:00  +1:00 on 2 of 2 mornings
    06:05:00         Music     55:00      2        +1:00

    """
  with_tool(() => {
    write_file("plan.csv", "{plan_header}6,News,news,0:00,5:00,,\n6,Music,music,,55:00,,\n")
    write_file("mon.csv", monday)
    write_file("tue.csv", monday.replace("2027-01-04", "2027-01-05"))
    expect run_command("plan.csv -o mon.csv tue.csv") == refused("--out would overwrite mon.csv")
    expect run_command("plan.csv mon.csv tue.csv --text") == CommandResult { stdout }
  })
}

test "--out replaces any file but a CSV one, however it's reached" with scenarios {
  (name, is_kept) = each(
    ("mon.csv", true),
    ("MON.CSV", true),
    ("clock.svg.cSv", true),
    (".csv", true),
    ("clock.svg", false),
    ("mon.csv.txt", false),
    ("moncsv", false),
  )
  with_tool(() => {
    main_host().edit_disk(disk => {
      with Fs, Disk, FileInfo, FileControl = edit disk {
        file_details.make_symlink(system.any_path(name), "link") catch e { panic("{e}") }
        file_details.make_symlink("link", "latest.svg") catch e { panic("{e}") }
      }
    })

    for out in [name, "./{name}", "link", "latest.svg"] {
      for command in ["plan.csv", "plan.csv log.csv --text"] {
        write_file(name, "before")
        ran = run_command("{command} -o {out}")
        if is_kept {
          expect read_file(name) == "before"
          expect ran.exit_code == 2 and ran.stdout == "" and ran.stderr.contains(name)
        } else {
          expect ran == CommandResult {} and read_file(name) == run_command(command).stdout
        }
      }
    }
  })
}

test "a name that ends in .csv can be saved to while it's free" with scenarios {
  with_tool(() => {
    expect run_command("plan.csv -o new.csv") == CommandResult {}
    expect run_command("plan.csv --text -o new.csv") == refused("--out would overwrite new.csv")
    expect read_file("new.csv") == run_command("plan.csv").stdout
  })
}
