const header = "date,start,length,segment\n"

fn summary(files: [Str]) -> List<Text> {
  var logbook = Logbook()
  for rows in files {
    logbook.add("{header}{rows}") catch e { return ["{e.line}: {e.message}"] }
  }

  logbook.mornings().map(morning => {
    entries = morning.entries.map(entry => "{entry.name.text} {entry.start}+{entry.length}")
    "{morning.date} {entries.join(", ")}"
  })
}

test "rows are gathered by date and sorted, whichever file they're in" {
  first = "2027-01-05,06:05:00,1:00,Ads\n2027-01-04,06:00:00,00:05:00,News\n"
  second = "2027-01-05,6:00:00,4:59,News\n"
  expect summary([first, second])
    == ["2027-01-04 News 21600+300", "2027-01-05 News 21600+299, Ads 21900+60"]
}

test "an item with no length didn't air" {
  expect summary(["2027-01-05,06:05:00,0:00,Ads\n"]) == ["2027-01-05 "]
}

test "a log that's given twice is refused" {
  rows = "2027-01-05,06:05:00,1:00,Ads\n"
  expect summary([rows, rows.upper_ascii()]) == ["2: ADS at 06:05:00 on 2027-01-05 is logged twice"]
  expect summary([rows, rows.replace("Ads", "Ads\u{200b}")])
    == ["2: Ads\u{200b} at 06:05:00 on 2027-01-05 is logged twice"]
}

test "a mistake is named with its line" {
  (row, message) = each(
    ("2027-02-30,06:05:00,1:00,Ads", "date should be written as 2027-01-04, but is '2027-02-30'"),
    ("2027-01-05,06:05,1:00,Ads", "start should be a time of day such as 06:05:00, but is '06:05'"),
    ("2027-01-05,06:05:00,,Ads", "length should be minutes and seconds such as 4:30, but is blank"),
    ("2027-01-05,06:05:00,1:00,", "segment should be a name, but is blank"),
    ("2027-01-05,06:05:00,1:00,\u{ad} \u{feff}", "segment should be a name, but is blank"),
    ("2027-01-05,06:05:00,1:00,\u{1b}[2J", "the segment's name has a control character in it"),
  )
  expect summary([row]) == ["2: {message}"]
}
