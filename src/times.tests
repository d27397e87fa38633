expect parse_seconds("4:05") == 245
expect parse_seconds("90:00") == 5400
expect parse_seconds("00:04:05") == 245
expect parse_time_of_day("6:04:05") == 21_845
expect minutes(245) == "4:05"
expect [signed(45), signed(0), signed(-70)] == ["+0:45", "0:00", "-1:10"]
expect clock(21_845) == "06:04:05"

test "what isn't a length is refused" {
  text = each(
    "",
    "5",
    "4:5",
    "4:60",
    "-4:00",
    "+4:00",
    "4:",
    ":30",
    "1:60:00",
    "1:2:03:04",
    "24:00:01",
    "99999999999999999999:00",
    "4.00",
  )
  expect parse_seconds(text) is none
}

test "what isn't a time of day is refused" {
  expect parse_time_of_day(each("6:05", "24:00:00", "6:05:00 am")) is none
}

test "what's written reads back" (length: Seconds, at: TimeOfDay) {
  expect parse_seconds(minutes(length)) == length
  expect parse_time_of_day(clock(at)) == at
}
