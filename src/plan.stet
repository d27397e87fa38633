// Reads the segments that the team wants in each hour.
import ./fit { Timing }
import ./names { Name, is_blank_name, segment_name }
import ./sheet { BadLine, Row }
import ./times { Length, PastTheHour }

const columns: [Str] = ["hour", "segment", "kind", "start", "length", "min", "max"]

pub type HourNumber = Int where 0 <= it <= 23

pub type Kind = news | music | traffic | calls | ads | other

pub data Segment { name: Name, kind: Kind, timing: Timing }

// An hour as it was asked for, which may be impossible.
pub data Draft { number: HourNumber, segments: List<Segment> }

// Returns the hours from earliest to latest, each with its segments in the file's order.
pub fn parse(text: Str) -> List<Draft> {
  claim if succeeds {
    every i in 1..result.size { result[i - 1].number < result[i].number }
  }

  var hours = Map<HourNumber, List<Segment>>()
  for row in sheet.read_rows(text, columns, is_blank_name) {
    number = parse_hour(row.get("hour")) else fail row.expected("hour", "from 0 to 23")
    hours.get_or_insert(number, []).push(parse_segment(row))
  }

  if hours.is_empty() {
    fail BadLine { line: 1, message: "the plan has no segments" }
  }

  hours.map((number, segments) => Draft { number, segments }).sorted_by(draft => draft.number)
}

fn parse_hour(text: Str) -> HourNumber? {
  HourNumber.of(try text.trim_suffix(":00").parse_digits(10))
}

fn parse_segment(row: Row) -> Segment {
  name = segment_name(row)
  kind = Kind.from_name(row.get("kind").lower_ascii())
    else fail row.expected("kind", "news, music, traffic, calls, ads or other")
  Segment { name, kind, timing: parse_timing(row) }
}

fn parse_timing(row: Row) -> Timing {
  fixed_start = parse_start(row)
  minimum = parse_length(row, "min")
  maximum = parse_length(row, "max")
  wanted = (parse_length(row, "length") else minimum) else fail row.error("give a length or a min")
  shortest = minimum else wanted
  unlimited: Length = times.day
  longest = maximum else if minimum is none { wanted } else { unlimited }
  if shortest > longest and minimum is not none { fail row.error("min is more than max") }
  if wanted < shortest { fail row.error("length is less than min") }
  if wanted > longest { fail row.error("length is more than max") }
  Timing { fixed_start, shortest, wanted, longest }
}

fn parse_start(row: Row) -> PastTheHour? {
  cell = row.get("start")
  if cell.is_empty() { return none }
  if times.parse_seconds(cell) is some(seconds) and seconds < times.hour { return seconds }
  fail row.expected("start", "minutes and seconds past the hour, from 0:00 to 59:59")
}

fn parse_length(row: Row, column: Str) -> Length? {
  cell = row.get(column)
  if cell.is_empty() { return none }
  if times.parse_seconds(cell) is some(seconds) and seconds > 0 { return seconds }
  fail row.expected(column, "minutes and seconds such as 4:30, and at least 0:01")
}
