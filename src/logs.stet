// Reads the logs of what aired.
import time
import ./sheet { Name, Row }
import ./times { Length, TimeOfDay }

pub data Entry { name: Name, start: TimeOfDay, length: Length }

pub fn Entry.end(self) -> Int { @start + @length }

// `entries` are in the order that they aired.
pub data Morning { date: time.Date, entries: List<Entry> }

// Gathers any number of logs. One may hold several mornings, or just a part of one.
pub type Logbook { by_date: Map<time.Date, List<Entry>>, seen: Set<(time.Date, Int, Text)> }

pub fn Logbook.new() -> Logbook { Logbook { by_date: Map(), seen: Set() } }

pub fn Logbook.add(edit self, text: Str) {
  for row in sheet.read_rows(text, ["date", "start", "length", "segment"]) { @add_row(row) }
}

fn Logbook.add_row(edit self, row: Row) {
  date = time.Date.parse(row.get("date")) else fail row.expected("date", "written as 2027-01-04")
  start = times.parse_time_of_day(row.get("start"))
    else fail row.expected("start", "a time of day such as 06:05:00")
  seconds = times.parse_seconds(row.get("length"))
    else fail row.expected("length", "minutes and seconds such as 4:30")
  name = row.segment_name()

  // Playout systems log an item that was skipped with a length of 0:00.
  length = Length.of(seconds) else return
  if not @seen.add((date, start, name.key)) {
    fail row.error("{name.text} at {times.clock(start)} on {date} is logged twice")
  }

  @by_date.get_or_insert(date, []).push(Entry { name, start, length })
}

// Returns the mornings from earliest to latest.
pub fn Logbook.mornings(self) -> List<Morning> {
  @by_date
    .map((date, entries) => Morning { date, entries: entries.sorted_by(entry => entry.start) })
    .sorted_by(morning => morning.date)
}
