// Reads the logs of what aired.
import time
import ./names { Name, is_blank_name, segment_name }
import ./sheet { Row }
import ./times { Length, Span, TimeOfDay }

const columns: [Str] = ["date", "start", "length", "segment"]

// Of the rows in one airing, the last may start just before midnight and last for a day.
pub type AiredLength = Int where 1 <= it < 2 * times.day

// One airing. With `--playout` it's joined from `rows`. Without, it's one line, and has none.
pub data Entry { name: Name, start: TimeOfDay, length: AiredLength, rows: List<PlayoutRow> = [] }

pub fn Entry.end(self) -> Int { @start + @length }

// A song, a spot or a caller. `logged` is its own title, and `name` is the one that it was given.
pub data PlayoutRow { name: Name, logged: Text, start: TimeOfDay, length: Length }

pub fn PlayoutRow.end(self) -> Int { @start + @length }

// Playout systems log an item that was skipped with a length of 0:00.
pub data Skip { name: Name, start: TimeOfDay }

// `entries` are in the order that they aired. Only `--playout` tells `jingles` apart from them.
pub data Morning {
  date: time.Date,
  entries: List<Entry>,
  skips: List<Skip> = [],
  jingles: List<Span> = [],
}

// One date's rows, in the order that they were read.
type Logged { entries: List<Entry> = [], skips: List<Skip> = [] }

// Gathers any number of logs. One may hold several mornings, or just a part of one.
pub type Logbook { by_date: Map<time.Date, Logged>, seen: Set<(time.Date, Int, Text)> }
  claim every _, logged in @by_date {
    every entry in logged.entries { entry.rows.is_empty() }
  }

pub fn Logbook.new() -> Logbook { Logbook { by_date: Map(), seen: Set() } }

pub fn Logbook.add(edit self, text: Str) {
  for row in sheet.read_rows(text, columns, is_blank_name) { @add_row(row) }
}

fn Logbook.add_row(edit self, row: Row) {
  // Every date in a log becomes a morning, so that it's either shown or warned of.
  claim if succeeds {
    time.Date.parse(row.get("date")) is some(logged) and @by_date.has(logged)
  }

  date = time.Date.parse(row.get("date")) else fail row.expected("date", "written as 2027-01-04")
  start = times.parse_time_of_day(row.get("start"))
    else fail row.expected("start", "a time of day such as 06:05:00")
  seconds = times.parse_seconds(row.get("length"))
    else fail row.expected("length", "minutes and seconds such as 4:30")
  name = segment_name(row)
  edit rows = @by_date.get_or_insert(date, Logged {})
  length = Length.of(seconds) else {
    rows.skips.push(Skip { name, start })
    return
  }

  if not @seen.add((date, start, name.key)) {
    fail row.error("{name.text} at {times.clock(start)} on {date} is logged twice")
  }

  rows.entries.push(Entry { name, start, length })
}

// The mornings run from earliest to latest, with no date twice, and so do the entries of each.
pub spec fn are_in_order(mornings: [Morning]) -> Bool {
  (every i in 1..mornings.size { mornings[i - 1].date < mornings[i].date })
    and every morning in mornings {
      every i in 1..morning.entries.size {
        morning.entries[i - 1].start <= morning.entries[i].start
      }
    }
}

pub fn Logbook.mornings(self) -> List<Morning> {
  claim are_in_order(result) and result.size == @by_date.size
  claim every morning in result {
    @by_date.get(morning.date) is some(logged)
      and is_permutation(morning.entries, logged.entries)
      and morning.skips == logged.skips
  }

  @by_date
    .map((date, rows) => Morning {
      date,
      entries: rows.entries.sorted_by(entry => entry.start),
      skips: rows.skips,
    })
    .sorted_by(morning => morning.date)
}
