// Short ways for tests to write plans and logs. Times and lengths are in seconds.
import time
import ./fit { Timing }
import ./logs { Entry, Morning, PlayoutRow }
import ./names { Name }
import ./plan { Draft, HourNumber, Segment }
import ./schedule { Hour, Slot }
import ./times { Length, TimeOfDay }

pub const six = 6 * 3600
pub const seven = 7 * 3600

// An hour of these exact lengths, which have to total 3,600 seconds.
pub fn hour_of(number: HourNumber, parts: [(Str, Int)]) -> Hour {
  segments = parts.map(((name, seconds)) => {
    length = Length(seconds)
    timing = Timing { fixed_start: none, shortest: length, wanted: length, longest: length }
    Segment { name: Name(name), kind: :other, timing }
  })

  Hour(Draft { number, segments }) catch _ { panic("the lengths don't total an hour") }
}

// Hours from 06:00, in each of which a bulletin takes the time that these parts leave.
pub fn hours_with_news(show: [List<(Str, Int)>]) -> List<Hour> {
  List.filled_by(show.size, at => {
    hour_of(6 + at, [("News", 3600 - show[at].sum(part => part.1))] + show[at])
  })
}

// The 06:00 hour, in which Calls take the time that these parts leave.
pub fn hour_with_calls(parts: [(Str, Int)]) -> Hour {
  hour_of(6, parts + [("Calls", 3600 - parts.sum(part => part.1))])
}

// `day` is in January 2027, whose 4th is a Monday.
pub fn morning_of(day: Int, take entries: List<Entry>) -> Morning {
  Morning { date: time.Date.of(2027, 1, day) else panic("that's a date"), entries }
}

pub fn as_planned(slot: Slot, late: Int = 0) -> Entry {
  Entry { name: slot.segment.name, start: slot.start + late, length: slot.length }
}

pub fn back_to_back(from: Int, parts: [(Str, Int)]) -> List<Entry> {
  var entries = List<Entry>(), start = from
  for (name, seconds) in parts {
    entries.push(Entry { name: Name(name), start: TimeOfDay(start), length: Length(seconds) })
    start += seconds
  }

  entries
}

pub fn playout_row(name: Str, start: Int, seconds: Int) -> PlayoutRow {
  PlayoutRow { name: Name(name), logged: name, start: TimeOfDay(start), length: Length(seconds) }
}

// The parts of a generated show. There are few titles, so that names often repeat.
pub type Title = music | ads | calls
pub type Minutes = Int where 1 <= it <= 7
pub type ShortMinutes = Int where 1 <= it <= 5
pub type Extra = Int where 0 <= it <= 420
pub type Delay = Int where 16 <= it <= 5400

pub fn titled(parts: [(Title, Minutes)]) -> List<(Str, Int)> {
  parts.map(((title, minutes)) => (title.name, minutes * 60))
}

// Whole steps of five minutes, give or take a second, often land on the rules' edges.
pub type Steps = Int where -2 <= it <= 2
pub type Nudge = Int where -1 <= it <= 1
pub type Shift { steps: Steps, nudge: Nudge }

pub fn Shift.seconds(self) -> Int { 300 * @steps + @nudge }
