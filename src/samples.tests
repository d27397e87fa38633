// Short ways for tests to write plans and logs. Times and lengths are in seconds.
import ./fit { Timing }
import ./logs { Entry, PlayoutRow }
import ./plan { Draft, HourNumber, Segment }
import ./schedule { Hour }
import ./sheet { Name }
import ./times { Length, TimeOfDay }

pub const six = 6 * 3600
pub const seven = 7 * 3600

// An hour of these exact lengths, which have to total 3,600 seconds.
pub fn hour_of(number: HourNumber, parts: [(Str, Int)]) -> Hour {
  segments = parts.map(((name, seconds)) => {
    length = Length(seconds)
    timing = Timing { fixed_start: none, shortest: length, wanted: length, longest: length }
    Segment { name: Name(name), kind: :other, timing }
  })

  Hour(Draft { number, segments }) catch _ { panic("the lengths don't total an hour") }
}

pub fn back_to_back(from: Int, parts: [(Str, Int)]) -> List<Entry> {
  var entries = List<Entry>(), start = from
  for (name, seconds) in parts {
    entries.push(Entry { name: Name(name), start: TimeOfDay(start), length: Length(seconds) })
    start += seconds
  }

  entries
}

pub fn playout_row(name: Str, start: Int, seconds: Int) -> PlayoutRow {
  PlayoutRow { name: Name(name), logged: name, start: TimeOfDay(start), length: Length(seconds) }
}
