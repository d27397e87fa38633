// What counts as a late start, an overrun and a habit.
import ./logs { Entry }
import ./schedule { Slot }
import ./times { Seconds }

// Negative if the segment started early.
pub fn late_start(slot: Slot, entry: Entry) -> Int { entry.start - slot.start }

pub fn late_end(slot: Slot, entry: Entry) -> Int { entry.end() - slot.end() }

// How far a segment ran past its planned length, or 0 if that's within the tolerance. Time before
// its planned start is free, so that a filler can take up the slack.
pub fn overrun(slot: Slot, entry: Entry, tolerance: Seconds) -> Int {
  claim result == if ran_long(slot, entry, tolerance) { time_added(slot, entry) } else { 0 }

  // A segment that hands on no more lateness than it was handed isn't blamed.
  claim if late_end(slot, entry) <= late_start(slot, entry) { result == 0 }

  extra = entry.end() - (max(entry.start, slot.start) + slot.length)
  if extra > tolerance { extra } else { 0 }
}

// The lateness that a segment handed on, less any that it was handed.
pub spec fn time_added(slot: Slot, entry: Entry) -> Int {
  entry.start + entry.length - slot.start - slot.length - max(entry.start - slot.start, 0)
}

pub spec fn ran_long(slot: Slot, entry: Entry, tolerance: Int) -> Bool {
  time_added(slot, entry) > tolerance
}

// The segment both ran this much too long, and ended this much too late.
pub spec fn really_added(slot: Slot, entry: Entry, seconds: Int) -> Bool {
  entry.length >= slot.length + seconds and entry.end() >= slot.end() + seconds
}

pub proof fn late_start_is_ignored(slot: Slot, on_time: Entry, late: Entry, tolerance: Seconds) {
  require on_time.length == late.length, on_time.start == slot.start, late.start >= slot.start
  claim overrun(slot, on_time, tolerance) == overrun(slot, late, tolerance)
}

// How many mornings a segment overran on, and the median of those overruns.
pub data Habit { mornings: Int, typical: Int }

// `airings` has an entry for each morning that the segment aired.
pub fn habit(slot: Slot, airings: [Entry], tolerance: Seconds) -> Habit? {
  claim is_habit_of(result, slot, airings, tolerance)

  // The figure that's called out is one by which the segment itself really ran long.
  claim if result is some(found) {
    found.typical > tolerance and any entry in airings { time_added(slot, entry) == found.typical }
  }

  long = airings.filter(entry => overrun(slot, entry, tolerance) > 0)
  if long.size < 2 or long.size * 2 <= airings.size { return none }
  Habit { mornings: long.size, typical: median(long.map(entry => overrun(slot, entry, tolerance))) }
}

// There's a habit exactly when most airings ran long, and at least two. Its figure is the median of
// just those.
pub spec fn is_habit_of(verdict: Habit?, slot: Slot, airings: [Entry], tolerance: Int) -> Bool {
  long = airings.filter(entry => ran_long(slot, entry, tolerance))
  is_habitual = long.size >= 2 and 2 * long.size > airings.size
  found = verdict else return not is_habitual
  is_habitual
    and found.mornings == long.size
    and is_median(found.typical, long.map(entry => time_added(slot, entry)))
}

// Of two in the middle it takes the lower, so that one bad morning out of two doesn't set it.
pub fn median(values: [Int]) -> Int {
  require not values.is_empty()
  claim values.has(result) and is_median(result, values)

  values.sorted()[(values.size - 1) / 2]
}

// Fewer than half of the values are below it, and at most half are above. Only one number is both.
pub spec fn is_median(middle: Int, values: [Int]) -> Bool {
  2 * values.count(value => value < middle) < values.size
    and 2 * values.count(value => value > middle) <= values.size
}
