// Sets every morning beside the plan, an hour at a time. The report and the chart both show this.
import time
import ./drift { Habit }
import ./logs { Entry, Morning }
import ./matching
import ./schedule { Hour, Slot }
import ./times { Seconds }

// `rings` has just the mornings whose logs cover this hour, from earliest to latest.
pub data Review { hour: Hour, segments: List<History>, rings: List<Ring> }

// A planned segment, with an entry for each morning that it aired.
pub data History { slot: Slot, airings: List<Entry>, habit: Habit? }

// One morning of one hour: the hour's own entries, and any others that were on air during it.
pub data Ring { date: time.Date, items: List<Item> }

// `slot` is none for an entry that isn't in the plan, and then `overrun` is 0.
pub data Item { entry: Entry, slot: Slot?, overrun: Int }

// A late entry still belongs to the hour that it was planned for.
pub fn Item.belongs_to(self, hour: Hour) -> Bool {
  start = @slot?.start else @entry.start
  hour.start() <= start < hour.end()
}

// The median lateness of a segment's start and of its end, if it ever aired.
pub fn History.usual_lateness(self) -> (Int, Int)? {
  if @airings.is_empty() { return none }
  at_start = drift.median(@airings.map(entry => drift.late_start(@slot, entry)))
  at_end = drift.median(@airings.map(entry => drift.late_end(@slot, entry)))
  (at_start, at_end)
}

// `hours` and `mornings` are in order of time.
pub fn review_show(hours: [Hour], mornings: [Morning], tolerance: Seconds) -> List<Review> {
  slots = hours.flat_map(hour => copy hour.slots)
  whole_mornings = mornings.map(morning => match_morning(slots, morning, tolerance))
  hours.map(hour => {
    rings = whole_mornings.filter_map(morning => part_in(hour, morning))
    Review { hour, segments: hour.slots.map(slot => history(slot, rings, tolerance)), rings }
  })
}

fn match_morning(slots: [Slot], morning: Morning, tolerance: Seconds) -> Ring {
  var items = morning.entries.map(entry => Item { entry, slot: none, overrun: 0 })
  for at, found in matching.match_entries(slots, morning.entries) {
    edit item = items[found else continue]
    item.slot = slots[at]
    item.overrun = drift.overrun(slots[at], item.entry, tolerance)
  }

  Ring { date: morning.date, items }
}

fn part_in(hour: Hour, morning: Ring) -> Ring? {
  if not morning.items.any(item => item.belongs_to(hour)) { return none }
  items = morning.items.filter(item => {
    item.belongs_to(hour) or (item.entry.start < hour.end() and item.entry.end() > hour.start())
  })

  Ring { date: morning.date, items }
}

// Returns what aired in this slot, or none if it was dropped.
pub fn Ring.airing(self, slot: Slot) -> Entry? {
  item = try @items.first_where(item => item.slot is some(own) and own.start == slot.start)
  item.entry
}

fn history(slot: Slot, rings: [Ring], tolerance: Seconds) -> History {
  airings = rings.filter_map(ring => ring.airing(slot))
  History { slot, airings, habit: drift.habit(slot, airings, tolerance) }
}
