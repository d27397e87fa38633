// Reads a whole morning against the whole plan, to find which segment each airing was.
//
// These are all the stages from a log to a ring, in order. `read_morning` runs 3 to 6.
// 1. logs.stet gathers the rows of each date into a `Morning`.
// 2. With `--playout`, playout.stet names the rows and sets the jingles aside, and airings.stet
//    joins the rest.
// 3. matching.stet lines the airings up with the plan in order. Then it finds those that aired out
//    of order, and those that were cut short.
// 4. ends.stet looks again at the first and the last airing that were matched.
// 5. crossings.stet joins a "didn't air" and a "not in the plan" that are one segment.
// 6. With `--playout`, sharing.stet splits an airing that's really several segments.
// 7. hourly.stet cuts the `Reading` into a `Ring` for each hour that it counts for.
//
// Stages 3 and 5 both find moves within an hour, since each finds some that the other can't.
// `match_moved` takes an airing's hour from the matched segments around it, so it can follow a show
// that's very late. But when a break is held for the 07:00 news, the news lies between two segments
// of 06:00, and is looked for in the wrong hour. `match_crossings` goes by the clock, as the report
// does, and knows that a namesake that's "not logged" is no rival. It reaches only 15:00.
part crossings, ends, sharing, proofs/reading

import time
import ./airings
import ./coverage { Coverage }
import ./drift
import ./items { Fate, Item, are_fair, entry_in, fate_of, is_fair_item, were_logged }
import ./logs { Entry, Morning }
import ./matching
import ./schedule { Hour, Slot }
import ./times { Seconds, Span, TimeOfDay }

// A whole morning, across all of the plan's hours.
pub type Reading {
  pub readonly date: time.Date,
  pub readonly items: List<Item>,
  pub readonly jingles: List<Span>,
  pub readonly coverage: Coverage,
}

fn Reading.new(morning: Morning, take items: List<Item>) -> Reading {
  aired = items.filter_map(item => item.slot)
  Reading {
    date: morning.date,
    items,
    jingles: morning.jingles,
    coverage: Coverage(morning, aired),
  }
}

fn Reading.fate(self, slot: Slot) -> Fate {
  claim (result is :aired) == (entry_in(slot, @items) is not none)
  claim result is :aired or (result is :dropped) == @coverage.includes(slot)

  fate_of(slot, @items, @coverage)
}

pub fn Reading.counts_for(self, hour: Hour) -> Bool {
  @items.any(item => item.belongs_to(hour) or is_on_at_half_past(item.entry, hour))
}

pub fn is_on_at_half_past(entry: Entry, hour: Hour) -> Bool {
  entry.start <= hour.start() + times.hour / 2 < entry.end()
}

// `slots` are those of all the `hours`.
pub fn read_morning(hours: [Hour], slots: [Slot], morning: Morning, tolerance: Seconds) -> Reading {
  proved require every i in 1..hours.size { hours[i - 1].number < hours[i].number }
  proved require every entry in morning.entries { airings.is_well_formed(entry) }
  claim result.date == morning.date
    and were_logged(result.items, morning.entries)
    and are_fair(result.items, tolerance)
    and has_own_coverage(result, morning)
  claim if morning.entries.all(entry => entry.rows.is_empty()) {
    is_reading_of(result, morning, tolerance)
  }

  // Every row is still in exactly one airing, which is on air whenever that row is.
  claim result.items.flat_map(item => item.entry.rows) == airings.rows_of(morning.entries)
  claim every entry in morning.entries {
    every second: Int {
      if airings.has_row_at(entry, second) {
        any item in result.items { item.entry.start <= second < item.entry.end() }
      }
    }
  }

  lined_up = match_morning(slots, morning, tolerance)
  rematched = rematch_ends(hours, slots, morning, lined_up, tolerance)
  matched = match_crossings(hours, morning, rematched, tolerance)
  proof flat_map_same(matched.items, item => item.entry.rows, morning.entries, entry => entry.rows)
  spec items = matched.items
  reading = share_airings(slots, morning, matched, tolerance)
  prove every at, entry in morning.entries {
    every second: Int {
      if airings.has_row_at(entry, second) {
        any item in reading.items { item.entry.start <= second < item.entry.end() }
      }
    }
  } by {
    sharing_keeps_time(reading.items, items, items[at], second)
  }

  reading
}

fn match_morning(slots: [Slot], morning: Morning, tolerance: Seconds) -> Reading {
  claim is_reading_of(result, morning, tolerance)

  // An item has the slot that the matching gave its entry, and no other.
  spec aired_as = matching.match_entries(slots, morning.entries)
  claim every at, found in aired_as {
    if found is some(entry) { result.items[entry].slot == slots[at] }
  }

  claim every entry, item in result.items { item.slot is none or aired_as.has(entry) }

  var slot_of = List<Size?>.filled(morning.entries.size, none)
  for at, found in matching.match_entries(slots, morning.entries) {
    invariant every done in 0..at {
      if aired_as[done] is some(entry) { slot_of[entry] == done }
    }

    invariant every entry, slot in slot_of {
      if slot is some(done) { done < at and aired_as[done] == entry }
    }

    if found is some(entry) { slot_of[entry] = at }
  }

  items = List.filled_by(morning.entries.size, at => {
    slot = slot_of[at] else return Item.unplanned(morning.entries[at])
    Item.matched(morning.entries[at], slots[slot], tolerance)
  })

  Reading(morning, items)
}

// The reading has an item for each of the morning's entries, as it does until rows are shared.
spec fn is_reading_of(reading: Reading, morning: Morning, tolerance: Int) -> Bool {
  reading.date == morning.date
    and reading.items.map(item => item.entry) == morning.entries
    and are_fair(reading.items, tolerance)
    and has_own_coverage(reading, morning)
}

spec fn has_own_coverage(reading: Reading, morning: Morning) -> Bool {
  aired = reading.items.filter_map(item => item.slot)
  every slot: Slot {
    reading.coverage.includes(slot) == not coverage.is_unlogged(slot, morning, aired)
  }
}
