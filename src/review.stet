// Sets every morning beside the plan, an hour at a time. The report and the chart both show this.
part hourly, proofs/review

import time
import ./airings
import ./coverage { Coverage }
import ./drift { Habit }
import ./items { Fate, Item, airing_in, are_fair, entry_in, fate_of, were_logged }
import ./jingles
import ./logs { Entry, Morning }
import ./reading { Reading, is_on_at_half_past, read_morning }
import ./schedule { Hour, Slot }
import ./times { Seconds, Span, TimeOfDay }

// `rings` has just the mornings whose logs cover this hour, from earliest to latest.
// Only this module can make or change one, so whatever is shown keeps `review_show`'s claims.
pub type Review {
  pub readonly hour: Hour,
  pub readonly segments: List<History>,
  pub readonly rings: List<Ring>,
}

// A planned segment, with an entry for each morning that it aired.
pub data History { slot: Slot, airings: List<Entry>, habit: Habit? }

// The median lateness of a segment's start and of its end, if it ever aired.
pub fn History.usual_lateness(self) -> (Int, Int)? {
  claim (result is none) == @airings.is_empty()
  claim if result is some((usual_start, usual_end)) {
    drift.is_median(usual_start, @airings.map(entry => entry.start - @slot.start))
      and drift.is_median(
        usual_end,
        @airings.map(entry => entry.start + entry.length - @slot.start - @slot.length),
      )
  }

  if @airings.is_empty() { return none }
  at_start = drift.median(@airings.map(entry => drift.late_start(@slot, entry)))
  at_end = drift.median(@airings.map(entry => drift.late_end(@slot, entry)))
  (at_start, at_end)
}

// One morning of one hour: the hour's own entries, and any others that were on air during it.
// `jingles` are those that were on air during it too, but `coverage` is the whole morning's.
pub data Ring { date: time.Date, items: List<Item>, jingles: List<Span>, coverage: Coverage }

pub fn Ring.fate(self, slot: Slot) -> Fate {
  claim (result is :aired) == (entry_in(slot, @items) is not none)
  claim result is :aired or (result is :dropped) == @coverage.includes(slot)

  fate_of(slot, @items, @coverage)
}

pub fn Ring.jingles_between_segments(self, hour: Hour) -> List<Span> {
  if @jingles.is_empty() { return [] }
  jingles.between_segments(hour, @jingles, @items.map(item => item.entry))
}

pub fn review_show(hours: [Hour], mornings: [Morning], tolerance: Seconds) -> List<Review> {
  // A repeated hour would give one line two segments, and a repeated date could make one bad
  // morning a habit.
  proved require every i in 1..hours.size { hours[i - 1].number < hours[i].number }
  proved require logs.are_in_order(mornings)
  proved require every morning in mornings {
    every entry in morning.entries { airings.is_well_formed(entry) }
  }

  claim result.map(review => review.hour) == hours
  claim every review in result { has_own_histories(review, tolerance) }

  // Every entry that was matched to a segment counts for it.
  spec planned = hours.flat_map(hour => copy hour.slots)
  spec matched = mornings.map(morning => read_morning(hours, planned, morning, tolerance))
  claim every review in result {
    every segment in review.segments {
      segment.airings == entries_matched_to(segment.slot, matched)
    }
  }

  // A ring shows only what its own morning logged, and blames each entry for just what it added.
  claim every review in result {
    every ring in review.rings {
      are_fair(ring.items, tolerance) and any morning in mornings { is_from(ring, morning) }
    }
  }

  // A morning that had a row on air at half past has a ring, whenever that row began.
  claim every review in result {
    every morning in mornings {
      if morning.entries.any(entry => airings.has_row_at(entry, review.hour.number * 3600 + 1800)) {
        review.rings.any(ring => ring.date == morning.date)
      }
    }
  }

  // However the logs were matched, nobody is called out for more mornings than they ran long on.
  claim every review in result {
    every segment in review.segments {
      if segment.habit is some(habit) {
        2
          <= habit.mornings
          <= mornings.count(morning => has_long_namesake(morning, segment.slot, tolerance))
      }
    }
  }

  // No red arc or callout blames a segment for a late start, or for time before its planned end.
  claim every review in result {
    every ring in review.rings {
      every item in ring.items {
        item.overrun == 0
          or (item.slot is some(slot) and drift.really_added(slot, item.entry, item.overrun))
      }
    }
  }

  claim every review in result {
    every segment in review.segments {
      if segment.habit is some(habit) {
        any entry in segment.airings { drift.really_added(segment.slot, entry, habit.typical) }
      }
    }
  }

  // What a ring calls "not logged" is judged by its whole morning, and not by that hour alone.
  claim every review in result {
    every ring in review.rings {
      any whole in matched { is_part_of(ring, whole) }
    }
  }

  slots = hours.flat_map(hour => copy hour.slots)
  readings = mornings.map(morning => read_morning(hours, slots, morning, tolerance))
  prove are_fair_readings(readings, mornings, tolerance)
  prove every slot: Slot {
    long_airings(slot, readings, tolerance)
      <= mornings.count(morning => has_long_namesake(morning, slot, tolerance))
  } by {
    long_airings_were_logged(slot, readings, mornings, tolerance)
  }

  reviews = hours.map(hour => review_hour(hour, readings, tolerance))
  prove every review in reviews {
    every ring in review.rings {
      are_fair(ring.items, tolerance) and any morning in mornings { is_from(ring, morning) }
    }
  } by {
    parts_stay_fair(review.rings, readings, mornings, tolerance)
  }

  reviews
}

spec fn has_long_namesake(morning: Morning, slot: Slot, tolerance: Int) -> Bool {
  any entry in morning.entries {
    entry.name.key == slot.segment.name.key and drift.ran_long(slot, entry, tolerance)
  }
}

spec fn entries_in(slot: Slot, rings: [Ring]) -> [Entry] {
  rings.filter_map(ring => entry_in(slot, ring.items))
}

spec fn entries_matched_to(slot: Slot, readings: [Reading]) -> [Entry] {
  readings.filter_map(reading => entry_in(slot, reading.items))
}

spec fn is_from(ring: Ring, morning: Morning) -> Bool {
  ring.date == morning.date and were_logged(ring.items, morning.entries)
}
