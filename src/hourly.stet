// Cuts the readings of whole mornings into one hour's rings, and gathers each segment's history.
part of review

fn review_hour(hour: Hour, readings: [Reading], tolerance: Seconds) -> Review {
  claim result.hour == hour and has_own_histories(result, tolerance)
  claim every ring in result.rings {
    any whole in readings { is_part_of(ring, whole) }
  }

  claim every whole in readings {
    if whole.items.any(item => is_on_at_half_past(item.entry, hour)) {
      result.rings.any(ring => ring.date == whole.date)
    }
  }

  // No airing is lost by cutting the mornings into hours, however late it was.
  claim every segment in result.segments {
    segment.airings == entries_matched_to(segment.slot, readings)
  }

  rings = readings.filter_map(reading => part_in(hour, reading))
  prove every slot in hour.slots {
    entries_in(slot, rings) == entries_matched_to(slot, readings)
  } by {
    parts_keep_airings(hour, slot, readings)
  }

  Review { hour, segments: hour.slots.map(slot => history(slot, rings, tolerance)), rings }
}

fn part_in(hour: Hour, reading: Reading) -> Ring? {
  claim if result is some(ring) { is_part_of(ring, reading) }
  claim every slot in hour.slots {
    entry_in(slot, reading.items)
      == if result is some(ring) { entry_in(slot, ring.items) } else { none }
  }

  claim if reading.items.any(item => is_on_at_half_past(item.entry, hour)) { result is not none }

  if not reading.counts_for(hour) { return none }
  items = reading.items.filter(item => {
    item.belongs_to(hour) or (item.entry.start < hour.end() and item.entry.end() > hour.start())
  })

  on_air = reading.jingles.filter(jingle => jingle.start < hour.end() and jingle.end > hour.start())
  Ring { date: reading.date, items, jingles: on_air, coverage: reading.coverage }
}

fn history(slot: Slot, rings: [Ring], tolerance: Seconds) -> History {
  claim result.slot == slot and result.airings == entries_in(slot, rings)
  claim drift.is_habit_of(result.habit, slot, result.airings, tolerance)

  airings = rings.filter_map(ring => airing_in(slot, ring.items))
  History { slot, airings, habit: drift.habit(slot, airings, tolerance) }
}

spec fn is_part_of(ring: Ring, whole: Reading) -> Bool {
  ring.date == whole.date
    and ring.coverage == whole.coverage
    and every item in ring.items { whole.items.has(item) }
}

// Each slot has a history, whose airings are what the rings show in it, and whose habit is theirs.
spec fn has_own_histories(review: Review, tolerance: Seconds) -> Bool {
  review.segments.map(segment => segment.slot) == review.hour.slots
    and every segment in review.segments {
      segment.airings == entries_in(segment.slot, review.rings)
        and drift.is_habit_of(segment.habit, segment.slot, segment.airings, tolerance)
    }
}
