// Lemmas for the claims in review.stet.
part of review

spec fn are_fair_readings(readings: [Reading], mornings: [Morning], tolerance: Int) -> Bool {
  readings.size == mornings.size and every at, reading in readings {
    are_fair(reading.items, tolerance)
      and reading.date == mornings[at].date
      and were_logged(reading.items, mornings[at].entries)
  }
}

spec fn long_airings(slot: Slot, readings: [Reading], tolerance: Int) -> Int {
  entries_matched_to(slot, readings).count(entry => drift.ran_long(slot, entry, tolerance))
}

proof fn long_airings_were_logged(
  slot: Slot,
  readings: [Reading],
  mornings: [Morning],
  tolerance: Int,
) {
  require are_fair_readings(readings, mornings, tolerance)
  claim long_airings(slot, readings, tolerance)
    <= mornings.count(morning => has_long_namesake(morning, slot, tolerance))

  if readings.size > 0 {
    last = readings.size - 1
    long_airings_were_logged(slot, readings[..last], mornings[..last], tolerance)
  }
}

proof fn parts_keep_airings(hour: Hour, slot: Slot, readings: [Reading]) {
  require hour.slots.has(slot), every reading in readings { part_in(hour, reading) returns _ }
  claim entries_in(slot, readings.filter_map(reading => part_in(hour, reading)))
    == entries_matched_to(slot, readings)

  if readings.size > 0 {
    parts_keep_airings(hour, slot, readings[..readings.size - 1])
  }
}

proof fn parts_stay_fair(rings: [Ring], readings: [Reading], mornings: [Morning], tolerance: Int) {
  require are_fair_readings(readings, mornings, tolerance)
  require every ring in rings {
    any whole in readings { is_part_of(ring, whole) }
  }

  claim every ring in rings {
    are_fair(ring.items, tolerance) and any morning in mornings { is_from(ring, morning) }
  }
}
