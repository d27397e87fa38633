// Lemmas for the claims in review.stet.
part of review

spec fn are_fair_readings(readings: [Reading], mornings: [Morning], tolerance: Int) -> Bool {
  readings.size == mornings.size and every at, reading in readings {
    are_fair(reading.items, tolerance)
      and reading.date == mornings[at].date
      and were_logged(reading.items, mornings[at].entries)
  }
}

spec fn long_airings(slot: Slot, readings: [Reading], tolerance: Int) -> Int {
  entries_matched_to(slot, readings).count(entry => drift.ran_long(slot, entry, tolerance))
}

proof fn long_airings_were_logged(
  slot: Slot,
  readings: [Reading],
  mornings: [Morning],
  tolerance: Int,
) {
  require are_fair_readings(readings, mornings, tolerance)
  claim long_airings(slot, readings, tolerance)
    <= mornings.count(morning => has_long_namesake(morning, slot, tolerance))

  if readings.size > 0 {
    last = readings.size - 1
    long_airings_were_logged(slot, readings[..last], mornings[..last], tolerance)
  }
}

proof fn parts_keep_airings(hour: Hour, slot: Slot, readings: [Reading]) {
  require hour.slots.has(slot), every reading in readings { part_in(hour, reading) returns _ }
  claim entries_in(slot, readings.filter_map(reading => part_in(hour, reading)))
    == entries_matched_to(slot, readings)

  if readings.size > 0 {
    parts_keep_airings(hour, slot, readings[..readings.size - 1])
  }
}

proof fn parts_stay_fair(rings: [Ring], readings: [Reading], mornings: [Morning], tolerance: Int) {
  require are_fair_readings(readings, mornings, tolerance)
  require every ring in rings {
    any whole in readings { is_part_of(ring, whole) }
  }

  claim every ring in rings {
    are_fair(ring.items, tolerance) and any morning in mornings { is_from(ring, morning) }
  }
}

proof fn sharing_keeps_time(parts: [Item], items: [Item], item: Item, second: Int) {
  require is_sharing_of(parts, items), every other in items { airings.is_well_formed(other.entry) }
  require items.has(item), airings.has_row_at(item.entry, second)
  claim any part in parts { part.entry.start <= second < part.entry.end() }

  if item.entry.rows.first_where(row => row.start <= second < row.end()) is some(row) {
    has_rows_of_items(parts, row)
  }
}

proof fn has_rows_of_items(items: [Item], row: logs.PlayoutRow) {
  claim items.flat_map(item => item.entry.rows).has(row)
    == any item in items { item.entry.rows.has(row) }

  if items.size > 0 { has_rows_of_items(items[..items.size - 1], row) }
}
