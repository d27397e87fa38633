// Lemmas for the claims in review.stet.
part of review

spec fn long_airings(slot: Slot, rings: [Ring], tolerance: Int) -> Int {
  entries_in(slot, rings).count(entry => drift.ran_long(slot, entry, tolerance))
}

proof fn long_airings_were_logged(slot: Slot, rings: [Ring], mornings: [Morning], tolerance: Int) {
  require rings.size == mornings.size
  require every at, ring in rings { is_fair(ring, tolerance) and is_from(ring, mornings[at]) }
  claim long_airings(slot, rings, tolerance)
    <= mornings.count(morning => has_long_namesake(morning, slot, tolerance))

  if rings.size > 0 {
    long_airings_were_logged(slot, rings[..rings.size - 1], mornings[..rings.size - 1], tolerance)
  }
}

proof fn parts_keep_airings(hour: Hour, slot: Slot, mornings: [Ring]) {
  require hour.slots.has(slot), every morning in mornings { part_in(hour, morning) returns _ }
  claim entries_in(slot, mornings.filter_map(morning => part_in(hour, morning)))
    == entries_in(slot, mornings)

  if mornings.size > 0 {
    parts_keep_airings(hour, slot, mornings[..mornings.size - 1])
  }
}

proof fn parts_stay_fair(parts: [Ring], rings: [Ring], mornings: [Morning], tolerance: Int) {
  require rings.size == mornings.size
  require every at, ring in rings { is_fair(ring, tolerance) and is_from(ring, mornings[at]) }
  require every ring in parts {
    any whole in rings { is_part_of(ring, whole) }
  }

  claim every ring in parts {
    is_fair(ring, tolerance) and any morning in mornings { is_from(ring, morning) }
  }
}

proof fn sharing_keeps_time(parts: [Item], items: [Item], item: Item, second: Int) {
  require is_sharing_of(parts, items), every other in items { airings.is_well_formed(other.entry) }
  require items.has(item), airings.has_row_at(item.entry, second)
  claim any part in parts { part.entry.start <= second < part.entry.end() }

  if item.entry.rows.first_where(row => row.start <= second < row.end()) is some(row) {
    has_rows_of_items(parts, row)
  }
}

proof fn has_rows_of_items(items: [Item], row: logs.PlayoutRow) {
  claim items.flat_map(item => item.entry.rows).has(row)
    == any item in items { item.entry.rows.has(row) }

  if items.size > 0 { has_rows_of_items(items[..items.size - 1], row) }
}
