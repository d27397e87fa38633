// Lemmas for the claims in reading.stet.
part of reading

proof fn sharing_keeps_time(parts: [Item], items: [Item], item: Item, second: Int) {
  require is_sharing_of(parts, items), every other in items { airings.is_well_formed(other.entry) }
  require items.has(item), airings.has_row_at(item.entry, second)
  claim any part in parts { part.entry.start <= second < part.entry.end() }

  if item.entry.rows.first_where(row => row.start <= second < row.end()) is some(row) {
    has_rows_of_items(parts, row)
  }
}

proof fn has_rows_of_items(items: [Item], row: logs.PlayoutRow) {
  claim items.flat_map(item => item.entry.rows).has(row)
    == any item in items { item.entry.rows.has(row) }

  if items.size > 0 { has_rows_of_items(items[..items.size - 1], row) }
}
