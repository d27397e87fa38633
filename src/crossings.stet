// Finds the segments that crossed others, as a break does when it's held for the news. It works on
// what the matching left over, which would otherwise be listed as two remarks. reading.stet says
// why `match_moved` leaves these.
part of reading

const furthest_crossing = 15 * 60

// Where a segment was planned, as seen from the hour that it aired in. The first is preferred.
type Origin = same_hour | neighboring_hour

fn match_crossings(
  hours: [Hour],
  morning: Morning,
  matched: Reading,
  tolerance: Seconds,
) -> Reading {
  proved require every i in 1..hours.size { hours[i - 1].number < hours[i].number }
  proved require is_reading_of(matched, morning, tolerance)
  claim is_reading_of(result, morning, tolerance) and only_adds_crossings(matched, result)

  // No hour reports what's plainly one segment as both "didn't air" and "not in the plan".
  claim every hour in hours {
    every item in result.items { not is_reported_twice(item, hour, result) }
  }

  // No pair of remarks is left that could have been joined.
  claim every origin: Origin {
    every item in result.items { crossed_from(origin, hours, result, item) is none }
  }

  // A skipped segment that turns up widens the coverage, so a neighbor that was "not logged" may
  // now be dropped, and have a crossing of its own. Each round leaves fewer items unplanned.
  var reading = matched
  while next_origin(hours, reading) is some(origin) {
    invariant is_reading_of(reading, morning, tolerance) and only_adds_crossings(matched, reading)

    reading = Reading(morning, reading.items.map(item => {
      slot = crossed_from(origin, hours, reading, item) else return item
      Item.matched(item.entry, slot, tolerance)
    }))
  }

  reading
}

fn next_origin(hours: [Hour], reading: Reading) -> Origin? {
  Origin.all.first_where(origin => {
    reading.items.any(item => crossed_from(origin, hours, reading, item) is not none)
  })
}

// The item is its hour's only "not in the plan" of its name, and is near the only "didn't air".
spec fn is_reported_twice(item: Item, hour: Hour, reading: Reading) -> Bool {
  name = item.entry.name.key
  dropped =
    hour.slots.filter(slot => slot.segment.name.key == name and reading.fate(slot) is :dropped)
  item.is_unplanned_in(hour)
    and reading.items.count(other => other.is_unplanned_in(hour) and other.entry.name.key == name)
      == 1
    and dropped.size == 1
    and -900 <= item.entry.start - dropped[0].start <= 900
}

// No match is undone, and a new one is with a free slot, whose start is at most 15:00 away.
spec fn only_adds_crossings(before: Reading, after: Reading) -> Bool {
  after.items.size == before.items.size and every at, item in after.items {
    item == before.items[at]
      or (before.items[at].slot is none
        and item.slot is some(slot)
        and entry_in(slot, before.items) is none
        and -900 <= item.entry.start - slot.start <= 900)
  }
}

// Returns the slot that an unplanned item moved from, if that takes no guessing.
fn crossed_from(origin: Origin, hours: [Hour], reading: Reading, item: Item) -> Slot? {
  claim if result is some(slot) {
    item.slot is none
      and reading.fate(slot) is :dropped
      and item.entry.name.key == slot.segment.name.key
      and -900 <= item.entry.start - slot.start <= 900
      and (item.entry.start / 3600 - slot.start / 3600).abs()
        == if origin is :same_hour { 0 } else { 1 }
  }

  entry = item.entry
  aired_in = try hours.first_where(hour => item.is_unplanned_in(hour))
  nearer_neighbor = aired_in.number + if entry.start % times.hour < times.hour / 2 { -1 } else { 1 }
  number = if origin is :same_hour { Int(aired_in.number) } else { nearer_neighbor }
  planned_in = try hours.first_where(hour => hour.number == number)
  [slot] = planned_in.slots.filter(
    slot => slot.is_named(entry.name) and reading.fate(slot) is :dropped
  ) else return none

  if drift.late_start(slot, entry).abs() > furthest_crossing { return none }
  unplanned = reading.items.count(
    other => other.is_unplanned_in(aired_in) and other.entry.name.key == entry.name.key
  )
  if unplanned == 1 and reading.counts_for(planned_in) { slot } else { none }
}

// Two items never take the same slot, which would hide one of them.
pub proof fn crossings_are_distinct(
  origin: Origin,
  hours: [Hour],
  reading: Reading,
  first: Size,
  second: Size,
) {
  require first < second < reading.items.size
  claim if crossed_from(origin, hours, reading, reading.items[first]) is some(slot) {
    crossed_from(origin, hours, reading, reading.items[second]) != slot
  }
}
