// Looks again at the two ends of a morning's log. The matching goes by length before time, and an
// airing there has no neighbor on one side to hold it in place. So if it ran long, it may have been
// taken for a distant namesake.
part of reading

// An airing that's this close to its segment's length is that segment, however late or early.
const telling_fit = 5

// A show may well drift this far, so a start can't choose between namesakes that are this close.
const ordinary_drift = 10 * 60

// `slots` are those of all the `hours`.
fn rematch_ends(
  hours: [Hour],
  slots: [Slot],
  morning: Morning,
  take matched: Reading,
  tolerance: Seconds,
) -> Reading {
  proved require is_reading_of(matched, morning, tolerance)
  claim is_reading_of(result, morning, tolerance) and is_no_worse(result, matched, hours)

  first = matched.items.find_where(item => item.slot is not none) else return matched
  last = matched.items.find_last_where(item => item.slot is not none) else panic("there's a first")
  reading = rematch(first, hours, slots, morning, matched, tolerance)
  rematch(last, hours, slots, morning, reading, tolerance)
}

// No airing loses its match, no segment gets two, and any change leaves fewer "didn't air".
spec fn is_no_worse(after: Reading, before: Reading, hours: [Hour]) -> Bool {
  after.items.size == before.items.size
    and (every at, item in after.items { (item.slot is none) == (before.items[at].slot is none) })
    and (have_own_slots(after.items) or not have_own_slots(before.items))
    and (identical(after, before) or after.count_dropped(hours) < before.count_dropped(hours))
}

fn rematch(
  at: Size,
  hours: [Hour],
  slots: [Slot],
  morning: Morning,
  take reading: Reading,
  tolerance: Seconds,
) -> Reading {
  proved require is_reading_of(reading, morning, tolerance)
  claim is_reading_of(result, morning, tolerance) and is_no_worse(result, reading, hours)

  item = reading.items[at]
  for slot in nearer_namesakes(item, slots, reading) {
    var items = copy reading.items
    items[at] = Item.matched(item.entry, slot, tolerance)
    rematched = Reading(morning, items)
    if rematched.count_dropped(hours) < reading.count_dropped(hours) { return rematched }
  }

  reading
}

// The unmatched slots that an item may really have been: the nearest first, and then the earlier.
fn nearer_namesakes(item: Item, slots: [Slot], reading: Reading) -> List<Slot> {
  claim every slot in result {
    slot.segment.name.key == item.entry.name.key
      and every other in reading.items { other.slot != slot }
  }

  entry = item.entry
  own = item.slot else return []
  if (entry.length - own.length).abs() <= telling_fit { return [] }
  slots
    .filter(slot => {
      slot.is_named(entry.name)
        and (slot.start - own.start).abs() > ordinary_drift
        and drift.late_start(slot, entry).abs() < drift.late_start(own, entry).abs()
        and not reading.items.any(
          other => other.slot is some(taken) and is_on_the_way(taken, own, slot)
        )
    })
    .sorted_by(slot => drift.late_start(slot, entry).abs())
}

// The way includes `to`, but not `from`.
fn is_on_the_way(slot: Slot, from: Slot, to: Slot) -> Bool {
  from.start < slot.start <= to.start or to.start <= slot.start < from.start
}

// How many times a whole morning's reports would say "didn't air".
fn Reading.count_dropped(self, hours: [Hour]) -> Int {
  // This runs for each namesake that's tried, and `fate` would search the items for every slot.
  aired = Set.of(@items.filter_map(item => item.slot?.start))
  hours.sum(hour => {
    dropped = hour.slots.count(slot => not aired.has(slot.start) and @coverage.includes(slot))
    if dropped > 0 and @counts_for(hour) { dropped } else { 0 }
  })
}
