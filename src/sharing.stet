// Shares out an airing that's really several segments, as when Traffic is dropped between two ad
// breaks and their spots run together. It comes after all the matching.
part of reading

// How much of the plan may have been dropped between two segments that ran together.
const longest_drop = 5 * 60

// A log that begins this soon after the show was due may be that of a late start, and lack nothing.
const latest_start = 15 * 60

// The part of the plan that a morning's rows may be shared with. If the show began late, that takes
// in what was due before the log begins.
type Scope { coverage: Coverage, began_late_at: TimeOfDay? }

fn Scope.new(slots: [Slot], morning: Morning, coverage: Coverage) -> Scope {
  start = morning.entries[0].start
  may_be_late = start - slots[0].start <= latest_start
  Scope { coverage, began_late_at: if may_be_late { start } else { none } }
}

fn Scope.includes(self, slot: Slot) -> Bool {
  @coverage.includes(slot) or (@began_late_at is some(start) and slot.end() <= start)
}

// `slots` are those of every planned hour, in order.
fn share_airings(
  slots: [Slot],
  morning: Morning,
  take matched: Reading,
  tolerance: Seconds,
) -> Reading {
  proved require is_reading_of(matched, morning, tolerance)
  proved require every entry in morning.entries { airings.is_well_formed(entry) }
  claim result.date == morning.date
    and are_fair(result.items, tolerance)
    and has_own_coverage(result, morning)
  claim is_sharing_of(result.items, matched.items)

  // Without `--playout`, nothing is shared.
  claim if morning.entries.all(entry => entry.rows.is_empty()) { identical(result, matched) }

  // No segment is given two airings, which would hide one of them.
  claim if are_in_plan_order(slots) and have_own_slots(matched.items) {
    have_own_slots(result.items)
  }

  // A segment that was "not logged" is given no rows, unless the show may just have started late.
  claim every part in result.items {
    if part.slot is some(slot) {
      matched.fate(slot) is not :not_logged or precedes_late_start(slot, slots, morning)
    }
  }

  if not matched.items.any(item => may_be_shared(item, tolerance)) { return matched }

  // This stays as it is, so that one sharing can't free a "not logged" segment for the next.
  scope = Scope(slots, morning, matched.coverage)

  // The starts of the slots that are matched, which each sharing adds to.
  var taken = Set.of(matched.items.filter_map(item => item.slot?.start)), items = List<Item>()
  for at, item in matched.items {
    // `items` holds the parts of the airings so far, and `taken` keeps any two off one slot.
    invariant is_sharing_of(items, matched.items[..at])
    invariant every other in matched.items {
      if other.slot is some(slot) { taken.has(slot.start) }
    }

    invariant every part in items {
      if part.slot is some(slot) { taken.has(slot.start) }
    }

    invariant if are_in_plan_order(slots) and have_own_slots(matched.items) {
      have_own_slots(items) and every part in items {
        every later in at..matched.items.size {
          part.slot is none or part.slot != matched.items[later].slot
        }
      }
    }

    parts = share(item, slots, taken, scope, tolerance)
    taken.extend(parts.filter_map(part => part.slot?.start))
    items.append(parts)
  }

  Reading(morning, items)
}

spec fn precedes_late_start(slot: Slot, slots: [Slot], morning: Morning) -> Bool {
  morning.entries.first() is some(airing)
    and slots.first() is some(opener)
    and slot.end() <= airing.start <= opener.start + 900
}

spec fn is_sharing_of(parts: [Item], items: [Item]) -> Bool {
  // No row is lost, or is in two airings.
  keeps_rows = parts.flat_map(part => part.entry.rows) == items.flat_map(item => item.entry.rows)
  adds_nothing = every part in parts {
    any item in items { airings.is_cut_from(part.entry, item.entry) }
  }

  // Sharing never leaves a matched segment unmatched.
  keeps_matches = every item in items {
    any part in parts { part.slot == item.slot }
  }

  keeps_lines = every item in items { item.entry.rows.size > 1 or parts.has(item) }
  keeps_rows and adds_nothing and keeps_matches and keeps_lines
}

// This goes by length alone, so an airing that began early may be shared though it has no overrun.
fn may_be_shared(item: Item, tolerance: Seconds) -> Bool {
  item.entry.rows.size > 1
    and item.slot is some(slot)
    and item.entry.length - slot.length > tolerance
}

// Returns an item's parts, or just the item if nothing is shared.
fn share(
  item: Item,
  slots: [Slot],
  taken: Set<TimeOfDay>,
  scope: Scope,
  tolerance: Seconds,
) -> List<Item> {
  proved require is_fair_item(item, tolerance) and airings.is_well_formed(item.entry)
  claim if are_in_plan_order(slots) { have_own_slots(result) }
  claim is_sharing_of(result, [item]) and every part in result { is_fair_item(part, tolerance) }
  claim every part in result {
    part.slot == item.slot
      or (part.slot is some(slot) and not taken.has(slot.start) and scope.includes(slot))
  }

  own = item.slot else return [item]
  if not may_be_shared(item, tolerance) { return [item] }
  at = slots.find(own) else panic("a matched slot is in the plan")
  earlier = free_namesakes(slots, at, -1, taken, scope).reversed()
  takers = earlier + [own] + free_namesakes(slots, at, 1, taken, scope)
  parts = airings.deal(item.entry.rows, takers.map(slot => slot.length))
  if parts.size <= earlier.size { return [item] }  // The rows ran out before its own slot.
  items = List.filled_by(parts.size, i => Item.matched(parts[i], takers[i], tolerance))
  proof flat_map_same(items, part => part.entry.rows, parts, part => part.rows)
  items
}

// Returns those on one side of `slots[own]`, nearest first. `step` is -1 or 1.
fn free_namesakes(
  slots: [Slot],
  own: Size,
  step: Int,
  taken: Set<TimeOfDay>,
  scope: Scope,
) -> List<Slot> {
  proved require own < slots.size and step.abs() == 1
  claim if are_in_plan_order(slots) { lead_away(result, slots[own], step) }
  claim every slot in result {
    slot.segment.name.key == slots[own].segment.name.key
      and not taken.has(slot.start)
      and scope.includes(slot)
  }

  var found = List<Slot>(), latest: Int = own, at = own + step
  while slots.get(at) is some(slot)
      and not taken.has(slot.start)
      and are_near(slot, slots[latest]) {
    invariant if step == 1 { own <= latest < at } else { at < latest <= own }
    invariant if are_in_plan_order(slots) {
      0 <= latest < slots.size
        and lead_away(found, slots[own], step)
        and every other in found { not is_beyond(other, slots[latest], step) }
    }

    if slot.is_named(slots[own].segment.name) and scope.includes(slot) {
      found.push(slot)
      latest = at
    }

    at += step
  }

  found
}

// This goes by the clock, so an unplanned hour between two slots keeps them apart.
fn are_near(one: Slot, other: Slot) -> Bool {
  max(one.start, other.start) - min(one.end(), other.end()) <= longest_drop
}

spec fn have_own_slots(items: [Item]) -> Bool {
  every i, item in items {
    every j in 0..i { item.slot is none or item.slot != items[j].slot }
  }
}

spec fn are_in_plan_order(slots: [Slot]) -> Bool {
  every i, slot in slots {
    every j in 0..i { slots[j].start < slot.start }
  }
}

// Each slot is further from `own` than the one before it, so none is there twice.
spec fn lead_away(found: [Slot], own: Slot, step: Int) -> Bool {
  every i, slot in found {
    is_beyond(slot, own, step) and every j in 0..i { is_beyond(slot, found[j], step) }
  }
}

spec fn is_beyond(slot: Slot, other: Slot, step: Int) -> Bool {
  if step > 0 { slot.start > other.start } else { slot.start < other.start }
}
