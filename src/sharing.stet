// Shares out an airing that's really several segments, as when Traffic is dropped between two ad
// breaks and their spots run together. It comes after all the matching.
part of review

// How much of the plan may have been dropped between two segments that ran together.
const longest_drop = 5 * 60

// `slots` are those of every planned hour, in order.
fn share_airings(slots: [Slot], morning: Morning, take matched: Ring, tolerance: Seconds) -> Ring {
  if not matched.items.any(item => item.may_be_shared(tolerance)) { return matched }

  // The starts of the slots that are matched, which each sharing adds to. The coverage stays as it
  // was, so that one sharing can't free a "not logged" segment for the next.
  var taken = Set.of(matched.items.filter_map(item => item.slot?.start)), items = List<Item>()
  for item in matched.items {
    parts = share(item, slots, taken, matched.coverage, tolerance)
    taken.extend(parts.filter_map(part => part.slot?.start))
    items.append(parts)
  }

  whole_ring(morning, items)
}

// This goes by length alone, so an airing that began early may be shared though it has no overrun.
fn Item.may_be_shared(self, tolerance: Seconds) -> Bool {
  @entry.rows.size > 1 and @slot is some(slot) and @entry.length - slot.length > tolerance
}

// Returns an item's parts, or just the item if nothing is shared.
fn share(
  item: Item,
  slots: [Slot],
  taken: Set<TimeOfDay>,
  covered: Coverage,
  tolerance: Seconds,
) -> List<Item> {
  own = item.slot else return [item]
  if not item.may_be_shared(tolerance) { return [item] }
  at = slots.find(own) else panic("a matched slot is in the plan")
  earlier = free_namesakes(slots, at, -1, taken, covered).reversed()
  takers = earlier + [own] + free_namesakes(slots, at, 1, taken, covered)
  parts = airings.deal(item.entry.rows, takers.map(slot => slot.length))
  if parts.size <= earlier.size { return [item] }  // The rows ran out before its own slot.
  List.filled_by(parts.size, i => {
    Item {
      entry: parts[i],
      slot: takers[i],
      overrun: drift.overrun(takers[i], parts[i], tolerance),
    }
  })
}

// Returns those on one side of `slots[own]`, nearest first. `step` is -1 or 1.
fn free_namesakes(
  slots: [Slot],
  own: Size,
  step: Int,
  taken: Set<TimeOfDay>,
  covered: Coverage,
) -> List<Slot> {
  var found = List<Slot>(), latest: Int = own, at = own + step
  while slots.get(at) is some(slot)
      and not taken.has(slot.start)
      and are_near(slot, slots[latest]) {
    if slot.segment.name.key == slots[own].segment.name.key and covered.includes(slot) {
      found.push(slot)
      latest = at
    }

    at += step
  }

  found
}

// This goes by the clock, so an unplanned hour between two slots keeps them apart.
fn are_near(one: Slot, other: Slot) -> Bool {
  max(one.start, other.start) - min(one.end(), other.end()) <= longest_drop
}
