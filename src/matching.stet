// Works out which planned segment each entry of a morning's log was.
//
// Names repeat, so taking the nearest segment of the same name would go wrong on just the mornings
// that matter: once the show is late, an entry is nearer to the next segment than to its own. So
// the whole morning is lined up against the whole plan, in order, and time only settles ties.
import ./drift
import ./logs { Entry }
import ./schedule { Slot }
import ./times

// An entry this far from a segment's planned start isn't that segment, unless the show was held up.
// Hours tend to look alike, so with no limit one could be read as its neighbor.
const reach = 30 * 60

// `slots` are those of every planned hour, and both lists are in order of time. Returns, for each
// slot, the position of the entry that it aired as.
pub fn match_entries(slots: [Slot], entries: [Entry]) -> List<Size?> {
  var aired_as = match_in_order(slots, entries)
  match_moved(slots, entries, edit aired_as)
  aired_as
}

// One way to line up the entries so far. `last` is the position of its latest `Pair`.
type Reading { matches: Int = 0, length_error: Int = 0, start_error: Int = 0, last: Size? = none }

type Pair { slot: Size, entry: Size, previous: Size? }

// Lengths count before starts, or lateness could pass a long segment off as a short one's overrun.
fn Reading.rank(self) -> (Int, Int, Int) { (-@matches, @length_error, @start_error) }

fn beats(reading: Reading, rival: Reading?) -> Bool {
  if rival is some(other) { reading.rank() < other.rank() } else { true }
}

fn match_in_order(slots: [Slot], entries: [Entry]) -> List<Size?> {
  // `best[n]` is the best reading of the entries so far that uses only the first n slots.
  var best = List.filled(slots.size + 1, some(Reading {})), pairs = List<Pair>()
  var behind = 0, furthest_behind = 0
  for entry_at, entry in entries {
    var next = leaving_out(entry, slots, best)
    for at, slot in slots {
      if next[at] is some(without_slot) and beats(without_slot, next[at + 1]) {
        next[at + 1] = without_slot
      }

      if not (could_be(entry, slot, furthest_behind) and is_logged(slot, entries)) { continue }
      before = best[at] else continue
      paired = Reading {
        matches: before.matches + 1,
        length_error: before.length_error + (entry.length - slot.length).abs(),
        start_error: before.start_error + (entry.start - slot.start).abs(),
        last: pairs.size,
      }

      if beats(paired, next[at + 1]) {
        pairs.push(Pair { slot: at, entry: entry_at, previous: before.last })
        next[at + 1] = paired
      }
    }

    if slot_reached(best, next) is some(at) {
      behind = max(drift.late_end(slots[at], entry), 0)
    } else if is_in_planned_hours(entry, slots) {
      behind += entry.length
    }

    furthest_behind = max(furthest_behind, behind)
    best = next
  }

  var aired_as = List<Size?>.filled(slots.size, none), link = winner(best).last
  while link is some(at) {
    aired_as[pairs[at].slot] = pairs[at].entry
    link = pairs[at].previous
  }

  aired_as
}

fn winner(best: [Reading?]) -> Reading {
  best[best.size - 1] else panic("leaving every entry out is always a reading")
}

// If an entry added a match, returns the earliest slot that it can have been. The winner may yet
// change, and this is the reading in which the show is furthest behind.
fn slot_reached(before: [Reading?], after: [Reading?]) -> Int? {
  matches = winner(before).matches
  try after.find_where(reading => reading is some(found) and found.matches > matches) - 1
}

// Returns the readings in which `entry` matches nothing. If it starts outside the planned hours,
// it's then another show's, and nothing may be matched across it.
fn leaving_out(entry: Entry, slots: [Slot], best: [Reading?]) -> List<Reading?> {
  if is_in_planned_hours(entry, slots) { return copy best }
  earlier = slots.count(slot => slot.start < entry.start)
  var readings = List<Reading?>.filled(best.size, none)
  readings[earlier] = best[earlier]
  readings
}

fn could_be(entry: Entry, slot: Slot, held_up: Int = 0) -> Bool {
  -reach < entry.start - slot.start < reach + held_up and is_namesake(entry, slot)
}

fn is_namesake(entry: Entry, slot: Slot) -> Bool { entry.name.key == slot.segment.name.key }

// A log of part of the show says nothing about the hours before it begins or after it ends.
fn is_logged(slot: Slot, entries: [Entry]) -> Bool {
  first = entries.first() else return false
  last = entries.last() else return false
  first.start / times.hour <= slot.start / times.hour <= last.start / times.hour
}

fn is_in_planned_hours(entry: Entry, slots: [Slot]) -> Bool {
  slots.any(slot => slot.start / times.hour == entry.start / times.hour)
}

// Matches a segment that aired out of order, where that takes no guessing: its hour has just one
// slot and one entry of that name left over.
fn match_moved(slots: [Slot], entries: [Entry], edit aired_as: [Size?]) {
  matched = Set.of(aired_as.filter_map(at => at))
  var spare_entries = Map<(Int, Text), List<Size>>(), spare_slots = Map<(Int, Text), List<Size>>()
  for at, entry in entries {
    if matched.has(at) { continue }
    spare_entries.get_or_insert((entry.start / times.hour, entry.name.key), []).push(at)
  }

  for at, slot in slots {
    if aired_as[at] is not none { continue }
    spare_slots.get_or_insert((slot.start / times.hour, slot.segment.name.key), []).push(at)
  }

  for key, candidates in spare_slots {
    [slot] = candidates else continue
    some([entry]) = spare_entries.get(key) else continue
    if could_be(entries[entry], slots[slot]) { aired_as[slot] = entry }
  }
}
