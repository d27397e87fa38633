// Works out which planned segment each entry of a morning's log was.
//
// Names repeat, so taking the nearest segment of the same name would go wrong on just the mornings
// that matter: once the show is late, an entry is nearer to the next segment than to its own. So
// the whole morning is lined up against the whole plan, in order, and time only settles ties.
import ./drift
import ./logs { Entry }
import ./schedule { Slot }
import ./times

// An entry this far from a segment's planned start isn't that segment, unless the show was held up.
// Hours tend to look alike, so with no limit one could be read as its neighbor.
const reach = 30 * 60

// An entry that starts this near to a segment's planned start is roughly on time for it.
const near = 5 * 60

// Anything shorter is a jingle or an ident, which is no sign that another show is on air.
const shortest_sign_of_a_show = 60

// `slots` are those of every planned hour, and both lists are in order of time. Returns, for each
// slot, the position of the entry that it aired as.
pub fn match_entries(slots: [Slot], entries: [Entry]) -> List<Size?> {
  claim is_matching(slots, entries, result)

  on_time = match_in_order(slots, entries, :by_the_clock)
  delayed = match_in_order(slots, entries, :where_it_left_off)
  var aired_as = if explains_more(delayed, on_time) { delayed } else { on_time }
  match_moved(slots, entries, edit aired_as)
  rematch_cut_short(slots, entries, edit aired_as)
  aired_as
}

// Each entry stands for at most one slot, and only for one of its own name.
pub spec fn is_matching(slots: [Slot], entries: [Entry], aired_as: [Size?]) -> Bool {
  aired_as.size == slots.size and every i, found in aired_as {
    if found is some(at) {
      at < entries.size
        and entries[at].name.key == slots[i].segment.name.key
        and every j, other in aired_as { j == i or other != found }
    }
  }
}

// How a show goes on after a break, which is a gap in its log or something unplanned.
type Restart = by_the_clock | where_it_left_off

// Hours look alike, so a long delay can win a match or a closer length by chance. It's believed
// only if it wins clearly more matches than it overturns, or wins some and leaves fewer holes in
// the plan.
fn explains_more(delayed: [Size?], on_time: [Size?]) -> Bool {
  gained = delayed.count(found => found is not none) - on_time.count(found => found is not none)
  var overturned = 0
  for at, found in on_time {
    if found is not none and found != delayed[at] { overturned += 1 }
  }

  gained > overturned + 1 or (gained > 0 and holes(delayed) < holes(on_time))
}

// Counts the runs of slots that didn't air.
fn holes(aired_as: [Size?]) -> Int {
  aired_as.chunks_by(found => found is none).count(run => run[0] is none)
}

// One way to line up the entries so far. `covered` is the planned time of the slots that it
// matches, and `last` is the position of its latest `Pair`.
type Lineup {
  matches: Int = 0,
  length_error: Int = 0,
  covered: Int = 0,
  start_error: Int = 0,
  last: Size? = none,
}

type Pair { slot: Size, entry: Size, previous: Size? }

// Each pair joins two namesakes, and links back only to pairs of earlier entries.
spec fn are_linked(pairs: [Pair], slots: [Slot], entries: [Entry]) -> Bool {
  every pair in pairs {
    pair.slot < slots.size
      and pair.entry < entries.size
      and entries[pair.entry].name.key == slots[pair.slot].segment.name.key
      and ends_before(pair.previous, pairs, pair.entry)
  }
}

spec fn ends_before(link: Size?, pairs: [Pair], entry: Int) -> Bool {
  if link is some(at) { at < pairs.size and pairs[at].entry < entry } else { true }
}

spec fn all_end_before(lineups: [Lineup?], pairs: [Pair], entry: Int) -> Bool {
  every found in lineups {
    if found is some(lineup) { ends_before(lineup.last, pairs, entry) }
  }
}

// Lengths count before starts, or lateness could pass a long segment off as a short one's overrun.
// So does the time covered, or a very late show could be read as skipping to its next hour.
fn Lineup.rank(self) -> (Int, Int, Int, Int) { (-@matches, @length_error, -@covered, @start_error) }

fn beats(lineup: Lineup, rival: Lineup?) -> Bool {
  if rival is some(other) { lineup.rank() < other.rank() } else { true }
}

fn match_in_order(slots: [Slot], entries: [Entry], restart: Restart) -> List<Size?> {
  claim is_matching(slots, entries, result)

  // `best[n]` is the best lineup of the entries so far that uses only the first n slots.
  var best = List.filled(slots.size + 1, some(Lineup {})), pairs = List<Pair>()

  // `due` is the planned start of the slot that the show has got to.
  var furthest_behind = 0, due = slots.first_where(slot => is_logged(slot, entries))?.start
  for entry_at, entry in entries {
    // No lineup has used this entry yet, so adding it to one can't use it twice.
    invariant are_linked(pairs, slots, entries) and all_end_before(best, pairs, entry_at)

    if restart is :where_it_left_off and due is some(start) {
      furthest_behind = max(furthest_behind, entry.start - start)
    }

    is_in_show = entry.length < shortest_sign_of_a_show
      or is_in_planned_hours(entry, slots)
      or is_owed(entry_at, slots, entries, furthest_behind)
    var next = if is_in_show { copy best } else { ending_show(entry, slots, best) }
    for at, slot in slots {
      invariant are_linked(pairs, slots, entries) and all_end_before(best, pairs, entry_at)
      invariant all_end_before(next, pairs, entry_at + 1)

      if next[at] is some(without_slot) and beats(without_slot, next[at + 1]) {
        next[at + 1] = without_slot
      }

      if not (could_be(entry, slot, furthest_behind) and is_logged(slot, entries)) { continue }
      before = best[at] else continue
      paired = Lineup {
        matches: before.matches + 1,
        length_error: before.length_error + (entry.length - slot.length).abs(),
        covered: before.covered + slot.length,
        start_error: before.start_error + (entry.start - slot.start).abs(),
        last: pairs.size,
      }

      if beats(paired, next[at + 1]) {
        pairs.push(Pair { slot: at, entry: entry_at, previous: before.last })
        next[at + 1] = paired
      }
    }

    if slot_reached(best, next) is some(at) {
      furthest_behind = max(furthest_behind, drift.late_end(slots[at], entry))
      due = slots.get(at + 1)?.start
    }

    best = next
  }

  var aired_as = List<Size?>.filled(slots.size, none), link = winner(best).last
  while link is some(at) {
    invariant every found in aired_as {
      if found is some(later) { ends_before(link, pairs, later) }
    }

    aired_as[pairs[at].slot] = pairs[at].entry
    link = pairs[at].previous
  }

  aired_as
}

fn winner(best: [Lineup?]) -> Lineup {
  best[best.size - 1] else panic("leaving every entry out is always a lineup")
}

// If an entry added a match, returns the earliest slot that it can have been. The winner may yet
// change, and this is the lineup in which the show is furthest behind.
fn slot_reached(before: [Lineup?], after: [Lineup?]) -> Int? {
  matches = winner(before).matches
  try after.find_where(lineup => lineup is some(found) and found.matches > matches) - 1
}

// Whether an entry could be a late segment, of a name that has so far aired less often than
// planned.
fn is_owed(at: Size, slots: [Slot], entries: [Entry], held_up: Int) -> Bool {
  entry = entries[at]
  if not slots.any(slot => slot.start < entry.start and could_be(entry, slot, held_up)) {
    return false
  }

  due = slots.count(
    slot => slot.start < entry.start and slot.is_named(entry.name) and is_logged(slot, entries)
  )
  aired =
    entries[..at].count(other => other.end() > slots[0].start and other.name.key == entry.name.key)
  aired < due
}

// Returns the lineups in which `entry` is another show's, so that nothing is matched across it.
fn ending_show(entry: Entry, slots: [Slot], best: [Lineup?]) -> List<Lineup?> {
  earlier = slots.count(slot => slot.start < entry.start)
  var lineups = List<Lineup?>.filled(best.size, none)
  lineups[earlier] = best[earlier]
  lineups
}

fn could_be(entry: Entry, slot: Slot, held_up: Int) -> Bool {
  -reach < entry.start - slot.start < reach + held_up and slot.is_named(entry.name)
}

// A log of part of the show says nothing about the hours before it begins or after it ends.
fn is_logged(slot: Slot, entries: [Entry]) -> Bool {
  first = entries.first() else return false
  last = entries.last() else return false

  // The last entry may have begun a little before its own hour.
  is_reached =
    slot.start / times.hour <= last.start / times.hour or slot.start <= last.start + last.length / 2
  first.start / times.hour <= slot.start / times.hour and is_reached
}

fn is_in_planned_hours(entry: Entry, slots: [Slot]) -> Bool {
  slots.any(slot => slot.start / times.hour == entry.start / times.hour)
}

// The slot that a leftover entry may have moved from, and how late the show was around the entry.
type Move { slot: Size, held_up: Int }

// Matches a segment that aired out of order, where that takes no guessing: its hour has just one
// slot and one entry of that name left over.
fn match_moved(slots: [Slot], entries: [Entry], edit aired_as: [Size?]) {
  proved require is_matching(slots, entries, aired_as)
  claim is_matching(slots, entries, aired_as)

  moves = List.filled_by(entries.size, at => find_move(at, slots, entries, aired_as))
  for at, found in moves {
    invariant every later in at..moves.size { moves[later] is none or not aired_as.has(later) }

    move = found else continue
    if moves.count(rival => rival?.slot == move.slot) > 1 { continue }
    if could_be(entries[at], slots[move.slot], move.held_up) { aired_as[move.slot] = at }
  }
}

// In a late show, the clock may already be in the next hour, whose namesake could be shorter. So
// an entry's hour is that of the segments on each side of it.
fn find_move(at: Size, slots: [Slot], entries: [Entry], aired_as: [Size?]) -> Move? {
  claim result is none or not aired_as.has(at)

  if aired_as.has(at) { return none }
  entry = entries[at]
  var hours = [entry.start / times.hour; 2], held_up = 0
  if aired_as.find_last_where(found => found is some(other) and other < at) is some(before)
      and aired_as.find_where(found => found is some(other) and other > at) is some(after)
      and aired_as[after] is some(next)
      and slots[after].start / times.hour <= slots[before].start / times.hour + 1 {
    hours = [slots[before].start / times.hour, slots[after].start / times.hour]
    held_up = max(drift.late_start(slots[after], entries[next]), 0)
  }

  spares = hours.filter_map(hour => only_spare_namesake(entry, hour, slots, aired_as))
  slot = try spares.min_by(spare => {
    ((entry.length - slots[spare].length).abs(), (entry.start - held_up - slots[spare].start).abs())
  })

  Move { slot, held_up }
}

fn only_spare_namesake(entry: Entry, hour: Int, slots: [Slot], aired_as: [Size?]) -> Size? {
  var found: Size? = none
  for at, slot in slots {
    if aired_as[at] is none and slot.start / times.hour == hour and slot.is_named(entry.name) {
      if found is not none { return none }
      found = at
    }
  }

  found
}

// A segment that was cut short may be closest in length to a dropped namesake. This gives it its
// own slot back. It comes last, so that a short entry can't take the slot from one that fits
// better.
fn rematch_cut_short(slots: [Slot], entries: [Entry], edit aired_as: [Size?]) {
  proved require is_matching(slots, entries, aired_as)
  claim is_matching(slots, entries, aired_as)

  // This ends, since each turn brings an entry nearer to its slot's start.
  while find_cut_short(slots, entries, aired_as) is some((from, to)) { aired_as.swap(from, to) }
}

// Returns an entry's slot and a better one, with only dropped slots between the two.
fn find_cut_short(slots: [Slot], entries: [Entry], aired_as: [Size?]) -> (Size, Size)? {
  claim if result is some((from, to)) {
    aired_as[to] is none
      and aired_as[from] is some(at)
      and entries[at].name.key == slots[to].segment.name.key
  }

  var first_free: Size = 0
  for from, found in aired_as {
    entry = entries[found else continue]
    for to in first_free..slots.size {
      if to == from { continue }
      if aired_as[to] is not none { break }
      if is_cut_short(entry, slots[to], rival: slots[from]) and is_logged(slots[to], entries) {
        return (from, to)
      }
    }

    first_free = from + 1
  }

  none
}

// The entry has to be roughly on time. For each minute that it's off, it has to miss the rival's
// length by a second, so that a late segment that kept its length stays where it is.
fn is_cut_short(entry: Entry, slot: Slot, rival: Slot) -> Bool {
  apart = drift.late_start(slot, entry).abs()
  slot.is_named(entry.name)
    and entry.length <= slot.length
    and apart < drift.late_start(rival, entry).abs()
    and apart <= min(near, 60 * (entry.length - rival.length).abs())
}
