// Which part of the plan a morning's log speaks for. A segment outside it may well have aired.
import ./logs { Morning, Skip }
import ./schedule { Slot }

// How far a row of 0:00 may be from the planned start of the segment that it skips.
const skip_reach = 5 * 60

// `from` and `until` take in every entry, and the planned time of every segment that aired. They're
// none if nothing did. Each hour's ring has a copy of this, so the skips are shared.
pub type Coverage { from: Int?, until: Int?, skips: Frozen<List<Skip>> }

// `aired` has the slots that the morning's entries were matched to.
pub fn Coverage.new(morning: Morning, aired: [Slot]) -> Coverage {
  claim every slot: Slot {
    result.includes(slot) == not is_unlogged(slot, morning, aired)
  }

  starts = morning.entries.map(entry => Int(entry.start)) + aired.map(slot => Int(slot.start))
  ends = morning.entries.map(entry => entry.end()) + aired.map(slot => slot.end())
  Coverage { from: starts.min(), until: ends.max(), skips: Frozen.of(morning.skips) }
}

pub fn Coverage.includes(self, slot: Slot) -> Bool {
  is_within =
    @from is some(from) and @until is some(until) and from < slot.end() and slot.start < until
  is_within or @skips.any(skip => {
    (skip.start - slot.start).abs() <= skip_reach and slot.is_named(skip.name)
  })
}

// A slot that wasn't skipped, and comes after all that was logged and aired, or before it all.
pub spec fn is_unlogged(slot: Slot, morning: Morning, aired: [Slot]) -> Bool {
  is_after = (every entry in morning.entries { entry.end() <= slot.start })
    and every other in aired { other.end() <= slot.start }
  is_before = (every entry in morning.entries { slot.end() <= entry.start })
    and every other in aired { slot.end() <= other.start }
  was_skipped = any skip in morning.skips {
    skip.name.key == slot.segment.name.key and slot.start - 300 <= skip.start <= slot.start + 300
  }

  (is_after or is_before) and not was_skipped
}
