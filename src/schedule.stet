// The fitted plan. Everything that's printed or drawn as planned comes from an `Hour`.
import ./fit { Impossible, Step }
import ./names { Name }
import ./plan { Draft, HourNumber, Segment }
import ./times { Length, TimeOfDay }

// A segment and its place. `start` counts seconds from midnight, as the times in a log do.
pub data Slot { segment: Segment, start: TimeOfDay, length: Length }

pub fn Slot.end(self) -> Int { @start + @length }
pub fn Slot.is_fixed(self) -> Bool { @segment.timing.fixed_start is not none }
pub fn Slot.is_named(self, name: Name) -> Bool { @segment.name.key == name.key }

pub type Hour { pub readonly number: HourNumber, pub readonly slots: List<Slot> }
  // The ring totals exactly 3,600 seconds, with no gap and no overlap.
  claim @slots.sum(slot => slot.length) == 3600
  claim every i, slot in @slots {
    slot.start == @number * 3600 + @slots[..i].sum(earlier => earlier.length)
  }
  claim every slot in @slots { @number * 3600 <= slot.start < (@number + 1) * 3600 }
  // A fixed segment never moves.
  claim every slot in @slots {
    if slot.segment.timing.fixed_start is some(start) { slot.start == @number * 3600 + start }
  }
  // No segment is squeezed below its minimum, or stretched past its maximum.
  claim every slot in @slots {
    slot.segment.timing.shortest <= slot.length <= slot.segment.timing.longest
  }

pub fn Hour.start(self) -> Int { @number * times.hour }
pub fn Hour.end(self) -> Int { @start() + times.hour }

pub fn Hour.new(draft: Draft, step: Step = 1) -> Hour {
  // No segment is lost, added or put out of order.
  claim if succeeds {
    result.number == draft.number and result.slots.map(slot => slot.segment) == draft.segments
  }

  // An hour is only called impossible if no choice of lengths would do.
  claim if fails {
    every lengths: [Int] {
      not fit.is_valid_hour(draft.segments.map(segment => segment.timing), lengths)
    }
  }

  lengths = fit.fit_hour(draft.segments.map(segment => segment.timing), step)
  var slots = List<Slot>(), start = draft.number * times.hour
  for at, segment in draft.segments {
    invariant start == draft.number * 3600 + lengths[..at].sum()

    slots.push(Slot { segment, start, length: lengths[at] })
    start += lengths[at]
  }

  Hour { number: draft.number, slots }
}

// Says which part of an hour is impossible, and by how much.
pub fn explain(draft: Draft, problem: Impossible) -> Text {
  top = draft.number * times.hour
  from = times.clock(top + problem.from)
  until = times.clock(top + problem.until)
  room = problem.until - problem.from
  names = draft.segments[problem.first..problem.end].map(segment => segment.name.text).join(", ")
  why = match problem.reason {
    :out_of_order => {
      later = draft.segments[problem.end].name.text
      earlier = draft.segments[problem.first].name.text
      "{later} is fixed at {until}, but is listed after {earlier}, which is fixed at {from}"
    }
    :need_at_least(least) =>
      "{from} to {until} is {times.minutes(least - room)} too short for {names}, at their shortest"
    :fill_at_most(0) => "nothing is planned from {from} to {until}"
    :fill_at_most(most) =>
      "{from} to {until} is {times.minutes(room - most)} too long for {names}, at their longest"
  }

  "the {times.hour_name(draft.number)} hour is impossible: {why}"
}
