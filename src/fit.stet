// Fits the flexible segments of one hour between its fixed starts.
import ./times { Length, PastTheHour }

pub data Timing { fixed_start: PastTheHour?, shortest: Length, wanted: Length, longest: Length }
  where shortest <= wanted <= longest

// Flexible lengths are rounded to multiples of this many seconds.
pub type Step = Int where 1 <= it <= 300

// The segments `first..end` have to fill the time between two seconds of the hour, and can't.
pub data Impossible { first: Size, end: Size, from: Int, until: Int, reason: Reason }

pub type Reason = out_of_order | need_at_least(Int) | fill_at_most(Int)

pub spec fn are_in_limits(timings: [Timing], lengths: [Int]) -> Bool {
  lengths.size == timings.size
    and every i in 0..timings.size { timings[i].shortest <= lengths[i] <= timings[i].longest }
}

// Whether segments of these lengths, aired back to back, start on time wherever a start is fixed.
pub spec fn keeps_fixed_starts(timings: [Timing], lengths: [Int]) -> Bool {
  lengths.size == timings.size and every i in 0..timings.size {
    if timings[i].fixed_start is some(start) { lengths[..i].sum() == start }
  }
}

pub spec fn is_valid_hour(timings: [Timing], lengths: [Int]) -> Bool {
  lengths.sum() == 3600 and are_in_limits(timings, lengths) and keeps_fixed_starts(timings, lengths)
}

// Returns the length of each segment.
pub fn fit_hour(timings: [Timing], step: Step = 1) -> List<Int> {
  claim if succeeds { is_valid_hour(timings, result) }
  claim if fails {
    every lengths: [Int] { not is_valid_hour(timings, lengths) }
  }

  var lengths = List<Int>(), first = 0, from = 0
  for at, timing in timings {
    // The segments before `first` are fitted, and end at `from`, where the open block begins.
    invariant first <= at and 0 <= from < 3600 and lengths.sum() == from
    invariant are_in_limits(timings[..first], lengths)
    invariant keeps_fixed_starts(timings[..first], lengths)
    invariant (first == 0 and from == 0) or (first < at and timings[first].fixed_start == from)
    invariant every i in first..at {
      timings[i].fixed_start is none or (i == first and timings[i].fixed_start == from)
    }

    until = timing.fixed_start else continue
    lengths.append(fit_block(timings, first, at, from, until, step))
    first = at
    from = until
  }

  lengths + fit_block(timings, first, timings.size, from, times.hour, step)
}

// A block runs from one fixed start, or the top of the hour, to the next or to the hour's end.
fn fit_block(
  timings: [Timing],
  first: Size,
  end: Size,
  from: Int,
  until: Int,
  step: Step,
) -> List<Int> {
  require first <= end <= timings.size, 0 <= from <= 3600, 0 <= until <= 3600
  claim if succeeds {
    result.sum() == until - from and are_in_limits(timings[first..end], result)
  }

  claim if fails {
    every lengths: [Int] {
      not (are_in_limits(timings, lengths)
        and lengths[..first].sum() == from
        and lengths[..end].sum() == until)
    }
  }

  block = timings[first..end]
  room = until - from
  if refusal(block, room) is some(reason) { fail Impossible { first, end, from, until, reason } }
  round_off(block, share_out(block, room), step)
}

fn refusal(block: [Timing], room: Int) -> Reason? {
  claim (result is none) == (least_time(block) <= room <= most_time(block))

  least = block.sum(timing => Int(timing.shortest))
  most = block.sum(timing => Int(timing.longest))
  if room < 0 { return :out_of_order }
  if room < least { return :need_at_least(least) }
  if room > most { return :fill_at_most(most) }
  none
}

// Starts every segment at its minimum, and hands out the rest of the room a second at a time. So
// all end at the same share of their wanted lengths, but for those that a limit stops.
fn share_out(block: [Timing], room: Int) -> List<Int> {
  proved require least_time(block) <= room <= most_time(block)
  claim result.sum() == room and are_in_limits(block, result)

  var lengths = block.map(timing => Int(timing.shortest))
  for given in lengths.sum()..room {
    invariant lengths.sum() == given and are_in_limits(block, lengths)

    at = neediest(block, lengths) else panic("the maximums add up to the room, or more")
    lengths[at] += 1
  }

  lengths
}

// Of the segments that may still grow, finds the one with the least share of its wanted length.
fn neediest(block: [Timing], lengths: [Int]) -> Size? {
  require lengths.size == block.size
  claim if result is some(at) { at < block.size and lengths[at] < block[at].longest }
  claim if result is none {
    every i in 0..block.size { lengths[i] >= block[i].longest }
  }

  var found: Size? = none
  for at, timing in block {
    if lengths[at] >= timing.longest { continue }
    if found is some(rival)
        and lengths[rival] * timing.wanted <= lengths[at] * block[rival].wanted {
      continue
    }

    found = at
  }

  found
}

// Rounds a block's lengths without changing their total, so that no fixed start moves. Each length
// is held between the multiples on either side of it, and settles on one if the others can still
// make up the difference. Any that can't settle share what's left.
fn round_off(block: [Timing], fitted: [Int], step: Step) -> List<Int> {
  proved require are_in_limits(block, fitted)
  claim result.sum() == fitted.sum() and are_in_limits(block, result)

  // No length passes a multiple, so one that's round already stays as it is.
  claim every i, length in fitted {
    length.round_down(step) <= result[i] <= length.round_up(step)
  }

  claim if step == 1 or fitted.all(length => length % step == 0) { result == fitted }

  // Every length goes to its nearest multiple, unless that would break one of the hour's rules.
  spec ideal = range_list(0, block.size).map(i => ideal_length(block[i], fitted[i], step))
  spec ideal_fits = ideal.sum() == fitted.sum() and are_in_limits(block, ideal)
  claim if ideal_fits { result == ideal }

  room = fitted.sum()
  var narrowed = List.filled_by(block.size, at => between_multiples(block[at], fitted[at], step))
  moves = moves_to_try(fitted, step)
  for tried, (at, length) in moves {
    invariant narrowed.size == block.size and least_time(narrowed) <= room <= most_time(narrowed)
    invariant every i, timing in narrowed {
      max(Int(block[i].shortest), fitted[i].round_down(step)) <= timing.shortest
        and timing.longest <= min(Int(block[i].longest), fitted[i].round_up(step))
    }

    invariant if ideal_fits { are_in_limits(narrowed, ideal) }
    invariant if ideal_fits {
      every k in 0..tried {
        narrowed[moves[k].0].shortest == narrowed[moves[k].0].longest
      }
    }

    timing = narrowed[at]
    prove if ideal_fits { timing.shortest == timing.longest or length == ideal[at] }
    if length < timing.shortest or length > timing.longest { continue }
    narrowed[at] = Timing { ..timing, shortest: length, wanted: length, longest: length }
    prove if ideal_fits { are_in_limits(narrowed, ideal) }
    proof total_is_in_limits(narrowed, ideal)
    if refusal(narrowed, room) is not none { narrowed[at] = timing }
  }

  share_out(narrowed, room)
}

fn between_multiples(timing: Timing, length: Length, step: Step) -> Timing {
  shortest = max(Int(timing.shortest), length.round_down(step))
  longest = min(Int(timing.longest), length.round_up(step))
  Timing { ..timing, shortest, wanted: length, longest }
}

// Pairs the position of each length that isn't round with the multiple on each side of it. The
// smallest moves come first, and up comes before down, so that exactly halfway goes up.
fn moves_to_try(lengths: [Int], step: Step) -> List<(Size, Int)> {
  claim every move in result { move.0 < lengths.size }
  claim every at, length in lengths {
    length % step == 0 or any move in result { move.0 == at }
  }

  // A length's first move is to its nearest multiple.
  claim every k, move in result {
    move.1 == nearest_multiple(lengths[move.0], step) or any j in 0..k { result[j].0 == move.0 }
  }

  var moves = List<(Size, Int)>()
  for at, length in lengths {
    invariant every move in moves {
      move.0 < at and moves.has((move.0, nearest_multiple(lengths[move.0], step)))
    }

    if length % step == 0 { continue }
    prove nearest_multiple(length, step) == length.round_up(step)
      or nearest_multiple(length, step) == length.round_down(step)
    moves.push((at, length.round_up(step)))
    moves.push((at, length.round_down(step)))
  }

  moves.sort_by(((at, multiple)) => ((multiple - lengths[at]).abs(), multiple < lengths[at]))
  prove every move in moves { moves.has((move.0, nearest_multiple(lengths[move.0], step))) }
  prove every move in moves {
    move.1 == lengths[move.0].round_up(step) or move.1 == lengths[move.0].round_down(step)
  }

  moves
}

spec fn ideal_length(timing: Timing, fitted: Int, step: Step) -> Int {
  if timing.shortest == timing.longest { fitted } else { nearest_multiple(fitted, step) }
}

spec fn nearest_multiple(length: Int, step: Step) -> Int {
  over = length.floor_mod(step)
  if 2 * over < step { length - over } else { length - over + step }
}

spec fn least_time(block: [Timing]) -> Int { block.sum(timing => Int(timing.shortest)) }
spec fn most_time(block: [Timing]) -> Int { block.sum(timing => Int(timing.longest)) }

proof fn total_is_in_limits(block: [Timing], lengths: [Int]) {
  claim if are_in_limits(block, lengths) { least_time(block) <= lengths.sum() <= most_time(block) }
}
