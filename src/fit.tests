fn exact(length: Length, fixed_start: PastTheHour? = none) -> Timing {
  Timing { fixed_start, shortest: length, wanted: length, longest: length }
}

fn flexible(shortest: Length, wanted: Length, longest: Length = times.day) -> Timing {
  Timing { fixed_start: none, shortest, wanted, longest }
}

test "an hour that already fits is left as it was asked for" {
  timings = [exact(300, 0), flexible(1, 1499), flexible(1, 1), exact(60, 1800), flexible(9, 1740)]
  expect fit_hour(timings) == [300, 1499, 1, 60, 1740]
}

test "flexible segments stretch and shrink by the same share" {
  expect fit_hour([exact(600), flexible(60, 1000), flexible(60, 500)]) == [600, 2000, 1000]
  expect fit_hour([exact(600), flexible(60, 4000), flexible(60, 2000)]) == [600, 2000, 1000]
}

test "what a limit keeps one segment from taking or giving falls to the others" {
  expect fit_hour([flexible(60, 1000, 1100), flexible(60, 500)]) == [1100, 2500]
  expect fit_hour([flexible(3000, 4000), flexible(60, 2000)]) == [3000, 600]
}

test "an odd second goes to the earlier segment" {
  expect fit_hour([flexible(1, 60), flexible(1, 60), exact(1)]) == [1800, 1799, 1]
}

test "time is never borrowed across a fixed start" {
  expect fit_hour([flexible(601, 700), exact(60, 600), flexible(1, 60)]) fails Impossible {
    first: 0,
    end: 1,
    from: 0,
    until: 600,
    reason: :need_at_least(601),
  }
}

test "dead air is impossible too" {
  expect fit_hour([flexible(1, 60, 3599)]) fails Impossible { reason: :fill_at_most(3599), .. }
  expect fit_hour([exact(3590, 10)]) fails Impossible { end: 0, reason: :fill_at_most(0), .. }
  expect fit_hour([]) fails Impossible { reason: :fill_at_most(0), .. }
}

test "fixed starts have to be in order" {
  expect fit_hour([flexible(1, 60), exact(60, 900), exact(60, 600)]) fails Impossible {
    reason: :out_of_order,
    ..,
  }

  expect fit_hour([exact(60, 0), exact(3600, 0)]) fails Impossible {
    reason: :need_at_least(60),
    ..,
  }
}

type Few = Int where 1 <= it <= 400

test "no segment gets a second that a needier one could have had" (drawn: List<(Few, Few, Few)>) {
  var timings = drawn.first_items(8).map(((a, b, c)) => flexible(a, a + b - 1, a + b + c - 2))
  timings.push(flexible(1, 1200))
  lengths = fit_hour(timings)
  expect lengths.sum() == 3600
  for i, giver in timings {
    for j, taker in timings {
      if lengths[i] == giver.shortest or lengths[j] == taker.longest { continue }
      expect F64(lengths[i] - 1) / F64(giver.wanted) <= F64(lengths[j]) / F64(taker.wanted)
    }
  }
}

// Rounds a block in which every segment has the length that it wants. An exact one ends the hour.
fn rounded(block: [Timing], step: Step) -> List<Int> {
  end = block.sum(timing => Int(timing.wanted))
  fit_hour(block + [exact(3600 - end, end)], step)[..block.size]
}

test "flexible lengths go to the nearest multiple, and exact ones stay" {
  block = [flexible(60, 107, 150), exact(40), flexible(240, 373)]
  expect rounded(block, 30) == [120, 40, 360]
  expect rounded(block, 15) == [105, 40, 375]
  expect rounded(block, 1) == [107, 40, 373]
}

test "exactly halfway goes up, and the earlier segment does if both can't" {
  expect rounded([flexible(1, 67), flexible(1, 68), flexible(1, 105)], 30) == [60, 60, 120]
  expect rounded([flexible(1, 105), flexible(1, 375)], 30) == [120, 360]
}

test "if the nearest multiples don't add up, the furthest lengths go the other way" {
  expect rounded([flexible(1, 199), flexible(1, 201), flexible(1, 200)], 60) == [180, 240, 180]
  expect rounded([flexible(1, 221), flexible(1, 219), flexible(1, 220)], 60) == [240, 180, 240]
  expect rounded(List.filled(5, flexible(1, 144)), 60) == [120, 120, 120, 180, 180]
}

test "odd seconds fall to the length that was furthest from a multiple" {
  expect rounded([flexible(1, 107), flexible(1, 363)], 30) == [110, 360]
  expect rounded([flexible(1, 107), flexible(1, 360)], 30) == [107, 360]
  expect rounded([flexible(1, 107), exact(13)], 30) == [107, 13]
}

test "a min or a max comes before a round length" {
  expect rounded([flexible(65, 70), flexible(1, 410)], 30) == [90, 390]
  expect rounded([flexible(1, 110, 115), flexible(1, 370)], 30) == [90, 390]
  expect rounded([flexible(65, 70, 80), flexible(1, 410)], 30) == [70, 410]
  expect rounded([flexible(65, 70, 80), flexible(1, 415)], 30) == [65, 420]
}

test "no segment is rounded away" {
  expect rounded([flexible(1, 10), flexible(1, 290)], 30) == [30, 270]
  expect rounded([flexible(1, 10), flexible(1, 290)], 300) == [10, 290]
}

test "rounding borrows no time across a fixed start" {
  timings = [flexible(1, 107), exact(60, 107), flexible(1, 3433)]
  expect fit_hour(timings, 30) == [107, 60, 3433]
}

test "where no limit is in the way, a block has at most one odd length, and none if it needn't" (
  drawn: List<Few>,
  step: Step,
) {
  block = drawn.first_items(5).map(more => flexible(1, step + more))
  lengths = rounded(block, step)
  expect lengths.sum() == block.sum(timing => Int(timing.wanted))
  expect lengths.count(length => length % step != 0)
    == if lengths.sum() % step == 0 { 0 } else { 1 }
}

test "a length stays odd only if the other odd ones can't make up for rounding it" (
  drawn: List<(Few, Few, Few)>,
  step: Step,
) {
  block = drawn.first_items(8).map(((a, b, c)) => flexible(min(a, b), a, max(a, c)))
  lengths = rounded(block, step)

  // For each odd length, every change that passes no limit and no multiple.
  var odd = List<(Int, List<Int>)>()
  for at, length in lengths {
    if length % step == 0 { continue }
    changes = List.filled_by(step + 1, second => second - length % step)
    odd.push(
      (length, changes.filter(change => block[at].shortest <= length + change <= block[at].longest))
    )
  }

  for (length, changes) in odd {
    least = odd.sum(other => other.1[0]) - changes[0]
    most = odd.sum(other => other.1[other.1.size - 1]) - changes[changes.size - 1]
    expect not changes.any(change => (length + change) % step == 0 and least <= -change <= most)
  }
}
