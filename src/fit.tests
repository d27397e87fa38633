fn exact(length: Length, fixed_start: PastTheHour? = none) -> Timing {
  Timing { fixed_start, shortest: length, wanted: length, longest: length }
}

fn flexible(shortest: Length, wanted: Length, longest: Length = times.day) -> Timing {
  Timing { fixed_start: none, shortest, wanted, longest }
}

test "an hour that already fits is left as it was asked for" {
  timings = [exact(300, 0), flexible(1, 1499), flexible(1, 1), exact(60, 1800), flexible(9, 1740)]
  expect fit_hour(timings) == [300, 1499, 1, 60, 1740]
}

test "flexible segments stretch and shrink by the same share" {
  expect fit_hour([exact(600), flexible(60, 1000), flexible(60, 500)]) == [600, 2000, 1000]
  expect fit_hour([exact(600), flexible(60, 4000), flexible(60, 2000)]) == [600, 2000, 1000]
}

test "what a limit keeps one segment from taking or giving falls to the others" {
  expect fit_hour([flexible(60, 1000, 1100), flexible(60, 500)]) == [1100, 2500]
  expect fit_hour([flexible(3000, 4000), flexible(60, 2000)]) == [3000, 600]
}

test "an odd second goes to the earlier segment" {
  expect fit_hour([flexible(1, 60), flexible(1, 60), exact(1)]) == [1800, 1799, 1]
}

test "time is never borrowed across a fixed start" {
  expect fit_hour([flexible(601, 700), exact(60, 600), flexible(1, 60)]) fails Impossible {
    first: 0,
    end: 1,
    from: 0,
    until: 600,
    reason: :need_at_least(601),
  }
}

test "dead air is impossible too" {
  expect fit_hour([flexible(1, 60, 3599)]) fails Impossible { reason: :fill_at_most(3599), .. }
  expect fit_hour([exact(3590, 10)]) fails Impossible { end: 0, reason: :fill_at_most(0), .. }
  expect fit_hour([]) fails Impossible { reason: :fill_at_most(0), .. }
}

test "fixed starts have to be in order" {
  expect fit_hour([flexible(1, 60), exact(60, 900), exact(60, 600)]) fails Impossible {
    reason: :out_of_order,
    ..,
  }

  expect fit_hour([exact(60, 0), exact(3600, 0)]) fails Impossible {
    reason: :need_at_least(60),
    ..,
  }
}

type Few = Int where 1 <= it <= 400

test "no segment gets a second that a needier one could have had" (drawn: List<(Few, Few, Few)>) {
  var timings = drawn.first_items(8).map(((a, b, c)) => flexible(a, a + b - 1, a + b + c - 2))
  timings.push(flexible(1, 1200))
  lengths = fit_hour(timings)
  expect lengths.sum() == 3600
  for i, giver in timings {
    for j, taker in timings {
      if lengths[i] == giver.shortest or lengths[j] == taker.longest { continue }
      expect F64(lengths[i] - 1) / F64(giver.wanted) <= F64(lengths[j]) / F64(taker.wanted)
    }
  }
}
