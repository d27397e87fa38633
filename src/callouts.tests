import ./samples { back_to_back, hour_of, morning_of, six }

test "a habit is called out on its own side, and the segments that it made late aren't" {
  hour = hour_of(6, [("News", 1800), ("Calls", 900), ("Music", 900)])
  mornings = [(4, 960), (5, 900), (6, 1020)].map(((day, calls)) => {
    morning_of(day, back_to_back(six, [("News", 1800), ("Calls", calls), ("Music", 900)]))
  })

  svg = draw(review.review_show([hour], mornings, 15)[0], 400.0, 460.0).xml()
  expect svg.count("class='callout ") == 1 and svg.contains("class='callout left'")
  expect svg.contains(">Calls<") and svg.contains(">+1:00 on 2 of 3 mornings<")
  expect svg.contains(">planned 15:00 from 06:30:00<")
}

expect spread([-200.0, 0.0, 10.0], 400.0) == [-200.0, 0.0, 72.0]

test "callouts never overlap or leave their panel" (drawn: List<i16>) {
  limit = max(400.0, spacing * F64(drawn.size - 1) / 2.0)
  levels = spread(drawn.sorted().map(level => F64(level)), limit)
  expect levels.size == drawn.size and levels.all(level => level.abs() <= limit)
  for at in 1..levels.size { expect levels[at] - levels[at - 1] >= spacing }
}
