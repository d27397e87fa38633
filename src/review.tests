import ./samples { back_to_back, hour_of, morning_of, seven, six }

test "only the segment that ran long is blamed, though all that follow are late" {
  clock = [("News", 300), ("Calls", 1500), ("Music", 1800)]
  aired = back_to_back(six, [("News", 300), ("Calls", 1620), ("Music", 1800)] + clock)
  reviews =
    review_show([hour_of(6, clock), hour_of(7, clock)], [4, 5].map(d => morning_of(d, aired)), 15)
  segments = reviews.flat_map(review => copy review.segments)
  expect segments.map(segment => segment.habit?.typical else 0) == [0, 120, 0, 0, 0, 0]
  expect segments.filter_map(segment => segment.usual_lateness())
    == [(0, 0), (0, 120), (120, 120), (120, 120), (120, 120), (120, 120)]
  expect reviews[1].rings[0].items.map(item => item.belongs_to(reviews[1].hour))
    == [false, true, true, true]
}

test "a morning only counts for the hours that it logged" {
  clock = [("Music", 3590), ("Ident", 10)]
  spills = morning_of(4, back_to_back(six, [("Music", 3620), ("Ident", 10)]))
  later = morning_of(5, back_to_back(seven, clock[..1]))
  reviews = review_show([hour_of(6, clock), hour_of(7, clock)], [spills, later], 15)
  expect reviews.map(review => review.rings.map(ring => Int(ring.date.day))) == [[4], [5]]
  expect reviews[1].segments.map(segment => segment.airings.size) == [1, 0]
}

test "an hour counts though its one line began just before it" {
  hours = [hour_of(6, [("Music", 3600)]), hour_of(7, [("Network News", 3600)])]
  (name, airings) = each(("Network News", 1), ("President's address", 0))
  aired = back_to_back(six, [("Music", 3598), (name, 3600)])
  review = review_show(hours, [morning_of(4, aired)], 15)[1]
  expect review.rings.size == 1 and review.segments[0].airings.size == airings
}
