import ./samples { back_to_back, hour_of, morning_of, six }

fn drawn(calls: Int) -> Text {
  morning = morning_of(4, back_to_back(six, [("Calls", calls), ("Music", 2700)]))
  reviews = review.review_show([hour_of(6, [("Calls", 900), ("Music", 2700)])], [morning], 15)
  Swell(100.0, reviews).draw(reviews[0]).xml()
}

test "a show that's on time has no swell" {
  svg = drawn(900)
  expect svg.contains("class='late' d=''") and svg.contains("class='early' d=''")
}

test "lateness swells outward, and is carried on by the segments that inherit it" {
  svg = drawn(1020)
  expect svg.contains("class='late' d='M0,-100 ") and svg.contains("ZM156,0 ")
  expect svg.contains(" 0,-156 ") and svg.contains("+2:00 at the rim")
  expect svg.contains("class='early' d=''")
}

test "earliness swells inward" {
  svg = drawn(840)
  expect svg.contains("class='early' d='M0,-128 ") and svg.contains("ZM100,0 ")
  expect svg.contains("class='late' d=''")
}
