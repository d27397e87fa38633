import ./protractor
import ./samples { back_to_back, hour_of, morning_of, six }
import ./times { Span }

const first_ring = Band { inner: 100.0, outer: 117.6 }

fn drawn(aired: [(Str, Int)], jingles: [Span] = []) -> Text {
  var morning = morning_of(4, back_to_back(six, aired))
  morning.jingles.extend(jingles)
  reviews = review.review_show([hour_of(6, [("Calls", 900), ("Music", 2700)])], [morning], 15)
  rings = Rings(100.0, reviews)
  rings.draw(reviews[0]).xml() + rings.labels(reviews[0]).xml()
}

test "only the time that a segment added is red, and what follows is just drawn later" {
  svg = drawn([("Calls", 1000), ("Music", 2700)])
  expect svg.count("class='overrun'") == 1
  expect svg.contains("class='overrun' d='{dial.sector(900, 1000, first_ring)}'")
  expect svg.contains("class='aired other' d='{dial.sector(1000, 3600, first_ring)}'")
  expect svg.contains("Music: 45:00 from 06:16:40, start +1:40, length 0:00")
  expect svg.contains(">Mon 4 Jan<")
}

test "an overrun past the end of the hour still shows" {
  gap = Band { inner: 117.6, outer: 121.12 }
  expect drawn([("Calls", 900), ("Music", 2760)])
    .contains("class='overrun' d='{dial.sector(3600, 3660, gap)}'")
}

test "an unplanned item is marked, however long it is" {
  expect drawn([("Outage", 86_400)])
    .contains("class='unplanned' d='{dial.sector(0, 3600, first_ring)}'")
}

test "jingles are drawn as unplanned where nothing else was on" {
  jingles = [Span { start: six + 890, end: six + 910 }, Span { start: six + 3595, end: six + 3620 }]
  svg = drawn([("Calls", 900)], jingles)
  expect protractor.wedges(svg, "unplanned").map(wedge => (wedge.from, wedge.length))
    == [(900, 10), (3595, 5)]
  expect svg.contains("<title>2027-01-04 jingles between segments: 0:15</title>")
  expect not drawn([("Calls", 900), ("Music", 2700)], jingles).contains("jingles")
}
