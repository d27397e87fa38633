import ./fit { Timing }
import ./names { Name }
import ./plan { Draft, HourNumber, Segment }
import ./protractor { Spot, Wedge }
import ./times { PastTheHour }

// A segment that begins at this second, if it's fixed, and otherwise wherever it's fitted.
type Cut { second: PastTheHour, is_fixed: Bool, kind: Kind = :music, wanted: times.Length = 60 }

fn check_face(hour_number: HourNumber, cuts: [Cut]) {
  segments = cuts.map(cut => {
    fixed_start: PastTheHour? = if cut.is_fixed { cut.second } else { none }
    timing = Timing { fixed_start, shortest: 1, wanted: cut.wanted, longest: times.day }
    Segment { name: Name("Segment"), kind: cut.kind, timing }
  })

  hour = Hour(Draft { number: hour_number, segments })
  reviews = review.review_show([hour], [], 15)
  svg = draw(reviews[0], Layout(reviews)).xml()

  wedges = protractor.wedges(svg, "planned")
  expect protractor.attributes(svg, "planned", "class")
    == cuts.map(cut => "planned {cut.kind.name}")
  var from = 0
  for at, wedge in wedges {
    expect wedge == Wedge { from, length: hour.slots[at].length, inner: 100, outer: 232 }
    expect not cuts[at].is_fixed or from == cuts[at].second
    from += wedge.length
  }

  expect from == 3600

  pins =
    cuts.filter(cut => cut.is_fixed).map(cut => Spot { half_seconds: 2 * cut.second, radius: 93 })
  expect protractor.lines(svg, "fixed") == pins.map(head => (head, Spot { ..head, radius: 240 }))
  xs = protractor.attributes(svg, "pin", "cx")
  ys = protractor.attributes(svg, "pin", "cy")
  expect List.filled_by(xs.size, at => protractor.spot("{xs[at]},{ys[at]}")) == pins
}

test "the drawn plan is a whole ring, with a pin at each fixed start and nowhere else" (
  hour_number: HourNumber,
  first: Cut,
  others: List<Cut>,
) {
  var cuts = ([Cut { ..first, second: 0 }] + others).sorted_by(cut => cut.second)
  cuts.dedup_by(cut => cut.second)
  check_face(hour_number, cuts)
}

test "the last hour of the day is drawn as a whole ring, even in segments of a second" {
  check_face(23, List.filled_by(3600, second => Cut { second, is_fixed: second % 2 == 1 }))
}
