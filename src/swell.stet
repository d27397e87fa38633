// Draws where the show tends to drift: a band around the face that swells outward where it's
// usually late, and inward where it's usually early.
import markup
import ./dial { Band, number }
import ./review { Review }
import ./times

const height = 56.0
const seconds_per_step = 20

// The band's inner edge stands for `earliest` seconds late, which is 0 or less, and its outer edge
// for `latest`.
pub type Swell { pub readonly band: Band, earliest: Int, latest: Int }

// The scale covers at least a minute, so that a few seconds don't look like trouble.
pub fn Swell.new(inner: F64, reviews: [Review]) -> Swell {
  var earliest = 0, latest = 60
  for review in reviews {
    for segment in review.segments {
      (at_start, at_end) = segment.usual_lateness() else continue
      earliest = min(earliest, min(at_start, at_end))
      latest = max(latest, max(at_start, at_end))
    }
  }

  Swell { band: Band { inner, outer: inner + height }, earliest, latest: latest.round_up(30) }
}

fn Swell.radius(self, lateness: F64) -> F64 {
  @band.inner + height * (lateness - F64(@earliest)) / F64(@latest - @earliest)
}

pub fn Swell.draw(self, review: Review) -> Html {
  if review.rings.is_empty() { return "" }
  late = @outline(review, lateness => max(lateness, 0.0))
  early = @outline(review, lateness => min(lateness, 0.0))
  on_time = number(@radius(0.0))
  """
    <path class='late' d='{late}'/>
    <path class='early' d='{early}'/>
    <circle class='tick' r='{on_time}'/>
    <text class='scale' x='5' y='{number(23.0 - @band.outer)}'>{times.signed(@latest)} at the rim</text>

    """
}

// A shape for each segment that aired, from its usual lateness at its start to that at its end.
// `side` keeps the part that's on one side of being on time.
fn Swell.outline(self, review: Review, side: fn(F64) -> F64) -> Text {
  var path = ""
  for segment in review.segments {
    (at_start, at_end) = segment.usual_lateness() else continue
    from = segment.slot.start - review.hour.start()
    steps = segment.slot.length.ceil_div(seconds_per_step)
    var edge = List<Text>(), base = List<Text>()
    for step in 0..=steps {
      share = F64(step) / F64(steps)
      second = F64(from) + share * F64(segment.slot.length)
      lateness = F64(at_start) + share * F64(at_end - at_start)
      edge.push(dial.point(second, @radius(side(lateness))).text())
      base.push(dial.point(second, @radius(0.0)).text())
    }

    if edge != base { path.add("M{(edge + base.reversed()).join(" ")}Z") }
  }

  path
}
