// Draws one hour as a clock face.
import markup
import ./dial { Band, number }
import ./plan { Kind }
import ./report
import ./review { Review }
import ./rings { Rings }
import ./schedule { Hour, Slot }
import ./swell { Swell }
import ./times

const plan_band = Band { inner: 100.0, outer: 232.0 }

// The measures that all of a chart's faces share, so that they can be compared.
pub type Layout { rings: Rings, swell: Swell, pub readonly rim: F64 }

pub fn Layout.new(reviews: [Review]) -> Layout {
  rings = Rings(plan_band.outer + 8.0, reviews)
  swell = Swell(rings.outer() + 4.0, reviews)
  has_logs = reviews.any(review => not review.rings.is_empty())
  Layout { rings, swell, rim: if has_logs { swell.band.outer } else { rings.outer() } }
}

pub fn draw(review: Review, layout: Layout) -> Html {
  hour = review.hour
  planned = hour.slots.map(slot => planned_segment(hour, slot))
  pins =
    hour.slots.filter(slot => slot.is_fixed()).map(slot => pin(slot.start - hour.start(), layout))
  aired = layout.rings.draw(review)
  lateness = layout.swell.draw(review)
  dates = layout.rings.labels(review)
  "{minute_marks(layout.rim)}{planned}{aired}{lateness}{pins}{dates}{hub(review)}"
}

fn hub(review: Review) -> Html {
  """
    <text class='hour' y='6'>{times.hour_name(review.hour.number)}</text>
    <text class='note centered' y='32'>{report.describe_mornings(review)}</text>

    """
}

fn minute_marks(rim: F64) -> Html {
  var ticks = "", labels = List<Html>()
  for minute in 0..60 {
    is_labeled = minute % 5 == 0
    ticks.add(dial.spoke(minute * 60, Band {
      inner: rim,
      outer: rim + if is_labeled { 9.0 } else { 4.0 },
    }))

    if is_labeled {
      labels.push(dial.label(F64(minute * 60), rim + 24.0, "minute", ":{minute.zero_pad(2)}"))
    }
  }

  "<circle class='tick' r='{number(rim)}'/><path class='tick' d='{ticks}'/>{labels}\n"
}

table name_class(kind: Kind) -> Str {
  :news or :music or :calls  => "name light"
  :traffic or :ads or :other => "name"
}

fn planned_segment(hour: Hour, slot: Slot) -> Html {
  segment = slot.segment
  from = slot.start - hour.start()
  path = dial.sector(from, from + slot.length, plan_band)
  tip = "{segment.name.text}: {times.minutes(slot.length)} from {times.clock(slot.start)}"
  wedge: Html = "<path class='planned {segment.kind.name}' d='{path}'><title>{tip}</title></path>"
  "{wedge}{planned_name(from, slot)}\n"
}

// A wedge has room for its name and length, for its name alone, or for neither.
fn planned_name(from: Int, slot: Slot) -> Html {
  room = dial.arc_length(slot.length, plan_band.middle())
  if room < 14.0 { return "" }
  name = dial.shorten(slot.segment.name.text, 10.2)
  lines: List<Text> = if room < 32.0 { [name] } else { [name, times.minutes(slot.length)] }
  middle = F64(from) + F64(slot.length) / 2.0
  dial.spoke_label(middle, plan_band.middle(), name_class(slot.segment.kind), lines)
}

// A fixed start is marked right across the face, so that it shows which mornings missed it.
fn pin(second: Int, layout: Layout) -> Html {
  line = dial.spoke(second, Band { inner: plan_band.inner - 7.0, outer: layout.rim })
  head = dial.point(F64(second), plan_band.inner - 7.0)
  "<path class='fixed' d='{line}'/><circle class='pin' cx='{number(head.x)}' cy='{number(head.y)}' r='4'/>\n"
}
