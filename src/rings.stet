// Draws what aired: a ring for each morning, with the earliest innermost.
import markup
import zone
import ./dial { Band, number }
import ./drift
import ./items { Item }
import ./logs { Entry }
import ./report
import ./review { Review, Ring }
import ./schedule { Hour }
import ./times

const label_height = 13.0

// `pitch` is the distance from one ring to the next.
pub type Rings { inner: F64, pitch: F64, count: Int }

// Rings get thinner as mornings are added, and once they're as thin as can be seen, the face grows.
pub fn Rings.new(inner: F64, reviews: [Review]) -> Rings {
  count = reviews.map(review => Int(review.rings.size)).max() else 0
  Rings { inner, pitch: (200.0 / F64(max(count, 1))).clamp(4.0, 22.0), count }
}

pub fn Rings.outer(self) -> F64 { @inner + @pitch * F64(@count) }

fn Rings.band(self, at: Int) -> Band {
  inner = @inner + @pitch * F64(at)
  Band { inner, outer: inner + @pitch * 0.8 }
}

pub fn Rings.draw(self, review: Review) -> Html {
  var parts = List<Html>()
  for at, ring in review.rings {
    band = @band(at)
    parts.push(
      "<circle class='track' r='{number(band.middle())}' stroke-width='{number(band.width())}'/>\n"
    )
    for item in ring.items {
      tip = "{ring.date} {describe(item)}{list_rows(item.entry)}"
      parts.push("<g><title>{tip}</title>{item_arcs(item, review.hour, band)}</g>\n")
    }

    parts.push(jingle_arcs(ring, review.hour, band))
  }

  "{parts}"
}

// Dates as many rings as there's room for, just past the top of the hour.
pub fn Rings.labels(self, review: Review) -> Html {
  step = (label_height / @pitch).ceil().to_int() else panic("the pitch is at least 4")
  var parts = List<Html>()
  for at in 0..review.rings.size by step {
    date = zone.format("%a %-d %b", review.rings[at].date.start_of_day())
    y = number(-@band(at).middle())
    parts.push("<text class='date' x='5' y='{y}' dy='.42em'>{date}</text>\n")
  }

  "{parts}"
}

fn describe(item: Item) -> Text {
  entry = item.entry
  aired = "{entry.name.text}: {times.minutes(entry.length)} from {times.clock(entry.start)}"
  slot = item.slot else return "{aired}, not in the plan"
  "{aired}, start {times.signed(drift.late_start(slot, entry))}, length {times.signed(entry.length - slot.length)}"
}

fn list_rows(entry: Entry) -> Text {
  entry.rows
    .map(row => "\n{times.clock(row.start)} {times.minutes(row.length)} {row.logged}")
    .join("")
}

fn item_arcs(item: Item, hour: Hour, band: Band) -> Html {
  from = item.entry.start - hour.start()
  to = item.entry.end() - hour.start()
  class: Text = if item.slot is some(slot) { "aired {slot.segment.kind.name}" } else { "unplanned" }
  var parts = List<Html>()
  for (part_class, start, end) in [
    (class, from, to - item.overrun),
    ("overrun", to - item.overrun, to),
  ] {
    parts.push(arc(part_class, max(start, 0), min(end, times.hour), band))

    // What runs past the end of its own hour carries on as a thin line, in the gap outside its
    // ring.
    if item.belongs_to(hour) {
      gap = Band { inner: band.outer, outer: band.outer + band.width() * 0.2 }
      parts.push(arc(part_class, max(start, times.hour), min(end, 2 * times.hour), gap))
    }
  }

  "{parts}"
}

fn jingle_arcs(ring: Ring, hour: Hour, band: Band) -> Html {
  jingles = ring.jingles_between_segments(hour)
  if jingles.is_empty() { return "" }
  top = hour.start()
  arcs = jingles.map(span => arc("unplanned", span.start - top, span.end - top, band))
  "<g><title>{ring.date} {report.describe_jingles(jingles)}</title>{arcs}</g>\n"
}

fn arc(class: Str, from: Int, to: Int, band: Band) -> Html {
  if from >= to { return "" }
  "<path class='{class}' d='{dial.sector(from, to, band)}'/>"
}
