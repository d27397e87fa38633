// Calls out an hour's habitual overruns, in a column on each side of its face.
import markup
import ./dial { Band, number }
import ./drift { Habit }
import ./report
import ./review { History, Review }
import ./times

const spacing = 72.0

// `from` is the segment's start, in seconds past the hour.
type Callout { segment: History, habit: Habit, from: Int }

fn Callout.middle(self) -> F64 { F64(@from) + F64(@segment.slot.length) / 2.0 }

table Side | sign: F64 {
  left     | -1.0
  right    | 1.0
}

fn Callout.side(self) -> Side {
  if @middle() < F64(times.hour / 2) { :right } else { :left }
}

// Returns one side's callouts, from top to bottom.
fn column(review: Review, side: Side) -> List<Callout> {
  all = review.segments.filter_map(segment => {
    Callout { segment, habit: try segment.habit, from: segment.slot.start - review.hour.start() }
  })

  clockwise = all.filter(callout => callout.side() == side)
  if side is :right { clockwise } else { clockwise.reversed() }
}

pub fn height_needed(review: Review) -> F64 {
  spacing * F64(max(column(review, :left).size, column(review, :right).size))
}

// The callouts stay within `half_height` of the face's center.
pub fn draw(review: Review, rim: F64, half_height: F64) -> Html {
  var parts = List<Html>()
  for side in Side.all {
    callouts = column(review, side)
    levels = spread(callouts.map(callout => bend(callout, rim).y), half_height - spacing / 2.0)
    for at, callout in callouts { parts.push(draw_one(callout, rim, levels[at])) }
  }

  "{parts}"
}

// Where a callout's line has cleared the minute marks, and turns toward its column.
fn bend(callout: Callout, rim: F64) -> dial.Point { dial.point(callout.middle(), rim + 42.0) }

// Moves levels that run from top to bottom apart, so that no two callouts overlap, and keeps them
// within `limit` of the center.
fn spread(wanted: [F64], limit: F64) -> List<F64> {
  var levels = List<F64>(), highest = -limit
  for at, level in wanted {
    lowest = limit - spacing * F64(wanted.size - 1 - at)
    placed = min(max(level, highest), lowest)
    levels.push(placed)
    highest = placed + spacing
  }

  levels
}

fn draw_one(callout: Callout, rim: F64, level: F64) -> Html {
  slot = callout.segment.slot
  side = callout.side()
  bracket =
    dial.sector(callout.from, callout.from + slot.length, Band { inner: rim, outer: rim + 4.0 })
  line =
    "M{dial.point(callout.middle(), rim)} L{bend(callout, rim)} H{number(side.sign * (rim + 44.0))}"
  end = dial.Point { x: side.sign * (rim + 66.0), y: level }
  origin = dial.Point { x: side.sign * (rim + 74.0), y: level }
  """
    <path class='bracket' d='{bracket}'/><path class='leader' d='{line} L{end.text()}'/>
    <g class='callout {side.name}' transform='translate({origin.text()})'>
    <text class='culprit' y='-14'>{dial.shorten(slot.segment.name.text, 13.5)}</text>
    <text class='habit' y='6'>{report.describe_habit(callout.habit, callout.segment)}</text>
    <text class='note' y='25'>planned {times.minutes(slot.length)} from {times.clock(slot.start)}</text>
    </g>

    """
}
