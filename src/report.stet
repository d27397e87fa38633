// The fitted plan as text, and how the mornings went against it.
import unicode
import ./drift { Habit }
import ./review { History, Review, Ring }
import ./times { Span }

pub fn render(reviews: [Review]) -> Text { reviews.map(review => hour_report(review)).join("\n") }

// Says how often and by how much, as in "+1:20 on 4 of 5 mornings".
pub fn describe_habit(habit: Habit, segment: History) -> Text {
  "{times.signed(habit.typical)} on {habit.mornings} of {segment.airings.size} mornings"
}

pub fn describe_mornings(review: Review) -> Text {
  if review.rings.is_empty() { return "no mornings logged" }
  review.rings.size.with_noun("morning", "mornings")
}

pub fn describe_jingles(stretches: [Span]) -> Text {
  "jingles between segments: {times.minutes(stretches.sum(span => span.end - span.start))}"
}

fn hour_report(review: Review) -> Text {
  var text = "The {times.hour_name(review.hour.number)} hour, {describe_mornings(review)}\n"
  text.add(segment_table(review))
  for ring in review.rings {
    for remark in remarks(review, ring) { text.add("{ring.date}  {remark}\n") }
  }

  text
}

fn segment_table(review: Review) -> Text {
  has_logs = not review.rings.is_empty()
  var header: List<Text> = ["start", "", "segment", "length"]
  if has_logs { header.append(["aired", "usual start", "habitual overrun"]) }
  var rows: List<List<Text>> = [header]
  for segment in review.segments {
    slot = segment.slot
    pin = if slot.is_fixed() { "fixed" } else { "" }
    var row: List<Text> = [
      times.clock(slot.start),
      pin,
      slot.segment.name.text,
      times.minutes(slot.length),
    ]
    if has_logs {
      row.push("{segment.airings.size}")
      if segment.usual_lateness() is some((at_start, _)) { row.push(times.signed(at_start)) }
      if segment.habit is some(habit) { row.push(describe_habit(habit, segment)) }
    }

    rows.push(row)
  }

  unicode.format_table(rows, [:left, :left, :left, :right, :right, :right, :left])
}

// Lists what couldn't be matched, which is also where a misspelled name shows up.
fn remarks(review: Review, ring: Ring) -> List<Text> {
  var found = List<Text>()
  for slot in review.hour.slots {
    verdict = match ring.fate(slot) {
      :aired => continue
      :dropped => "didn't air"
      :not_logged => "not logged"
    }

    found.push("{verdict}: {slot.segment.name.text}, planned for {times.clock(slot.start)}")
  }

  for item in ring.items {
    if item.is_unplanned_in(review.hour) {
      entry = item.entry
      found.push(
        "not in the plan: {entry.name.text}, {times.minutes(entry.length)} from {times.clock(entry.start)}"
      )
    }
  }

  jingles = ring.jingles_between_segments(review.hour)
  if not jingles.is_empty() { found.push(describe_jingles(jingles)) }
  found
}
