// The fitted plan as text.
import unicode
import ./schedule { Hour }
import ./times

pub fn render(hours: [Hour]) -> Text { hours.map(hour => hour_table(hour)).join("\n") }

fn hour_table(hour: Hour) -> Text {
  var rows: List<List<Text>> = [["start", "", "segment", "length"]]
  for slot in hour.slots {
    pin = if slot.is_fixed() { "fixed" } else { "" }
    rows.push([times.clock(slot.start), pin, slot.segment.name.text, times.minutes(slot.length)])
  }

  columns = unicode.format_table(rows, [:left, :left, :left, :right])
  "The {times.hour_name(hour.number)} hour\n{columns}"
}
