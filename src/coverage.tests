import ./outcomes { Row, missing, remarks_on }
import ./samples { Shift, hour_of }

// A segment's row may be long enough to end after the rows that follow it.
type Trace = absent | skipped(Shift) | aired(late: Shift, extra: Shift)

test "a segment is said not to have aired just when the log shows that" (traces: [Trace; 6]) {
  names: [Str] = ["News", "Music", "Traffic", "Calls", "Sports", "Ads"]
  hour = hour_of(6, names.map(name => (name, 600)))
  var aired = List<Row>(), skipped = List<Row>()
  for at, slot in hour.slots {
    name = names[at]
    match traces[at] {
      :absent => {}
      :skipped(late) => skipped.push(Row { name, start: slot.start + late.seconds(), length: 0 })
      :aired(late, extra) => {
        start = max(slot.start + late.seconds(), hour.start())  // Earlier may be another show's.
        aired.push(Row { name, start, length: 900 + extra.seconds() })
      }
    }
  }

  var expected = List<Text>()
  for at, slot in hour.slots {
    // A morning doesn't count for an hour that was over before anything aired.
    if traces[at] is :aired(_, _) or aired.all(row => row.start >= hour.end()) { continue }
    is_after = aired.all(row => row.start + row.length <= slot.start)
      and traces[at..].all(later => later is not :aired(_, _))
    is_before = aired.all(row => slot.end() <= row.start)
      and traces[..at].all(earlier => earlier is not :aired(_, _))
    was_skipped = traces[at] is :skipped(late) and late.seconds().abs() <= 300
    is_unknown = (is_after or is_before) and not was_skipped
    expected.push(missing(if is_unknown { "not logged" } else { "didn't air" }, slot))
  }

  expect remarks_on([hour], aired + skipped) == expected
}
