// Short ways for tests to ask what the program makes of one morning, at the usual tolerance.
import ./items { Item }
import ./logs { Entry, Logbook }
import ./report
import ./review { review_show }
import ./samples { back_to_back, morning_of }
import ./schedule { Hour, Slot }
import ./times

// What the reviews make of one morning's entries, in the order that they aired.
pub fn reviewed(hours: [Hour], entries: [Entry]) -> List<Item> {
  items = review_show(hours, [morning_of(4, copy entries)], 15).flat_map(review => {
    review.rings.flat_map(ring => ring.items.filter(item => item.belongs_to(review.hour)))
  })

  items.sorted_by(item => item.entry.start)
}

// The planned start of each entry's segment, and its overrun.
pub fn verdicts(hours: [Hour], entries: [Entry]) -> List<(Int, Int)> {
  reviewed(hours, entries)
    .filter_map(item => item.slot.map(slot => (Int(slot.start), item.overrun)))
}

// A row of a log, which may be of length 0.
pub data Row { name: Text, start: Int, length: Int }

pub fn rows_from(start: Int, parts: [(Str, Int)]) -> List<Row> {
  back_to_back(start, parts)
    .map(entry => Row { name: entry.name.text, start: entry.start, length: entry.length })
}

// The remarks that the report makes of one morning's rows.
pub fn remarks_on(hours: [Hour], rows: [Row]) -> List<Text> {
  var log = "date,start,length,segment\n", logbook = Logbook()
  for row in rows {
    log.add("2027-01-04,{times.clock(row.start)},{times.minutes(row.length)},{row.name}\n")
  }

  logbook.add(log) catch _ { panic("the log is well formed") }
  text = report.render(review_show(hours, logbook.mornings(), 15))
  text.lines().filter_map(line => Text(try line.strip_prefix("2027-01-04  ")))
}

pub fn missing(remark: Str, slot: Slot) -> Text {
  "{remark}: {slot.segment.name.text}, planned for {times.clock(slot.start)}"
}
