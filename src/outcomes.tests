// Short ways for tests to ask what the program makes of one morning, at the usual tolerance.
import ./logs { Entry }
import ./review { Item, review_show }
import ./samples { morning_of }
import ./schedule { Hour }

// What the reviews make of one morning's entries, in the order that they aired.
pub fn reviewed(hours: [Hour], entries: [Entry]) -> List<Item> {
  items = review_show(hours, [morning_of(4, copy entries)], 15).flat_map(review => {
    review.rings.flat_map(ring => ring.items.filter(item => item.belongs_to(review.hour)))
  })

  items.sorted_by(item => item.entry.start)
}

// The planned start of each entry's segment, and its overrun.
pub fn verdicts(hours: [Hour], entries: [Entry]) -> List<(Int, Int)> {
  reviewed(hours, entries)
    .filter_map(item => item.slot.map(slot => (Int(slot.start), item.overrun)))
}
