// An entry of a log, together with the planned segment that it's taken to be.
import ./drift
import ./logs { Entry }
import ./schedule { Hour, Slot }
import ./times { Seconds }

// `slot` is none for an entry that isn't in the plan, and then `overrun` is 0.
pub data Item { entry: Entry, slot: Slot?, overrun: Int }

pub fn Item.unplanned(take entry: Entry) -> Item { Item { entry, slot: none, overrun: 0 } }

pub fn Item.matched(take entry: Entry, take slot: Slot, tolerance: Seconds) -> Item {
  overrun = drift.overrun(slot, entry, tolerance)
  Item { entry, slot, overrun }
}

// A late entry still belongs to the hour that it was planned for.
pub fn Item.belongs_to(self, hour: Hour) -> Bool {
  start = @slot?.start else @entry.start
  hour.start() <= start < hour.end()
}

pub fn Item.is_unplanned_in(self, hour: Hour) -> Bool { @slot is none and @belongs_to(hour) }

// The item's slot has its name, and its overrun is just the time that it added.
pub spec fn is_fair_item(item: Item, tolerance: Int) -> Bool {
  slot = item.slot else return item.overrun == 0
  added = if drift.ran_long(slot, item.entry, tolerance) {
    drift.time_added(slot, item.entry)
  } else {
    0
  }

  item.entry.name.key == slot.segment.name.key and item.overrun == added
}
