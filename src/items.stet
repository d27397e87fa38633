// An entry of a log, together with the planned segment that it's taken to be.
import ./airings
import ./coverage { Coverage }
import ./drift
import ./logs { Entry }
import ./schedule { Hour, Slot }
import ./times { Seconds }

// `slot` is none for an entry that isn't in the plan, and then `overrun` is 0.
pub data Item { entry: Entry, slot: Slot?, overrun: Int }

pub fn Item.unplanned(take entry: Entry) -> Item { Item { entry, slot: none, overrun: 0 } }

pub fn Item.matched(take entry: Entry, take slot: Slot, tolerance: Seconds) -> Item {
  overrun = drift.overrun(slot, entry, tolerance)
  Item { entry, slot, overrun }
}

// A late entry still belongs to the hour that it was planned for.
pub fn Item.belongs_to(self, hour: Hour) -> Bool {
  start = @slot?.start else @entry.start
  hour.start() <= start < hour.end()
}

pub fn Item.is_unplanned_in(self, hour: Hour) -> Bool { @slot is none and @belongs_to(hour) }

// What became of a planned segment on one morning.
pub type Fate = aired | dropped | not_logged

pub fn fate_of(slot: Slot, items: [Item], coverage: Coverage) -> Fate {
  if airing_in(slot, items) is not none { return :aired }
  if coverage.includes(slot) { :dropped } else { :not_logged }
}

// Returns what aired in this slot, or none if it was either dropped or not logged.
pub fn airing_in(slot: Slot, items: [Item]) -> Entry? {
  // Starts are compared first for speed.
  item = try items.first_where(
    item => item.slot is some(own) and own.start == slot.start and own == slot
  )
  item.entry
}

pub spec fn entry_in(slot: Slot, items: [Item]) -> Entry? {
  items.first_where(item => item.slot == slot)?.entry
}

pub spec fn were_logged(items: [Item], entries: [Entry]) -> Bool {
  every item in items {
    any entry in entries { airings.is_cut_from(item.entry, entry) }
  }
}

pub spec fn are_fair(items: [Item], tolerance: Int) -> Bool {
  every item in items { is_fair_item(item, tolerance) }
}

// The item's slot has its name, and its overrun is just the time that it added.
pub spec fn is_fair_item(item: Item, tolerance: Int) -> Bool {
  slot = item.slot else return item.overrun == 0
  added = if drift.ran_long(slot, item.entry, tolerance) {
    drift.time_added(slot, item.entry)
  } else {
    0
  }

  item.entry.name.key == slot.segment.name.key and item.overrun == added
}
