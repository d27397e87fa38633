import ./logs { PlayoutRow, Skip }
import ./outcomes { reviewed }
import ./samples {
  Delay, Extra, Minutes, ShortMinutes, Title, back_to_back, hour_of, hour_with_calls,
  hours_with_news, morning_of, playout_row, six,
}

fn joined_from(start: Int, parts: [(Str, Int)]) -> List<Entry> {
  airings.join(
    back_to_back(start, parts).map(row => playout_row(row.name.text, row.start, row.length))
  )
}

// The planned start of each segment that aired, in minutes past 06:00, and how many rows it has.
fn row_counts(hours: [Hour], start: Int, parts: [(Str, Int)]) -> List<(Int, Int)> {
  reviewed(hours, joined_from(start, parts))
    .filter_map(item => item.slot.map(slot => ((slot.start - six) / 60, Int(item.entry.rows.size))))
}

const spot: (Str, Int) = ("Ads", 60)
const link: (Str, Int) = ("Link", 60)

test "of two long airings, the earlier gets the namesake between them" {
  hours = [hour_of(6, [("Ads", 120), link, spot, link, ("Ads", 120), ("Calls", 3180)])]
  aired = [spot, spot, spot, ("Newsflash", 60), spot, spot, spot, ("Calls", 3180)]
  expect row_counts(hours, six, aired) == [(0, 2), (3, 1), (5, 3), (7, 1)]
}

test "an unplanned hour separates two namesakes" {
  clock = [spot, ("Calls", 3480), spot]
  aired = [("Calls", 3480), spot, spot, ("Calls", 7080)]
  expect row_counts([hour_of(6, clock), hour_of(7, clock)], six + 60, aired)[1..3]
    == [(59, 1), (60, 1)]
  expect row_counts([hour_of(6, clock), hour_of(8, clock)], six + 60, aired)[1] == (59, 2)
}

test "an airing that began early is shared, though it has no overrun" {
  hours = [hour_of(6, [("News", 300), spot, link, spot, ("Calls", 3120)])]
  expect row_counts(hours, six, [("News", 240), spot, spot, ("Calls", 3240)])
    == [(0, 1), (5, 1), (7, 1), (8, 1)]
}

test "a segment that moved to another hour isn't free" {
  hours = [
    hour_of(6, [("Calls", 3300), spot, link, spot, ("Sports", 120)]),
    hour_of(7, [("News", 300), ("Papers", 60), ("Music", 3240)]),
  ]
  aired = [
    ("Calls", 3300),
    spot,
    spot,
    ("Sports", 180),
    ("News", 300),
    ("Papers", 60),
    spot,
    ("Music", 3180),
  ]
  expect row_counts(hours, six, aired)
    == [(0, 1), (55, 2), (58, 1), (60, 1), (65, 1), (57, 1), (66, 1)]
}

test "sharing can make a morning count for the next hour" {
  hours = [
    hour_of(6, [("Calls", 3240), ("Music", 360)]),
    hour_of(7, [("News", 300), ("Music", 3300)]),
  ]
  expect row_counts(hours, six, [("Calls", 3240), ("Music", 360), ("Music", 360)])
    == [(0, 1), (54, 1), (65, 1)]
  expect row_counts(hours, six, [("Calls", 3240), ("Music", 360), ("Music", 300)])
    == [(0, 1), (54, 2)]
}

// The matching takes the late Link for the second one, which then stands between the two breaks.
// README.md gives this limit of repeated names.
test "nothing is shared across a dropped segment that its namesake was mistaken for" {
  hours = [hour_of(6, [("News", 300), link, spot, link, spot, ("Calls", 3060)])]
  rest = [link, spot, spot, ("Calls", 3060)]
  expect row_counts(hours, six, [("News", 300)] + rest) == [(0, 1), (5, 1), (6, 1), (8, 1), (9, 1)]
  expect row_counts(hours, six, [("News", 400)] + rest) == [(0, 1), (7, 1), (8, 2), (9, 1)]
}

// Each segment is followed by a link with a name of its own, which may be dropped. The rest air in
// full, a minute to a row.
test "an inherited delay is never an overrun, however the rows run together" (
  steps: [(Title, Minutes, Bool); 6],
  delay: Delay,
) {
  links: [Str] = ["Traffic", "Sports", "Papers", "Weather", "Markets", "Quiz"]
  var planned = List<(Str, Int)>(), aired = List<(Str, Int)>()
  for at, (title, minutes, has_link) in steps {
    planned.append([(title.name, minutes * 60), (links[at], 60)])
    aired.append(List.filled(minutes, (title.name, 60)))
    if has_link { aired.push((links[at], 60)) }
  }

  hours = hours_with_news([planned + [("Bye", 60)]])
  aired.insert(0, ("News", hours[0].slots[0].length + delay))
  items = reviewed(hours, joined_from(six, aired + [("Bye", 60)]))
  expect items.filter(item => item.overrun != 0).map(item => (Int(item.entry.start), item.overrun))
    == [(six, Int(delay))]
  expect items.count(item => item.slot is not none) == 8 + steps.count(step => step.2)
}

test "a start is late for up to 15:00, and after that the log is of part of the show" {
  hours = [hour_with_calls([spot, link, ("Ads", 120)])]
  expect row_counts(hours, six + 900, [spot, spot, spot]) == [(0, 1), (2, 2)]
  expect row_counts(hours, six + 901, [spot, spot, spot]) == [(2, 3)]
}

test "only the plan's first hour can have started late" {
  hours = [hour_of(5, [("Prayers", 3600)]), hour_with_calls([spot, link, ("Ads", 120)])]
  expect row_counts(hours, six + 60, [spot, spot, spot]) == [(2, 3)]
}

test "a late start frees no namesake that's planned after the log ends" {
  hours = [hour_with_calls([("News", 60), spot, ("Quiz", 120), spot])]
  expect row_counts(hours, six + 60, [spot, spot]) == [(1, 2)]
}

type LateStart = Int where 0 <= it <= 900

// The show opens with four Musics, each followed by a link with a name of its own, which may be
// dropped. The Musics air in full, a minute to a row.
test "a start up to 15:00 late is never an overrun, however the opening rows run together" (
  steps: [(ShortMinutes, Bool); 4],
  delay: LateStart,
  has_apology: Bool,
) {
  links: [Str] = ["Traffic", "Sports", "Papers", "Weather"]
  var planned = List<(Str, Int)>(), aired = List<(Str, Int)>()
  if has_apology { aired.push(("Apology", 30)) }
  for at, (minutes, has_link) in steps {
    planned.append([("Music", minutes * 60), (links[at], 60)])
    aired.append(List.filled(minutes, ("Music", 60)))
    if has_link { aired.push((links[at], 60)) }
  }

  items = reviewed([hour_with_calls(planned)], joined_from(six + delay, aired + [("Calls", 600)]))
  expect items.all(item => item.overrun == 0)
  expect items.count(item => item.slot is not none) == 5 + steps.count(step => step.1)
}

// A slow model of what README.md says under "Sharing" and "A late start". `owners` has each
// airing's position in `slots`.
fn shared_slowly(
  slots: [Slot],
  matched: Reading,
  owners: [Int],
  tolerance: Int,
) -> List<(Int, List<PlayoutRow>)> {
  var taken = copy owners, parts = List<(Int, List<PlayoutRow>)>()
  for at, item in matched.items {
    first_start = matched.items[0].entry.start
    (own, rows) = (owners[at], item.entry.rows)
    var takers: List<Int> = [own]
    for _ in slots {
      for other, slot in slots {
        if slot.segment.name == slots[own].segment.name
            and not taken.has(other)
            and (matched.fate(slot) is not :not_logged
              or slot.end() <= first_start <= slots[0].start + 900)
            and takers.any(
              taker => is_short_drop(slots, taken, min(taker, other), max(taker, other))
            ) {
          takers.push_unique(other)
        }
      }
    }

    dealt = dealt_slowly(rows, slots, takers.sorted())
    is_shared = length_of(rows) > slots[own].length + tolerance and dealt.any(part => part.0 == own)
    parts.append(if is_shared { dealt } else { [(own, rows)] })
    taken.append(parts.map(part => part.0))
  }

  parts
}

fn is_short_drop(slots: [Slot], taken: [Int], first: Int, last: Int) -> Bool {
  between = List.filled_by(max(last - first - 1, 0), at => first + 1 + at)
  between.all(at => not taken.has(at))
    and between.sum(at => Int(slots[at].length)) <= 300
    and slots[last].start / 3600 <= slots[first].start / 3600 + 1
}

fn dealt_slowly(rows: [PlayoutRow], slots: [Slot], takers: [Int]) -> List<(Int, List<PlayoutRow>)> {
  if rows.is_empty() { return [] }
  if takers.size == 1 { return [(takers[0], copy rows)] }
  count = List
    .filled_by(rows.size, at => at + 1)
    .sorted_by(size => (length_of(rows[..size]) - slots[takers[0]].length).abs())[0]
  [(takers[0], copy rows[..count])] + dealt_slowly(rows[count..], slots, takers[1..])
}

fn length_of(rows: [PlayoutRow]) -> Int {
  rows.map(row => row.start + row.length).sorted()[rows.size - 1] - rows[0].start
}

type Wait = Int where 0 <= it < 5

// A segment near 07:00. If it's `matched`, each of its rows has a wait from the last start, and a
// length.
type Part { is_link: Bool, minutes: Minutes, outcome: Outcome, rows: [(Wait, Minutes); 5] }
type Outcome = matched | absent | skipped

test "sharing agrees with a slow model, however the airings were matched" (
  parts: [Part; 12],
  skips_an_hour: Bool,
  tolerance: Extra,
) {
  planned = parts.map(part => (if part.is_link { "Link" } else { "Ads" }, part.minutes * 60))
  (before, after) = (planned[..6], planned[6..])
  slots = hours_with_news([before])[0].slots[1..]
    + hour_of(
      if skips_an_hour { 8 } else { 7 },
      after + [("Calls", 3600 - after.sum(part => part.1))],
    ).slots[..6]
  var logged = morning_of(4, []), items = List<Item>(), owners = List<Int>()
  for at, slot in slots {
    name = slot.segment.name
    if parts[at].outcome is :skipped { logged.skips.push(Skip { name, start: slot.start }) }
    if parts[at].outcome is not :matched { continue }
    var rows = List<PlayoutRow>(), start: Int = slot.start
    for (wait, minutes) in parts[at].rows {
      rows.push(playout_row(name.text, start, minutes * 60))
      start += min(wait, minutes + 1) * 60
    }

    entry = airings.join(rows)[0]
    logged.entries.push(entry)
    items.push(Item { entry, slot, overrun: drift.overrun(slot, entry, tolerance) })
    owners.push(at)
  }

  matched = Reading(logged, items)
  expected = shared_slowly(slots, matched, owners, tolerance).map(((owner, rows)) => {
    entry = Entry { name: rows[0].name, start: rows[0].start, length: length_of(rows), rows }
    Item { entry, slot: slots[owner], overrun: drift.overrun(slots[owner], entry, tolerance) }
  })

  expect share_airings(slots, logged, matched, tolerance).items == expected
}
