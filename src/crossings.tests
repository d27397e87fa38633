import ./outcomes { Row, missing, remarks_on, rows_from }
import ./samples { Shift, Steps, hour_of, seven, six }

type NearSeven = Int where 8 <= it < 16

// Two hours have a segment every five minutes, and all but one of them air on time.
test "a segment that airs within 15:00 of its time is found, in whichever hour" (
  from: NearSeven,
  shifts: [Shift; 2],
  is_logged_as_skipped: Bool,
) {
  names = List.filled_by(24, at => "Segment {at}")
  parts = names.map(name => (name[..], 300))
  hours = [hour_of(6, parts[..12]), hour_of(7, parts[12..])]
  slots = hours.flat_map(hour => copy hour.slots)
  (name, due) = (names[from], slots[from].start)
  start = due + shifts.sum(shift => shift.seconds())
  var rows = slots.map(slot => Row { name: slot.segment.name.text, start: slot.start, length: 300 })
  rows[from].start = start
  if is_logged_as_skipped { rows.push(Row { name, start: due, length: 0 }) }

  // Further off, it's still found until it passes a segment of the other hour.
  has_crossed = due < seven < start or start + 300 < seven <= due
  if has_crossed and (start - due).abs() > 900 {
    dropped = missing("didn't air", slots[from])
    unplanned = "not in the plan: {name}, 5:00 from {times.clock(start)}"
    in_order = if due < start { [dropped, unplanned] } else { [unplanned, dropped] }
    expect remarks_on(hours, rows) == in_order
  } else {
    expect remarks_on(hours, rows) == []
  }
}

const closing: [(Str, Int)] = [("Traffic", 60), ("Sports", 60), ("Weather", 60)]
const opening: [(Str, Int)] = [("News", 60), ("Papers", 60), ("Markets", 60)]

// Calls, `before` and `closing` fill the 06:00 hour, and `opening`, `after` and Music the next.
fn around_seven(before: [(Str, Int)], after: [(Str, Int)]) -> List<Hour> {
  [
    hour_of(6, [("Calls", 3420 - before.sum(part => part.1))] + before + closing),
    hour_of(7, opening + after + [("Music", 3420 - after.sum(part => part.1))]),
  ]
}

test "a held break isn't guessed at if two of its name didn't air" {
  hours = around_seven([("Ads", 60), ("Guest", 1800), ("Ads", 60)], [])
  aired = [("Calls", 1620), ("Guest", 1800)] + closing + opening + [("Ads", 60), ("Music", 3360)]
  expect remarks_on(hours, rows_from(six, aired)) == [
    "didn't air: Ads, planned for 06:25:00",
    "didn't air: Ads, planned for 06:56:00",
    "not in the plan: Ads, 1:00 from 07:03:00",
  ]

  // One that's not logged is no rival.
  expect remarks_on(hours, rows_from(six + 1620, aired[1..]))
    == ["not logged: Calls, planned for 06:00:00", "not logged: Ads, planned for 06:25:00"]
}

test "a segment that's not logged is never taken to have moved" {
  rows = rows_from(seven - 180, closing + opening + [("Ads", 60), ("Music", 3360)])
  expect remarks_on(around_seven([("Ads", 60)], []), rows) == [
    "not logged: Calls, planned for 06:00:00",
    "not logged: Ads, planned for 06:56:00",
    "not in the plan: Ads, 1:00 from 07:03:00",
  ]
}

test "once a skipped segment turns up, the log speaks for what was planned after it" {
  hours = around_seven([("Ads", 60), ("Promo", 60), ("Quiz", 60)], [])
  rows = [Row { name: "Ads", start: seven - 360, length: 0 }]
    + rows_from(seven - 180, closing + opening + [("Ads", 60), ("Promo", 60), ("Music", 3300)])
  expect remarks_on(hours, rows)
    == ["not logged: Calls, planned for 06:00:00", "didn't air: Quiz, planned for 06:56:00"]
}

test "two segments may swap hours" {
  aired = [("Calls", 3360), ("Promo", 60)] + closing + opening + [("Ads", 60), ("Music", 3360)]
  expect remarks_on(around_seven([("Ads", 60)], [("Promo", 60)]), rows_from(six, aired)) == []
}

test "a log that ends with a held break says nothing of the hour that it aired in" {
  aired = [("Calls", 3420)] + closing + [("Ads", 60)]
  expect remarks_on(around_seven([("Ads", 60)], []), rows_from(six, aired)) == []
}

type Tweak = Int where -5 <= it <= 5

// The matching keeps the closest lengths in order, so any of these may be the one that's left over.
test "segments near the top of the hour are all found, whatever their order and lengths" (
  changes: [(Steps, Tweak); 6],
) {
  parts = closing + opening
  shuffled = List
    .filled_by(6, at => (changes[at].0, (parts[at].0, parts[at].1 + changes[at].1)))
    .sorted_by(placed => placed.0)
    .map(placed => placed.1)
  aired = [("Calls", 3420)] + shuffled + [("Music", 3420)]
  expect remarks_on(around_seven([], []), rows_from(six, aired)) == []
}

// In these, Ads air at 07:00 among segments of the hour before, so the matching leaves them over.
test "two remarks of one hour are joined up to 15:00 apart" {
  (guest, is_joined) = each((720, true), (721, false))
  hours = around_seven([], [("Guest", guest), ("Ads", 60)])
  aired = [("Calls", 3600), ("Ads", 60)] + closing + opening + [("Guest", guest), ("Music", 2400)]
  remarks: List<Text> = [
    "didn't air: Ads, planned for 07:15:01",
    "not in the plan: Ads, 1:00 from 07:00:00",
  ]
  expect remarks_on(hours, rows_from(six, aired)) == if is_joined { [] } else { remarks }
}

test "two remarks aren't joined if their hour has another of either sort" {
  ads = ("Ads", 60)
  rest = closing + opening + [("Music", 3000)]
  expect remarks_on(around_seven([], [ads, ads]), rows_from(six, [("Calls", 3600), ads] + rest))
    == [
      "didn't air: Ads, planned for 07:03:00",
      "didn't air: Ads, planned for 07:04:00",
      "not in the plan: Ads, 1:00 from 07:00:00",
    ]
  expect remarks_on(around_seven([], [ads]), rows_from(six, [("Calls", 3600), ads, ads] + rest))
    == [
      "didn't air: Ads, planned for 07:03:00",
      "not in the plan: Ads, 1:00 from 07:00:00",
      "not in the plan: Ads, 1:00 from 07:01:00",
    ]
}

test "the same hour comes before a neighbor, though the neighbor's segment is nearer" {
  ads = ("Ads", 60)
  aired = [("Quiz", 180)]
    + closing[..2]
    + [ads]
    + closing[2..]
    + opening
    + [("Guest", 300), ("Music", 3000)]
  hours = around_seven([ads, ("Quiz", 60), ads], [("Guest", 300), ads])
  expect remarks_on(hours, rows_from(seven - 300, aired)) == [
    "not logged: Calls, planned for 06:00:00",
    "not logged: Ads, planned for 06:54:00",
    "didn't air: Ads, planned for 06:56:00",
  ]
}
