import ./samples { Title, back_to_back, hour_of, seven, six }

const clock: [(Str, Int)] = [
  ("News", 300),
  ("Music", 900),
  ("Ads", 120),
  ("Music", 480),
  ("Calls", 1200),
  ("Music", 420),
  ("Ads", 180),
]

// For each slot of these hours, the position of its entry, or - if it has none.
fn matches(numbers: [Int], from: Int, aired: [(Str, Int)]) -> Text {
  slots = numbers.flat_map(number => copy hour_of(number, clock).slots)
  found = match_entries(slots, back_to_back(from, aired))
  found.map(at => if at is some(position) { "{position}" } else { "-" }).join(" ")
}

expect matches([6], six, clock) == "0 1 2 3 4 5 6"
expect matches([6], six, []) == "- - - - - - -"

test "names match in any case, and however an accent was typed" {
  slots = hour_of(6, [("Ìròyìn", 3600)]).slots
  expect match_entries(slots, back_to_back(six, [("I\u{300}RÒYÌN", 60)])) == [some(0)]
}

test "a late segment isn't taken for the shorter one that was due by then" {
  expect matches([6], six, [("News", 1320), ("Music", 900), ("Calls", 1200)]) == "0 1 - - 2 - -"
}

test "an entry halfway between two lengths is the longer segment, however late it starts" {
  expect matches([6], six, [("News", each(300, 1320)), ("Music", 690), ("Calls", 1200)])
    == "0 1 - - 2 - -"
}

test "a segment that's on time and cut short isn't a dropped namesake's overrun" {
  planned = [("Music", 280), ("Calls", 1420), ("Music", 420), ("News", 1480)]
  aired = back_to_back(six, [("Special", 1700 + each(0, 90, -299)), ("Music", 340), ("News", 1480)])
  expect match_entries(hour_of(6, planned).slots, aired) == [none, none, some(1), 2]
}

test "an extra spot doesn't take the place of the break that it delays" {
  aired = clock[..2] + [("Ads", 30), ("Ads", 140)] + clock[3..]
  expect matches([6], six, aired) == "0 1 3 4 5 6 7"
}

test "the end of an hour that spills over still belongs to it" {
  late = [("News", 600)] + clock[1..]
  expect matches([6], six, late) == "0 1 2 3 4 5 6"
  expect matches([6, 7], six, late + clock) == "0 1 2 3 4 5 6 7 8 9 10 11 12 13"
}

test "an unplanned item is left over" {
  expect matches([6], six, clock[..2] + [("Newsflash", 90)] + clock[2..]) == "0 1 3 4 5 6 7"
}

test "segments that swapped places are both found" {
  swapped = [clock[0], clock[1], clock[2], clock[4], clock[3], clock[5], clock[6]]
  expect matches([6], six, swapped) == "0 1 2 4 3 5 6"
}

test "a dropped segment isn't looked for in the next show" {
  next_show = [("News", 300), ("Ads", 180)]
  expect matches([6], six, clock[..5] + [("Music", 600)] + next_show) == "0 1 2 3 4 5 -"
}

test "a long bulletin isn't swapped for a better one from the show before" {
  aired = [("News", 300), ("Music", 300), ("News", 400)] + clock[1..]
  expect matches([6], six - 600, aired) == "2 3 4 5 6 7 8"
}

test "a log of one hour is kept to that hour" {
  expect matches([6, 7], seven, [("Ads", 30)] + clock) == "- - - - - - - 1 2 3 4 5 6 7"
  expect matches([6, 7], six, clock[..6] + [("Ads", 120)]) == "0 1 2 3 4 5 6 - - - - - - -"
}

test "an entry half an hour from its segment isn't matched" {
  expect matches([6], six + 1799, [("News", 300)]) == "0 - - - - - -"
  expect matches([6], six + 1800, [("News", 300)]) == "- - - - - - -"
}

test "the show is followed past a hold-up of more than half an hour" {
  aired = each([("News", 2700)], [("News", 300), ("President's address", 2400)])
  entries = back_to_back(six, aired + clock[1..])
  found = match_entries(hour_of(6, clock).slots, entries)
  expect found.filter_map(at => at).map(at => Int(entries[at].length))[1..]
    == [900, 120, 480, 1200, 420, 180]
}

test "the show is followed past a power cut of more than half an hour" {
  planned = [("News", 300), ("Music", 900), ("Calls", 1800), ("Music", 600)]
  entries = back_to_back(six, planned[..1]) + back_to_back(six + 2700, planned[1..])
  expect match_entries(hour_of(6, planned).slots, entries) == [some(0), 1, 2, 3]
}

test "a show that's back on time after a special isn't read as an hour late" {
  aired = clock + [("Special", 3600)] + clock[..5] + [("Music", 470), ("Ads", 180)]
  expect matches([6, 7, 8], six, aired) == "0 1 2 3 4 5 6 - - - - - - - 8 9 10 11 12 13 14"
}

test "the show is followed when many small overruns add up to more than half an hour" {
  planned = [("A", 60), ("B", 60), ("C", 60), ("D", 60), ("Music", 3000), ("Music", 360)]
  aired = back_to_back(six, [("A", 540), ("B", 540), ("C", 540), ("D", 540), ("Music", 3000)])
  expect match_entries(hour_of(6, planned).slots, aired) == [some(0), 1, 2, 3, 4, none]
}

test "an hour that's missing from a log isn't time lost" {
  shorter_news = [("News", 240), ("Music", 3360)]
  slots = [
    hour_of(6, shorter_news),
    hour_of(7, [("News", 300), ("Music", 3300)]),
    hour_of(8, shorter_news),
  ].flat_map(hour => copy hour.slots)
  entries = back_to_back(six, shorter_news)
    + back_to_back(8 * 3600, [("Ident", 10), ("News", 300), ("Music", 3290)])
  expect match_entries(slots, entries) == [some(0), 1, none, none, 3, 4]
}

test "a moved segment that spills past the hour isn't taken for the next hour's" {
  slots = hour_of(6, [("News", 3000), ("Traffic", 300), ("Ads", 150), ("Sports", 150)]).slots
    + hour_of(7, [("News", 300), ("Traffic", 60), ("Music", 3240)]).slots
  aired = [
    ("News", 3400),
    ("Ads", 150),
    ("Sports", 150),
    ("Traffic", 300),
    ("News", 300),
    ("Music", 3240),
  ]
  expect match_entries(slots, back_to_back(six, aired)) == [some(0), 3, 1, 2, 4, none, 5]
}

test "a moved segment keeps its hour though it's so late that it starts nearer to the next hour's" {
  planned = [("News", 3120), ("Traffic", 240), ("Ads", 120), ("Sports", 120)]
  slots = hour_of(6, planned).slots + hour_of(7, planned).slots
  aired = [("News", 5520), ("Ads", 120), ("Sports", 120), ("Traffic", 240), ("News", 3120)]
  expect match_entries(slots, back_to_back(six, aired)) == [some(0), 3, 1, 2, 4, none, none, none]
}

test "a moved segment doesn't end a show that has run past its last hour" {
  planned = [("News", 2880), ("Music", 420), ("Ads", 60), ("Traffic", 120), ("Music", 120)]
  aired = [("News", 3600), ("Traffic", 120), ("Music", 420), ("Ads", 60), ("Music", 120)]
  expect match_entries(hour_of(6, planned).slots, back_to_back(six, aired)) == [some(0), 2, 3, 1, 4]
}

test "a jingle doesn't end a show that has run past its last hour" {
  aired = [("News", 500)] + clock[1..6] + [("Jingle", 10), ("Ads", 180)]
  expect matches([6], six, aired) == "0 1 2 3 4 5 7"
}

test "the next show's opener isn't a dropped segment that was moved" {
  aired = clock[..4] + [("Calls", 1620), ("Ads", 180), ("Music", 1200)]
  expect matches([6], six, aired) == "0 1 2 3 4 - 5"
}

test "the show ends at an entry whose name has already aired as often as was planned" {
  aired = clock[..5] + [("Music", 600), ("Calls", 600), ("Ads", 180)]
  expect matches([6], six, aired) == "0 1 2 3 4 5 -"
  expect matches([6, 7], seven, aired) == "- - - - - - - 0 1 2 3 4 5 -"
}

test "the show ends at a namesake of a segment that was dropped long before" {
  aired = [("Music", 1200)] + clock[2..5] + [("Music", 600), ("News", 300), ("Ads", 180)]
  expect matches([6], six, aired) == "- 0 1 2 3 4 -"
}

test "nothing moves into a show that airs between two planned hours" {
  aired = clock[..4] + [("Calls", 1620), ("Ads", 180), ("Music", 3600)] + clock
  expect matches([6, 8], six, aired) == "0 1 2 3 4 - 5 7 8 9 10 11 12 13"
}

test "the show before neither delays this one nor airs its segments" {
  expect matches([6], six - 3600, [("Overnight", 5400), ("News", 300)]) == "- - - - - - -"

  slots = hour_of(6, [("News", 3300), ("Ads", 120), ("Sports", 120), ("Traffic", 60)]).slots
  aired = [("Traffic", 60), ("News", 3600), ("Traffic", 60), ("Ads", 120), ("Sports", 120)]
  expect match_entries(slots, back_to_back(six - 60, aired)) == [some(1), 3, 4, 2]
}

test "a segment that moved to between two hours is the one that's closer in length" {
  first = hour_of(6, [("News", 3240), ("Traffic", 60), ("Ads", 150), ("Sports", 150)])
  second = hour_of(7, [("News", 400), ("Calls", 400), ("Traffic", 300), ("Music", 2500)])
  aired = [
    ("News", 3300),
    ("Ads", 150),
    ("Sports", 150),
    ("Traffic", 300),
    ("News", 400),
    ("Calls", 400),
  ]
  expect match_entries(first.slots + second.slots, back_to_back(six, aired))
    == [some(0), none, 1, 2, 4, 5, 3, none]
}

test "a move isn't guessed at" {
  planned = [
    ("Ads", 60),
    ("News", 60),
    ("Ads", 60),
    ("Traffic", 60),
    ("Sports", 60),
    ("Calls", 60),
    ("Music", 3240),
  ]
  slots = hour_of(6, planned).slots
  two_slots = planned[3..6] + [("Ads", 60)]
  expect match_entries(slots, back_to_back(six, two_slots))
    == [none, none, none, some(0), 1, 2, none]
  two_entries = planned[3..6] + [("News", 60), ("News", 60)]
  expect match_entries(slots, back_to_back(six, two_entries))
    == [none, none, none, some(0), 1, 2, none]
  too_far = planned[3..] + [("News", 60)]
  expect match_entries(slots, back_to_back(six, too_far)) == [none, none, none, some(0), 1, 2, 3]
}

type Minutes = Int where 1 <= it <= 9

fn parts(drawn: [(Title, Minutes)]) -> List<(Str, Int)> {
  drawn.first_items(6).map(((title, minutes)) => (title.name, minutes * 60))
}

// Tries every way to pair the two lists off in order, and returns the best one's totals. `lost` has
// the most time that the show may have lost before each entry.
fn best_by_brute_force(slots: [Slot], entries: [Entry], lost: [Int]) -> (Int, Int, Int, Int) {
  if slots.is_empty() or entries.is_empty() { return (0, 0, 0, 0) }
  var best = min(
    best_by_brute_force(slots[1..], entries, lost),
    best_by_brute_force(slots, entries[1..], lost[1..]),
  )
  late = entries[0].start - slots[0].start
  apart = late.abs()
  if slots[0].segment.name.text == entries[0].name.text and -1800 < late < 1800 + lost[0] {
    (count, lengths, covered, starts) = best_by_brute_force(slots[1..], entries[1..], lost[1..])
    misfit = (entries[0].length - slots[0].length).abs()
    paired = (count - 1, lengths + misfit, covered - slots[0].length, starts + apart)
    best = min(best, paired)
  }

  best
}

fn lost_by_brute_force(slots: [Slot], entries: [Entry], restart: Restart) -> List<Int> {
  var lost: List<Int> = [0], done = 0
  for at, entry in entries {
    if restart is :where_it_left_off and done < slots.size {
      lost[at] = max(lost[at], entry.start - slots[done].start)
    }

    so_far = best_by_brute_force(slots, entries[..at], lost).0
    var behind = 0
    for last, slot in slots {
      if best_by_brute_force(slots[..last + 1], entries[..at + 1], lost).0 < so_far {
        behind = entry.end() - slot.end()
        done = last + 1
        break
      }
    }

    lost.push(max(lost[at], behind))
  }

  lost
}

test "the lineup in order is the best that there is" (
  planned: List<(Title, Minutes)>,
  aired: List<(Title, Minutes)>,
  restart: Restart,
) {
  rest = 3600 - parts(planned).sum(part => part.1)
  slots = hour_of(6, parts(planned) + [("music", rest)]).slots
  entries = back_to_back(six, parts(aired))
  var count = 0, lengths = 0, covered = 0, starts = 0
  for at, found in match_in_order(slots, entries, restart) {
    entry = entries[found else continue]
    count -= 1
    lengths += (entry.length - slots[at].length).abs()
    covered -= slots[at].length
    starts += (entry.start - slots[at].start).abs()
  }

  expect (count, lengths, covered, starts)
    == best_by_brute_force(slots, entries, lost_by_brute_force(slots, entries, restart))
}

test "an entry stands for at most one segment, of its own name" (
  planned: List<(Title, Minutes)>,
  before: List<(Title, Minutes)>,
  after: List<(Title, Minutes)>,
  is_seven_planned: Bool,
) {
  hour = [("music", 3600 - parts(planned).sum(part => part.1))] + parts(planned)
  var slots = copy hour_of(6, hour).slots
  if is_seven_planned { slots.extend(hour_of(7, hour.reversed()).slots) }
  entries = back_to_back(seven - parts(before).sum(part => part.1), parts(before) + parts(after))
  var used = Set<Int>()
  for at, found in match_entries(slots, entries) {
    position = found else continue
    expect used.add(position)
    expect entries[position].name.text == slots[at].segment.name.text
  }
}
