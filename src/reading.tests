// These try all the stages together, on generated shows.
import ./outcomes { reviewed, verdicts }
import ./review { review_show }
import ./samples {
  Delay, Extra, Minutes, ShortMinutes, Title, as_planned, back_to_back, hour_of, hours_with_news,
  morning_of, seven, six, titled,
}

// The opener runs long, and the rest air at their planned lengths or not at all. Those that air are
// late by the opener's overrun, less what the drops win back, and may spill into the next hour.
test "whatever is dropped, an inherited delay is never an overrun" (
  drawn: List<(Title, Minutes, Bool)>,
  delay: Delay,
) {
  steps = drawn.first_items(8).map(((title, minutes, airs)) => ((title.name, minutes * 60), airs))
  (before, after) = (steps[..steps.size / 2], steps[steps.size / 2..])
  opener = 3600 - before.sum(step => step.0.1)
  closer = 3600 - after.sum(step => step.0.1)
  hours = [
    hour_of(6, [("Opener", opener)] + before.map(step => step.0)),
    hour_of(7, after.map(step => step.0) + [("Closer", closer)]),
  ]
  var entries = back_to_back(six, [("Opener", opener + delay)]), due = six + opener
  for (part, airs) in steps {
    // The rule is about lateness. The matching doesn't follow a show that's half an hour early.
    start = max(entries[entries.size - 1].end(), due - 1799)
    if airs { entries.append(back_to_back(start, [part])) }
    due += part.1
  }

  // A last word at 07:59 or later keeps both hours in the log.
  entries.append(back_to_back(max(entries[entries.size - 1].end(), seven + 3540), [("Bye", 60)]))
  for review in review_show(hours, [morning_of(4, entries), morning_of(5, entries)], 15) {
    for segment in review.segments {
      is_opener = segment.slot.segment.name.text == "Opener"
      expect (segment.habit?.typical else 0) == if is_opener { Int(delay) } else { 0 }
    }
  }
}

type Loss = overrun | dead_air | newsflash
type Step { title: Title, minutes: Minutes, loss: Loss, extra: Extra }

// Every segment airs, in order, and each loses a little time. The show may end hours late.
test "as lateness builds up, each segment is blamed for just what it added" (show: [[Step; 8]; 3]) {
  var hours = List<Hour>(), entries = List<Entry>(), expected = List<(Int?, Int)>(), now = six
  for number, steps in show {
    parts = steps[1..].map(step => (step.title.name, step.minutes * 60))
    hour = hour_of(6 + number, [(steps[0].title.name, 3600 - parts.sum(part => part.1))] + parts)
    for at, slot in hour.slots {
      step = steps[at]
      added = if step.loss is :overrun { Int(step.extra) } else { 0 }
      entries.push(Entry { name: slot.segment.name, start: now, length: slot.length + added })
      expected.push((Int(slot.start), if added > 15 { added } else { 0 }))
      now += slot.length

      // After the planned hours, an unplanned item of a minute or more would be the next show's.
      if step.loss is :newsflash and step.extra > 0 and (now < 9 * 3600 or step.extra < 60) {
        entries.append(back_to_back(now, [("Newsflash", Int(step.extra))]))
        if now < 9 * 3600 { expected.push((none, 0)) }  // Later ones are in no hour's review.
      }

      now += step.extra
    }

    hours.push(hour)
  }

  expect reviewed(hours, entries)
      .map(item => (item.slot.map(slot => Int(slot.start)), item.overrun))
    == expected
}

type Place = Int where 0 <= it < 5

// An hour's last five segments, of which one moves. Where names repeat, nothing is dropped, since a
// log can't tell a move from a namesake's drop.
type Shuffle { parts: [(ShortMinutes, Bool); 5], from: Place, to: Place, has_repeats: Bool }

fn Shuffle.name(self, at: Int) -> Str {
  if @has_repeats and at != @from { return ["Music", "Ads"][at % 2] }
  ["Traffic", "Sports", "Calls", "Papers", "Weather"][at]
}

// Only the first bulletin runs long. The hours share their names, but not always their lengths.
test "a segment that airs out of order is found, and isn't blamed for a delay" (
  show: [Shuffle; 3],
  delay: Delay,
  says_bye: Bool,
) {
  var hours = List<Hour>(), entries = List<Entry>(), expected = List<(Int, Int)>(), now = six
  for number, shuffle in show {
    var parts = List.filled_by(5, at => (shuffle.name(at), shuffle.parts[at].0 * 60))
    var order: List<Int> = [1, 2, 3, 4, 5]
    moved = order.remove(shuffle.from)
    order.insert(shuffle.to, moved)
    order.retain(at => shuffle.has_repeats or shuffle.parts[at - 1].1)
    if number == 2 and says_bye {
      parts.push(("Bye", 60))
      order.push(6)
    }

    hour = hour_of(6 + number, [("News", 3600 - parts.sum(part => part.1))] + parts)
    now = max(now, hour.start() - 299)  // Drops can add 25 minutes, and 30 early is out of reach.
    for at in [0] + order {
      slot = hour.slots[at]
      added = if entries.is_empty() { Int(delay) } else { 0 }
      entries.push(Entry { name: slot.segment.name, start: now, length: slot.length + added })
      expected.push((6 + number, Int(slot.length)))
      now += slot.length + added
    }

    hours.push(hour)
  }

  items = reviewed(hours, entries)
  blamed = items.filter(item => item.overrun != 0)
  expect blamed.map(item => (Int(item.entry.start), item.overrun)) == [(six, Int(delay))]

  // If nothing starts in or after the last hour, the log doesn't count for that hour.
  last = entries[entries.size - 1]
  if last.start < 8 * 3600 { return }

  // Two namesakes of one hour and one length can't be told apart.
  found = items.filter_map(item => item.slot.map(slot => (slot.start / 3600, Int(slot.length))))

  // After the planned hours, a last entry that's out of order may be left to the next show.
  if not says_bye and show[2].from != show[2].to and last.start >= 9 * 3600 {
    expect found == expected or found == expected[..expected.size - 1]
  } else {
    expect found == expected
  }
}

// A break is either a special broadcast or a gap in the log.
fn log_of_break(is_special: Bool, from: Int, length: Int) -> List<Entry> {
  if is_special { back_to_back(from, [("Special", length)]) } else { [] }
}

type SlotNumber = Int where 0 <= it < 18

test "a show that picks up where a break stopped it is followed, and nobody is blamed" (
  show: [[(Title, Minutes); 5]; 3],
  stop: SlotNumber,
  delay: Delay,
  is_special: Bool,
) {
  hours = hours_with_news(show.map(parts => titled(parts)))
  slots = hours.flat_map(hour => copy hour.slots)
  entries = slots[..stop].map(slot => as_planned(slot))
    + log_of_break(is_special, slots[stop].start, delay)
    + slots[stop..].map(slot => as_planned(slot, late: delay))

  // A log that begins at 07:00 doesn't count for the 06:00 hour.
  if entries[0].start >= seven { return }
  expect verdicts(hours, entries) == slots.map(slot => (Int(slot.start), 0))
}

// The hours share their names. What airs after the break starts on time, and is of any length.
test "a show that's back on time after a break is read by the clock" (
  show: [[ShortMinutes; 5]; 3],
  aired_minutes: [ShortMinutes; 18],
  ends: (SlotNumber, SlotNumber),
  is_special: Bool,
) {
  names: [Str] = ["Traffic", "Sports", "Calls", "Papers", "Weather"]
  hours = hours_with_news(show.map(hour => List.filled_by(5, at => (names[at], hour[at] * 60))))
  slots = hours.flat_map(hour => copy hour.slots)
  (first, last) = (min(ends.0, ends.1), max(ends.0, ends.1))
  var entries = slots[..first].map(slot => as_planned(slot))
    + log_of_break(is_special, slots[first].start, slots[last].end() - slots[first].start)
  var expected = slots[..first].map(slot => (Int(slot.start), 0))
  for at in last + 1..slots.size {
    length = aired_minutes[at] * 60
    entries.push(Entry { ..as_planned(slots[at]), length })
    expected.push((Int(slots[at].start), max(length - slots[at].length, 0)))
  }

  expect verdicts(hours, entries) == expected
}

test "whatever is dropped, a segment that keeps to its own time is found there" (
  show: [[(Title, Minutes); 5]; 3],
  cuts: [Extra?; 18],
) {
  hours = hours_with_news(show.map(parts => titled(parts)))
  var entries = List<Entry>()
  for at, slot in hours.flat_map(hour => copy hour.slots) {
    cut = cuts[at] else continue
    entries.push(Entry { ..as_planned(slot), length: max(slot.length - cut, 1) })
  }

  expect verdicts(hours, entries) == entries.map(entry => (Int(entry.start), 0))
}

type JingleLength = Int where 1 <= it <= 59
type Offset = Int where -1200 <= it <= 1200

test "jingles hide no segment, however far the show spills out of its hour" (
  opening: [(Title, Minutes); 4],
  closing: [(Title, Minutes); 4],
  jingles: [JingleLength?; 9],
  offset: Offset,
) {
  news = 3600 - (titled(opening) + titled(closing)).sum(part => part.1)
  hour = hour_of(6, titled(opening) + [("News", news)] + titled(closing))
  var aired = List<(Str, Int)>()
  for at, slot in hour.slots {
    if jingles[at] is some(length) { aired.push(("Jingle", length)) }
    aired.push((slot.segment.name.text, slot.length))
  }

  expect verdicts([hour], back_to_back(six + offset, aired))
    == hour.slots.map(slot => (Int(slot.start), 0))
}

test "wherever the log of an early show stops, each of its lines is found" (
  show: [[(Title, Minutes); 5]; 3],
  last: SlotNumber,
  early: Extra,
) {
  hours = hours_with_news(show.map(parts => titled(parts)))
  slots = hours.flat_map(hour => copy hour.slots)[..last + 1]
  expect verdicts(hours, slots.map(slot => as_planned(slot, late: -early)))
    == slots.map(slot => (Int(slot.start), 0))
}

type Quarter = Int where 0 <= it < 8

// Each quarter of two hours opens with Music, and the log runs from one Music to another.
test "a log that begins or ends on an overrun is read as it aired" (
  music: [Minutes; 8],
  ends: (Quarter, Quarter),
  overruns: (ShortMinutes?, ShortMinutes?),
) {
  talks = List.filled_by(8, at => "Talk {at}")
  parts = List.filled_by(16, at => {
    if at % 2 == 0 {
      ("Music", music[at / 2] * 60)
    } else {
      (talks[at / 2][..], 900 - music[at / 2] * 60)
    }
  })

  hours = [hour_of(6, parts[..8]), hour_of(7, parts[8..])]
  (first, last) = (2 * min(ends.0, ends.1), 2 * max(ends.0, ends.1))
  slots = hours.flat_map(hour => copy hour.slots)
  var aired = List<(Str, Int)>(), expected = List<(Int, Int)>()
  for at in first..=last {
    minutes = if at == first { overruns.0 } else if at == last { overruns.1 } else { none }

    // The half minute keeps it from having a namesake's length, which a log couldn't tell apart.
    added = if minutes is some(whole) { whole * 60 - 30 } else { 0 }
    aired.push((parts[at].0, parts[at].1 + added))
    expected.push((Int(slots[at].start), added))
  }

  expect verdicts(hours, back_to_back(slots[first].start, aired)) == expected
}
