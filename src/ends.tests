import ./outcomes { verdicts }
import ./report
import ./review { review_show }
import ./samples {
  Extra, Minutes, Title, as_planned, back_to_back, hour_of, hour_with_calls, hours_with_news,
  morning_of, six, titled,
}

// The planned start of each segment that aired, in seconds past 06:00.
fn starts_found(hours: [Hour], from: Int, aired: [(Str, Int)]) -> List<Int> {
  verdicts(hours, back_to_back(from, aired)).map(((start, _)) => start - six)
}

const long_music: (Str, Int) = ("Music", 360)
const short_music: (Str, Int) = ("Music", 60)

test "an end stays where it is within 5 seconds of its segment's length" {
  (length, start) = each((354, 720), (355, 0), (365, 0), (366, 720))
  hour = hour_with_calls([long_music, ("Papers", 360), short_music])
  expect starts_found([hour], six + 720, [("Music", length), ("Calls", 60)]) == [start, 780]
}

test "an end goes only to a namesake that's planned more than 10:00 away" {
  (apart, start) = each((600, 0), (601, 601))
  hour = hour_with_calls([long_music, ("Papers", apart - 360), short_music])
  expect starts_found([hour], six + apart, [("Music", 300)]) == [start]
}

test "an end goes only to a namesake that's nearer to its start" {
  (aired_at, start) = each((360, 0), (361, 720))
  hour = hour_with_calls([long_music, ("Papers", 360), short_music])
  expect starts_found([hour], six + aired_at, [("Music", 420), ("Calls", 60)]) == [start, 780]
}

test "an end doesn't pass a segment that aired" {
  hour = hour_with_calls([long_music, ("Quiz", 300), ("Papers", 60), short_music])
  expect starts_found([hour], six + 720, [("Music", 300), ("Papers", 60)]) == [0, 660]
}

test "an end stays where it is if as many segments wouldn't have aired" {
  (aired_at, start) = each((659, 0), (660, 660))
  hour = hour_with_calls([("Music", 660), short_music])
  expect starts_found([hour], six + aired_at, [("Music", 600), ("Calls", 60)]) == [start, 720]
}

test "of several namesakes, an end goes to the nearest, and then the earlier" {
  (aired_at, start) = each((780, 720), (781, 840))
  hour = hour_with_calls([long_music, ("Papers", 360), short_music, ("Quiz", 60), short_music])
  expect starts_found([hour], six + aired_at, [("Music", 300), ("Calls", 60)]) == [start, 900]
}

test "the ends are the first and last airings that are matched" {
  hour = hour_with_calls([
    long_music,
    ("Papers", 360),
    short_music,
    ("Quiz", 60),
    short_music,
    ("Guest", 900),
    long_music,
  ])
  aired = [("Ident", 10), ("Music", 300), ("Quiz", 60), ("Music", 300), ("Ident", 10)]
  expect starts_found([hour], six + 710, aired) == [720, 780, 840]
}

test "a held break that closes the log is joined only after the airing before it is rematched" {
  hours = [
    hour_of(6, [("Calls", 3420), ("Ads", 60), ("Quiz", 120)]),
    hour_of(7, [("News", 300), short_music, ("Guest", 900), long_music, ("Sports", 1980)]),
  ]
  aired = [("Calls", 3480), ("Quiz", 120), ("News", 300), ("Music", 300), ("Ads", 60)]
  expect starts_found(hours, six, aired) == [0, 3480, 3600, 3900, 3420]
}

test "\"didn't air\" is counted as often as the report says it" (
  show: [[(Title, Minutes); 5]; 3],
  delays: [Extra?; 18],
) {
  hours = hours_with_news(show.map(parts => titled(parts)))
  slots = hours.flat_map(hour => copy hour.slots)
  var logged = morning_of(4, [])
  for at, slot in slots {
    logged.entries.push(as_planned(slot, late: delays[at] else continue))
  }

  if each(false, true) { logged.entries.retain(entry => entry.start / 3600 != 7) }
  logged.entries.sort_by(entry => entry.start)
  expect read_morning(hours, slots, logged, 15).count_dropped(hours)
    == report.render(review_show(hours, [logged], 15)).count("didn't air")
}
