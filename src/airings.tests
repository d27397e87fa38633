import ./samples { playout_row }

// Each row is a name, a start and a length.
fn joined(rows: [(Str, Int, Int)]) -> List<Text> {
  join(rows.map(((name, start, length)) => playout_row(name, start, length)))
    .map(entry => "{entry.name.text} {entry.start}+{entry.length} in {entry.rows.size}")
}

expect joined([]) == []

test "a pause of up to a minute is part of the airing" {
  expect joined([("music", 0, 100), ("MUSIC", 160, 40)]) == ["music 0+200 in 2"]
  expect joined([("Music", 0, 100), ("Music", 161, 40)])
    == ["Music 0+100 in 1", "Music 161+40 in 1"]
}

test "a crossfade counts once, and a pause is counted from the latest end" {
  expect joined([("Music", 0, 100), ("Music", 95, 100)]) == ["Music 0+195 in 2"]
  expect joined([("Music", 0, 500), ("Music", 10, 10)]) == ["Music 0+500 in 2"]
  expect joined([("Music", 0, 500), ("Music", 10, 10), ("Music", 560, 40)]) == ["Music 0+600 in 3"]
}

test "a segment that's interrupted is two airings" {
  expect joined([("Music", 0, 100), ("Ads", 90, 10), ("Music", 100, 100)])
    == ["Music 0+100 in 1", "Ads 90+10 in 1", "Music 100+100 in 1"]
}

test "an airing may be longer than any one row can be" {
  expect joined([("Music", 0, 86_400), ("Music", 86_399, 86_400)]) == ["Music 0+172799 in 2"]
}

// Each row is a start and a length. Returns how many rows each part has.
fn dealt(rows: [(Int, Int)], lengths: [Length]) -> List<Int> {
  deal(rows.map(((start, length)) => playout_row("Ads", start, length)), lengths)
    .map(part => Int(part.rows.size))
}

test "each part takes the rows that come nearest its length, and the last takes the rest" {
  spots = [(0, 30), (30, 30), (60, 30), (90, 30)]
  expect dealt(spots, [45, 30]) == [1, 3]
  expect dealt(spots, [46, 30]) == [2, 2]
  expect dealt(spots, [1, 1, 1]) == [1, 1, 2]
  expect dealt(spots, [60, 600, 60]) == [2, 2]
}

test "a row that adds no time is taken only on the way to one that does" {
  rows = [(0, 60), (10, 10), (60, 60), (120, 60)]
  expect dealt(rows, [70, 60]) == [1, 3]
  expect dealt(rows, [120, 60]) == [3, 1]
}
