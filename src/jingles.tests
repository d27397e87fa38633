import ./samples { back_to_back, hour_of, six }

// Each pair is a start and an end, in seconds past 06:00.
fn between(jingles: [(Int, Int)], aired: [(Int, Int)]) -> List<(Int, Int)> {
  spans = jingles.map(((start, end)) => Span { start: six + start, end: six + end })
  entries = aired.flat_map(((start, end)) => back_to_back(six + start, [("Music", end - start)]))
  between_segments(hour_of(6, [("Music", 3600)]), spans, entries)
    .map(span => (span.start - six, span.end - six))
}

test "time under two jingles counts once" {
  expect between([(10, 30), (15, 20), (25, 40), (40, 45), (46, 50)], []) == [(10, 45), (46, 50)]
}

test "time under an airing doesn't count" {
  expect between([(10, 30)], [(0, 100)]) == []
  expect between([(10, 50)], [(0, 15), (20, 30), (45, 100)]) == [(15, 20), (30, 45)]
}

test "time outside the hour doesn't count" {
  expect between([(-50, -40), (-5, 5), (3590, 3610), (3700, 3710)], []) == [(0, 5), (3590, 3600)]
}
