import ./samples { hour_of }

fn chart_of(parts: [(Str, Int)]) -> Text {
  render("Q&A", review.review_show([hour_of(6, parts)], [], 15))
}

test "each planned segment is a wedge from its start to its end" {
  svg = chart_of([("News", 900), ("Music", 2700)])
  expect svg.count("class='planned ") == 2
  expect svg.contains("d='M0,-232 A232,232 0 0 1 164.05,-164.05 A232,232 0 0 1 232,0 L100,0 ")
  expect svg.contains("d='M232,0 A232,232 0 0 1 -164.05,164.05 A232,232 0 0 1 0,-232 L0,-100 ")
}

test "a segment that fills the hour is a whole ring" {
  expect chart_of([("Music", 3600)]).contains("M0,-232 A232,232 0 0 1 0,232 A232,232 0 0 1 0,-232")
}

test "names can't break the markup" {
  svg = chart_of([("<b>R&B", 3600)])
  expect svg.contains("&lt;b&gt;R&amp;B") and svg.contains("Q&amp;A") and not svg.contains("<b>")
}
