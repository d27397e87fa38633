import ./protractor
import ./samples { back_to_back, hour_of, morning_of, six }

fn chart_of(parts: [(Str, Int)]) -> Text {
  render("Q&A", review.review_show([hour_of(6, parts)], [], 15))
}

test "each planned segment is a wedge from its start to its end" {
  svg = chart_of([("News", 900), ("Music", 2700)])
  expect svg.count("class='planned ") == 2
  expect svg.contains("d='M0,-232 A232,232 0 0 1 164.05,-164.05 A232,232 0 0 1 232,0 L100,0 ")
  expect svg.contains("d='M232,0 A232,232 0 0 1 -164.05,164.05 A232,232 0 0 1 0,-232 L0,-100 ")
}

test "a segment that fills the hour is a whole ring" {
  expect chart_of([("Music", 3600)]).contains("M0,-232 A232,232 0 0 1 0,232 A232,232 0 0 1 0,-232")
}

test "names can't break the markup" {
  svg = chart_of([("<b>R&B", 3600)])
  expect svg.contains("&lt;b&gt;R&amp;B") and svg.contains("Q&amp;A") and not svg.contains("<b>")
}

test "a face with a morning on it has that morning's date, and the drift" {
  morning = morning_of(4, back_to_back(six + 120, [("Music", 3480)]))
  svg = render("", review.review_show([hour_of(6, [("Music", 3600)])], [morning], 15))
  expect svg.contains(">Mon 4 Jan<") and svg.contains("class='late' d='M0,-322 ")
}

type Extra = Int where -100 <= it <= 100

// What a quarter added, once it had used up any time that the show had in hand.
fn added(extras: [Extra], at: Int) -> Int {
  extras[at] + min(extras[..at].sum(extra => Int(extra)), 0)
}

// Two hours of four quarters air on three mornings, and each quarter runs long or short.
test "red arcs and callouts mark what each segment added, and nothing else" (
  extras: [[Extra; 8]; 3],
) {
  names: [Str] = ["A", "B", "C", "D", "E", "F", "G", "H"]
  quarters = names.map(name => (name, 900))
  mornings = List.filled_by(3, day => {
    aired = List.filled_by(8, at => (names[at], 900 + extras[day][at]))
    morning_of(4 + day, back_to_back(six, aired))
  })

  hours = [hour_of(6, quarters[..4]), hour_of(7, quarters[4..])]
  svg = render("", review.review_show(hours, mornings, 15))
  panels = svg.split_text("class='divider'").list()
  expect panels.size == 3
  for hour, panel in panels[1..] {
    check_red_arcs(panel, hour, extras)
    var brackets = List<(Int, Int)>()
    for quarter in 0..4 {
      at = 4 * hour + quarter
      long = extras.map(morning => added(morning, at)).filter(extra => extra > 15).sorted()
      if long.size < 2 { continue }
      brackets.push((900 * quarter, 900))
      typical = long[long.size - 2]
      figure = "+{typical / 60}:{(typical % 60).zero_pad(2)} on {long.size} of 3 mornings"
      expect panel.contains(">{names[at]}</text>\n<text class='habit' y='6'>{figure}<")
    }

    expect protractor.wedges(panel, "bracket").map(wedge => (wedge.from, wedge.length)).sorted()
      == brackets
    expect panel.count("class='callout ") == brackets.size
  }
}

// A face shows what was on air in its hour, and what its own segments added after that.
fn check_red_arcs(panel: Str, hour: Int, extras: [[Extra; 8]]) {
  rings = panel.split_text("class='track'").list()
  expect rings.size == 1 + extras.size
  for day, ring in rings[1..] {
    var red = List<(Int, Int)>(), end = -3600 * hour
    for at, extra in extras[day] {
      end += 900 + extra
      overrun = added(extras[day], at)
      if overrun <= 15 { continue }
      for lap in 0..if at / 4 == hour { 2 } else { 1 } {
        (from, to) = (max(end - overrun - 3600 * lap, 0), min(end - 3600 * lap, 3600))
        if from < to { red.push((from, to - from)) }
      }
    }

    wedges = protractor.wedges(ring, "overrun")
    expect wedges.map(wedge => (wedge.from, wedge.length)) == red
    expect wedges.all(wedge => 240 + 22 * day <= wedge.inner < wedge.outer <= 262 + 22 * day)
  }
}
