// Shapes on a clock face whose center is at 0,0. A place on it is a number of seconds past the
// hour, which goes clockwise from the top, and a radius.
import markup
import math { tau }
import unicode
import ./times

pub data Point { x: F64, y: F64 }

Point is Shown {
  fn text(self) -> Text { "{number(@x)},{number(@y)}" }
}

// The space between two circles.
pub data Band { inner: F64, outer: F64 }

pub fn Band.middle(self) -> F64 { (@inner + @outer) / 2.0 }
pub fn Band.width(self) -> F64 { @outer - @inner }

// Rounds a coordinate, so that the file stays small. Adding 0 turns -0 into 0.
pub fn number(value: F64) -> F64 { (value * 100.0).round() / 100.0 + 0.0 }

fn turns(second: F64) -> F64 { second / F64(times.hour) }

pub fn point(second: F64, radius: F64) -> Point {
  angle = turns(second) * tau
  Point { x: radius * angle.sin(), y: -radius * angle.cos() }
}

pub fn degrees(second: F64) -> F64 { number(turns(second) * 360.0) }

pub fn arc_length(seconds: Int, radius: F64) -> F64 { turns(F64(seconds)) * tau * radius }

// An SVG arc can't be a whole circle, so this goes in two halves.
fn sweep(from: F64, to: F64, radius: F64) -> Text {
  arc = "A{number(radius)},{number(radius)} 0 0 {if to > from { 1 } else { 0 }}"
  "{arc} {point((from + to) / 2.0, radius)} {arc} {point(to, radius)}"
}

// The path around a part of a band.
pub fn sector(from: Int, to: Int, band: Band) -> Text {
  require 0 < to - from <= times.hour

  (start, end) = (F64(from), F64(to))
  outside = "M{point(start, band.outer)} {sweep(start, end, band.outer)}"
  "{outside} L{point(end, band.inner)} {sweep(end, start, band.inner)} Z"
}

// The path straight across a band.
pub fn spoke(second: Int, band: Band) -> Text {
  "M{point(F64(second), band.inner)} L{point(F64(second), band.outer)}"
}

// Lines of text that are centered on a place and run along its spoke, never upside down.
pub fn spoke_label(second: F64, radius: F64, class: Str, lines: [Text]) -> Html {
  turn = degrees(second) + if turns(second) < 0.5 { -90.0 } else { 90.0 }
  transform = "translate({point(second, radius)}) rotate({number(turn)})"
  var spans = List<Html>()
  for at, line in lines {
    y = 4 + 14 * at - 7 * (lines.size - 1)
    spans.push("<tspan x='0' y='{y}'>{line}</tspan>")
  }

  "<text class='{class}' transform='{transform}'>{spans}</text>"
}

// Level text that's centered on a place.
pub fn label(second: F64, radius: F64, class: Str, text: Str) -> Html {
  at = point(second, radius)
  "<text class='{class}' x='{number(at.x)}' y='{number(at.y)}' dy='.35em'>{text}</text>"
}

// Cuts text down to about this many ems of bold type. An SVG can't know its reader's font, so the
// widths are estimates.
pub fn shorten(text: Str, ems: F64) -> Text {
  if estimated_ems(text) <= ems { return text }
  var kept = "", width = estimated_ems("…")
  for letter in unicode.graphemes(text) {
    width += estimated_ems(letter)
    if width > ems { break }
    kept.add(letter)
  }

  "{kept.trim_end()}…"
}

fn estimated_ems(text: Str) -> F64 {
  var total = 0.0
  for c in text.chars {
    total += match c {
      ' ' | 'i' | 'l' | 'I' | 'j' | 't' | 'f' | 'r' => 0.33
      'm' | 'w' | 'M' | 'W' | '…' => 0.9
      else => F64(unicode.char_width(c)) * if unicode.is_upper(c) { 0.73 } else { 0.58 }
    }
  }

  total
}

expect shorten("Good Morning Lagos", 10.2) == "Good Morning Lagos"
expect shorten("GOOD MORNING LAGOS", 10.2) == "GOOD MORNING L…"
expect "{point(0.0, 10.0)} {point(900.0, 10.0)} {point(1800.0, 10.0)}" == "0,-10 10,0 0,10"

expect sector(0, 1800, Band { inner: 1.0, outer: 2.0 })
  == "M0,-2 A2,2 0 0 1 2,0 A2,2 0 0 1 0,2 L0,1 A1,1 0 0 0 1,0 A1,1 0 0 0 0,-1 Z"
