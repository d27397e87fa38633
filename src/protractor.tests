// Measures the shapes in an SVG, and shares no code with what drew them.
import math { pi }

// A place on a face. A wedge's middle may be at half a second, so angles are counted in those.
pub data Spot { half_seconds: Int, radius: Int }

// A part of a band. `from` is in seconds past the hour.
pub data Wedge { from: Int, length: Int, inner: Int, outer: Int }

// Returns this attribute of each element whose class begins with these words.
pub fn attributes(svg: Str, class: Str, name: Str) -> List<Text> {
  svg.split('<').filter_map(tag => {
    if not "{try attribute(tag, "class")} ".starts_with("{class} ") { return none }
    attribute(tag, name)
  })
}

fn attribute(tag: Str, name: Str) -> Text? {
  rest = try tag.cut_text(" {name}='").1
  rest.cut('\'').0
}

// Reads a point such as 232,0.
pub fn spot(point: Str) -> Spot {
  [x, y] = point.split(',').filter_map(part => part.to_float()) else panic("that isn't a point")
  Spot {
    half_seconds: rounded(x.atan2(-y) / pi * 3600.0).floor_mod(7200),
    radius: rounded(x.hypot(y)),
  }
}

fn rounded(value: F64) -> Int { value.round().to_int() else panic("that isn't a number") }

// Returns the two ends of each straight line of this class.
pub fn lines(svg: Str, class: Str) -> List<(Spot, Spot)> {
  attributes(svg, class, "d").map(path => {
    [from, to] = path.words().list() else panic("that isn't a line")
    (spot(from.trim_prefix("M")), spot(to.trim_prefix("L")))
  })
}

pub fn wedges(svg: Str, class: Str) -> List<Wedge> {
  attributes(svg, class, "d").map(path => wedge(path) else panic("that isn't a wedge"))
}

// A wedge goes clockwise along its outer edge, straight in, and back along its inner edge.
fn wedge(path: Str) -> Wedge? {
  (outside, inside) = (try (try path.strip_prefix("M")).strip_suffix(" Z")).cut_text(" L")
  (start, length) = try edge(outside, is_clockwise: true)
  (turn, length_back) = try edge(try inside, is_clockwise: false)
  if length_back != length or turn.half_seconds != (start.half_seconds + length) % 7200 {
    return none
  }

  if start.half_seconds % 2 != 0 or length % 2 != 0 { return none }
  Wedge {
    from: start.half_seconds / 2,
    length: length / 2,
    inner: turn.radius,
    outer: start.radius,
  }
}

// Follows arcs around the center, and returns where they began and how many half seconds they span.
fn edge(path: Str, is_clockwise: Bool) -> (Spot, Int)? {
  parts = path.split('A').list()
  start = spot(parts[0].trim())
  var at = start.half_seconds, length = 0
  for arc in parts[1..] {
    [radii, "0", "0", sweep, point] = arc.words().list() else return none
    end = spot(point)
    step =
      (if is_clockwise { end.half_seconds - at } else { at - end.half_seconds }).floor_mod(7200)
    is_round =
      radii.split(',').all(radius => radius.to_float().map(r => rounded(r)) == start.radius)
    if (sweep == "1") != is_clockwise or step > 3600 or end.radius != start.radius or not is_round {
      return none
    }

    at = end.half_seconds
    length += step
  }

  (start, length)
}
