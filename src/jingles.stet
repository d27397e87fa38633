// Finds the time that jingles took between segments. A jingle inside an airing is a part of it.
import ./logs { Entry }
import ./schedule { Hour }
import ./times { Span }

// Returns the stretches of an hour in which a jingle was on and no entry was, earliest first.
pub fn between_segments(hour: Hour, jingles: [Span], entries: [Entry]) -> List<Span> {
  top = hour.start()
  var is_between = List.filled(times.hour, false)
  for jingle in jingles {
    mark(edit is_between, jingle.start - top, jingle.end - top, true)
  }

  for entry in entries {
    mark(edit is_between, entry.start - top, entry.end() - top, false)
  }

  stretches(is_between, top)
}

fn mark(edit seconds: [Bool], from: Int, until: Int, value: Bool) {
  for at in max(from, 0)..min(until, seconds.size) { seconds[at] = value }
}

// Returns each run of marked seconds. The first of the `seconds` is at `top`.
fn stretches(seconds: [Bool], top: Int) -> List<Span> {
  var found = List<Span>()
  for at, is_marked in seconds {
    if not is_marked { continue }
    second = top + at
    if found.last()?.end == second {
      found[found.size - 1].end += 1
    } else {
      found.push(Span { start: second, end: second + 1 })
    }
  }

  found
}
