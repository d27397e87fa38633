// Finds the time that jingles took between segments. A jingle inside an airing is a part of it.
import ./logs { Entry }
import ./schedule { Hour }
import ./times { Span }

// Returns the stretches of an hour in which a jingle was on and no entry was, earliest first.
pub fn between_segments(hour: Hour, jingles: [Span], entries: [Entry]) -> List<Span> {
  claim every second: Int {
    is_during(second, result)
      == (hour.start() <= second < hour.end()
        and is_during(second, jingles)
        and not any entry in entries { entry.start <= second < entry.end() })
  }

  // No second is counted twice.
  claim are_apart(result)

  top = hour.start()
  var is_between = List.filled(times.hour, false)
  for done, jingle in jingles {
    invariant is_between.size == 3600
      and every at in 0..3600 { is_between[at] == is_during(top + at, jingles[..done]) }

    mark(edit is_between, jingle.start - top, jingle.end - top, true)
  }

  for done, entry in entries {
    invariant is_between.size == 3600 and every at in 0..3600 {
      is_between[at]
        == (is_during(top + at, jingles)
          and not any other in entries[..done] { other.start <= top + at < other.end() })
    }

    mark(edit is_between, entry.start - top, entry.end() - top, false)
  }

  stretches(is_between, top)
}

fn mark(edit seconds: [Bool], from: Int, until: Int, value: Bool) {
  claim every at in 0..seconds.size {
    seconds[at] == if from <= at < until { value } else { (old seconds)[at] }
  }

  for at in max(from, 0)..min(until, seconds.size) { seconds[at] = value }
}

// Returns each run of marked seconds. The first of the `seconds` is at `top`.
fn stretches(seconds: [Bool], top: Int) -> List<Span> {
  claim are_apart(result)
  claim every moment: Int {
    is_during(moment, result) == (top <= moment < top + seconds.size and seconds[moment - top])
  }

  var found = List<Span>()
  for at, is_marked in seconds {
    invariant are_apart(found) and every span in found { span.end <= top + at }

    if not is_marked { continue }
    second = top + at
    if found.last()?.end == second {
      found[found.size - 1].end += 1
    } else {
      found.push(Span { start: second, end: second + 1 })
    }
  }

  found
}

pub spec fn is_during(second: Int, spans: [Span]) -> Bool {
  any span in spans { span.start <= second < span.end }
}

pub spec fn are_apart(spans: [Span]) -> Bool {
  (every span in spans { span.start < span.end })
    and every i in 1..spans.size { spans[i - 1].end < spans[i].start }
}
