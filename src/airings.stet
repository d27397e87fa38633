// Makes airings out of a playout system's rows. Each is one entry from then on.
import ./logs { Entry, PlayoutRow }
import ./times { Length }

// A presenter may talk for this long between two rows of one airing.
const longest_pause = 60

// `rows` are in the order that they aired.
pub fn join(rows: [PlayoutRow]) -> List<Entry> {
  var joined = List<Entry>()
  for row in rows {
    if joined.last() is some(latest) and carries_on(latest, row) {
      extend(edit joined[joined.size - 1], row)
    } else {
      joined.push(begin(row))
    }
  }

  joined
}

fn carries_on(airing: Entry, row: PlayoutRow) -> Bool {
  row.name.key == airing.name.key and row.start <= airing.end() + longest_pause
}

// Deals one airing's rows into a part for each of these planned lengths, until the rows run out.
pub fn deal(rows: [PlayoutRow], lengths: [Length]) -> List<Entry> {
  require not lengths.is_empty()

  var parts = List<Entry>(), dealt = 0
  for at, length in lengths {
    rest = rows[dealt..]
    if rest.is_empty() { break }
    count = if at == lengths.size - 1 { rest.size } else { nearest_count(rest, length) }
    parts.push(airing_of(rest[..count]))
    dealt += count
  }

  parts
}

// How many of the first rows come nearest to this length. It's at least one, and the fewer on a
// tie.
fn nearest_count(rows: [PlayoutRow], length: Length) -> Size {
  due = rows[0].start + length
  var end = rows[0].end(), best_end = end, count: Size = 1
  for at, row in rows {
    if end >= due { break }
    end = max(end, row.end())
    if (end - due).abs() < (best_end - due).abs() {
      best_end = end
      count = at + 1
    }
  }

  count
}

fn airing_of(rows: [PlayoutRow]) -> Entry {
  var airing = begin(rows[0])
  for row in rows[1..] { extend(edit airing, row) }
  airing
}

fn begin(row: PlayoutRow) -> Entry {
  Entry { name: row.name, start: row.start, length: row.length, rows: [row] }
}

fn extend(edit airing: Entry, row: PlayoutRow) {
  airing.length = max(airing.end(), row.end()) - airing.start
  airing.rows.push(row)
}
