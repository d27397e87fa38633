// Joins a playout system's rows into airings, each of which is one entry from then on.
import ./logs { Entry, PlayoutRow }

// A presenter may talk for this long between two rows of one airing.
const longest_pause = 60

// `rows` are in the order that they aired.
pub fn join(rows: [PlayoutRow]) -> List<Entry> {
  var joined = List<Entry>()
  for row in rows {
    if joined.last() is some(latest) and carries_on(latest, row) {
      extend(edit joined[joined.size - 1], row)
    } else {
      joined.push(begin(row))
    }
  }

  joined
}

fn carries_on(airing: Entry, row: PlayoutRow) -> Bool {
  row.name.key == airing.name.key and row.start <= airing.end() + longest_pause
}

fn begin(row: PlayoutRow) -> Entry {
  Entry { name: row.name, start: row.start, length: row.length, rows: [row] }
}

fn extend(edit airing: Entry, row: PlayoutRow) {
  airing.length = max(airing.end(), row.end()) - airing.start
  airing.rows.push(row)
}
