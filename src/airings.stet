// Makes airings out of a playout system's rows. Each is one entry from then on.
import ./logs { Entry, PlayoutRow }
import ./times { Length }

// A presenter may talk for this long between two rows of one airing.
const longest_pause = 60

pub fn join(rows: [PlayoutRow]) -> List<Entry> {
  proved require are_in_order(rows)

  // Every row is in exactly one airing.
  claim rows_of(result) == rows
  claim every airing in result { spans_its_rows(airing) }
  claim every i in 1..result.size { result[i - 1].start <= result[i].start }

  var joined = List<Entry>()
  for at, row in rows {
    invariant rows_of(joined) == rows[..at]
    invariant every airing in joined { spans_its_rows(airing) }
    invariant every airing in joined {
      every earlier in airing.rows { rows[..at].has(earlier) }
    }

    if joined.last() is some(latest) and carries_on(latest, row) {
      extend(edit joined[joined.size - 1], row)
    } else {
      joined.push(begin(row))
    }
  }

  joined
}

fn carries_on(airing: Entry, row: PlayoutRow) -> Bool {
  row.name.key == airing.name.key and row.start <= airing.end() + longest_pause
}

// Deals one airing's rows into a part for each of these planned lengths, until the rows run out.
pub fn deal(rows: [PlayoutRow], lengths: [Length]) -> List<Entry> {
  require not lengths.is_empty()
  proved require are_in_order(rows) and have_one_name(rows)
  claim rows_of(result) == rows and result.size <= lengths.size
  claim every part in result {
    spans_its_rows(part) and every row in part.rows { rows.has(row) }
  }

  var parts = List<Entry>(), dealt = 0
  for at, length in lengths {
    invariant 0 <= dealt <= rows.size and rows_of(parts) == rows[..dealt] and parts.size == at
    invariant at < lengths.size or dealt == rows.size

    rest = rows[dealt..]
    if rest.is_empty() { break }
    count = if at == lengths.size - 1 { rest.size } else { nearest_count(rest, length) }
    parts.push(airing_of(rest[..count]))
    dealt += count
  }

  parts
}

// How many of the first rows come nearest to this length: one or more, and the fewer on a tie.
fn nearest_count(rows: [PlayoutRow], length: Length) -> Size {
  due = rows[0].start + length
  var end = rows[0].end(), best_end = end, count: Size = 1
  for at, row in rows {
    if end >= due { break }
    end = max(end, row.end())
    if (end - due).abs() < (best_end - due).abs() {
      best_end = end
      count = at + 1
    }
  }

  count
}

fn airing_of(rows: [PlayoutRow]) -> Entry {
  proved require are_in_order(rows) and have_one_name(rows)
  claim result.rows == rows and spans_its_rows(result)

  var airing = begin(rows[0])
  for at in 1..rows.size { extend(edit airing, rows[at]) }
  airing
}

fn begin(row: PlayoutRow) -> Entry {
  Entry { name: row.name, start: row.start, length: row.length, rows: [row] }
}

fn extend(edit airing: Entry, row: PlayoutRow) {
  proved require spans_its_rows(airing) and row.name.key == airing.name.key
  proved require every earlier in airing.rows { earlier.start <= row.start }
  claim spans_its_rows(airing) and airing.rows == old airing.rows + [row]

  airing.length = max(airing.end(), row.end()) - airing.start
  airing.rows.push(row)
}

pub spec fn rows_of(entries: [Entry]) -> [PlayoutRow] { entries.flat_map(entry => entry.rows) }

// It's named as its first row is, and runs from that row's start to its rows' latest end.
pub spec fn spans_its_rows(airing: Entry) -> Bool {
  rows = airing.rows
  rows.size > 0
    and are_in_order(rows)
    and have_one_name(rows)
    and airing.name == rows[0].name
    and airing.start == rows[0].start
    and (every row in rows { row.end() <= airing.end() })
    and any row in rows { row.end() == airing.end() }
}

pub spec fn are_in_order(rows: [PlayoutRow]) -> Bool {
  every i in 0..rows.size {
    every j in i..rows.size { rows[i].start <= rows[j].start }
  }
}

pub spec fn have_one_name(rows: [PlayoutRow]) -> Bool {
  every row in rows { row.name.key == rows[0].name.key }
}

// An entry is either one line of a log, or is joined from rows.
pub spec fn is_well_formed(entry: Entry) -> Bool { entry.rows.is_empty() or spans_its_rows(entry) }

// It's all of that airing, or is made of some of its rows.
pub spec fn is_cut_from(part: Entry, whole: Entry) -> Bool {
  part.name.key == whole.name.key
    and whole.start <= part.start
    and part.end() <= whole.end()
    and (part == whole or (spans_its_rows(part) and every row in part.rows { whole.rows.has(row) }))
}

// This leaves out the pauses between an airing's rows, where sharing may cut it.
pub spec fn has_row_at(entry: Entry, second: Int) -> Bool {
  if entry.rows.is_empty() { return entry.start <= second < entry.end() }
  any row in entry.rows { row.start <= second < row.end() }
}
