// Reads a morning as a playout system logs it, with each song, spot and jingle under its own title.
import glob
import ./airings
import ./logs { Entry, Morning, PlayoutRow, Skip }
import ./names { Name, is_blank_name, segment_name }
import ./schedule { Hour }
import ./sheet { Row }
import ./times { Span }

const columns: [Str] = ["logged", "segment"]

// `pattern` is for a name's key. `segment` is none for a jingle.
type Rule { pattern: Text, segment: Name? }

// Says which segment each logged title is a part of.
pub type Playout { rules: List<Rule> }

pub fn parse(text: Str, hours: [Hour]) -> Playout {
  planned = Set.of(hours.flat_map(hour => hour.slots.map(slot => slot.segment.name.key)))
  var rules = List<Rule>()
  for row in sheet.read_rows(text, columns, is_blank_name) { rules.push(parse_rule(row, planned)) }
  Playout { rules }
}

fn parse_rule(row: Row, planned: Set<Text>) -> Rule {
  logged = row.get("logged")
  if logged.is_empty() { fail row.expected("logged", "a name such as MUS *") }

  // Only a star is special here, and a title may well have a question mark.
  pattern = Name(logged).key.replace("\\", "\\\\").replace("?", "\\?")
  if row.get("segment").is_empty() { return Rule { pattern, segment: none } }
  segment = segment_name(row)
  if not planned.has(segment.key) { fail row.expected("segment", "in the plan, or blank") }
  Rule { pattern, segment }
}

// Returns none for a jingle.
fn Playout.rename(self, logged: Name) -> Name? {
  rule =
    @rules.first_where(rule => glob.matches_wildcard(rule.pattern, logged.key)) else return logged
  rule.segment
}

fn Playout.row(self, line: Entry) -> PlayoutRow? {
  name = try @rename(line.name)
  PlayoutRow { name, logged: line.name.text, start: line.start, length: line.length }
}

// Gives a morning's rows their segments' names, sets its jingles aside, and joins the rest.
pub fn Playout.interpret(self, morning: Morning) -> Morning {
  proved require logs.are_in_order([morning])
  claim result.date == morning.date and logs.are_in_order([result])

  // Every row that aired, except a jingle, is in exactly one airing.
  claim airings.rows_of(result.entries) == morning.entries.filter_map(entry => @row(entry))
  claim every entry in result.entries { airings.spans_its_rows(entry) }

  var rows = List<PlayoutRow>(), jingles = List<Span>()
  for entry in morning.entries {
    match @row(entry) {
      some(row) => rows.push(row)
      none => jingles.push(Span { start: entry.start, end: entry.end() })
    }
  }

  skips = morning.skips.filter_map(skip => Skip { ..skip, name: try @rename(skip.name) })
  Morning { date: morning.date, entries: airings.join(rows), skips, jingles }
}
