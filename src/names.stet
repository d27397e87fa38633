// The names of segments: how they're read, and which spellings are the same name.
import unicode
import ./sheet { Row }

// The headings under which a cell holds a name, in whichever file they appear.
const name_columns: [Str] = ["segment", "logged"]

// The name of a segment. Two names are the same if their keys are.
pub type Name { pub readonly text: Text, pub readonly key: Text }

pub fn Name.new(text: Str) -> Name {
  // Invisible characters go first, since one may part two spaces, or a letter from its accent.
  var visible = ""
  for c in text.chars {
    if not is_invisible(c) { visible.push_char(c) }
  }

  Name { text, key: unicode.name_key(sheet.tidy(visible)) }
}

pub fn segment_name(row: Row) -> Name {
  text = row.get("segment")
  if text.is_empty() { fail row.expected("segment", "a name") }
  if text.char_list().any(c => unicode.category(c) is :control) {
    fail row.error("the segment's name has a control character in it")
  }

  Name(text)
}

// Invisible characters don't keep a name from being blank, though they count in any other cell.
pub fn is_blank_name(column: Str, cell: Str) -> Bool {
  cell.chars.all(c => c.is_space() or is_invisible(c)) and name_columns.has(column)
}

// Soft hyphens, zero-width characters and direction marks, which come along with pasted text.
fn is_invisible(c: Char) -> Bool {
  c is '\u{ad}' | '\u{200b}'..='\u{200f}' | '\u{2060}' | '\u{feff}'
}
