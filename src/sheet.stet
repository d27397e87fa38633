// Reads the rows of a CSV file that people keep, with errors that name the line.
import csv
import unicode

// The columns that hold names, in which invisible characters don't count.
const name_columns: [Str] = ["segment", "logged"]

pub data BadLine { line: Int, message: Text }

pub type Row { pub readonly line: Int, cells: Map<Text, Text> }

// A column that the file leaves out counts as blank.
pub fn Row.get(self, column: Str) -> Str { @cells.get(column) else "" }

pub fn Row.error(self, take message: Text) -> BadLine { BadLine { line: @line, message } }

// The error for a cell that doesn't hold what its column is for.
pub fn Row.expected(self, column: Str, what: Str) -> BadLine {
  found = if @get(column).is_empty() { "blank" } else { "'{@get(column)}'" }
  @error("{column} should be {what}, but is {found}")
}

// Returns the rows that aren't blank. Columns are found by name, in any order and any case.
pub fn read_rows(text: Str, required: [Str]) -> List<Row> {
  var rows = List<Row>()
  {
    var reader = csv.named_reader(text, ',')
    reader.rename_columns(name => unicode.name_key(name))
    for column in required {
      if not reader.names.any(name => name == column) {
        fail BadLine { line: 1, message: "there's no column named {column}" }
      }
    }

    while reader.next() {
      var cells = Map<Text, Text>()
      for at, cell in reader.row {
        column = reader.names[at]
        cells[column] = if looks_blank(cell) and name_columns.has(column) { "" } else { tidy(cell) }
      }

      if cells.any((_, cell) => not cell.is_empty()) { rows.push(Row { line: reader.line, cells }) }
    }
  } catch csv.ParseError(e) {
    fail BadLine { line: e.line, message: "{e.kind.message()}" }
  }

  rows
}

fn tidy(text: Str) -> Text { unicode.words(text).join(" ") }

// Soft hyphens, zero-width characters and direction marks, which come along with pasted text.
fn is_invisible(c: Char) -> Bool {
  c is '\u{ad}' | '\u{200b}'..='\u{200f}' | '\u{2060}' | '\u{feff}'
}

fn looks_blank(text: Str) -> Bool { text.chars.all(c => c.is_space() or is_invisible(c)) }

// The name of a segment. Two names are the same if their keys are.
pub type Name { pub readonly text: Text, pub readonly key: Text }

pub fn Name.new(text: Str) -> Name {
  // Invisible characters go first, since one may part two spaces, or a letter from its accent.
  var visible = ""
  for c in text.chars {
    if not is_invisible(c) { visible.push_char(c) }
  }

  Name { text, key: unicode.name_key(tidy(visible)) }
}

pub fn Row.segment_name(self) -> Name {
  text = @get("segment")
  if text.is_empty() { fail @expected("segment", "a name") }
  if text.char_list().any(c => unicode.category(c) is :control) {
    fail @error("the segment's name has a control character in it")
  }

  Name(text)
}
