// Reads the rows of a CSV file that people keep, with errors that name the line.
import csv
import unicode

pub data BadLine { line: Int, message: Text }

pub type Row { pub readonly line: Int, cells: Map<Text, Text> }

// A column that the file leaves out counts as blank.
pub fn Row.get(self, column: Str) -> Str { @cells.get(column) else "" }

pub fn Row.error(self, take message: Text) -> BadLine { BadLine { line: @line, message } }

// The error for a cell that doesn't hold what its column is for.
pub fn Row.expected(self, column: Str, what: Str) -> BadLine {
  found = if @get(column).is_empty() { "blank" } else { "'{@get(column)}'" }
  @error("{column} should be {what}, but is {found}")
}

// Returns the rows that aren't blank. Columns are found by name, in any order and any case.
// A cell is blank if it has only spaces, or if `is_also_blank` says so of its heading and its text.
pub fn read_rows(text: Str, required: [Str], is_also_blank: fn(Str, Str) -> Bool) -> List<Row> {
  var rows = List<Row>()
  {
    var reader = csv.named_reader(text, ',')
    reader.rename_columns(name => unicode.name_key(name))
    for column in required {
      if not reader.names.any(name => name == column) {
        fail BadLine { line: 1, message: "there's no column named {column}" }
      }
    }

    while reader.next() {
      var cells = Map<Text, Text>()
      for at, cell in reader.row {
        column = reader.names[at]
        cells[column] = if is_also_blank(column, cell) { "" } else { tidy(cell) }
      }

      if cells.any((_, cell) => not cell.is_empty()) { rows.push(Row { line: reader.line, cells }) }
    }
  } catch csv.ParseError(e) {
    fail BadLine { line: e.line, message: "{e.kind.message()}" }
  }

  rows
}

// Leaves one space between words, and none around them.
pub fn tidy(text: Str) -> Text { unicode.words(text).join(" ") }
