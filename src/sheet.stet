// Reads the operator's CSV files, and says where a mistake in one is.
import csv
import unicode

pub data Sheet { file: Text, text: Text }

// A mistake in the input. It has no line if it's about a whole file.
pub data Mistake { file: Text, line: Int?, message: Text }

Mistake is Shown {
  fn text(self) -> Text {
    if @line is some(line) { "{@file}, line {line}: {@message}" } else { "{@file}: {@message}" }
  }
}

pub data Row<T> { line: Int, cells: T }

// A name has no spaces around it, and is safe to print in the report.
pub type Name { pub readonly value: Text }

pub Name is Shown {
  fn text(self) -> Text { @value }
}

pub Name is FromText {
  misfit = "can't be blank or have control characters"

  fn read(cell: Str) -> Name? {
    value = unicode.trim(cell)
    for c in value.chars {
      if c.is_unsafe_to_print() { return none }
    }

    if value.is_blank() { none } else { Name { value } }
  }
}

pub fn Sheet.mistake(self, line: Int?, message: Str) -> Mistake {
  Mistake { file: @file, line, message }
}

// Returns a reader that has read the heading.
pub fn Sheet.reader(self) -> csv.Reader {
  var reader = csv.named_reader(@text, ',') catch e { fail @syntax_mistake(e) }
  if has_line_break(reader.names) { fail @mistake(reader.line, runs_over) }
  reader.rename_columns(name => unicode.trim(name)) catch e { fail @syntax_mistake(e) }
  reader
}

// Moves the reader to the next row, and returns false if there's none.
pub fn Sheet.advance(self, edit reader: csv.Reader) -> Bool {
  has_row = reader.next() catch e { fail @syntax_mistake(e) }
  if has_row and has_line_break(reader.row) { fail @mistake(reader.line, runs_over) }
  has_row
}

// CSV allows a line break in quotes, but then two ditto marks would hide the rows between them.
pub const line_breaks = ascii_set("\r\n")
const runs_over = "a quote isn't closed on this line, so a cell runs over more than one line"

fn has_line_break(cells: [Text]) -> Bool {
  cells.any(cell => cell.find_in(line_breaks) is not none)
}

// A quote that's left open can spoil a later line, so it's reported in place of what it led to.
fn Sheet.syntax_mistake(self, failure: csv.ParseError) -> Mistake {
  lines = @text.lines()
  for index, line in lines[..lines.size - 1].first_items(failure.line) {
    _ = csv.rows(line, ',') catch e {
      if e.kind is :unclosed_quote { return @mistake(index + 1, runs_over) }
    }
  }

  @mistake(failure.line, "{failure.kind.message()}")
}

// Reads each row as a record. Other columns are ignored, so the operator can keep notes in them.
// The file may lack the columns in `optional`.
pub fn Sheet.rows<T: csv.Csv + Owned>(self, optional: [Str] = []) -> List<Row<T>> {
  var reader = @reader(), rows = List<Row<T>>()

  // Without this, a file that's empty or has lost its heading could pass for one with no rows.
  for column in csv.column_names<T>() {
    if not reader.names.has(column) and not optional.has(column) {
      fail @mistake(none, "there's no column called {column}")
    }
  }

  options = csv.RecordOptions { allow_missing: optional, trim_cells: true }
  while @advance(edit reader) {
    cells = reader.decode<T>(options) catch e { fail @mistake(e.line, "{e.column}: {e.message}") }

    rows.push(Row { line: reader.line, cells })
  }

  rows
}
