// Reads the operator's CSV files, and says where a mistake in one is.
import csv
import unicode

pub data Sheet { file: Text, text: Text }

// A mistake in the input. It has no line if it's about a whole file.
pub data Mistake { file: Text, line: Int?, message: Text }

Mistake is Shown {
  fn text(self) -> Text {
    if @line is some(line) { "{@file}, line {line}: {@message}" } else { "{@file}: {@message}" }
  }
}

pub data Row<T> { line: Int, cells: T }

// A name has no spaces around it, and is safe to print in the report.
pub type Name { pub readonly value: Text }

pub Name is Shown {
  fn text(self) -> Text { @value }
}

pub Name is FromText {
  misfit = "can't be blank or have control characters"

  fn read(cell: Str) -> Name? {
    value = unicode.trim(cell)
    for c in value.chars {
      if c.is_unsafe_to_print() { return none }
    }

    if value.is_blank() { none } else { Name { value } }
  }
}

pub fn Sheet.mistake(self, line: Int?, message: Str) -> Mistake {
  Mistake { file: @file, line, message }
}

// Reads a row from each line. CSV allows a line break in quotes, but then two ditto marks would
// hide the rows between them. So it fails once it reaches `broken_line`, whatever follows.
pub type Reader { pub readonly parser: csv.Reader, broken_line: Size? }

// Returns a reader that has read the heading.
pub fn Sheet.reader(self) -> Reader {
  broken_line = @first_broken_line()
  parser = {
    var named = csv.named_reader(@text, ',')
    named.rename_columns(name => unicode.trim(name))
    named
  } catch e {
    @fail_if_reached(broken_line, e.line)
    fail @mistake(e.line, "{e.kind.message()}")
  }

  @fail_if_reached(broken_line, parser.line)
  Reader { parser, broken_line }
}

// Moves the reader to the next row, and returns false if there's none.
pub fn Sheet.advance(self, edit reader: Reader) -> Bool {
  has_row = reader.parser.next() catch e {
    @fail_if_reached(reader.broken_line, e.line)
    fail @mistake(e.line, "{e.kind.message()}")
  }

  @fail_if_reached(reader.broken_line, reader.parser.line)
  has_row
}

// Returns the number of the first line that breaks inside quotes, by an LF or a CR.
fn Sheet.first_broken_line(self) -> Size? {
  if not @text.has('"') { return none }
  lines = @text.lines()
  for index, line in lines {
    (start, rest) = line.cut('\r')
    is_last = rest is none and index == lines.size - 1
    if is_last or start.count("\"") % 2 == 0 { continue }
    _ = csv.rows(start, ',') catch e {
      if e.kind is :unclosed_quote { return index + 1 }
    }
  }

  none
}

fn Sheet.fail_if_reached(self, broken_line: Size?, reached: Size) {
  message = "a quote isn't closed on this line, so a cell runs over more than one line"
  if broken_line is some(line) and line <= reached { fail @mistake(line, message) }
}

// Reads each row as a record. Other columns are ignored, so the operator can keep notes in them.
// The file may lack the columns in `optional`.
pub fn Sheet.rows<T: csv.Csv + Owned>(self, optional: [Str] = []) -> List<Row<T>> {
  var reader = @reader(), rows = List<Row<T>>()

  // Without this, a file that's empty or has lost its heading could pass for one with no rows.
  for column in csv.column_names<T>() {
    if not reader.parser.names.has(column) and not optional.has(column) {
      fail @mistake(none, "there's no column called {column}")
    }
  }

  options = csv.RecordOptions { allow_missing: optional, trim_cells: true }
  while @advance(edit reader) {
    cells = reader.parser.decode<T>(options) catch e {
      fail @mistake(e.line, "{e.column}: {e.message}")
    }

    rows.push(Row { line: reader.parser.line, cells })
  }

  rows
}
