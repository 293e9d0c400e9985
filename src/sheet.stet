// Reads the operator's CSV files, and says where a mistake in one is.
import csv
import unicode

pub data Sheet { file: Text, text: Text }

// A mistake in the input. It has no line if it's about a whole file.
pub data Mistake { file: Text, line: Int?, message: Text }

Mistake is Shown {
  fn text(self) -> Text {
    if @line is some(line) { "{@file}, line {line}: {@message}" } else { "{@file}: {@message}" }
  }
}

pub data Row<T> { line: Int, cells: T }

// A name has no spaces around it, and is safe to print in the report.
pub type Name { pub readonly value: Text }

pub Name is Shown {
  fn text(self) -> Text { @value }
}

pub Name is FromText {
  misfit = "can't be blank or have control characters"

  fn read(cell: Str) -> Name? {
    value = unicode.trim(cell)
    for c in value.chars {
      if c.is_unsafe_to_print() { return none }
    }

    if value.is_blank() { none } else { Name { value } }
  }
}

pub fn Sheet.mistake(self, line: Int?, message: Str) -> Mistake {
  Mistake { file: @file, line, message }
}

// Reads a row from each line. CSV allows a line break in quotes, but then two ditto marks would
// hide the rows between them. So it fails once it reaches `broken_line`, whatever follows.
pub type Reader { sheet: read Sheet, parser: csv.Reader, broken_line: Size? }

// Returns a reader that has read the heading.
pub fn Sheet.reader(self) -> Reader {
  var reader = Reader {
    sheet: self,
    parser: csv.reader(@text, ','),
    broken_line: @first_broken_line(),
  }

  reader.parse_row((edit parser) => {
    parser = csv.named_reader(@text, ',')
    parser.rename_columns(name => unicode.trim(name))
  })

  reader
}

// Moves to the next row, and returns false if there's none.
pub fn Reader.advance(edit self) -> Bool { @parse_row((edit parser) => parser.next()) }

pub fn Reader.columns(self) -> [Text] { @parser.names }

pub fn Reader.line(self) -> Size { @parser.line }

pub fn Reader.cells(self) -> [Text] { @parser.row }

// The heading and each later row are parsed through here, so none can get past a broken line.
fn Reader.parse_row<T>(edit self, parse: fn(edit csv.Reader) -> T fails csv.ParseError) -> T {
  parsed = parse(edit @parser) catch e {
    fail @broken_up_to(e.line) else @sheet.mistake(e.line, "{e.kind.message()}")
  }

  if @broken_up_to(@parser.line) is some(mistake) { fail mistake }
  parsed
}

// Returns the mistake of a line that's broken, if it's no later than `reached`.
fn Reader.broken_up_to(self, reached: Size) -> Mistake? {
  line = try @broken_line
  message = "a quote isn't closed on this line, so a cell runs over more than one line"
  if line <= reached { @sheet.mistake(line, message) } else { none }
}

// Returns the number of the first line that breaks inside quotes, by an LF or a CR.
fn Sheet.first_broken_line(self) -> Size? {
  if not @text.has('"') { return none }
  lines = @text.lines()
  for index, line in lines {
    // A lone CR is a line break too, but `lines` doesn't split there. The parser refuses one that's
    // outside quotes, so what follows it never matters.
    (start, after_cr) = line.cut('\r')

    // A quote that's open at the end of the file has no line to run into. The parser reports it.
    ends_file = after_cr is none and index == lines.size - 1
    if not ends_file and ends_inside_quotes(start) { return index + 1 }
  }

  none
}

fn ends_inside_quotes(text: Str) -> Bool {
  // Counting is quicker than parsing, but an odd quote may be a stray one that opens nothing.
  if text.count("\"") % 2 == 0 { return false }
  _ = csv.rows(text, ',') catch e { return e.kind is :unclosed_quote }
  false
}

// Reads each row as a record. Other columns are ignored, so the operator can keep notes in them.
// The file may lack the columns in `optional`.
pub fn Sheet.rows<T: csv.Csv + Owned>(self, optional: [Str] = []) -> List<Row<T>> {
  var reader = @reader(), rows = List<Row<T>>()

  // Without this, a file that's empty or has lost its heading could pass for one with no rows.
  for column in csv.column_names<T>() {
    if not reader.columns().has(column) and not optional.has(column) {
      fail @mistake(none, "there's no column called {column}")
    }
  }

  options = csv.RecordOptions { allow_missing: optional, trim_cells: true }
  while reader.advance() {
    cells = reader.parser.decode<T>(options) catch e {
      fail @mistake(e.line, "{e.column}: {e.message}")
    }

    rows.push(Row { line: reader.line(), cells })
  }

  rows
}
