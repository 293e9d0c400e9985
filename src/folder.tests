import sim
import system { FakeDisk }
import ./plan { Plan }
import ./samples { Sketch, any_sketch, map_sheets }

with Fs, Disk, FileInfo, FileControl = FakeDisk.new()

const usual = Supply { source: 210, minimum: 200 }

fn save(sketch: Sketch) { save_sheets(sketch.sheets()) }

fn save_sheets(sheets: Sheets) {
  Sheets { cables, wires, loads: table, customers, waiting } = sheets
  io.make_folders("village")
  for each_sheet in [cables, wires, table, customers, waiting] {
    io.save("village/{each_sheet.file}", each_sheet.text)
  }
}

fn failure() -> Text {
  _ = read_village(usual, "village") catch e { return "{e}" }
  "none"
}

test "the quick reader takes a good folder, and its plan is the plain reader's" (size: u8) {
  sketch = any_sketch(size)
  save(sketch)
  read = read_quickly(usual, "village") else panic("nothing is wrong")
  expect Plan.of(read) == Plan.of(sketch.village())
}

// Puts spaces of any kind around each cell that isn't a number, including the headings.
fn padded(plain: Sheet) -> Sheet {
  spaces = ["", "", " ", "\t", "\u{a0}", " \u{a0} ", "\u{2009}", "\u{202f}", "\u{3000}"]
  lines = plain.text.lines().map(
    line => line.split(',')
      .map(cell => {
        if cell.to_float() is none {
          "{sim.one_of(spaces)}{cell}{sim.one_of(spaces)}"
        } else {
          "{cell}"
        }
      })
      .join(",")
  )

  Sheet { file: plain.file, text: lines.join("\n") }
}

test "spaces around names and headings change nothing, for either reader" (size: u8) {
  plain = any_sketch(size).sheets()
  save_sheets(plain)
  expected = read_quickly(usual, "village") else panic("nothing is wrong")

  spaced = map_sheets(plain, padded)
  save_sheets(spaced)
  expect Village.read(usual, spaced) == Village.read(usual, plain)
  expect read_quickly(usual, "village") == expected
}

fn quoted(cell: Str) -> Text { "\"{cell.replace("\"", "\"\"")}\"" }

// Returns a sheet's cells, with a column of notes anywhere if the file can have one.
fn noted_rows(plain: Sheet) -> List<List<Text>> {
  var rows = plain.text.lines().map(line => line.split(',').map(cell => "{cell}"))
  if plain.file != "loads.csv" {
    column = Sim.below(rows[0].size + 1)
    for edit row in rows {
      row.insert(column, sim.one_of(["", "paid", "paid, in full", "\""]))
    }
  }

  rows
}

// Saves rows as any program might, and returns the line on which each begins.
fn save_rows(file: Str, rows: [List<Text>]) -> List<Int> {
  ending = sim.one_of(["\n", "\r\n"])
  var text = "{sim.one_of(["", "\u{feff}"])}", starts = List<Int>()
  for row in rows {
    if Sim.below(8) == 7 { text += ending }
    starts.push(1 + text.count("\n"))
    cells = row.map(cell => {
      needs_quotes = cell.find_in(ascii_set(",\"\r\n")) is not none
      if needs_quotes or Sim.below(4) == 3 { quoted(cell) } else { cell }
    })

    text += cells.join(",") + ending
  }

  io.save("village/{file}", text)
  starts
}

test "any cell may be quoted, and none may have a line break" (size: u8) {
  sheets = any_sketch(size).sheets()
  save_sheets(sheets)
  expected = Plan.of(read_village(usual, "village"))

  Sheets { cables, wires, loads: table, customers, waiting } = sheets
  chosen = sim.one_of([cables, wires, table, customers, waiting])
  var rows = noted_rows(chosen)
  _ = save_rows(chosen.file, rows)
  expect Plan.of(read_village(usual, "village")) == expected

  row = sim.one_of([0, Sim.below(rows.size)])
  edit cell = rows[row][Sim.below(rows[row].size)]
  cell.insert(sim.one_of([0, cell.size / 2, cell.size]), sim.one_of(["\n", "\r\n", "\r"]))
  line = save_rows(chosen.file, rows)[row]
  expect failure().contains("{chosen.file}, line {line}: ")
  expect failure().contains("a cell runs over more than one line")
}

test "stray quotes never join two lines into one row" (size: u8) {
  cells = ["", "x", "\"", "\"x", "x\"", "\"\"", "\"\"\"", "\"x\""]
  lines = List.filled_by(1 + size % 4, name => {
    "{sim.one_of(["", sim.one_of(cells)])},{name},far,home,{sim.one_of(cells)}\n"
  })

  save(Sketch { waiting_columns: "first,name,pole,load,last", waiting: lines.join("") })
  village = read_village(usual, "village") catch sheet.Mistake(_) { return }
  expect village.waiting.size == lines.size
}

test "a quote that's left open is reported where its row begins, unless a mistake comes first" {
  runs_over = "a quote isn't closed on this line, so a cell runs over more than one line"
  (waiting, message) = each(
    ("1,far,home,\"\n2,far,home,\n", "line 2: {runs_over}"),
    ("1,far,home,\"\n2,far,home,\"paid\"\n", "line 2: {runs_over}"),
    ("1,far,home,\"\n2,\",home,\n", "line 2: {runs_over}"),
    ("1,far,home,\n2,far,home,\"", "line 3: a quote isn't closed"),
    ("1,far,home,5\" pipe\n2,far,home,\n", "line 2: an unquoted cell contains a quote"),
    ("1\n2,far,home,\"\n\"\n", "line 2: a row has a different number of cells than the header"),
  )

  save(Sketch { waiting_columns: "name,pole,load,note", waiting })
  expect failure() == "waiting.csv, {message}"
}

test "the total current still has its limit" {
  full = Sketch { loads: "hour,city,lamp\nnoon,400000000,1\n", customers: "Lagos,far,A,city\n" }
  save(full)
  expect read_quickly(usual, "village") is not none
  save(Sketch { ..full, waiting: "Ada,far,lamp\n" })
  expect failure().contains("waiting.csv, line 2: the loads come to more than 2,000,000 amps")
}

test "too much current is reported before a mistake on a later line" {
  save(Sketch {
    loads: "hour,city\nnoon,400000000\n",
    customers: "Lagos,far,A,city\nKano,far,B,city\nAda,moon,C,city\n",
  })

  expect failure() == "customers.csv, line 3: the loads come to more than 2,000,000 amps"
}

test "of two things that are wrong, the one in the earlier file is reported" {
  save(Sketch { loads: "hour,home\nnoon,x\n", waiting: "Ada,moon,home\n" })
  expect failure().contains("loads.csv, line 2")
  io.remove("village/waiting.csv")
  io.remove("village/loads.csv")
  expect failure().contains("village/loads.csv")
}
