import sim
import system { FakeDisk }
import ./plan { Plan }
import ./samples { Sketch, any_sketch }

with Fs, Disk, FileInfo, FileControl = FakeDisk.new()

const usual = Supply { source: 210, minimum: 200 }

fn save(sketch: Sketch) { save_sheets(sketch.sheets()) }

fn save_sheets(sheets: Sheets) {
  Sheets { cables, wires, loads: table, customers, waiting } = sheets
  io.make_folders("village")
  for each_sheet in [cables, wires, table, customers, waiting] {
    io.save("village/{each_sheet.file}", each_sheet.text)
  }
}

fn failure() -> Text {
  _ = read_village(usual, "village") catch e { return "{e}" }
  "none"
}

test "the quick reader takes a good folder, and its plan is the plain reader's" (size: u8) {
  sketch = any_sketch(size)
  save(sketch)
  read = read_quickly(usual, "village") else panic("nothing is wrong")
  expect Plan.of(read) == Plan.of(sketch.village())
}

// Puts spaces of any kind around each cell that isn't a number, including the headings.
fn padded(plain: Sheet) -> Sheet {
  spaces = ["", "", " ", "\t", "\u{a0}", " \u{a0} ", "\u{2009}", "\u{202f}", "\u{3000}"]
  lines = plain.text.lines().map(
    line => line.split(',')
      .map(cell => {
        if cell.to_float() is none {
          "{sim.one_of(spaces)}{cell}{sim.one_of(spaces)}"
        } else {
          "{cell}"
        }
      })
      .join(",")
  )

  Sheet { file: plain.file, text: lines.join("\n") }
}

test "spaces around names and headings change nothing, for either reader" (size: u8) {
  plain = any_sketch(size).sheets()
  save_sheets(plain)
  expected = read_quickly(usual, "village") else panic("nothing is wrong")

  spaced = Sheets {
    cables: padded(plain.cables),
    wires: padded(plain.wires),
    loads: padded(plain.loads),
    customers: padded(plain.customers),
    waiting: padded(plain.waiting),
  }

  save_sheets(spaced)
  expect Village.read(usual, spaced) == Village.read(usual, plain)
  expect read_quickly(usual, "village") == expected
}

test "the total current still has its limit" {
  full = Sketch { loads: "hour,city,lamp\nnoon,400000000,1\n", customers: "Lagos,far,A,city\n" }
  save(full)
  expect read_quickly(usual, "village") is not none
  save(Sketch { ..full, waiting: "Ada,far,lamp\n" })
  expect failure().contains("waiting.csv, line 2: the loads come to more than 2,000,000 amps")
}

test "of two things that are wrong, the one in the earlier file is reported" {
  save(Sketch { loads: "hour,home\nnoon,x\n", waiting: "Ada,moon,home\n" })
  expect failure().contains("loads.csv, line 2")
  io.remove("village/waiting.csv")
  io.remove("village/loads.csv")
  expect failure().contains("village/loads.csv")
}
