import sim
import ./load_sheet { read_watts }
import ./loads { in_order }
import ./supply { Supply }

const usual = Supply { source: 230, minimum: 216.2 }

// Returns the currents in a row, by the vector code.
fn currents_in(cells: Str, width: Size) -> List<Int>? {
  scale = Scale.new(usual)
  var rows = Rows.new(width)
  var text = concat([List.filled(margin, u8('7')), ",", cells, List.filled(margin, u8(','))])
  if not read_cells(edit rows, scale, 3, edit text, margin + 1, margin + 1 + cells.size) {
    return none
  }

  (block, _) = rows.pack(scale, in_order(width))
  List.filled_by(width, profile => Int(block.milliamps(profile, 3)))
}

fn plain_currents_in(cells: Str, width: Size) -> List<Int>? {
  var currents = List<Int>()
  for cell in cells.split(',') {
    if not cell.bytes.all(byte => byte.is_digit()) { return none }
    currents.push(try usual.current(try read_watts(cell)))
  }

  if currents.size == width { currents } else { none }
}

fn any_cells(count: Size) -> List<Text> {
  List.filled_by(count, _ => {
    digits = sim.one_of([1, 1, 1, 2, 2, 3, 4, 5, 6, 8])
    Sim.below(10.pow(digits)).zero_pad(sim.one_of([1, 1, digits, 12]))
  })
}

test "plain numbers are read as the plain code reads them" (size: u8) {
  width = 1 + size % 150
  cells = any_cells(width).join(",")
  expect currents_in(cells, width) is not none
  expect currents_in(cells, width) == plain_currents_in(cells, width)
}

test "one odd cell is noticed, wherever it falls in a vector" {
  odd = each("", " 1", "1 ", "+1", "-1", "1.5", "/", ":", "1\r", "\"1\"", "4294967296", "999999999")
  for before in [0, 1, 28, 29, 30, 31, 32, 33] {
    for first in ["1", "12"] {
      expect currents_in("{first},{"5,".repeat(before)}{odd},7", before + 3) is none
      expect currents_in("{first},{"5,".repeat(before)}{odd}", before + 2) is none
    }
  }
}

test "a long cell is read, wherever it falls in a vector" {
  before = each(27..34)
  cells = "{each("1", "12")},{"5,".repeat(before)}{each("10000", "00000007", "432400000")}"
  expect currents_in(cells, before + 2) is not none
  expect currents_in(cells, before + 2) == plain_currents_in(cells, before + 2)
}

test "a row with too few or too many cells is refused" {
  expect currents_in("1,2", 3) is none
  expect currents_in("1,2,3,4", 3) is none
  expect currents_in("1,".repeat(500) + "1", 3) is none
}
