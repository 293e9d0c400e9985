import sim
import system { FakeDisk }

with Fs, Disk, FileInfo, FileControl = FakeDisk.new()

const usual = Supply { source: 230, minimum: 216.2 }

data Contents { hours: List<Text>, currents: Map<Text, List<Int>> }

fn contents_of(sheet: LoadSheet) -> Contents {
  var currents = Map<Text, List<Int>>()
  for profile, name in sheet.names {
    currents[name] =
      List.filled_by(sheet.hours.size, hour => Int(sheet.loads.milliamps(profile, hour)))
  }

  Contents { hours: sheet.hours, currents }
}

// Numbers the profiles backward, to show that each column's loads stay with its name.
fn read_backward() -> Contents? {
  (sheet, _) = try read_load_file(usual, "loads.csv", names => {
    Numbering { profiles: loads.in_order(names.size).reversed(), extra: 0 }
  })

  contents_of(sheet)
}

fn quickly(text: [u8]) -> Contents? {
  io.save("loads.csv", text)
  read_backward()
}

fn plainly(text: [u8]) -> Contents? {
  sheet = Sheet { file: "loads.csv", text: try text.utf8() }
  contents_of(LoadSheet.read(usual, sheet) catch _ { return none })
}

fn any_text(width: Size, hour_count: Size) -> Text {
  ending = sim.one_of(["\n", "\r\n"])
  var lines: List<Text> = ["hour" + List.filled_by(width, profile => ",p{profile}").join("")]
  for hour in 0..hour_count {
    top = sim.one_of([10, 10, 100, 300, 20_000])
    lines.push("{hour}" + List.filled_by(width, _ => ",{Sim.below(top)}").join(""))
  }

  lines.join(ending) + sim.one_of(["", ending, ending + ending])
}

test "the usual ways to write a file are read here" {
  text = each(
    "hour,a,b\n1,2,3\n4,5,6\n",
    "\u{feff}hour, a,b\r\n 1 ,2,3\r\n4,5,6",
    "hour,a,b\n\n\r\n1,2,3\n\n4,5,6\n\n",
    "\"hour\",\"a,\",\"b\"\n\"Jan 1, noon\",2,3\n\"Jan 1, dusk\",\"5\",6\n",
    "hour,a,b\nỌ̀sán, 2, +3\n\u{feff}4,05,123456\n",
    "hour\n1\n2\n",
  )

  expect quickly(text) is not none and quickly(text) == plainly(text)
}

test "a mistake is left to the plain reader" {
  rows = each(
    "",
    "\n",
    "1,2\n",
    "1,2\n3,4\n",
    "1,2,3,4\n",
    "1,2,3\n1,2,3\n",
    "1,2,3\n4",
    " ,2,3\n",
    "1,,3\n",
    "1,2,-3\n",
    "1,2,999999999\n",
    "\r1,2,3\n",
    "1,2,3\r",
    "1,2,3\r\r\n",
    "1\",2,3\n",
    "1\t2,2,3\n",
    "\"1\n\",2,3\n",
    "1,\"2\r\",3\n",
  )

  expect quickly("hour,a,b\n{rows}") is none and plainly("hour,a,b\n{rows}") is none
}

test "so is a bad heading, a file that isn't UTF-8, or one that's missing" {
  expect read_backward() is none
  expect quickly(each("", "hour,a", "time,a\n1,2\n", "hour,a,a\n1,2,3\n", "hour,\n1,2\n")) is none
  expect quickly(concat(["hour,a\n", [u8(0xff)], ",2\n"])) is none
}

test "generated files are read as the plain reader reads them" (size: u8) {
  text = any_text(sim.one_of([1, 3, 40]), 1 + size % 70)
  expect quickly(text) is not none and quickly(text) == plainly(text)
}

test "a damaged file is never read differently" (size: u8) {
  var text = any_text(1 + size % 3, 1 + size % 5).into_bytes()
  for _ in 0..1 + Sim.below(3) {
    at = Sim.below(text.size)
    if Sim.below(2) == 0 { _ = text.remove(at) }
    if Sim.below(4) != 0 { text.insert(at, sim.one_of("\n\n\r,\" 07-x".bytes)) }
  }

  if quickly(text) is some(contents) { expect plainly(text) == contents }
}

test "a file of several pieces, with long rows or short ones" {
  (width, hour_count) = each((6000, 9), (2, 14_000))
  text = any_text(width, hour_count)
  expect text.size > 2 << 16
  expect quickly(text) is not none and quickly(text) == plainly(text)
}
