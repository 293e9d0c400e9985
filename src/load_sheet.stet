// Reads loads.csv, which has a label and a load for each profile in each hour.
import ./loads { Loads }
import ./scale { Scale }
import ./sheet { Name, Reader, Sheet }
import ./supply { Supply }

// `hours` and `names` are what the file calls each hour and each profile.
pub data LoadSheet { hours: List<Text>, names: List<Text>, loads: Loads }

pub const too_much_current = "the loads come to more than 2,000,000 amps"

// Reads the hours' labels from the first column, and a profile in watts from each of the others.
pub fn LoadSheet.read(supply: Supply, sheet: Sheet) -> LoadSheet {
  var (reader, names) = read_heading(sheet)
  var hours = Set<Text>(), rows = List<List<u32>>()
  while reader.advance() {
    (line, cells) = (reader.line(), reader.cells())
    hour = Name.read(cells[0])
      else fail sheet.mistake(line, "hour: can't be blank or have control characters")
    if hours.has(hour.value) { fail sheet.mistake(line, "the hour {hour} is listed twice") }

    hours.add(hour.value)
    var row = List<u32>()
    for column, name in names {
      watts = read_watts(cells[column + 1])
        else fail sheet.mistake(line, "{name}: has to be whole watts, from 0 to 4,294,967,295")
      if supply.current(watts) is none { fail sheet.mistake(line, too_much_current) }
      row.push(watts)
    }

    rows.push(row)
  }

  // With no hours, every applicant would be approved.
  if hours.is_empty() { fail sheet.mistake(none, "there are no hours") }
  loads = Loads.of(Scale.new(supply), names.size, rows)
  LoadSheet { hours: hours.keys(), names, loads }
}

// Returns a reader that's past the heading, and the profiles' names.
pub fn read_heading(sheet: Sheet) -> (Reader, List<Text>) {
  reader = sheet.reader()
  if reader.columns().first() != "hour" {
    fail sheet.mistake(none, "the first column has to be hour")
  }

  if reader.columns().any(name => Name.read(name) is none) {
    fail sheet.mistake(none, "a heading can't be blank or have control characters")
  }

  names = copy reader.columns()[1..]
  (reader, names)
}

pub fn read_watts(cell: Str) -> u32? { u32.of(try cell.trim().to_int()) }
