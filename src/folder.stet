// Reads a village from its folder of CSV files.
import io
import ./layout { Layout }
import ./load_file { Numbering, read_load_file }
import ./loads
import ./sheet { Sheet }
import ./supply { Supply }
import ./village { PeakTotal, Roster, Sheets, Village }
import ./wiring { Wiring }

pub fn read_village(supply: Supply, folder: Path) -> Village {
  read_quickly(supply, folder) else Village.read(supply, Sheets {
    cables: read_sheet(folder, "cables.csv"),
    wires: read_sheet(folder, "wires.csv"),
    loads: read_sheet(folder, "loads.csv"),
    customers: read_sheet(folder, "customers.csv"),
    waiting: read_sheet(folder, "waiting.csv"),
  })
}

fn read_sheet(folder: Path, file: Str) -> Sheet {
  Sheet { file, text: io.read_text("{folder}/{file}") }
}

// Returns none if anything is wrong. The plain reader then finds the first thing that is.
fn read_quickly(supply: Supply, folder: Path) -> Village? {
  cables = try readable_sheet(folder, "cables.csv")
  wires = try readable_sheet(folder, "wires.csv")
  customers = try readable_sheet(folder, "customers.csv")
  waiting = try readable_sheet(folder, "waiting.csv")
  (table, roster) = try read_load_file(supply, "{folder}/loads.csv", names => {
    // This runs before the loads are read, so the customers' peaks are added up afterward.
    read = Roster.read(Wiring.read(cables, wires), names, customers, waiting, _ => {}) catch _ {
      return none
    }

    number_by_line(read, names.size)
  })

  var total = PeakTotal.new(table)
  for customer in roster.customers {
    total.add(customer) catch _ { return none }
  }

  Village.of(supply, roster, table)
}

fn readable_sheet(folder: Path, file: Str) -> Sheet? {
  read_sheet(folder, file) catch _ { none }
}

// Numbers the profiles so that each line's are together in a block, since they're read together.
fn number_by_line(take roster: Roster, width: Size) -> Numbering<Roster> {
  layout = Layout.of(roster.wiring.network)
  var lines = List.filled(width, layout.lines.size)
  for customer in roster.customers { lines[customer.profile] = layout.places[customer.pole].line }

  var columns = loads.in_order(width), profiles = copy columns
  columns.sort_by_int(column => lines[column])
  for profile, column in columns { profiles[column] = u32(profile) }
  for edit customer in roster.customers { customer.profile = profiles[customer.profile] }

  Numbering { profiles, extra: roster }
}
