// All that's known about a village: its wires, its customers, its waiting list and their loads.
import csv
import parallel
import unicode
import ./load_sheet { LoadSheet, too_much_current }
import ./loads { Loads }
import ./network { Draw, Milliamps, max_total_milliamps }
import ./sheet { Name, Sheet }
import ./supply { Supply }
import ./wiring { Wiring }

pub table Phase | letter: Str {
  a             | "A"
  b             | "B"
  c             | "C"
}

fn Phase.read(cell: Str) -> Phase? {
  Phase.all.first_where(phase => phase.letter.equals_no_case_ascii(unicode.trim(cell)))
}

// Someone who is connected or waiting. `profile` is their column among the village's loads.
// `wanted` is the phase that an applicant asked for, if any.
pub data Customer { name: Text, pole: Size, profile: Size, wanted: Phase? }

// `customer` is an index into the village's customers.
pub data Connection { customer: Size, phase: Phase }

pub data Village {
  supply: Supply,
  wiring: Wiring,
  hours: List<Text>,  // what loads.csv calls each hour
  loads: Loads,
  customers: List<Customer> = [],  // those who are connected, and then those who are waiting
  connected: List<Connection> = [],
  waiting: List<Size> = [],
} where hours.size == loads.slots.size

// All that the four smaller files say.
pub data Roster {
  wiring: Wiring,
  customers: List<Customer>,
  connected: List<Connection>,
  waiting: List<Size>,
}

pub data Sheets { cables: Sheet, wires: Sheet, loads: Sheet, customers: Sheet, waiting: Sheet }

data CustomerRow { name: Name, pole: Name, phase: Text, load: Name }
data WaitingRow { name: Name, pole: Name, load: Name, wanted_phase: Text = "" }

CustomerRow is csv.Csv
WaitingRow is csv.Csv

// Returns the current that a customer draws in an hour.
pub fn Village.milliamps(self, customer: Size, hour: Size) -> Milliamps {
  @loads.milliamps(@customers[customer].profile, hour)
}

// Returns what those of the connections that are on a phase draw in an hour.
pub fn Village.draws(self, connections: [Connection], phase: Phase, hour: Size) -> List<Draw> {
  connections.filter(connection => connection.phase == phase).map(connection => Draw {
    pole: @customers[connection.customer].pole,
    milliamps: @milliamps(connection.customer, hour),
  })
}

pub fn Village.read(supply: Supply, sheets: Sheets) -> Village {
  wiring = Wiring.read(sheets.cables, sheets.wires)
  table = LoadSheet.read(supply, sheets.loads)
  var total = PeakTotal.new(table)
  roster = Roster.read(wiring, table.names, sheets.customers, sheets.waiting, customer => {
    total.add(customer)
  })

  Village.of(supply, roster, table)
}

pub fn Village.of(supply: Supply, take roster: Roster, take table: LoadSheet) -> Village {
  Roster { wiring, customers, connected, waiting } = take roster
  LoadSheet { hours, loads, .. } = take table
  Village { supply, wiring, hours, loads, customers, connected, waiting }
}

// `check` sees each customer as they're read, so that the mistake that's reported is the first.
pub fn Roster.read(
  take wiring: Wiring,
  profile_names: [Text],
  customers_sheet: Sheet,
  waiting_sheet: Sheet,
  check: fn(Customer) fails BadCustomer,
) -> Roster {
  var roll = Roll.new(wiring, profile_names)
  var connected = List<Connection>(), waiting = List<Size>()

  for row in customers_sheet.rows<CustomerRow>() {
    CustomerRow { name, pole, phase: letter, load } = row.cells
    phase =
      Phase.read(letter) else fail customers_sheet.mistake(row.line, "phase: has to be A, B or C")
    customer = roll.add(name.value, pole.value, load.value, none, check) catch e {
      fail customers_sheet.mistake(row.line, e.message)
    }

    connected.push(Connection { customer, phase })
  }

  for row in waiting_sheet.rows<WaitingRow>(optional: ["wanted_phase"]) {
    WaitingRow { name, pole, load, wanted_phase } = row.cells
    wanted = Phase.read(wanted_phase)
    if wanted is none and not unicode.trim(wanted_phase).is_empty() {
      fail waiting_sheet.mistake(row.line, "wanted_phase: has to be A, B, C or blank")
    }

    customer = roll.add(name.value, pole.value, load.value, wanted, check) catch e {
      fail waiting_sheet.mistake(row.line, e.message)
    }

    waiting.push(customer)
  }

  Roster { wiring, customers: roll.customers, connected, waiting }
}

// Collects the customers from both files, and checks each against what came before.
type Roll {
  poles: Map<Text, Size>,
  profiles: Map<Text, Size>,
  customers: List<Customer> = [],
  names: Set<Text> = Set(),
}

pub type BadCustomer { message: Text }

fn Roll.new(wiring: Wiring, profile_names: [Text]) -> Roll {
  var roll = Roll { poles: Map(), profiles: Map() }
  for pole, name in wiring.pole_names { roll.poles[name] = pole }
  for profile, name in profile_names { roll.profiles[name] = profile }

  roll
}

// Returns the new customer's index.
fn Roll.add(
  edit self,
  name: Str,
  pole_name: Str,
  load: Str,
  wanted: Phase?,
  check: fn(Customer) fails BadCustomer,
) -> Size {
  pole = @poles.get(pole_name) else fail BadCustomer { message: "no wire goes to {pole_name}" }
  profile = @profiles.get(load) else fail BadCustomer { message: "there's no load called {load}" }
  if @names.has(name) { fail BadCustomer { message: "{name} is listed twice" } }
  customer = Customer { name, pole, profile, wanted }
  check(customer)

  @names.add(name)
  @customers.push(customer)
  @customers.size - 1
}

// Adds up customers' peak currents, and fails once they pass the limit. `peaks` has each profile's.
pub type PeakTotal { peaks: List<Milliamps>, milliamps: Int = 0 }

pub fn PeakTotal.new(table: LoadSheet) -> PeakTotal {
  PeakTotal { peaks: parallel.filled_by(table.names.size, profile => table.loads.peak(profile)) }
}

pub fn PeakTotal.add(edit self, customer: Customer) {
  @milliamps += @peaks[customer.profile]
  if @milliamps > max_total_milliamps { fail BadCustomer { message: too_much_current } }
}
