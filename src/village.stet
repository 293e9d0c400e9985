// All that's known about a village: its wires, its customers, its waiting list and their loads.
import csv
import ./network { Draw, Milliamps, max_total_milliamps }
import ./sheet { Name, Sheet, is_name }
import ./supply { Supply }
import ./wiring { Wiring }

pub table Phase | letter: Str {
  a             | "A"
  b             | "B"
  c             | "C"
}

// Someone who is connected or waiting. `profile` is an index into the village's profiles.
pub data Customer { name: Text, pole: Size, profile: Size }

// `customer` is an index into the village's customers.
pub data Connection { customer: Size, phase: Phase }

// One column of loads.csv, as the current in each hour. Any number of customers can share it.
pub data Profile { name: Text, milliamps: List<Milliamps> }

pub data Village {
  supply: Supply,
  wiring: Wiring,
  hours: List<Text>,  // what loads.csv calls each hour
  profiles: List<Profile>,
  customers: List<Customer> = [],  // those who are connected, and then those who are waiting
  connected: List<Connection> = [],
  waiting: List<Size> = [],
}

pub data Sheets { cables: Sheet, wires: Sheet, loads: Sheet, customers: Sheet, waiting: Sheet }

data CustomerRow { name: Name, pole: Name, phase: Text, load: Name }
data WaitingRow { name: Name, pole: Name, load: Name }

CustomerRow is csv.Csv
WaitingRow is csv.Csv

// Returns the current that a customer draws in each hour.
pub fn Village.milliamps(self, customer: Size) -> [Milliamps] {
  @profiles[@customers[customer].profile].milliamps
}

// Returns what those of the connections that are on a phase draw in an hour.
pub fn Village.draws(self, connections: [Connection], phase: Phase, hour: Size) -> List<Draw> {
  connections.filter(connection => connection.phase == phase).map(connection => Draw {
    pole: @customers[connection.customer].pole,
    milliamps: @milliamps(connection.customer)[hour],
  })
}

pub fn Village.read(supply: Supply, sheets: Sheets) -> Village {
  wiring = Wiring.read(sheets.cables, sheets.wires)
  (hours, profiles) = read_loads(supply, sheets.loads)
  var roll = Roll.new(wiring, profiles), connected = List<Connection>(), waiting = List<Size>()

  for row in sheets.customers.rows<CustomerRow>() {
    CustomerRow { name, pole, phase: letter, load } = row.cells
    phase = Phase.all.first_where(each => each.letter == letter.upper_ascii())
      else fail sheets.customers.mistake(row.line, "phase: has to be A, B or C")
    customer = roll.add(name, pole, load) catch e {
      fail sheets.customers.mistake(row.line, e.message)
    }

    connected.push(Connection { customer, phase })
  }

  for row in sheets.waiting.rows<WaitingRow>() {
    WaitingRow { name, pole, load } = row.cells
    customer = roll.add(name, pole, load) catch e {
      fail sheets.waiting.mistake(row.line, e.message)
    }

    waiting.push(customer)
  }

  Village { supply, wiring, hours, profiles, customers: roll.customers, connected, waiting }
}

const too_much_current = "the loads come to more than 2,000,000 amps"

// Reads the hours' labels from the first column, and a profile in watts from each of the others.
fn read_loads(supply: Supply, sheet: Sheet) -> (List<Text>, List<Profile>) {
  var reader = sheet.reader(), hours = Set<Text>()
  if reader.names.first() != "hour" { fail sheet.mistake(none, "the first column has to be hour") }
  if not reader.names.all(name => is_name(name)) {
    fail sheet.mistake(none, "a heading can't be blank or have control characters")
  }

  var profiles = reader.names[1..].map(name => Profile { name, milliamps: [] })
  while sheet.advance(edit reader) {
    hour = reader.row[0].trim()
    if not is_name(hour) {
      fail sheet.mistake(reader.line, "hour: can't be blank or have control characters")
    }

    if hours.has(hour) {
      fail sheet.mistake(reader.line, "the hour {hour} is listed twice")
    }

    hours.add(hour)
    for column, edit profile in profiles {
      watts = read_watts(reader.row[column + 1]) else fail sheet.mistake(
        reader.line,
        "{profile.name}: has to be whole watts, from 0 to 4,294,967,295",
      )
      milliamps = supply.current(watts) else fail sheet.mistake(reader.line, too_much_current)
      profile.milliamps.push(milliamps)
    }
  }

  // With no hours, every applicant would be approved.
  if hours.is_empty() { fail sheet.mistake(none, "there are no hours") }
  (hours.keys(), profiles)
}

fn read_watts(cell: Str) -> u32? { u32.of(try cell.trim().to_int()) }

// Collects the customers from both files, and checks each against what came before.
type Roll {
  poles: Map<Text, Size>,
  profiles: Map<Text, Size>,
  peaks: List<Milliamps>,  // of each profile
  customers: List<Customer> = [],
  names: Set<Text> = Set(),
  total_milliamps: Int = 0,
}

type BadCustomer { message: Text }

fn Roll.new(wiring: Wiring, profiles: [Profile]) -> Roll {
  var roll = Roll { poles: Map(), profiles: Map(), peaks: [] }
  for pole, name in wiring.pole_names { roll.poles[name] = pole }
  for index, profile in profiles {
    roll.profiles[profile.name] = index
    roll.peaks.push(profile.milliamps.max() else panic("there's at least one hour"))
  }

  roll
}

// Returns the new customer's index.
fn Roll.add(edit self, name: Str, pole_name: Str, load: Str) -> Size {
  pole = @poles.get(pole_name) else fail BadCustomer { message: "no wire goes to {pole_name}" }
  profile = @profiles.get(load) else fail BadCustomer { message: "there's no load called {load}" }
  if @names.has(name) { fail BadCustomer { message: "{name} is listed twice" } }
  @total_milliamps += @peaks[profile]
  if @total_milliamps > max_total_milliamps { fail BadCustomer { message: too_much_current } }

  @names.add(name)
  @customers.push(Customer { name, pole, profile })
  @customers.size - 1
}
