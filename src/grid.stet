// The three phases with their customers connected, and who would be worst off with one more.
import ./drop_table { Change, DropTable }
import ./network { Microohms, Milliamps }
import ./shared_resistance { SharedResistance }
import ./vectors { add_currents, largest, largest_while_drawing }
import ./village { Connection, Phase, Village }

// One customer's drop in one hour, in nanovolts.
pub data Dip { customer: Size, hour: Size, drop: Int }

// One phase. Everyone on it at a pole has the same voltage, so the first listed stands for them.
type Line { drops: DropTable, customers: List<Size> = [], first_at_pole: List<Size?> }

// `corrections` is zero unless a wire has been restrung. Then it has that wire's change in
// resistance for each pole beyond it, which saves building a table for every upgrade that's tried.
pub type Grid { resistance: Frozen<SharedResistance>, corrections: List<i32>, lines: List<Line> }

// Returns the grid with the village's present customers.
pub fn Grid.new(village: Village) -> Grid {
  network = village.wiring.network
  lines = Phase.all.map(_ => Line {
    drops: DropTable.new(network.pole_count(), village.hours.size),
    first_at_pole: List.filled(network.pole_count(), none),
  })

  var grid = Grid {
    resistance: Frozen.of(SharedResistance.of(network)),
    corrections: List.filled(network.pole_count(), 0),
    lines,
  }

  for connection in village.connected { grid.connect(village, connection) }

  grid.settle()
  grid
}

pub fn Grid.connect(edit self, village: Village, connection: Connection) {
  Connection { customer, phase } = connection
  change = @change_for(village, customer)
  edit line = @lines[Int(phase)]
  line.drops.add(change)
  line.customers.push(customer)

  edit first = line.first_at_pole[village.customers[customer].pole]
  first = min(first else customer, customer)
}

// Returns the grid as it would be with another resistance in the wire that feeds `pole`. The grid
// has to have the village's own wires. Each pole beyond that wire gains or loses the difference
// times the wire's current.
pub fn Grid.restrung(self, village: Village, pole: Size, microohms: Microohms) -> Grid {
  network = village.wiring.network
  difference = i32(microohms) - network.wires[pole].microohms
  is_beyond = network.poles_beyond(pole)
  corrections = is_beyond.map(is_fed => if is_fed { difference } else { 0 })

  var lines = copy @lines
  for edit line in lines {
    var flow: List<Milliamps> = List.filled(village.hours.size, 0)
    for customer in line.customers {
      if is_beyond[village.customers[customer].pole] {
        add_currents(edit flow, village.milliamps(customer))
      }
    }

    line.drops.add(Change.new(corrections, flow))
  }

  Grid { resistance: @resistance, corrections, lines }
}

// Changes no answer, but makes the next ones quicker.
pub fn Grid.settle(edit self) {
  for edit line in @lines { line.drops.settle() }
}

// Returns the largest drop that a new connection would have a part in. That's the applicant's own
// in any hour, or someone else's in an hour when the applicant adds to it. A tie goes to the
// applicant, then to the customer who's listed first, and then to the earliest hour.
pub fn Grid.worst_dip_with(self, village: Village, connection: Connection) -> Dip {
  Connection { customer: applicant, phase } = connection
  line = @lines[Int(phase)]
  change = @change_for(village, applicant)
  own_pole = village.customers[applicant].pole
  var worst = worst_hour(applicant, line.drops.row_with(own_pole, change))

  // Most poles are ruled out by their ceilings, so only a few rows are multiplied.
  for Neighbor { customer, pole, ceiling } in line.neighbors(own_pole, change) {
    if ceiling < worst.drop { break }
    row = line.drops.row_with(pole, change)
    drop = largest_while_drawing(row, change.milliamps)
    wins_tie = worst.customer != applicant and customer < worst.customer
    if drop > worst.drop or (drop == worst.drop and wins_tie) {
      worst = Dip { customer, hour: first_hour_drawing(row, drop, change), drop }
    }
  }

  worst
}

// Returns the drop that a customer on a new connection's phase would have with it, in one hour.
pub fn Grid.drop_with(
  self,
  village: Village,
  connection: Connection,
  customer: Size,
  hour: Size,
) -> Int {
  pole = village.customers[customer].pole
  shared = @shared(village.customers[connection.customer].pole, pole)
  @lines[Int(connection.phase)].drops.at(pole, hour)
    + Int(shared) * village.milliamps(connection.customer)[hour]
}

// Returns a connected customer's largest drop, in the first hour that has it.
pub fn Grid.worst_dip_of(self, village: Village, connection: Connection) -> Dip {
  Connection { customer, phase } = connection
  worst_hour(customer, @lines[Int(phase)].drops.row(village.customers[customer].pole))
}

fn Grid.shared(self, pole: Size, other: Size) -> i32 {
  correction = if @corrections[pole] != 0 { @corrections[other] } else { 0 }
  @resistance.row(pole)[other] + correction
}

fn Grid.change_for(self, village: Village, customer: Size) -> Change {
  pole = village.customers[customer].pole
  shared = List.filled_by(@corrections.size, other => @shared(pole, other))
  Change.new(shared, village.milliamps(customer))
}

// `ceiling` is a number that the customer's drop wouldn't exceed.
data Neighbor { customer: Size, pole: Size, ceiling: Int }

// Lists the other poles where a change would lower someone's voltage, highest ceiling first.
fn Line.neighbors(self, own_pole: Size, change: Change) -> List<Neighbor> {
  var neighbors = List<Neighbor>()
  for pole, first in @first_at_pole {
    if first is some(customer) and pole != own_pole and change.lowers_voltage_at(pole) {
      ceiling = @drops.ceiling(pole) + change.ceiling(pole)
      neighbors.push(Neighbor { customer, pole, ceiling })
    }
  }

  neighbors.sort_by_int(neighbor => -neighbor.ceiling)
  neighbors
}

fn worst_hour(customer: Size, row: [Int]) -> Dip {
  drop = largest(row)
  hour = row.find(drop) else panic("a row has an hour, and no drop is negative")
  Dip { customer, hour, drop }
}

fn first_hour_drawing(row: [Int], drop: Int, change: Change) -> Size {
  for hour, milliamps in change.milliamps {
    if milliamps > 0 and row[hour] == drop { return hour }
  }

  panic("the drop came from one of those hours")
}
