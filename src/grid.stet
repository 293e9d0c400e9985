// A line's three phases with their customers, and who would be worst off with one more.
import ./drop_table { Change, DropTable }
import ./line { Line, Member }
import ./network { Microohms, Milliamps }
import ./shared_resistance { SharedResistance }
import ./vectors { add_currents, largest, largest_while_drawing }
import ./village { Phase, Village }

// One customer's drop in one hour, in nanovolts.
pub data Dip { customer: Size, hour: Size, drop: Int }

// One phase. Everyone on it at a pole has the same voltage, so the first listed stands for them.
type Feeder { drops: DropTable, members: List<Member> = [], first_at_pole: List<Size?> }

// `corrections` is zero unless a wire has been restrung. Then it has that wire's change in
// resistance for each pole beyond it, which saves building a table for every upgrade that's tried.
pub type Grid {
  resistance: Frozen<SharedResistance>,
  corrections: List<i32>,
  feeders: List<Feeder>,
}

// Returns the grid with the line's present customers.
pub fn Grid.new(village: Village, line: Line) -> Grid {
  network = line.network
  feeders = Phase.all.map(_ => Feeder {
    drops: DropTable.new(network.pole_count(), village.hours.size),
    first_at_pole: List.filled(network.pole_count(), none),
  })

  var grid = Grid {
    resistance: Frozen.of(SharedResistance.of(network)),
    corrections: List.filled(network.pole_count(), 0),
    feeders,
  }

  for (member, phase) in line.connected { grid.connect(village, member, phase) }

  grid.settle()
  grid
}

pub fn Grid.connect(edit self, village: Village, member: Member, phase: Phase) {
  change = @change_for(village, member)
  edit feeder = @feeders[Int(phase)]
  feeder.drops.add(change)
  feeder.members.push(member)

  edit first = feeder.first_at_pole[member.pole]
  first = min(first else member.customer, member.customer)
}

// Returns the grid as it would be with another resistance in the wire that feeds `pole`. The grid
// has to have the line's own wires. Each pole beyond that wire gains or loses the difference
// times the wire's current.
pub fn Grid.restrung(self, village: Village, line: Line, pole: Size, microohms: Microohms) -> Grid {
  difference = i32(microohms) - line.network.wires[pole].microohms
  is_beyond = line.network.poles_beyond(pole)
  corrections = is_beyond.map(is_fed => if is_fed { difference } else { 0 })

  var feeders = copy @feeders
  for edit feeder in feeders {
    var flow: List<Milliamps> = List.filled(village.hours.size, 0)
    for member in feeder.members {
      if is_beyond[member.pole] { add_currents(edit flow, village.year(member.customer)) }
    }

    feeder.drops.add(Change.new(corrections, flow))
  }

  Grid { resistance: @resistance, corrections, feeders }
}

// Changes no answer, but makes the next ones quicker.
pub fn Grid.settle(edit self) {
  for edit feeder in @feeders { feeder.drops.settle() }
}

// Returns the largest drop that a new connection would have a part in. That's the applicant's own
// in any hour, or someone else's in an hour when the applicant adds to it. A tie goes to the
// applicant, then to the customer who's listed first, and then to the earliest hour.
pub fn Grid.worst_dip_with(self, village: Village, member: Member, phase: Phase) -> Dip {
  Member { customer: applicant, pole: own_pole, .. } = member
  feeder = @feeders[Int(phase)]
  change = @change_for(village, member)
  var worst = worst_hour(applicant, feeder.drops.row_with(own_pole, change))

  // Most poles are ruled out by their ceilings, so only a few rows are multiplied.
  for Neighbor { customer, pole, ceiling } in feeder.neighbors(own_pole, change) {
    if ceiling < worst.drop { break }
    row = feeder.drops.row_with(pole, change)
    drop = largest_while_drawing(row, change.milliamps)
    wins_tie = worst.customer != applicant and customer < worst.customer
    if drop > worst.drop or (drop == worst.drop and wins_tie) {
      worst = Dip { customer, hour: first_hour_drawing(row, drop, change), drop }
    }
  }

  worst
}

// Returns the drop that a pole would have with a new connection on its phase, in one hour.
pub fn Grid.drop_with(
  self,
  village: Village,
  member: Member,
  phase: Phase,
  pole: Size,
  hour: Size,
) -> Int {
  @feeders[Int(phase)].drops.at(pole, hour)
    + Int(@shared(member.pole, pole)) * village.milliamps(member.customer, hour)
}

// Returns a connected customer's largest drop, in the first hour that has it.
pub fn Grid.worst_dip_of(self, member: Member, phase: Phase) -> Dip {
  worst_hour(member.customer, @feeders[Int(phase)].drops.row(member.pole))
}

fn Grid.shared(self, pole: Size, other: Size) -> i32 {
  correction = if @corrections[pole] != 0 { @corrections[other] } else { 0 }
  @resistance.row(pole)[other] + correction
}

fn Grid.change_for(self, village: Village, member: Member) -> Change {
  shared = List.filled_by(@corrections.size, other => @shared(member.pole, other))
  Change.new(shared, village.year(member.customer))
}

// `ceiling` is a number that the customer's drop wouldn't exceed.
data Neighbor { customer: Size, pole: Size, ceiling: Int }

// Lists the other poles where a change would lower someone's voltage, highest ceiling first.
fn Feeder.neighbors(self, own_pole: Size, change: Change) -> List<Neighbor> {
  var neighbors = List<Neighbor>()
  for pole, first in @first_at_pole {
    if first is some(customer) and pole != own_pole and change.lowers_voltage_at(pole) {
      ceiling = @drops.ceiling(pole) + change.ceiling(pole)
      neighbors.push(Neighbor { customer, pole, ceiling })
    }
  }

  neighbors.sort_by_int(neighbor => -neighbor.ceiling)
  neighbors
}

fn worst_hour(customer: Size, row: [Int]) -> Dip {
  drop = largest(row)
  hour = row.find(drop) else panic("a row has an hour, and no drop is negative")
  Dip { customer, hour, drop }
}

fn first_hour_drawing(row: [Int], drop: Int, change: Change) -> Size {
  for hour, milliamps in change.milliamps {
    if milliamps > 0 and row[hour] == drop { return hour }
  }

  panic("the drop came from one of those hours")
}
