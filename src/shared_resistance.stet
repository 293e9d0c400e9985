// The table of shared resistance. For two poles, it has the resistance of the wires that are on
// both of their routes from the plant. So a current at one lowers the other by that times the
// current.
import ./circuit { in_common }
import ./network { Microohms, Network }

pub type SharedResistance { rows: List<List<Microohms>> }

// No route may have more than `max_route_microohms`.
pub fn SharedResistance.of(network: Network) -> SharedResistance {
  claim result.is_for(network)

  var rows: List<List<Microohms>> = [List.filled(network.pole_count(), 0)]
  for pole in 1..network.pole_count() {
    invariant rows.size == pole and every done, row in rows { is_row_of(network, done, row) }

    // A pole shares all that the one before it does, and its own wire with the poles beyond that.
    wire = network.wires[pole]
    var row = copy rows[wire.from]
    for other, is_beyond in network.poles_beyond(pole) {
      if is_beyond { row[other] += wire.microohms }
    }

    rows.push(row)
  }

  SharedResistance { rows }
}

pub spec fn SharedResistance.is_for(self, network: Network) -> Bool {
  @rows.size == network.wires.size and every pole, row in @rows { is_row_of(network, pole, row) }
}

spec fn is_row_of(network: Network, pole: Int, row: [Microohms]) -> Bool {
  row.size == network.wires.size
    and every other, microohms in row { microohms == in_common(network, pole, other) }
}

// Returns what `pole` shares with each pole.
pub fn SharedResistance.row(self, pole: Size) -> [Microohms] { @rows[pole] }
