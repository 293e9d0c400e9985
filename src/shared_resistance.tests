import sim
import ./network { Draw }
import ./samples { any_network, forked }

test "two poles share the wires from the plant to their fork" {
  expect SharedResistance.of(forked()).rows == [
    [0, 0, 0, 0, 0],
    [0, 100, 100, 100, 0],
    [0, 100, 120, 100, 0],
    [0, 100, 100, 103, 0],
    [0, 0, 0, 0, 7],
  ]
}

test "the table times the currents equals the walk" (size: u8, currents: List<u16>) {
  network = any_network(size % 24)
  var draws = List<Draw>()
  for milliamps in currents {
    draws.push(Draw { pole: Sim.below(network.pole_count()), milliamps })
  }

  resistance = SharedResistance.of(network)
  for pole, drop in network.walk(draws) {
    expect draws.sum(draw => Int(resistance.row(draw.pole)[pole]) * draw.milliamps) == drop
  }
}
