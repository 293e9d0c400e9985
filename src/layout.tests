import sim
import ./network { Draw }
import ./samples { any_network, forked }

test "each wire out of the plant starts a line" {
  layout = Layout.of(forked())
  expect layout.lines.map(line => line.pole_count()) == [1, 4, 2]
  expect layout.places.map(place => place.line) == [0, 1, 1, 1, 2]
}

test "a line by itself has the drops that it has in the whole network" (size: u8) {
  network = any_network(size % 24)
  layout = Layout.of(network)
  var draws = List<Draw>(), by_line = List.filled(layout.lines.size, List<Draw>())
  for pole, place in layout.places {
    milliamps = i32(Sim.below(50_000))
    draws.push(Draw { pole, milliamps })
    by_line[place.line].push(Draw { pole: place.pole, milliamps })
  }

  expect network.walk(draws)
    == layout.places.map(place => layout.lines[place.line].walk(by_line[place.line])[place.pole])
}

test "the poles beyond a wire are numbered in one run" (size: u8) {
  for line in Layout.of(any_network(size % 24)).lines {
    for pole in 0..line.pole_count() {
      is_beyond = line.poles_beyond(pole)
      expect not is_beyond[pole..pole + is_beyond.count(is_fed => is_fed)].has(false)
    }
  }
}
