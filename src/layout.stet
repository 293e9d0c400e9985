// Splits a network into its lines out of the plant. Two lines share no wire, so a load on one never
// lowers the voltage on another, and each can be worked out by itself.
import ./network { Network, Wire, plant }

// Where a pole is: its line, and its number in that line's network.
pub data Place { line: Size, pole: Size }

// Each line has the plant as its pole 0, and numbers the poles beyond a wire in one run. The first
// line has no wires, and is for those who are connected at the plant itself.
pub data Layout { lines: List<Network>, places: List<Place> }

pub fn Layout.of(network: Network) -> Layout {
  var fed_by = List.filled(network.pole_count(), List<Size>())
  for pole in 1..network.pole_count() { fed_by[network.wires[pole].from].push(pole) }

  var lines: List<Network> = [Network.new()]
  var places = List.filled(network.pole_count(), Place { line: 0, pole: plant })
  for first in fed_by[plant] {
    var line = Network.new(), ahead: List<Size> = [first]
    while ahead.pop() is some(pole) {
      wire = network.wires[pole]
      number = line.extend(Wire { ..wire, from: places[wire.from].pole })
      places[pole] = Place { line: lines.size, pole: number }
      ahead.extend(fed_by[pole])
    }

    lines.push(line)
  }

  Layout { lines, places }
}
