// Splits a network into its lines out of the plant. Two lines share no wire, so a load on one never
// lowers the voltage on another, and each can be worked out by itself.
import ./circuit { feeds, in_common }
import ./network { Network, Wire, plant }

// Where a pole is: its line, and its number in that line's network.
pub data Place { line: Size, pole: Size }

// Each line has the plant as its pole 0, and numbers the poles beyond a wire in one run. The first
// line has no wires, and is for those who are connected at the plant itself.
pub data Layout { lines: List<Network>, places: List<Place> }

pub spec fn Layout.place(self, pole: Int) -> Place {
  @places.get(pole) else Place { line: 0, pole: plant }
}

// Says whether each pole has a place of its own, with the same wire from the same pole.
pub spec fn Layout.splits(self, network: Network) -> Bool {
  opaque

  claim if result {
    @lines.size > 0 and every place in @places {
      place.line < @lines.size and place.pole < @lines[place.line].wires.size
    }
  }

  is_partial(network, @lines, @places)
    and every pole in 1..@places.size { is_placed(@places, pole) }
}

spec fn is_placed(places: [Place], pole: Int) -> Bool {
  0 <= pole < places.size and places[pole].pole != plant
}

// The same, of the poles that have been placed so far.
spec fn is_partial(network: Network, lines: [Network], places: [Place]) -> Bool {
  places.size == network.wires.size
    and lines.size > 0
    and places[plant] == Place { line: 0, pole: plant }
    and every pole in 1..places.size {
      if is_placed(places, pole) {
        has_wire(lines, places, places[pole], network.wires[pole])
          and every other in 0..places.size { other == pole or places[other] != places[pole] }
      }
    }
}

spec fn has_wire(lines: [Network], places: [Place], place: Place, wire: Wire) -> Bool {
  place.line < lines.size
    and place.pole < lines[place.line].wires.size
    and wire.from < places.size
    and lines[place.line].wires[place.pole] == Wire { ..wire, from: places[wire.from].pole }
    and starts_on(places, wire, place.line)
}

spec fn starts_on(places: [Place], wire: Wire, line: Int) -> Bool {
  wire.from == plant or (is_placed(places, wire.from) and places[wire.from].line == line)
}

pub fn Layout.of(network: Network) -> Layout {
  claim result.splits(network)

  fed_by = poles_fed_by_each(network)
  var lines: List<Network> = [Network.new()]
  var places = List.filled(network.pole_count(), Place { line: 0, pole: plant })
  for at, first in fed_by[plant] {
    invariant is_partial(network, lines, places) and is_closed(network, places, [])
    invariant every index, pole in fed_by[plant] { is_placed(places, pole) == (index < at) }

    var line = Network.new(), ahead: List<Size> = [first]
    while ahead.pop() is some(pole) {
      invariant is_partial(network, lines + [line], places) and is_closed(network, places, ahead)
      invariant every index, other in fed_by[plant] {
        (is_placed(places, other) or ahead.has(other)) == (index <= at)
      }

      invariant are_distinct(ahead) and every next in ahead {
        0 < next < places.size
          and not is_placed(places, next)
          and starts_on(places, network.wires[next], lines.size)
      }

      wire = network.wires[pole]
      number = line.extend(Wire { ..wire, from: places[wire.from].pole })
      places[pole] = Place { line: lines.size, pole: number }
      ahead.extend(fed_by[pole])
    }

    lines.push(line)
  }

  prove every pole in 1..places.size { is_placed(places, pole) }
  Layout { lines, places }
}

// Says whether each pole that a placed one feeds is placed too, or is about to be.
spec fn is_closed(network: Network, places: [Place], ahead: [Size]) -> Bool {
  every pole in 1..network.wires.size {
    if is_placed(places, network.wires[pole].from) { is_placed(places, pole) or ahead.has(pole) }
  }
}

spec fn are_distinct(poles: [Size]) -> Bool {
  every later in 0..poles.size {
    every earlier in 0..later { poles[earlier] != poles[later] }
  }
}

fn poles_fed_by_each(network: Network) -> List<List<Size>> {
  claim lists_wires(result, network, network.wires.size)

  var fed_by = List.filled(network.pole_count(), List<Size>())
  for pole in 1..network.pole_count() {
    invariant lists_wires(fed_by, network, pole)

    fed_by[network.wires[pole].from].push(pole)
  }

  fed_by
}

// Says whether each of the first `count` poles is listed once, under the one that feeds it.
spec fn lists_wires(fed_by: [List<Size>], network: Network, count: Int) -> Bool {
  fed_by.size == network.wires.size
    and count <= fed_by.size
    and (every pole in 1..count { fed_by[network.wires[pole].from].has(pole) })
    and every from, poles in fed_by {
      are_distinct(poles)
        and every pole in poles { 0 < pole < count and network.wires[pole].from == from }
    }
}

// Two poles share on their line what they share in the network, and nothing if their lines differ.
pub proof fn lines_keep_sharing(layout: Layout, network: Network, pole: Size, other: Size) {
  require layout.splits(network)

  spec place = layout.place(pole)
  spec theirs = layout.place(other)
  claim in_common(network, pole, other)
    == if place.line == theirs.line {
      in_common(layout.lines[place.line], place.pole, theirs.pole)
    } else {
      0
    }

  decreases pole

  if 0 < pole < network.wires.size {
    lines_keep_sharing(layout, network, network.wires[pole].from, other)
    lines_keep_routes(layout, network, pole, other)
  }
}

proof fn lines_keep_routes(layout: Layout, network: Network, through: Size, pole: Size) {
  require layout.splits(network), 0 < through < network.wires.size

  spec inner = layout.place(through)
  spec outer = layout.place(pole)
  claim feeds(network, through, pole)
    == (inner.line == outer.line and feeds(layout.lines[inner.line], inner.pole, outer.pole))

  decreases pole

  if 0 < pole < network.wires.size {
    lines_keep_routes(layout, network, through, network.wires[pole].from)
  }
}

// The layout with another resistance in the wire that feeds one of the network's poles.
pub spec fn Layout.restrung(self, pole: Int, microohms: Int) -> Layout {
  place = @place(pole)
  line = @lines.get(place.line) else return self
  Layout { ..self, lines: @lines.with_item_at(place.line, line.restrung(place.pole, microohms)) }
}

pub proof fn restrung_line_splits(layout: Layout, network: Network, pole: Int, microohms: Int) {
  require layout.splits(network)
  claim layout.restrung(pole, microohms).splits(network.restrung(pole, microohms))
}
