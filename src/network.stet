// The wires of a minigrid, as a tree with the plant at its root.
//
// Resistance is in microohms and current is in milliamps, so a drop is a whole number of nanovolts.
import ./circuit { drop_at, feeds, gathered, turn_passes_current }

pub const plant = 0

// The vector code multiplies 32-bit numbers, which sets both of these limits. Together they keep
// every drop below 2^62.
pub const max_route_microohms = 2_000_000_000  // from the plant to any pole
pub const max_total_milliamps = 2_000_000_000  // for everyone's peak load, added up

pub type Microohms = i32 where 0 <= it <= max_route_microohms
pub type Milliamps = i32 where 0 <= it <= max_total_milliamps

// The wire that feeds a pole. Its resistance is for the round trip, out and back by the neutral.
pub data Wire { from: Size, microohms: Microohms }

// Poles are numbered outward, and `wires[pole]` feeds `pole`. The plant's entry is never read.
pub data Network { wires: List<Wire> }
  where wires.size > 0, every pole in 1..wires.size { wires[pole].from < pole }

// The current that one customer takes in one hour.
pub data Draw { pole: Size, milliamps: Milliamps }

pub fn Network.new() -> Network { Network { wires: [Wire { from: plant, microohms: 0 }] } }

pub fn Network.pole_count(self) -> Size { @wires.size }

// Strings a wire to a new pole, and returns that pole.
pub fn Network.extend(edit self, wire: Wire) -> Size {
  require wire.from < @wires.size

  @wires.push(wire)
  @wires.size - 1
}

// Returns the network with another resistance in the wire that feeds `pole`.
pub fn Network.with_resistance(self, pole: Size, microohms: Microohms) -> Network {
  require plant < pole < @wires.size
  claim result == @restrung(pole, microohms)

  var wires = copy @wires
  wires[pole].microohms = microohms
  Network { wires }
}

// The same, for claims. It leaves the network alone if there's no such wire or resistance.
pub spec fn Network.restrung(self, pole: Int, microohms: Int) -> Network {
  if not plant < pole < @wires.size or not 0 <= microohms <= max_route_microohms { return self }
  Network {
    wires: @wires.with_item_at(pole, Wire { ..@wires[pole], microohms: Microohms(microohms) }),
  }
}

// Says for each pole whether its power passes through `start`, as that of `start` itself does.
pub fn Network.poles_beyond(self, start: Size) -> List<Bool> {
  require start < @wires.size
  claim result.size == @wires.size
  claim every pole in 0..@wires.size { result[pole] == feeds(self, start, pole) }

  var is_beyond = List.filled(@wires.size, false)
  is_beyond[start] = true
  for pole in start + 1..@wires.size { is_beyond[pole] = is_beyond[@wires[pole].from] }

  is_beyond
}

// Returns the drop at each pole, in nanovolts, when these currents are drawn from one phase.
//
// This is the plain walk along the wires. Going in, it adds up the current in each wire. Coming
// back out, it adds up what each wire loses.
pub fn Network.walk(self, draws: [Draw]) -> List<Int> {
  require every draw in draws { draw.pole < @wires.size }
  claim result.size == @wires.size
  claim every pole in 0..@wires.size { result[pole] == drop_at(self, draws, pole) }

  var flows = List.filled(@wires.size, 0)
  for at, draw in draws {
    // Nothing has been passed inward yet, so each pole has just its own draws.
    invariant every each in 0..@wires.size {
      flows[each] == gathered(self, draws[..at], each, @wires.size)
    }

    flows[draw.pole] += draw.milliamps
  }

  for pole in reverse 1..@wires.size {
    // Each pole has its own draws, and those that the poles from `pole` on have passed inward.
    invariant every each in 0..@wires.size { flows[each] == gathered(self, draws, each, pole) }

    flows[@wires[pole].from] += flows[pole]
    prove every each in 0..@wires.size { flows[each] == gathered(self, draws, each, pole) } by {
      turn_passes_current(self, draws, pole, each)
    }
  }

  var drops = List.filled(@wires.size, 0)
  for pole in 1..@wires.size {
    // A pole comes after the one that feeds it, so that one's drop is done.
    invariant every each in 0..pole { drops[each] == drop_at(self, draws, each) }

    wire = @wires[pole]
    drops[pole] = drops[wire.from] + wire.microohms * flows[pole]
  }

  drops
}
