// Checks that the new members of one phase of a line harm nobody.
part of audit

// Says whether, in every hour, each new member has the minimum voltage, and each present one
// either has it too or has lost nothing.
fn Case.harms_nobody(self, loads: Loads, network: Network, allowed_drop: Int) -> Bool {
  if @members.size == @present { return true }
  var walk = Walk.new(network, @members[@present..])
  for group, peaks in loads.peaks {
    // A block is safe if nobody would be too low with everyone at their peak at once.
    var doubtful = u64(walk.through(self, network, peaks, allowed_drop).anyone_low)
    while doubtful != 0 {
      block = loads.blocks[group * lanes + masks.first_set_bit(doubtful)]
      hours = walk.through(self, network, block, allowed_drop)

      // Every member shares the line's first wire, so any new current lowers them all.
      if hours.new_low != 0 or hours.anyone_low & hours.new_drawing != 0 { return false }
      doubtful = masks.clear_first_set_bit(doubtful)
    }
  }

  true
}

// Space to walk 32 hours at once, with an item for each pole.
type Walk { flows: List<Tile>, drops: List<[Int; lanes]>, has_new: List<Bool> }

// Each has a bit for each hour of a block.
data Hours { anyone_low: u32, new_low: u32, new_drawing: u32 }

fn Walk.new(network: Network, added: [Member]) -> Walk {
  count = network.pole_count()
  var has_new = List.filled(count, false)
  for member in added { has_new[member.pole] = true }

  Walk { flows: List.filled(count, [0; lanes]), drops: List.filled(count, [0; lanes]), has_new }
}

simd fn Walk.through(
  edit self,
  case: Case,
  network: Network,
  block: Block,
  allowed_drop: Int,
) -> Hours {
  simd512.enable()

  var hours = Hours { anyone_low: 0, new_low: 0, new_drawing: 0 }
  for member in case.members { block.prefetch(member.profile) }
  for index, member in case.members {
    currents = block.tile(member.profile)
    edit flow = @flows[member.pole]
    for k in 0..lanes { flow[k] += currents[k] }
    if index >= case.present { hours.new_drawing |= flowing(currents) }
  }

  for pole in reverse 1..network.pole_count() {
    outer = copy @flows[pole]
    edit inner = @flows[network.wires[pole].from]
    for k in 0..lanes { inner[k] += outer[k] }
  }

  // A pole that has nobody is never lower than one that has someone, so all are looked at.
  @flows[0] = [0; lanes]
  for pole in 1..network.pole_count() {
    wire = network.wires[pole]
    var drops = copy @drops[wire.from]
    flow = copy @flows[pole]
    for k in 0..lanes { drops[k] += Int(wire.microohms) * Int(flow[k]) }
    (@flows[pole], @drops[pole]) = ([0; lanes], drops)

    low = reaching(drops, allowed_drop + 1)
    hours.anyone_low |= low
    hours.new_low |= if @has_new[pole] { low } else { 0 }
  }

  hours
}
