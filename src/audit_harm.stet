// Checks that the new members of one phase of a line harm nobody.
part of audit

// Says whether, in each hour of a block, every new member has the minimum voltage, and every pole
// either has it too or has lost nothing.
spec fn Case.spares(self, network: Network, block: Block, allowed_drop: Int) -> Bool {
  every k in 0..lanes {
    (every member in @members[@present..] {
      drop_in(network, @members, block, k, member.pole) <= allowed_drop
    })
      and every pole: Size {
        drop_in(network, @members, block, k, pole)
          <= max(allowed_drop, drop_in(network, @members[..@present], block, k, pole))
      }
  }
}

fn Case.harms_nobody(self, loads: Loads, network: Network, allowed_drop: Int) -> Bool {
  require allowed_drop >= 0
  claim if result {
    every block in loads.blocks { @spares(network, block, allowed_drop) }
  }

  if @members.size == @present { return true }
  var walk = Walk.new(network, @members[@present..])
  for group, peaks in loads.peaks {
    invariant every index, done in loads.blocks {
      index / lanes >= group or @spares(network, done, allowed_drop)
    }

    // A block is safe if nobody would be too low with everyone at their peak at once.
    var doubtful = u64(walk.through(self, network, peaks, allowed_drop).anyone_low)
    prove every index, safe in loads.blocks {
      if index / lanes == group and not has_bit(doubtful, index % lanes) {
        @spares(network, safe, allowed_drop)
      }
    } by {
      prove every pole: Size { is_ceiling(allowed_drop, network, @members, safe, pole) } by {
        peaks_give_ceiling(network, @members, safe, peaks, index % lanes, pole)
      }
    }

    while doubtful != 0 {
      invariant every index, done in loads.blocks {
        index / lanes > group
          or (index / lanes == group and has_bit(doubtful, index % lanes))
          or @spares(network, done, allowed_drop)
      }

      block = loads.blocks[group * lanes + masks.first_set_bit(doubtful)]
      hours = walk.through(self, network, block, allowed_drop)

      // Every member shares the line's first wire, so any new current lowers them all.
      if hours.new_low != 0 or hours.anyone_low & hours.new_drawing != 0 { return false }
      proof clear_hours_spare(hours, self, network, block, allowed_drop)
      doubtful = masks.clear_first_set_bit(doubtful)
    }
  }

  true
}

// In each hour, either nobody is too low, or no new member draws and so nobody loses anything.
proof fn clear_hours_spare(
  hours: Hours,
  case: Case,
  network: Network,
  block: Block,
  allowed_drop: Int,
) {
  require hours.miss_nothing(case, network, block, allowed_drop)
  require hours.new_low == 0, hours.anyone_low & hours.new_drawing == 0
  claim case.spares(network, block, allowed_drop)
}

// Space to walk 32 hours at once, with an item for each pole.
type Walk { flows: List<Tile>, drops: List<[Int; lanes]>, has_new: List<Bool> }

// Each has a bit for each hour of a block.
data Hours { anyone_low: u32, new_low: u32, new_drawing: u32 }

// Says whether each hour that ought to have a bit has it.
spec fn Hours.miss_nothing(
  self,
  case: Case,
  network: Network,
  block: Block,
  allowed_drop: Int,
) -> Bool {
  has_drawing_hours(@new_drawing, case.members, case.present, block) and every k in 0..lanes {
    (has_bit(@anyone_low, k) or every pole: Size {
      drop_in(network, case.members, block, k, pole) <= allowed_drop
    })
      and (has_bit(@new_low, k) or every member in case.members[case.present..] {
        drop_in(network, case.members, block, k, member.pole) <= allowed_drop
      })
  }
}

spec fn has_drawing_hours(hours: u32, members: [Member], from: Size, block: Block) -> Bool {
  every k in 0..lanes {
    has_bit(hours, k)
      or every at in from..members.size { block.current(members[at].profile, k) == 0 }
  }
}

spec fn Walk.is_ready(self, network: Network, added: [Member]) -> Bool {
  @flows.size == network.wires.size
    and @drops.size == @flows.size
    and @has_new.size == @flows.size
    and (every flow in @flows { is_idle(flow) })
    and (every k in 0..lanes { @drops[0][k] == 0 })
    and every member in added { member.pole < @has_new.size and @has_new[member.pole] }
}

fn Walk.new(network: Network, added: [Member]) -> Walk {
  claim result.is_ready(network, added)

  count = network.pole_count()
  var has_new = List.filled(count, false)
  for member in added { has_new[member.pole] = true }

  Walk { flows: List.filled(count, [0; lanes]), drops: List.filled(count, [0; lanes]), has_new }
}

simd fn Walk.through(
  edit self,
  case: Case,
  network: Network,
  block: Block,
  allowed_drop: Int,
) -> Hours {
  proved require @is_ready(network, case.members[case.present..]), allowed_drop >= 0
  claim @is_ready(network, case.members[case.present..])
  claim result.miss_nothing(case, network, block, allowed_drop)

  simd512.enable()

  new_drawing = walk_inward(edit @flows, case, network, block)

  // A pole that has nobody is never lower than one that has someone, so all are looked at.
  var anyone_low: u32 = 0, new_low: u32 = 0
  @flows[0] = [0; lanes]
  for pole in 1..network.pole_count() {
    invariant every each, waiting in @flows {
      if each < pole {
        is_idle(waiting) and are_drops(@drops[each], network, case.members, block, each)
      } else {
        is_gathered(waiting, network, case.members, block, each, 1)
      }
    }

    invariant every done in 0..pole {
      every k in 0..lanes {
        if drop_in(network, case.members, block, k, done) > allowed_drop {
          has_bit(anyone_low, k) and (has_bit(new_low, k) or not @has_new[done])
        }
      }
    }

    wire = network.wires[pole]
    var drops = copy @drops[wire.from]
    flow = copy @flows[pole]
    for k in 0..lanes { drops[k] += Int(wire.microohms) * Int(flow[k]) }
    prove are_drops(drops, network, case.members, block, pole) by {
      wire_loses(flow, network, case.members, block, pole)
    }

    (@flows[pole], @drops[pole]) = ([0; lanes], drops)

    low = reaching(drops, allowed_drop + 1)
    anyone_low = either(anyone_low, low)
    new_low = either(new_low, if @has_new[pole] { low } else { 0 })
  }

  Hours { anyone_low, new_low, new_drawing }
}

// Adds up the current in each wire, and returns the hours in which a new member draws.
inline fn walk_inward(edit flows: [Tile], case: Case, network: Network, block: Block) -> u32 {
  proved require flows.size == network.wires.size, every flow in flows { is_idle(flow) }
  claim are_gathered(flows, network, case.members, block, 1)
  claim has_drawing_hours(result, case.members, case.present, block)

  var new_drawing: u32 = 0
  for member in case.members { block.prefetch(member.profile) }
  for index, member in case.members {
    invariant are_gathered(flows, network, case.members[..index], block, network.wires.size)
    invariant has_drawing_hours(new_drawing, case.members[..index], case.present, block)

    proof member_joins(network, case.members, block, index)
    currents = block.tile(member.profile)
    add_currents(edit flows[member.pole], currents)
    if index >= case.present { new_drawing = either(new_drawing, flowing(currents)) }
  }

  for pole in reverse 1..network.pole_count() {
    invariant are_gathered(flows, network, case.members, block, pole)

    proof pole_passes_inward(network, case.members, block, pole)
    outer = copy flows[pole]
    add_currents(edit flows[network.wires[pole].from], outer)
  }

  new_drawing
}

inline fn either(hours: u32, others: u32) -> u32 {
  claim every k in 0..lanes {
    has_bit(result, k) == (has_bit(hours, k) or has_bit(others, k))
  }

  hours | others
}
