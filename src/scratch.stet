// Follows a line's wires for 32 hours at once, to measure its ceilings.
import ./block { Block, Tile, lanes }
import ./circuit { feeds }
import ./line { Member }
import ./line_drops { drop_in, is_ceiling }
import ./network { Network }
import ./site { Site }
import ./vectors { Drops, add_currents, add_product, largest }
import ./walk_stages {
  are_drops, are_gathered, is_gathered, is_idle, member_joins, pole_passes_inward, wire_loses,
}

// Space for measuring, with an item for each pole.
pub type Scratch { flows: List<Tile>, drops: List<Drops> }
  // One walk leaves nothing behind for the next.
  claim every flow in @flows { is_idle(flow) }
  claim @drops.size > 0 and every k in 0..lanes { @drops[0][k] == 0 }

pub fn Scratch.new(site: Site) -> Scratch {
  count = site.network.pole_count()
  Scratch { flows: List.filled(count, [0; lanes]), drops: List.filled(count, [0; lanes]) }
}

// Passes on the drops at each pole but the plant, for the wires as they were built.
inline fn Scratch.follow_wires(
  edit self,
  site: Site,
  loads: Block,
  members: [Member],
  visit: fn(Size, Drops),
) {
  network = site.network
  wires = network.wires[..]
  ends = site.ends[..wires.size]
  edit flows = @flows[..wires.size]
  edit forks = @drops[..wires.size]
  gather(edit flows, network, members, loads)

  // Most wires go on from the last pole, whose drops are still at hand.
  var drops = [0; lanes]
  flows[0] = [0; lanes]
  for pole in 1..wires.size {
    invariant every each, flow in flows {
      if each < pole { is_idle(flow) } else { is_gathered(flow, network, members, loads, each, 1) }
    }

    invariant are_drops(drops, network, members, loads, pole - 1)
    invariant every fork in 0..pole {
      if fork == 0 or is_fork(ends, fork) { are_drops(forks[fork], network, members, loads, fork) }
    }

    from = wires[pole].from
    if from != pole - 1 {
      prove feeds(network, from, pole) and not feeds(network, from + 1, pole)
      drops = copy forks[from]
    }

    proof wire_loses(flows[pole], network, members, loads, pole)
    add_product(edit drops, wires[pole].microohms, flows[pole])
    flows[pole] = [0; lanes]
    if is_fork(ends, pole) { forks[pole] = drops }
    prove are_drops(drops, network, members, loads, pole)
    visit(pole, drops)
  }
}

inline fn is_fork(ends: [Size], pole: Size) -> Bool {
  pole + 1 < ends.size and ends[pole + 1] < ends[pole]
}

// Adds up the current in the wire that feeds each pole.
inline fn gather(edit flows: [Tile], network: Network, members: [Member], loads: Block) {
  proved require flows.size == network.wires.size, every flow in flows { is_idle(flow) }
  claim are_gathered(flows, network, members, loads, 1)

  wires = network.wires[..]
  for member in members { loads.prefetch(member.profile) }
  for at, member in members {
    invariant are_gathered(flows, network, members[..at], loads, wires.size)

    proof member_joins(network, members, loads, at)
    add_currents(edit flows[member.pole], loads.tile(member.profile))
  }

  for pole in reverse 1..wires.size {
    invariant are_gathered(flows, network, members, loads, pole)

    proof pole_passes_inward(network, members, loads, pole)
    flow = copy flows[pole]
    add_currents(edit flows[wires[pole].from], flow)
  }
}

// Sets each pole's ceiling to its largest drop in a block, and returns the largest of all.
pub inline fn Scratch.measure(
  edit self,
  site: Site,
  loads: Block,
  members: [Member],
  edit ceilings: [Int],
) -> Int {
  proved require ceilings.size == site.network.wires.size
  claim every pole, ceiling in ceilings {
    ceiling <= result and is_ceiling(ceiling, site.network, members, loads, pole)
  }

  var top = 0
  spec var done = 1
  ceilings[0] = 0
  @follow_wires(site, loads, members, (pole, drops) => {
    invariant done <= ceilings.size and every each in 0..done {
      ceilings[each] <= top and is_ceiling(ceilings[each], site.network, members, loads, each)
    }

    ceilings[pole] = largest(drops)
    top = max(top, ceilings[pole])
    spec done = pole + 1
  })

  top
}

// Returns the largest drop at any pole, in each of a block's hours.
pub inline fn Scratch.highest(edit self, site: Site, loads: Block, members: [Member]) -> Drops {
  claim every pole in 0..site.network.wires.size {
    every k in 0..lanes { drop_in(site.network, members, loads, k, pole) <= result[k] }
  }

  var highest = [0; lanes]
  spec var done = 1
  @follow_wires(site, loads, members, (pole, drops) => {
    invariant every each in 0..done {
      every k in 0..lanes { drop_in(site.network, members, loads, k, each) <= highest[k] }
    }

    for k in 0..lanes { highest[k] = max(highest[k], drops[k]) }
    spec done = pole + 1
  })

  highest
}
