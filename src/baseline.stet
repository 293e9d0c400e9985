// A line's currents and drops in every hour, which thousands of trials can then start from.
import parallel
import cpu/simd512
import ./block { Tile, lanes }
import ./line { Line, Member }
import ./loads { Loads }
import ./network { Microohms, Milliamps, Network, plant }
import ./runs { run_ends }
import ./vectors { Drops, add_currents, add_product, largest }
import ./village { Phase }

// One phase's current in the wire that feeds a pole, and its drop at the pole, for each block.
// `least_flows` and `tops` have a lane for each block, as the peaks of the loads do.
pub data Readings {
  flows: List<Tile>,
  drops: List<Drops>,
  least_flows: List<Tile>,
  tops: List<Drops>,
  group_tops: List<Int>,  // the largest in each of `tops`
}

pub fn Readings.top(self) -> Int { @group_tops.max() else panic("there's an hour") }

// A pole that has someone on a phase, with nobody beyond it. `top` is a ceiling on its drops.
pub data Tip { pole: Size, top: Int }

pub data Baseline {
  loads: read Loads,
  line: read Line,
  ends: List<Size>,                // the poles beyond a wire are `pole..ends[pole]`
  tips: List<List<Tip>>,           // for each phase
  junctions: List<Size>,           // for each pole, where the last leg of its route begins
  forks: List<List<u32>>,          // for two poles, the last one that's on both of their routes
  readings: List<List<Readings>>,  // for each phase and pole
  peaks: List<Milliamps>,          // for each applicant's profile
}

pub fn Baseline.new(loads: Loads, line: Line) -> Baseline {
  ends = run_ends(line.network)
  readings = parallel.map(Phase.all, phase => walk_year(loads, line, phase))
  Baseline {
    loads,
    line,
    ends,
    tips: Phase.all.map(phase => tips_of(line, ends, phase, readings[Int(phase)])),
    junctions: junctions_of(line.network, ends),
    forks: forks_of(line.network, ends),
    readings,
    peaks: peaks_of(loads, line.waiting),
  }
}

// Says whether the power for `pole` passes through `through`.
pub inline fn Baseline.feeds(self, through: Size, pole: Size) -> Bool {
  through <= pole < @ends[through]
}

fn tips_of(line: Line, ends: [Size], phase: Phase, readings: [Readings]) -> List<Tip> {
  var tips = List<Tip>()
  for pole in line.connected.filter(each => each.1 == phase).map(each => each.0.pole).sorted() {
    if tips.last() is some(last) and pole < ends[last.pole] { _ = tips.pop() }
    tips.push(Tip { pole, top: readings[pole].top() })
  }

  tips
}

// For fewer poles than this, a junction would cost more time than it saves.
const smallest_branch = 16

// A new leg begins with a wire that feeds at most half as many poles as the last one's first wire.
// Any choice of junctions gives the same answers.
fn junctions_of(network: Network, ends: [Size]) -> List<Size> {
  var legs: List<(Size, Int)> = [(plant, ends.size)]
  for pole in 1..ends.size {
    (from, fed) = (network.wires[pole].from, ends[pole] - pole)
    legs.push(if smallest_branch <= fed <= legs[from].1 / 2 { (from, fed) } else { legs[from] })
  }

  legs.map(leg => leg.0)
}

fn forks_of(network: Network, ends: [Size]) -> List<List<u32>> {
  var forks: List<List<u32>> = [List.filled(ends.size, u32(plant))]
  for pole in 1..ends.size {
    var row = copy forks[network.wires[pole].from]
    row[pole..ends[pole]].fill(u32(pole))
    forks.push(row)
  }

  forks
}

fn peaks_of(loads: Loads, members: [Member]) -> List<Milliamps> {
  var peaks = List<Milliamps>()
  for Member { profile, .. } in members {
    peaks.grow_to(profile + 1, 0)
    peaks[profile] = loads.peak(profile)
  }

  peaks
}

simd fn walk_year(loads: Loads, line: Line, phase: Phase) -> List<Readings> {
  simd512.enable()

  wires = line.network.wires[..]
  idle: Tile = [0; lanes]
  var flows = List.filled(wires.size, List.filled(loads.blocks.size, idle))
  for (member, theirs) in line.connected {
    if theirs != phase { continue }
    for block, edit flow in flows[member.pole] {
      add_currents(edit flow, loads.blocks[block].tile(member.profile))
    }
  }

  for pole in reverse 1..wires.size {
    for block in 0..loads.blocks.size {
      outer = copy flows[pole][block]
      add_currents(edit flows[wires[pole].from][block], outer)
    }
  }

  var readings = List<Readings>()
  for pole, in_wire in take flows {
    readings.push(
      if pole == plant {
        Readings.beyond(List.filled(loads.blocks.size, [0; lanes]), 0, in_wire)
      } else {
        Readings.beyond(readings[wires[pole].from].drops, wires[pole].microohms, in_wire)
      }
    )
  }

  readings
}

// Returns the readings at the far end of a wire, given the drops at its near end.
inline fn Readings.beyond(
  take drops: List<Drops>,
  microohms: Microohms,
  take flows: List<Tile>,
) -> Readings {
  // A lane that has no block is below every drop.
  var tops = List.filled(flows.size.ceil_div(lanes), [-1; lanes])
  var least_flows: List<Tile> = List.filled(tops.size, [0; lanes])
  for block, flow in flows {
    add_product(edit drops[block], microohms, flow)
    tops[block / lanes][block % lanes] = largest(drops[block])

    var least = flow[0]
    for k in 0..lanes { least = min(least, flow[k]) }
    least_flows[block / lanes][block % lanes] = least
  }

  Readings { flows, drops, least_flows, tops, group_tops: tops.map(in_group => largest(in_group)) }
}
