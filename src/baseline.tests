import sim
import ./line { split_into_lines }
import ./network { Draw }
import ./samples { Sketch, any_village }

test "a fork is where two routes part" {
  village =
    Sketch { wires: "plant,fork,100,thin\nfork,left,100,thin\nfork,right,100,thin\n" }.village()

  line = split_into_lines(village)[1]
  baseline = Baseline.new(village.loads, line)
  expect baseline.forks == [[0, 0, 0, 0], [0, 1, 1, 1], [0, 1, 2, 1], [0, 1, 1, 3]]
}

test "a tip has someone, with nobody beyond it on that phase" {
  village = Sketch {
    wires: "plant,fork,100,thin\nfork,left,100,thin\nfork,right,100,thin\n",
    customers: "1,left,A,home\n2,fork,A,home\n3,right,A,home\n4,left,A,home\n5,fork,B,home\n",
  }.village()

  line = split_into_lines(village)[1]
  expect Baseline.new(village.loads, line).tips.map(tips => tips.map(tip => tip.pole))
    == [[2, 3], [1], []]
}

test "a board is the junction of the long lines that leave it" {
  var wires = "plant,board,1,thick\nboard,0,1,thin\nboard,1,1,thin\n"
  for pole in 2..2 * smallest_branch { wires += "{pole - 2},{pole},1,thin\n" }

  village = Sketch { wires }.village()
  line = split_into_lines(village)[1]
  junctions = Baseline.new(village.loads, line).junctions
  expect junctions[1] == plant and junctions[2..].all(junction => junction == 1)
}

test "the drops are those of a plain walk, and each block has its extremes" (size: u8) {
  village = any_village(size)
  line = sim.one_of(split_into_lines(village))
  (baseline, phase) = (Baseline.new(village.loads, line), sim.one_of(Phase.all))
  members = line.connected.filter(each => each.1 == phase).map(each => each.0)
  for hour, slot in village.loads.slots {
    drops = line.network.walk(members.map(member => Draw {
      pole: member.pole,
      milliamps: village.milliamps(member.customer, hour),
    }))

    (group, lane) = (slot.block / lanes, slot.block % lanes)
    for pole, readings in baseline.readings[Int(phase)] {
      expect readings.drops[slot.block][slot.lane] == drops[pole]
      expect readings.drops[slot.block].max() == readings.tops[group][lane]
      expect readings.flows[slot.block].min() == readings.least_flows[group][lane]
    }
  }
}
