// Networks that several modules' tests use.
import sim
import ./network { Network, Wire }

// plant ─100─ 1 ─20─ 2
//   │         └──3── 3
//   └────7─── 4
pub fn forked() -> Network {
  var network = Network.new()
  for (from, microohms) in [(0, 100), (1, 20), (1, 3), (0, 7)] {
    _ = network.extend(Wire { from, microohms: i32(microohms) })
  }

  network
}

// Draws a tree that has both long lines and forks.
pub fn any_network(wire_count: Size) -> Network {
  var network = Network.new()
  for last in 0..wire_count {
    from = if Sim.below(2) == 0 { last } else { Sim.below(last + 1) }
    _ = network.extend(Wire { from, microohms: i32(1 + Sim.below(1_000_000)) })
  }

  network
}
