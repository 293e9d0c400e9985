// What a walk of 32 hours at once has worked out at each stage. This is only for proofs.
import ./block { Block, Tile, lanes }
import ./circuit { gathered, turn_passes_current }
import ./line { Member }
import ./line_drops { draws_of, drop_in, follows_ohms_law }
import ./network { Network }

pub spec fn is_idle(flow: Tile) -> Bool {
  every k in 0..lanes { flow[k] == 0 }
}

// Says whether `flow` has reached a pole, once those from `done` on have passed theirs inward.
pub spec fn is_gathered(
  flow: Tile,
  network: Network,
  members: [Member],
  block: Block,
  pole: Int,
  done: Int,
) -> Bool {
  every k in 0..lanes {
    flow[k] == gathered(network, draws_of(members, block, k), pole, done)
  }
}

pub spec fn are_gathered(
  flows: [Tile],
  network: Network,
  members: [Member],
  block: Block,
  done: Int,
) -> Bool {
  every pole, flow in flows { is_gathered(flow, network, members, block, pole, done) }
}

pub spec fn are_drops(
  drops: [Int],
  network: Network,
  members: [Member],
  block: Block,
  pole: Int,
) -> Bool {
  drops.size == lanes
    and every k in 0..lanes { drops[k] == drop_in(network, members, block, k, pole) }
}

pub proof fn member_joins(network: Network, members: [Member], block: Block, at: Int) {
  require 0 <= at < members.size

  spec done = network.wires.size
  claim every pole in 0..done {
    every k in 0..lanes {
      gathered(network, draws_of(members[..at + 1], block, k), pole, done)
        == gathered(network, draws_of(members[..at], block, k), pole, done)
          + if pole == members[at].pole { Int(block.current(members[at].profile, k)) } else { 0 }
    }
  }
}

pub proof fn pole_passes_inward(network: Network, members: [Member], block: Block, turn: Int) {
  require 0 < turn < network.wires.size
  claim every pole in 0..network.wires.size {
    every k in 0..lanes {
      gathered(network, draws_of(members, block, k), pole, turn)
        == gathered(network, draws_of(members, block, k), pole, turn + 1)
          + if pole == network.wires[turn].from {
            gathered(network, draws_of(members, block, k), turn, turn + 1)
          } else {
            0
          }
    }
  } by {
    turn_passes_current(network, draws_of(members, block, k), turn, pole)
  }
}

pub proof fn wire_loses(flow: Tile, network: Network, members: [Member], block: Block, pole: Int) {
  require 0 < pole < network.wires.size, is_gathered(flow, network, members, block, pole, 1)

  spec wire = network.wires[pole]
  claim every k in 0..lanes {
    drop_in(network, members, block, k, pole)
      == drop_in(network, members, block, k, wire.from) + wire.microohms * flow[k]
  } by {
    follows_ohms_law(network, members, block, k, pole)
  }
}
