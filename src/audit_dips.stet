// Checks the dips that the decisions name on one phase of a line.
part of audit

// Says whether the dip is what Ohm's law gives at its point in the list, and whether the applicant
// adds to it if it's someone else's.
spec fn Statement.is_true(self, members: [Member], loads: Loads, network: Network) -> Bool {
  @count <= members.size and @is_true_after(members[..@count], loads, network)
}

spec fn Statement.is_true_after(self, ahead: [Member], loads: Loads, network: Network) -> Bool {
  opaque

  slot = loads.slots.get(@dip.hour) else return false
  before = drop_in(network, ahead, loads.blocks[slot.block], slot.lane, @pole)
  after = drop_in(network, ahead + [@applicant], loads.blocks[slot.block], slot.lane, @pole)
  @dip.drop == after and (@dip.customer == @applicant.customer or after > before)
}

// Dips in the same hour share their currents.
fn Case.has_true_dips(self, loads: Loads, network: Network) -> Bool {
  claim if result {
    every statement in @statements { statement.is_true(@members, loads, network) }
  }

  var statements = copy @statements
  statements.sort_by_int(statement => statement.dip.hour)
  var drawn = List.filled(network.pole_count(), 0), flows = copy drawn
  var hour: Size? = none, count: Size = 0
  for at, Statement { applicant, count: needed, pole, dip } in statements {
    invariant every done in statements[..at] { done.is_true(@members, loads, network) }
    invariant if hour is some(last) {
      loads.slots.get(last) is some(kept)
        and are_currents(
          drawn,
          network,
          draws_of(@members[..count], loads.blocks[kept.block], kept.lane),
          drawn.size,
        )
        and are_currents(
          flows,
          network,
          draws_of(@members[..count], loads.blocks[kept.block], kept.lane),
          1,
        )
    }

    slot = loads.slots[dip.hour]
    block = loads.blocks[slot.block]
    if hour != dip.hour {
      drawn.fill(0)
      count = 0
    }

    if needed > @members.size { return false }
    spec ahead = @members[..needed]
    spec draws = draws_of(ahead, block, slot.lane)
    if hour != dip.hour or count != needed {
      add_draws(edit drawn, network, @members, count, needed, block, slot.lane)
      flows.copy_from(drawn)
      pass_inward(edit flows, network, proof_only(draws))
      (hour, count) = (dip.hour, needed)
    }

    (before, shared) = follow_route(network, proof_only(draws), flows, pole, applicant.pole)
    added = shared * block.milliamps(applicant.profile, slot.lane)
    if dip.drop != before + added { return false }
    if dip.customer != applicant.customer and added == 0 { return false }
    proof follows_ohms_law(network, ahead, block, slot.lane, pole)
  }

  true
}

// Says whether these have reached each pole, once those from `done` on have passed theirs inward.
spec fn are_currents(currents: [Int], network: Network, draws: [Draw], done: Int) -> Bool {
  currents.size == network.wires.size
    and every pole, current in currents { current == gathered(network, draws, pole, done) }
}

// Adds what each of `members[from..to]` draws to their pole's current.
inline fn add_draws(
  edit drawn: [Int],
  network: Network,
  members: [Member],
  from: Size,
  to: Size,
  block: Block,
  lane: Lane,
) {
  require from <= to <= members.size
  proved require are_currents(drawn, network, draws_of(members[..from], block, lane), drawn.size)
  claim are_currents(drawn, network, draws_of(members[..to], block, lane), drawn.size)

  for at in from..to {
    proof member_joins(network, members, block, at)
    drawn[members[at].pole] += block.milliamps(members[at].profile, lane)
  }
}

inline fn pass_inward(edit flows: [Int], network: Network, draws: ProofOnly<List<Draw>>) {
  proved require are_currents(flows, network, draws, flows.size)
  claim are_currents(flows, network, draws, 1)

  for outer in reverse 1..network.pole_count() {
    flows[network.wires[outer].from] += flows[outer]
    prove every pole, flow in flows { flow == gathered(network, draws, pole, outer) } by {
      turn_passes_current(network, draws, outer, pole)
    }
  }
}

// Returns the drop at `pole`, and the resistance that it shares with `other`.
inline fn follow_route(
  network: Network,
  draws: ProofOnly<List<Draw>>,
  flows: [Int],
  pole: Size,
  other: Size,
) -> (Int, Int) {
  proved require are_currents(flows, network, draws, 1)
  claim result.0 == drop_at(network, draws, pole) and result.1 == in_common(network, pole, other)

  // Going inward, the other's route joins this one at some pole.
  wires = network.wires[..]
  var drop = 0, shared = 0, at = pole, theirs = other
  while at != 0 {
    // What has been added up, and what's left of the route, make the whole.
    invariant shared + in_common(network, at, other) == in_common(network, pole, other)
    invariant drop + drop_at(network, draws, at) == drop_at(network, draws, pole)
    invariant every inner in 0..=at {
      feeds(network, inner, theirs) == feeds(network, inner, other)
    }

    while theirs > at { theirs = wires[theirs].from }

    drop += wires[at].microohms * flows[at]
    if theirs == at { shared += wires[at].microohms }
    at = wires[at].from
  }

  (drop, shared)
}
