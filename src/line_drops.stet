// The drops that a line's members cause in one hour of a block. These definitions are only for
// claims, and never run.
import ./block { Block, lanes }
import ./circuit {
  drop_at, feeds, in_common, is_restrung, restringing_saves, shares_at_most_its_route,
  sharing_is_mutual,
}
import ./line { Member }
import ./network { Draw, Network }

pub spec fn draws_of(members: [Member], block: Block, lane: Int) -> [Draw] {
  members.map(member => Draw { pole: member.pole, milliamps: block.current(member.profile, lane) })
}

// A pole's row of shared resistance, times the members' currents.
pub spec fn drop_in(
  network: Network,
  members: [Member],
  block: Block,
  lane: Int,
  pole: Int,
) -> Int {
  claim result >= 0 and (result == 0 or 0 < pole < network.wires.size)

  last = members.last() else return 0
  drop_in(network, members[..members.size - 1], block, lane, pole)
    + in_common(network, pole, last.pole) * block.current(last.profile, lane)
}

// The members' current in the wire that feeds a pole.
pub spec fn flow_in(
  network: Network,
  members: [Member],
  block: Block,
  lane: Int,
  pole: Int,
) -> Int {
  claim result >= 0

  last = members.last() else return 0
  flow_in(network, members[..members.size - 1], block, lane, pole)
    + if feeds(network, pole, last.pole) { Int(block.current(last.profile, lane)) } else { 0 }
}

// That product is the drop that Ohm's law gives, and so the one that the plain walk does.
pub proof fn follows_ohms_law(
  network: Network,
  members: [Member],
  block: Block,
  lane: Int,
  pole: Int,
) {
  claim drop_in(network, members, block, lane, pole)
    == drop_at(network, draws_of(members, block, lane), pole)

  draws = draws_of(members, block, lane)
  if members.size > 0 {
    follows_ohms_law(network, members[..members.size - 1], block, lane, pole)
    circuit.last_draw_adds(network, draws, pole)
  } else {
    circuit.nothing_drawn(network, draws, pole)
  }
}

pub proof fn drops_add_up(
  network: Network,
  members: [Member],
  added: [Member],
  block: Block,
  lane: Int,
  pole: Int,
) {
  about drop_in(network, members + added, block, lane, pole)
  claim drop_in(network, members + added, block, lane, pole)
    == drop_in(network, members, block, lane, pole) + drop_in(network, added, block, lane, pole)

  if added.size > 0 {
    drops_add_up(network, members, added[..added.size - 1], block, lane, pole)
  }
}

// A restrung wire saves each pole beyond it the same, and the others nothing.
pub proof fn restringing_lowers_drops(
  before: Network,
  after: Network,
  wire: Int,
  saving: Int,
  members: [Member],
  block: Block,
  lane: Int,
  pole: Int,
) {
  require is_restrung(before, after, wire, saving)
  claim drop_in(after, members, block, lane, pole)
    == drop_in(before, members, block, lane, pole)
      - if feeds(before, wire, pole) {
        saving * flow_in(before, members, block, lane, wire)
      } else {
        0
      }

  if members.last() is some(last) {
    restringing_lowers_drops(
      before,
      after,
      wire,
      saving,
      members[..members.size - 1],
      block,
      lane,
      pole,
    )
    restringing_saves(before, after, wire, saving, pole, last.pole)
  }
}

// Says whether a pole's drop is at most `limit` in every hour of a block.
pub spec fn is_ceiling(
  limit: Int,
  network: Network,
  members: [Member],
  block: Block,
  pole: Int,
) -> Bool {
  every k in 0..lanes { drop_in(network, members, block, k, pole) <= limit }
}

pub spec fn are_ceilings(limits: [Int], network: Network, members: [Member], block: Block) -> Bool {
  limits.size == network.wires.size
    and every pole, limit in limits { is_ceiling(limit, network, members, block, pole) }
}

// Says whether `limit` is a ceiling for every pole.
pub spec fn is_top(limit: Int, network: Network, members: [Member], block: Block) -> Bool {
  every pole in 0..network.wires.size { is_ceiling(limit, network, members, block, pole) }
}

// No hour is as bad as everyone being at their peak at once.
pub proof fn peaks_give_ceiling(
  network: Network,
  members: [Member],
  block: Block,
  peaks: Block,
  lane: Int,
  pole: Int,
) {
  require block.is_under(peaks, lane)
  claim is_ceiling(drop_in(network, members, peaks, lane, pole), network, members, block, pole)

  if members.last() is some(last) {
    peaks_give_ceiling(network, members[..members.size - 1], block, peaks, lane, pole)
  }
}

pub spec fn is_peak(peak: Int, block: Block, member: Member) -> Bool {
  every k in 0..lanes { block.current(member.profile, k) <= peak }
}

pub proof fn member_raises_ceiling(
  limit: Int,
  network: Network,
  members: [Member],
  block: Block,
  pole: Int,
  member: Member,
  peak: Int,
) {
  require is_ceiling(limit, network, members, block, pole), is_peak(peak, block, member), pole >= 0
  claim is_ceiling(
    limit + in_common(network, member.pole, pole) * peak,
    network,
    members + [member],
    block,
    pole,
  )

  sharing_is_mutual(network, pole, member.pole)
}

pub proof fn member_raises_top(
  limit: Int,
  network: Network,
  members: [Member],
  block: Block,
  member: Member,
  peak: Int,
) {
  require is_top(limit, network, members, block), is_peak(peak, block, member), peak >= 0

  spec own = in_common(network, member.pole, member.pole)
  claim is_top(limit + own * peak, network, members + [member], block)

  prove every pole in 0..network.wires.size {
    is_ceiling(limit + own * peak, network, members + [member], block, pole)
  } by {
    member_raises_ceiling(limit, network, members, block, pole, member, peak)
    shares_at_most_its_route(network, member.pole, pole, member.pole)
  }
}

// Drops only grow on the way out.
pub proof fn drops_grow_outward(
  network: Network,
  members: [Member],
  block: Block,
  lane: Int,
  inner: Int,
  outer: Int,
) {
  require feeds(network, inner, outer)
  claim drop_in(network, members, block, lane, inner)
    <= drop_in(network, members, block, lane, outer)
  decreases outer

  if inner != outer {
    wire_adds_drop(network, members, block, lane, outer)
    drops_grow_outward(network, members, block, lane, inner, network.wires[outer].from)
  }
}

pub proof fn wire_adds_drop(
  network: Network,
  members: [Member],
  block: Block,
  lane: Int,
  pole: Int,
) {
  require 0 < pole < network.wires.size

  spec flow = flow_in(network, members, block, lane, pole)
  claim drop_in(network, members, block, lane, pole)
    == drop_in(network, members, block, lane, network.wires[pole].from)
      + network.wires[pole].microohms * flow
  claim flow == 0 or any member in members { feeds(network, pole, member.pole) }

  if members.size > 0 {
    wire_adds_drop(network, members[..members.size - 1], block, lane, pole)
  }
}

// A pole that has nobody is never lower than all of those that have someone.
pub proof fn someone_is_as_low(
  limit: Int,
  network: Network,
  members: [Member],
  block: Block,
  lane: Int,
  pole: Int,
) {
  require limit >= 0,
    every member in members { drop_in(network, members, block, lane, member.pole) <= limit }
  claim drop_in(network, members, block, lane, pole) <= limit
  decreases pole

  if 0 < pole < network.wires.size {
    wire_adds_drop(network, members, block, lane, pole)
    someone_is_as_low(limit, network, members, block, lane, network.wires[pole].from)
    if members.first_where(member => feeds(network, pole, member.pole)) is some(beyond) {
      drops_grow_outward(network, members, block, lane, pole, beyond.pole)
    }
  }
}

// A wire's current has come the whole way from the plant.
pub proof fn flow_crosses_route(
  network: Network,
  members: [Member],
  block: Block,
  lane: Int,
  pole: Int,
) {
  claim drop_in(network, members, block, lane, pole)
    >= in_common(network, pole, pole) * flow_in(network, members, block, lane, pole)

  if members.last() is some(last) {
    flow_crosses_route(network, members[..members.size - 1], block, lane, pole)
    if feeds(network, pole, last.pole) { shares_at_most_its_route(network, pole, pole, last.pole) }
  }
}
