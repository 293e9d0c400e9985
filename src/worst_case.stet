// What the search for an applicant has to find. These definitions are only for claims.
import ./block { Block, lanes }
import ./line { Member }
import ./line_drops { drop_in }
import ./network { Network }

// An applicant has a part in their own pole's drop in any hour, and in another's when they draw.
pub spec fn has_part(applicant: Member, block: Block, lane: Int, pole: Int) -> Bool {
  pole == applicant.pole or block.current(applicant.profile, lane) > 0
}

// Says whether no drop at a pole that the applicant would have a part in is above `limit`.
pub spec fn fits_at(
  limit: Int,
  network: Network,
  members: [Member],
  applicant: Member,
  block: Block,
  pole: Int,
) -> Bool {
  every k in 0..lanes {
    if has_part(applicant, block, k, pole) {
      drop_in(network, members + [applicant], block, k, pole) <= limit
    }
  }
}

pub spec fn fits_in(
  limit: Int,
  network: Network,
  members: [Member],
  applicant: Member,
  block: Block,
) -> Bool {
  every pole in 0..network.wires.size { fits_at(limit, network, members, applicant, block, pole) }
}

// The largest drop that the applicant would have a part in, at any pole and in any hour.
pub spec fn worst_drop(
  network: Network,
  members: [Member],
  applicant: Member,
  blocks: [Block],
) -> Int {
  opaque

  claim result >= 0
    and every block in blocks { fits_in(result, network, members, applicant, block) }
  claim result == 0
    or any block in blocks { not fits_in(result - 1, network, members, applicant, block) }

  last = blocks.last() else return 0
  max(
    worst_drop(network, members, applicant, blocks[..blocks.size - 1]),
    worst_in(network, members, applicant, last, network.wires.size),
  )
}

// The same in one block, at the first `count` poles.
spec fn worst_in(
  network: Network,
  members: [Member],
  applicant: Member,
  block: Block,
  count: Int,
) -> Int {
  claim result >= 0
    and every pole in 0..count { fits_at(result, network, members, applicant, block, pole) }
  claim result == 0 or any pole in 0..count {
    not fits_at(result - 1, network, members, applicant, block, pole)
  }

  decreases count

  if count <= 0 { return 0 }
  max(
    worst_in(network, members, applicant, block, count - 1),
    worst_at(network, members, applicant, block, count - 1),
  )
}

spec fn worst_at(
  network: Network,
  members: [Member],
  applicant: Member,
  block: Block,
  pole: Int,
) -> Int {
  opaque

  claim fits_at(result, network, members, applicant, block, pole)
  claim result == 0 or not fits_at(result - 1, network, members, applicant, block, pole)

  var worst = 0
  for k in 0..lanes {
    if has_part(applicant, block, k, pole) {
      worst = max(worst, drop_in(network, members + [applicant], block, k, pole))
    }
  }

  worst
}

// Any one of those drops is a floor for the worst.
pub proof fn one_drop_is_floor(
  network: Network,
  members: [Member],
  applicant: Member,
  blocks: [Block],
  block: Int,
  lane: Int,
  pole: Int,
) {
  require 0 <= block < blocks.size, 0 <= lane < lanes
  claim if has_part(applicant, blocks[block], lane, pole) {
    drop_in(network, members + [applicant], blocks[block], lane, pole)
      <= worst_drop(network, members, applicant, blocks)
  }
}
