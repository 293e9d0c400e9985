// Numbers that the drops on one phase never exceed, for each block of hours. They show which few
// products are worth multiplying out. A ceiling that's too high only costs time.
//
// A new member raises a ceiling by their shared resistance times their peak in the block. Peaks
// seldom coincide, so ceilings drift upward until they're measured again.
import cpu/simd512
import ./block { Tile, lanes }
import ./circuit { in_common }
import ./line { Member }
import ./line_drops {
  are_ceilings, drop_in, flow_in, is_ceiling, is_top, member_raises_ceiling, member_raises_top,
  peaks_give_ceiling,
}
import ./loads { Loads }
import ./network { Milliamps, Network }
import ./scratch { Scratch }
import ./site { Correction, Site, correction_is_right, correction_lowers_drops }
import ./vectors { Drops, add_product, product }

// A block's ceilings for each pole begin at `start` in `values`. They allow for the first `count`
// members, and were exact for the first `measured`.
data Row { start: Size, count: Size, measured: Size }

pub type Ceilings {
  pub readonly tops: List<Drops>,  // for all poles at once, with a lane for each block
  rows: List<Row?>,
  values: List<Int> = [],
  tightened: Size = 0,  // how many members there were when the tops were last tightened
}

const tighten_after = 16

// For proofs, who the ceilings are for. Only an upgrade's have `earlier` members: the line's own.
pub data Crowd { earlier: ProofOnly<List<Member>>, members: ProofOnly<List<Member>> }

// Says whether no drop is above its ceiling. An upgrade's rows always allow for `earlier`.
pub spec fn Ceilings.hold(
  self,
  network: Network,
  loads: Loads,
  earlier: [Member],
  members: [Member],
) -> Bool {
  are_tops(@tops, network, loads, earlier + members)
    and are_rows(@rows, @values, network, loads, earlier, members)
}

pub spec fn are_tops(tops: [Drops], network: Network, loads: Loads, members: [Member]) -> Bool {
  tops.size == loads.peaks.size
    and every group, in_group in tops { are_tops_of(in_group, group, network, loads, members) }
}

// The same for the 32 blocks whose peaks are stored together.
pub spec fn are_tops_of(
  tops: Drops,
  group: Int,
  network: Network,
  loads: Loads,
  members: [Member],
) -> Bool {
  every k in 0..lanes {
    if 0 <= group * lanes + k < loads.blocks.size {
      is_top(tops[k], network, members, loads.blocks[group * lanes + k])
    }
  }
}

spec fn are_rows(
  rows: [Row?],
  values: [Int],
  network: Network,
  loads: Loads,
  earlier: [Member],
  members: [Member],
) -> Bool {
  opaque

  rows.size == loads.blocks.size
    and are_apart(rows, network.wires.size)
    and every block, entry in rows {
      if entry is some(row) {
        row.measured <= row.count <= members.size
          and row.start + network.wires.size <= values.size
          and are_ceilings(
            values[row.start..row.start + network.wires.size],
            network,
            earlier + members[..row.count],
            loads.blocks[block],
          )
      }
    }
}

spec fn are_apart(rows: [Row?], width: Int) -> Bool {
  every block in 0..rows.size {
    every other in 0..rows.size {
      if block != other and rows[block] is some(one) and rows[other] is some(another) {
        one.start + width <= another.start or another.start + width <= one.start
      }
    }
  }
}

pub spec fn Ceilings.allow_for(self, block: Int, members: [Member]) -> Bool {
  0 <= block < @rows.size and @rows[block] is some(row) and row.count == members.size
}

pub fn Ceilings.new(site: Site) -> Ceilings {
  claim result.hold(site.network, site.loads, [], [])

  block_count = site.loads.blocks.size

  // A lane that has no block is below every drop.
  var tops = List.filled(site.loads.peaks.size, [-1; lanes])
  for block in 0..block_count {
    invariant every group, in_group in tops {
      every k in 0..lanes { group * lanes + k >= block or in_group[k] == 0 }
    }

    tops[block / lanes][block % lanes] = 0
  }

  Ceilings { tops, rows: List.filled(block_count, none) }
}

// Allows for a new member in the tops. The rows catch up when they're next needed.
pub simd fn Ceilings.raise_tops(edit self, site: Site, crowd: Crowd, member: Member) {
  proved require @hold(site.strung, site.loads, crowd.earlier, crowd.members)
  claim @hold(site.strung, site.loads, crowd.earlier, crowd.members + [member])

  simd512.enable()

  add_peaks(edit @tops, site, proof_only(crowd.earlier + crowd.members), member)
}

// Raises tops by a member's peaks. No pole shares more with them than their own does.
pub inline fn add_peaks(
  edit tops: [Drops],
  site: Site,
  members: ProofOnly<List<Member>>,
  member: Member,
) {
  proved require are_tops(tops, site.strung, site.loads, members)
  claim are_tops(tops, site.strung, site.loads, members + [member])

  loads = site.loads
  microohms = site.shared(member.pole, member.pole)
  for group in 0..tops.size {
    spec before = tops[group]
    peaks = loads.peaks[group].tile(member.profile)
    add_product(edit tops[group], microohms, peaks)
    prove every k in 0..lanes {
      if group * lanes + k < loads.blocks.size {
        is_top(tops[group][k], site.strung, members + [member], loads.blocks[group * lanes + k])
      }
    } by {
      member_raises_top(
        before[k],
        site.strung,
        members,
        loads.blocks[group * lanes + k],
        member,
        peaks[k],
      )
    }
  }
}

pub inline fn Ceilings.top(self, block: Size) -> Int { @tops[block / lanes][block % lanes] }

pub inline fn Ceilings.lower_top(edit self, block: Size, ceiling: Int) {
  @tops[block / lanes][block % lanes] = min(@top(block), ceiling)
}

// Returns a block's ceiling for each pole. The block has to have been brought up to date.
pub inline fn Ceilings.at_poles(self, site: Site, block: Size) -> [Int] {
  row = @rows[block] else panic("the block was brought up to date")
  @values[row.start..row.start + site.network.pole_count()]
}

// Replaces one pole's ceiling, once its drops have been multiplied out.
pub inline fn Ceilings.set(
  edit self,
  site: Site,
  crowd: Crowd,
  block: Size,
  pole: Size,
  ceiling: Int,
) {
  proved require @hold(site.strung, site.loads, crowd.earlier, crowd.members),
    @allow_for(block, crowd.members)
  proved require block < site.loads.blocks.size
    and is_ceiling(
      ceiling,
      site.strung,
      crowd.earlier + crowd.members,
      site.loads.blocks[block],
      pole,
    )
  claim @hold(site.strung, site.loads, crowd.earlier, crowd.members)
    and @allow_for(block, crowd.members)

  row = @rows[block] else panic("the block was brought up to date")
  @values[row.start..row.start + site.network.pole_count()][pole] = ceiling
}

// One block's row can be written, in its old place or in a new one, and the others stay true.
proof fn row_is_replaced(
  before: Ceilings,
  after: Ceilings,
  network: Network,
  loads: Loads,
  earlier: [Member],
  members: [Member],
  block: Int,
  row: Row,
) {
  spec end = row.start + network.wires.size

  require are_rows(before.rows, before.values, network, loads, earlier, members)
  require 0 <= block < before.rows.size,
    block < loads.blocks.size,
    after.rows == before.rows.with_item_at(block, row)
  require row.start == (before.rows[block]?.start else before.values.size)
  require row.measured <= row.count <= members.size
  require end <= after.values.size, before.values.size <= after.values.size
  require every at, value in before.values { row.start <= at < end or after.values[at] == value }
  require are_ceilings(
    after.values[row.start..end],
    network,
    earlier + members[..row.count],
    loads.blocks[block],
  )

  claim are_rows(after.rows, after.values, network, loads, earlier, members)
}

// Brings a block of the line's own ceilings up to date. It's measured if `slack` or more members
// have come since it last was.
pub inline fn Ceilings.update(
  edit self,
  site: Site,
  members: [Member],
  block: Size,
  slack: Size,
  edit scratch: Scratch,
) {
  proved require @hold(site.network, site.loads, [], members), slack == 1 or site.is_as_built()
  claim @hold(site.network, site.loads, [], members) and @allow_for(block, members)

  if @rows[block] is some(row) and members.size - row.measured < slack {
    if row.count < members.size { @raise(site, proof_only([]), members, block) }
  } else {
    @measure(site, members, block, edit scratch)
  }
}

// Allows for the members that a block's ceilings don't have yet.
pub simd fn Ceilings.raise(
  edit self,
  site: Site,
  earlier: ProofOnly<List<Member>>,
  members: [Member],
  block: Size,
) {
  proved require @hold(site.strung, site.loads, earlier, members)
  claim @hold(site.strung, site.loads, earlier, members) and @allow_for(block, members)

  simd512.enable()

  row = @rows[block] else panic("the block has ceilings")
  raised = Row { ..row, count: members.size }
  @rows[block] = raised
  spec loads = site.loads.blocks[block]
  edit ceilings = @values[row.start..row.start + site.network.pole_count()]
  for at in row.count..members.size {
    invariant are_ceilings(ceilings, site.strung, earlier + members[..at], loads)

    spec before = ceilings
    member = members[at]
    peak = site.loads.peak_in(member.profile, block)
    add_shares(edit ceilings, site, member.pole, peak)
    prove every pole, ceiling in ceilings {
      is_ceiling(ceiling, site.strung, earlier + members[..at + 1], loads, pole)
    } by {
      member_raises_ceiling(
        before[pole],
        site.strung,
        earlier + members[..at],
        loads,
        pole,
        member,
        peak,
      )
    }
  }

  proof row_is_replaced(old self, self, site.strung, site.loads, earlier, members, block, raised)
}

// Adds to each pole's ceiling what a current at `source` costs it.
inline fn add_shares(edit ceilings: [Int], site: Site, source: Size, peak: Milliamps) {
  claim every pole, ceiling in ceilings {
    ceiling == (old ceilings)[pole] + in_common(site.strung, source, pole) * peak
  } by {
    correction_is_right(site, source, pole)
  }

  if peak == 0 { return }
  shared = site.resistance.row(source)[..ceilings.size]
  for pole, edit ceiling in ceilings { ceiling += product(shared[pole], u32(peak)) }

  correction = site.correction
  if correction.covers(source) {
    lower_beyond(edit ceilings, correction, Int(correction.saving) * peak)
  }
}

inline fn lower_beyond(edit ceilings: [Int], correction: Correction, gain: Int) {
  claim every pole, ceiling in ceilings {
    ceiling == (old ceilings)[pole] - if correction.covers(pole) { gain } else { 0 }
  }

  for edit ceiling in ceilings[correction.first..correction.end] { ceiling -= gain }
}

// Makes a block's ceilings exact, for the wires as they were built. Following the wires gives every
// pole's at once, in about the time of two products.
simd fn Ceilings.measure(
  edit self,
  site: Site,
  members: [Member],
  block: Size,
  edit scratch: Scratch,
) {
  proved require @hold(site.network, site.loads, [], members)
  claim @hold(site.network, site.loads, [], members) and @allow_for(block, members)

  simd512.enable()

  count = site.network.pole_count()
  start = @rows[block]?.start else @values.size
  row = Row { start, count: members.size, measured: members.size }
  @values.grow_to(start + count, 0)
  @rows[block] = row
  top = scratch.measure(site, site.loads.blocks[block], members, edit @values[start..start + count])
  @lower_top(block, top)
  proof row_is_replaced(old self, self, site.network, site.loads, [], members, block, row)
}

// Lowers the tops to the drops with everyone at their peak, if they've had time to drift above.
pub simd fn Ceilings.tighten_tops(edit self, site: Site, members: [Member], edit scratch: Scratch) {
  proved require @hold(site.network, site.loads, [], members)
  claim @hold(site.network, site.loads, [], members)

  simd512.enable()

  if members.size - @tightened < tighten_after { return }
  @tightened = members.size
  loads = site.loads
  for group in 0..@tops.size {
    invariant are_tops(@tops, site.network, loads, members)

    highest = scratch.highest(site, loads.peaks[group], members)
    prove every k in 0..lanes {
      every pole in 0..site.network.wires.size {
        if group * lanes + k < loads.blocks.size {
          is_ceiling(highest[k], site.network, members, loads.blocks[group * lanes + k], pole)
        }
      }
    } by {
      peaks_give_ceiling(
        site.network,
        members,
        loads.blocks[group * lanes + k],
        loads.peaks[group],
        k,
        pole,
      )
    }

    edit tops = @tops[group]
    for k in 0..lanes { tops[k] = min(tops[k], highest[k]) }
  }
}

// Makes these the ceilings for an upgrade, which starts from the line's own.
pub fn Ceilings.start_upgrade(
  edit self,
  site: ProofOnly<Site>,
  earlier: ProofOnly<List<Member>>,
  own: Ceilings,
) {
  proved require own.hold(site.network, site.loads, [], earlier)
  claim @hold(site.strung, site.loads, earlier, [])

  @tops.copy_from(own.tops)
  @rows.clear()
  @rows.grow_to(own.rows.size, none)
  @values.clear()
  prove every block in site.loads.blocks {
    every pole in 0..site.network.wires.size {
      every k in 0..lanes {
        drop_in(site.strung, earlier, block, k, pole)
          <= drop_in(site.network, earlier, block, k, pole)
      }
    }
  } by {
    correction_lowers_drops(site, earlier, block, k, pole)
  }
}

pub inline fn Ceilings.has(self, block: Size) -> Bool { @rows[block] is not none }

// Starts an upgrade's ceilings for a block. `flow` is the current in the restrung wire, so the
// poles beyond it gain at least what its smallest hour gives.
pub inline fn Ceilings.inherit(
  edit self,
  site: Site,
  crowd: Crowd,
  block: Size,
  own: Ceilings,
  flow: Tile,
) {
  proved require @hold(site.strung, site.loads, crowd.earlier, crowd.members),
    block < @rows.size and not @has(block)
  proved require own.hold(site.network, site.loads, [], crowd.earlier),
    own.allow_for(block, crowd.earlier)
  proved require block < site.loads.blocks.size and every k in 0..lanes {
    flow[k]
      == flow_in(site.network, crowd.earlier, site.loads.blocks[block], k, site.correction.first)
  }

  claim @hold(site.strung, site.loads, crowd.earlier, crowd.members)

  var least = flow[0]
  for k in 0..lanes { least = min(least, flow[k]) }

  row = Row { start: @values.size, count: 0, measured: 0 }
  @rows[block] = row
  @values.extend(own.at_poles(site, block))
  edit ceilings = @values[row.start..]
  spec loads = site.loads.blocks[block]
  prove are_ceilings(ceilings, site.network, crowd.earlier, loads)
  lower_beyond(edit ceilings, site.correction, Int(site.correction.saving) * least)
  prove every pole, ceiling in ceilings {
    every k in 0..lanes {
      drop_in(site.strung, crowd.earlier, loads, k, pole) <= ceiling
    }
  } by {
    correction_lowers_drops(site, crowd.earlier, loads, k, pole)
    prove site.correction.saving * least <= site.correction.saving * flow[k]
  }
}
