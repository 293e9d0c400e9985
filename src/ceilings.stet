// Numbers that the drops on one phase never exceed, for each block of hours. They show which few
// products are worth multiplying out. A ceiling that's too high only costs time.
//
// A new member raises a ceiling by their shared resistance times their peak in the block. Peaks
// seldom coincide, so ceilings drift upward until they're measured again.
import cpu/simd512
import ./block { Tile, lanes }
import ./line { Member }
import ./scratch { Scratch }
import ./site { Site }
import ./vectors { Drops, add_product, largest, product }

// A block's ceilings for each pole begin at `start` in `values`. They allow for the first `count`
// members, and were exact for the first `measured`.
data Row { start: Size, count: Size, measured: Size }

pub type Ceilings {
  pub readonly tops: List<Drops>,  // for all poles at once, with a lane for each block
  rows: List<Row?>,
  values: List<Int> = [],
  tightened: Size = 0,  // how many members there were when the tops were last tightened
}

const tighten_after = 16

pub fn Ceilings.new(site: Site) -> Ceilings {
  block_count = site.loads.blocks.size

  // A lane that has no block is below every drop.
  var tops = List.filled(site.loads.peaks.size, [-1; lanes])
  for block in 0..block_count { tops[block / lanes][block % lanes] = 0 }

  Ceilings { tops, rows: List.filled(block_count, none) }
}

// Allows for a new member in the tops. No pole shares more with them than their own does.
pub simd fn Ceilings.raise_tops(edit self, site: Site, member: Member) {
  simd512.enable()

  microohms = site.shared(member.pole, member.pole)
  for group, edit tops in @tops {
    add_product(edit tops, microohms, site.loads.peaks[group].tile(member.profile))
  }
}

pub inline fn Ceilings.top(self, block: Size) -> Int { @tops[block / lanes][block % lanes] }

pub inline fn Ceilings.lower_top(edit self, block: Size, ceiling: Int) {
  @tops[block / lanes][block % lanes] = min(@top(block), ceiling)
}

// Returns a block's ceiling for each pole. The block has to have been brought up to date.
pub inline fn Ceilings.at_poles(self, site: Site, block: Size) -> edit [Int] {
  row = @rows[block] else panic("the block was brought up to date")
  @values[row.start..row.start + site.network.pole_count()]
}

// Brings a block up to date. It's measured if `slack` or more members have come since it last was.
pub inline fn Ceilings.update(
  edit self,
  site: Site,
  members: [Member],
  block: Size,
  slack: Size,
  edit scratch: Scratch,
) {
  if @rows[block] is some(row) and members.size - row.measured < slack {
    if row.count < members.size { @raise(site, members, block) }
  } else {
    @measure(site, members, block, edit scratch)
  }
}

// Allows for the members that a block's ceilings don't have yet.
pub simd fn Ceilings.raise(edit self, site: Site, members: [Member], block: Size) {
  simd512.enable()

  row = @rows[block] else panic("the block has ceilings")
  @rows[block] = Row { ..row, count: members.size }
  edit ceilings = @at_poles(site, block)
  correction = site.correction
  for member in members[row.count..] {
    peak = site.loads.peak_in(member.profile, block)
    if peak == 0 { continue }
    shared = site.resistance.row(member.pole)[..ceilings.size]
    for pole, edit ceiling in ceilings { ceiling += product(shared[pole], u32(peak)) }
    if correction.covers(member.pole) {
      gain = Int(correction.saving) * peak
      for edit ceiling in ceilings[correction.first..correction.end] { ceiling -= gain }
    }
  }
}

// Makes a block's ceilings exact, for the wires as they were built. Following the wires gives every
// pole's at once, in about the time of two products.
simd fn Ceilings.measure(
  edit self,
  site: Site,
  members: [Member],
  block: Size,
  edit scratch: Scratch,
) {
  simd512.enable()

  count = site.network.pole_count()
  start = @rows[block]?.start else @values.size
  @values.grow_to(start + count, 0)
  @rows[block] = Row { start, count: members.size, measured: members.size }
  top = scratch.measure(site, site.loads.blocks[block], members, edit @values[start..start + count])
  @lower_top(block, top)
}

// Lowers the tops to the drops with everyone at their peak, if they've had time to drift above.
pub simd fn Ceilings.tighten_tops(edit self, site: Site, members: [Member], edit scratch: Scratch) {
  simd512.enable()

  if members.size - @tightened < tighten_after { return }
  @tightened = members.size
  for group, edit tops in @tops {
    highest = scratch.highest(site, site.loads.peaks[group], members)
    for k in 0..lanes { tops[k] = min(tops[k], highest[k]) }
  }
}

// Makes these the ceilings for a trial, which starts from the line's own.
pub fn Ceilings.start_trial(edit self, own: Ceilings) {
  @tops.copy_from(own.tops)
  @rows.fill(none)
  @values.clear()
}

pub inline fn Ceilings.has(self, block: Size) -> Bool { @rows[block] is not none }

// Starts a trial's ceilings for a block. `flow` is the current in the restrung wire, so the poles
// beyond it gain at least what its smallest hour gives.
pub inline fn Ceilings.inherit(edit self, site: Site, block: Size, own: [Int], flow: Tile) {
  var least = flow[0]
  for k in 0..lanes { least = min(least, flow[k]) }

  @rows[block] = Row { start: @values.size, count: 0, measured: 0 }
  @values.extend(own)
  correction = site.correction
  gain = Int(correction.saving) * least
  for edit ceiling in @at_poles(site, block)[correction.first..correction.end] { ceiling -= gain }
}
