// One phase of a line, and the search for who would be worst off on it with one more member.
part search

import masks
import cpu/simd512
import ./block { lanes }
import ./ceilings { Ceilings, Crowd }
import ./drop_table { DropTable }
import ./line { Member }
import ./network { Microohms, plant }
import ./occupancy { Occupancy }
import ./scratch { Scratch }
import ./site { Site }
import ./vectors { add_product, flowing, keep_while_drawing, largest, reaching }
import ./witnesses { Witness, Witnesses }

// One customer's drop in one hour, in nanovolts. `pole` is the line's number for theirs.
pub data Worst { customer: Size, pole: Size, hour: Size, drop: Int }

// All but the table are the trial's while an upgrade is tried, and then `before` has the line's
// own.
pub type Feeder {
  table: DropTable,
  ceilings: Ceilings,
  occupancy: Occupancy,
  witnesses: Witnesses = Witnesses {},
  before: Before? = none,
}

type Before { ceilings: Ceilings, occupancy: Occupancy, witnesses: Witnesses }

// A block's ceilings are measured again after this many new members.
const remeasure_after = 24

pub fn Feeder.new(site: Site) -> Feeder {
  Feeder {
    table: DropTable.new(site),
    ceilings: Ceilings.new(site),
    occupancy: Occupancy.new(site.network),
  }
}

// Everyone who's on the phase, including those whom a trial has added.
pub spec fn Feeder.members(self) -> [Member] { @table.members + @table.added }

inline fn Feeder.crowd(self) -> Crowd {
  Crowd {
    earlier: proof_only(if @before is none { [] } else { @table.members }),
    members: proof_only(if @before is none { @table.members } else { @table.added }),
  }
}

pub fn Feeder.connect(edit self, site: Site, member: Member) {
  @ceilings.raise_tops(site, @crowd(), member)
  @occupancy.add(site.network, proof_only(@members()), member)
  @witnesses.add(site, proof_only(@members()), member)
  @table.add(site, member)
}

// Starts a trial of the site's restrung wire, without anyone whom the last trial connected.
pub fn Feeder.start_trial(edit self, site: Site) {
  if @before is none {
    @before = Before { ceilings: @ceilings, occupancy: @occupancy, witnesses: @witnesses }
  }

  before = @before else panic("it was just set")
  if not @table.added.is_empty() { @occupancy = copy before.occupancy }
  @ceilings.start_trial(proof_only(site), proof_only(@table.members), before.ceilings)
  @table.start_trial(site)

  @witnesses = Witnesses {}
  for witness in reverse before.witnesses.cells {
    drop = @table.drop_at(site, witness.pole, witness.slot)
    @witnesses.remember(Witness { ..witness, drop })
  }
}

inline fn Feeder.update_ceilings(edit self, site: Site, block: Size, edit scratch: Scratch) {
  crowd = @crowd()
  if edit @before is some(before) {
    if not @ceilings.has(block) {
      before.ceilings.update(site, @table.members, block, 1, edit scratch)
      flow = @table.flow(site, block)
      @ceilings.inherit(site, crowd, block, before.ceilings, flow)
    }

    @ceilings.raise(site, crowd.earlier, @table.added, block)
  } else {
    @ceilings.update(site, @table.members, block, remeasure_after, edit scratch)
  }
}

// Returns a member's largest drop in the first hour that has it, if that's above `floor`.
pub simd fn Feeder.worst_of(
  edit self,
  site: Site,
  member: Member,
  floor: Int,
  edit scratch: Scratch,
) -> Worst? {
  require @before is none

  simd512.enable()

  @ceilings.tighten_tops(site, @table.members, edit scratch)
  var blocks = List<Size>(), drop = floor + 1
  for group in 0..@ceilings.tops.size {
    var reached = u64(reaching(@ceilings.tops[group], max(drop, 0)))
    while reached != 0 {
      block = group * lanes + masks.first_set_bit(reached)
      reached = masks.clear_first_set_bit(reached)
      @ceilings.update(site, @table.members, block, 1, edit scratch)
      exact = @ceilings.at_poles(site, block)[member.pole]
      if exact > drop { blocks.clear() }
      if exact >= drop { blocks.push(block) }
      drop = max(drop, exact)
    }
  }

  var worst: Worst? = none
  for block in blocks {
    drops = @table.drops(site, member.pole, block)
    lane = masks.first_set_bit(reaching(drops, drop))
    hour = site.loads.hours[block][lane]
    if worst is some(earlier) and earlier.hour < hour { continue }
    worst = Worst { customer: member.customer, pole: member.pole, hour, drop: drops[lane] }
  }

  worst
}
