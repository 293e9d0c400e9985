// One phase of a line, and the search for who would be worst off on it with one more member.
part search

import masks
import cpu/simd512
import ./block { Block, lanes }
import ./ceilings { Ceilings, Crowd, add_peaks }
import ./circuit { feeds, in_common, sharing_is_mutual }
import ./drop_table { DropTable }
import ./line { Member }
import ./line_drops {
  are_ceilings, drop_in, drops_grow_outward, is_ceiling, is_top, member_raises_ceiling,
  someone_is_as_low,
}
import ./loads { Loads, Slot }
import ./network { Microohms, Milliamps, Network, plant }
import ./occupancy { Occupancy, leads_to_tip }
import ./scratch { Scratch }
import ./site { Site }
import ./vectors { add_product, flowing, keep_while_drawing, largest, reaching }
import ./witnesses { Witness, Witnesses }
import ./worst_case { fits_at, fits_in, has_part, one_drop_is_floor, worst_drop }

// One customer's drop in one hour, in nanovolts. `pole` is the line's number for theirs.
pub data Worst { customer: Size, pole: Size, hour: Size, slot: Slot, drop: Int }

pub fn Worst.witness(self) -> Witness { Witness { pole: @pole, slot: @slot, drop: @drop } }

pub spec fn Worst.is_true(self, site: Site, members: [Member]) -> Bool {
  @witness().is_true(site, members)
}

// Says whether it would be true with the applicant connected, and they'd have a part in it.
pub spec fn Worst.is_due_to(self, site: Site, members: [Member], applicant: Member) -> Bool {
  @is_true(site, members + [applicant])
    and has_part(applicant, site.loads.blocks[@slot.block], @slot.lane, @pole)
}

// All but the table are an upgrade's while it's tried, and then `before` has the line's own.
pub type Feeder {
  table: DropTable,
  ceilings: Ceilings,
  occupancy: Occupancy,
  witnesses: Witnesses = Witnesses {},
  before: Before? = none,
}

type Before { ceilings: Ceilings, occupancy: Occupancy, witnesses: Witnesses }

// A block's ceilings are measured again after this many new members.
const remeasure_after = 24

pub fn Feeder.new(site: Site) -> Feeder {
  proved require site.is_as_built()
  claim result.serves(site) and result.members().is_empty()

  Feeder {
    table: DropTable.new(site),
    ceilings: Ceilings.new(site),
    occupancy: Occupancy.new(site.network),
  }
}

// Everyone who's on the phase, including those whom an upgrade has added.
pub spec fn Feeder.members(self) -> [Member] { @table.members + @table.added }

// Those who are on it apart from any upgrade.
pub spec fn Feeder.own_members(self) -> [Member] { @table.members }

// Says whether all that outlasts an upgrade is true.
pub spec fn Feeder.is_right(self, network: Network, loads: Loads) -> Bool {
  @table.is_right(network, loads)
    and @occupancy.has_all(network, @members())
    and if @before is some(before) {
      before.ceilings.hold(network, loads, [], @table.members)
        and before.occupancy.has_all(network, @table.members)
    } else {
      @table.added.is_empty() and @ceilings.hold(network, loads, [], @table.members)
    }
}

// Says whether the rest is true too, of the wires as they're strung now.
pub spec fn Feeder.serves(self, site: Site) -> Bool {
  @is_right(site.network, site.loads)
    and @table.serves(site)
    and @witnesses.are_true(site, @members())
    and (@before is none) == site.is_as_built()
    and (@before is none or @ceilings.hold(site.strung, site.loads, @table.members, @table.added))
}

// Says whether it has the same members as it had, and is as true.
pub spec fn Feeder.still_serves(self, earlier: Feeder, site: Site) -> Bool {
  @serves(site) and @table.members == earlier.table.members and @table.added == earlier.table.added
}

inline fn Feeder.crowd(self) -> Crowd {
  Crowd {
    earlier: proof_only(if @before is none { [] } else { @table.members }),
    members: proof_only(if @before is none { @table.members } else { @table.added }),
  }
}

pub fn Feeder.connect(edit self, site: Site, member: Member) {
  proved require @serves(site)
  claim @serves(site) and @members() == (old self).members() + [member]
  claim @own_members() == if site.is_as_built() { @members() } else { (old self).own_members() }

  @ceilings.raise_tops(site, @crowd(), member)
  @occupancy.add(site.network, proof_only(@members()), member)
  @witnesses.add(site, proof_only(@members()), member)
  @table.add(site, member)
}

// Starts to try the site's upgrade, without anyone whom the last one connected.
pub fn Feeder.start_upgrade(edit self, site: Site) {
  proved require @is_right(site.network, site.loads), not site.is_as_built()
  claim @serves(site)
    and @own_members() == (old self).own_members()
    and @members() == @own_members()

  if @before is none {
    @before = Before { ceilings: @ceilings, occupancy: @occupancy, witnesses: @witnesses }
  }

  before = @before else panic("it was just set")
  if not @table.added.is_empty() { @occupancy = copy before.occupancy }
  @ceilings.start_upgrade(proof_only(site), proof_only(@table.members), before.ceilings)
  @table.start_upgrade(site)

  @witnesses = Witnesses {}
  for witness in reverse before.witnesses.cells {
    drop = @table.drop_at(site, witness.pole, witness.slot)
    @witnesses.remember(Witness { ..witness, drop })
  }
}

inline fn Feeder.update_ceilings(edit self, site: Site, block: Size, edit scratch: Scratch) {
  proved require @serves(site)
  claim @still_serves(old self, site) and @ceilings.allow_for(block, @crowd().members)

  crowd = @crowd()
  if edit @before is some(before) {
    if not @ceilings.has(block) {
      before.ceilings.update(site, @table.members, block, 1, edit scratch)
      flow = @table.flow(site, block)
      @ceilings.inherit(site, crowd, block, before.ceilings, flow)
    }

    @ceilings.raise(site, crowd.earlier, @table.added, block)
  } else {
    @ceilings.update(site, @table.members, block, remeasure_after, edit scratch)
  }
}

// Returns a member's largest drop in the first hour that has it, if that's above `floor`.
pub simd fn Feeder.worst_of(
  edit self,
  site: Site,
  member: Member,
  floor: Int,
  edit scratch: Scratch,
) -> Worst? {
  require @before is none, floor >= -1
  proved require @serves(site), member.pole < site.network.wires.size
  claim @still_serves(old self, site)

  // No hour is worse than the one that's returned, or than `floor` if there's none.
  claim every block in site.loads.blocks {
    is_ceiling(result?.drop else floor, site.network, @table.members, block, member.pole)
  }

  claim if result is some(worst) {
    worst.drop > floor
      and worst.customer == member.customer
      and worst.pole == member.pole
      and worst.is_true(site, @table.members)
      and site.loads.slots.get(worst.hour) == worst.slot
  }

  simd512.enable()

  (drop, blocks) =
    highest_blocks(edit @ceilings, site, @table.members, member.pole, floor, edit scratch)
  var worst: Worst? = none
  for at, block in blocks {
    invariant @still_serves(old self, site) and (worst is none) == (at == 0)
    invariant if worst is some(found) {
      found.drop == drop
        and found.customer == member.customer
        and found.pole == member.pole
        and found.is_true(site, @table.members)
        and site.loads.slots.get(found.hour) == found.slot
    }

    drops = @table.drops(site, member.pole, block)
    hour = site.loads.hours[block][masks.first_set_bit(reaching(drops, drop))]
    slot = site.loads.slots[hour]
    if slot.block != block or drops[slot.lane] != drop {
      panic("a ceiling that was just measured is exact")
    }

    if worst is some(earlier) and earlier.hour < hour { continue }
    worst = Worst { customer: member.customer, pole: member.pole, hour, slot, drop }
  }

  worst
}

// Returns a pole's highest ceiling and the blocks that have it, or no blocks if it isn't above
// `floor`.
inline fn highest_blocks(
  edit ceilings: Ceilings,
  site: Site,
  members: [Member],
  pole: Size,
  floor: Int,
  edit scratch: Scratch,
) -> (Int, List<Size>) {
  proved require ceilings.hold(site.network, site.loads, [], members),
    pole < site.network.wires.size
  claim ceilings.hold(site.network, site.loads, [], members) and result.0 > floor
  claim every block in site.loads.blocks {
    is_ceiling(
      if result.1.is_empty() { floor } else { result.0 },
      site.network,
      members,
      block,
      pole,
    )
  }

  ceilings.tighten_tops(site, members, edit scratch)
  var blocks = List<Size>(), drop = floor + 1
  for group in 0..site.loads.peaks.size {
    invariant every index, done in site.loads.blocks {
      index / lanes >= group
        or is_ceiling(
          if blocks.is_empty() { floor } else { drop },
          site.network,
          members,
          done,
          pole,
        )
    }

    var reached = u64(reaching(ceilings.tops[group], drop))
    while reached != 0 {
      invariant ceilings.hold(site.network, site.loads, [], members)
      invariant drop > floor and (drop == floor + 1 or not blocks.is_empty())
      invariant every index, done in site.loads.blocks {
        index / lanes > group
          or (index / lanes == group and has_bit(reached, index % lanes))
          or is_ceiling(
            if blocks.is_empty() { floor } else { drop },
            site.network,
            members,
            done,
            pole,
          )
      }

      block = group * lanes + masks.first_set_bit(reached)
      reached = masks.clear_first_set_bit(reached)
      ceilings.update(site, members, block, 1, edit scratch)
      exact = ceilings.at_poles(site, block)[pole]
      prove block < site.loads.blocks.size
        and is_ceiling(exact, site.network, members, site.loads.blocks[block], pole)
      if exact > drop { blocks.clear() }
      if exact >= drop { blocks.push(block) }
      drop = max(drop, exact)
    }
  }

  (drop, blocks)
}
