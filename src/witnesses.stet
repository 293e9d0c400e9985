// The poles and hours that were lately the worst on one phase. The next applicant would usually be
// refused at one of them too, which takes one multiplication to see.
import ./circuit { in_common }
import ./line { Member }
import ./line_drops { drop_in }
import ./loads { Slot }
import ./site { Site }
import ./worst_case { one_drop_is_floor, worst_drop }

// `drop` is kept exact as members are added.
pub data Witness { pole: Size, slot: Slot, drop: Int }

// The most useful come first.
pub data Witnesses { cells: List<Witness> = [] }

const kept = 6

pub spec fn Witness.is_true(self, site: Site, members: [Member]) -> Bool {
  @slot.block < site.loads.blocks.size
    and @drop == drop_in(site.strung, members, site.loads.blocks[@slot.block], @slot.lane, @pole)
}

pub spec fn Witnesses.are_true(self, site: Site, members: [Member]) -> Bool {
  every witness in @cells { witness.is_true(site, members) }
}

pub fn Witnesses.remember(edit self, witness: Witness) {
  claim every cell in @cells { cell == witness or (old @cells).has(cell) }

  @cells.retain(other => other.pole != witness.pole or other.slot != witness.slot)
  @cells.truncate(kept - 1)
  @cells.insert(0, witness)
}

pub fn Witnesses.add(edit self, site: Site, earlier: ProofOnly<List<Member>>, member: Member) {
  proved require @are_true(site, earlier)
  claim @are_true(site, earlier + [member])

  for edit witness in @cells { witness.drop += witness.share(site, member) }
}

// Returns a number that an applicant's worst drop can't be less than. It stops looking once that's
// above `limit`. A witness's pole may have nobody, but then someone else's drop is as large.
pub inline fn Witnesses.floor(
  self,
  site: Site,
  members: ProofOnly<List<Member>>,
  applicant: Member,
  limit: Int,
) -> Int {
  proved require @are_true(site, members)
  claim 0 <= result <= worst_drop(site.strung, members, applicant, site.loads.blocks)

  var floor = 0
  for witness in @cells {
    proof one_drop_is_floor(
      site.strung, members, applicant, site.loads.blocks, witness.slot.block, witness.slot.lane,
      witness.pole,
    )
    share = witness.share(site, applicant)
    if share > 0 { floor = max(floor, witness.drop + share) }
    if floor > limit { break }
  }

  floor
}

// Returns what a member adds to the drop.
pub inline fn Witness.share(self, site: Site, member: Member) -> Int {
  claim @slot.block < site.loads.blocks.size
    and result
      == in_common(site.strung, @pole, member.pole)
        * site.loads.blocks[@slot.block].current(member.profile, @slot.lane)

  milliamps = site.loads.blocks[@slot.block].milliamps(member.profile, @slot.lane)
  Int(site.shared(@pole, member.pole)) * milliamps
}
