// The poles and hours that were lately the worst on one phase. The next applicant would usually be
// refused at one of them too, which takes one multiplication to see.
import ./line { Member }
import ./loads { Slot }
import ./site { Site }

// `drop` is kept exact as members are added.
pub data Witness { pole: Size, slot: Slot, drop: Int }

// The most useful come first.
pub data Witnesses { cells: List<Witness> = [] }

const kept = 6

pub fn Witnesses.remember(edit self, witness: Witness) {
  @cells.retain(other => other.pole != witness.pole or other.slot != witness.slot)
  @cells.truncate(kept - 1)
  @cells.insert(0, witness)
}

pub fn Witnesses.add(edit self, site: Site, member: Member) {
  for edit witness in @cells { witness.drop += witness.share(site, member) }
}

// Returns a number that an applicant's worst drop can't be less than. It stops looking once that's
// above `limit`. A witness's pole may have nobody, but then someone else's drop is as large.
pub inline fn Witnesses.floor(self, site: Site, applicant: Member, limit: Int) -> Int {
  var floor = 0
  for witness in @cells {
    share = witness.share(site, applicant)
    if share > 0 { floor = max(floor, witness.drop + share) }
    if floor > limit { break }
  }

  floor
}

// Returns what a member adds to the drop.
pub inline fn Witness.share(self, site: Site, member: Member) -> Int {
  milliamps = site.loads.blocks[@slot.block].milliamps(member.profile, @slot.lane)
  Int(site.shared(@pole, member.pole)) * milliamps
}
