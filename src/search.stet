// Finds who would be worst off on a phase with one more member.
part of feeder

// The search for one applicant. `worst` is the worst that's been found so far.
type Search { applicant: Member, limit: Int, worst: Worst, targets: List<Target> }

// The customer in `worst` until a real one is found.
const nobody = Size.largest()

// Says whether the search has the right targets, and has found nothing that isn't there.
spec fn Search.is_right(self, site: Site, members: [Member], tips: [Size]) -> Bool {
  are_targets(@targets, site, @applicant, tips) and @worst.is_found(site, members, @applicant)
}

// Says whether a block has nothing worse than what's been found, or that no longer matters.
spec fn Search.is_done_with(self, site: Site, members: [Member], block: Block) -> Bool {
  @worst.drop > @limit or fits_in(@worst.drop, site.strung, members, @applicant, block)
}

spec fn Worst.is_found(self, site: Site, members: [Member], applicant: Member) -> Bool {
  0 <= @drop <= worst_drop(site.strung, members, applicant, site.loads.blocks)
    and (@customer == nobody or @is_due_to(site, members, applicant))
}

spec fn are_targets(targets: [Target], site: Site, applicant: Member, tips: [Size]) -> Bool {
  targets.size > 0
    and targets[0].pole == applicant.pole
    and (every target in targets {
      target.microohms == in_common(site.strung, applicant.pole, target.pole)
    })
    and every tip in tips {
      any index in 0..targets.size { targets[index].pole == tip }
    }
}

// A pole that could be the worst, with the resistance that it shares with the applicant. `bound` is
// for the block that's being searched.
data Target { pole: Size, microohms: Microohms, bound: Int = 0 }

// Returns the largest drop that a new member would have a part in. That's their own in any hour, or
// someone else's in an hour when they add to it. A tie goes to the applicant, then to the customer
// who's listed first, and then to the earliest hour.
//
// It returns none if that drop is above `limit`.
pub fn Feeder.worst_with(
  edit self,
  site: Site,
  applicant: Member,
  limit: Int,
  edit scratch: Scratch,
) -> Worst? {
  proved require @serves(site)
  claim @still_serves(old self, site)

  spec real = worst_drop(site.strung, (old self).members(), applicant, site.loads.blocks)
  claim if result is some(worst) { worst.drop == real and real <= limit } else { real > limit }
  claim if result is some(worst) { worst.is_due_to(site, @members(), applicant) }

  floor = @floor(site, applicant, limit)
  if floor > limit { return none }

  if @before is none { @ceilings.tighten_tops(site, @table.members, edit scratch) }

  // Whoever really has the floor's drop, or a larger one, takes this one's place.
  start = Worst {
    customer: nobody,
    pole: plant,
    hour: 0,
    slot: Slot { block: 0, lane: 0 },
    drop: floor,
  }

  targets = targets_for(site, applicant, @occupancy.tips)
  var search = Search { applicant, limit, worst: start, targets }
  @search_year(site, edit search, edit scratch)

  worst = search.worst
  if worst.customer == nobody { panic("someone has the floor's drop") }
  found = worst.witness()
  @witnesses.remember(Witness { ..found, drop: found.drop - found.share(site, applicant) })
  if worst.drop <= limit { worst } else { none }
}

// Drops only grow on the way out, so the worst is the applicant's own or is at a tip.
inline fn targets_for(site: Site, applicant: Member, tips: [Size]) -> List<Target> {
  claim are_targets(result, site, applicant, tips)

  own = applicant.pole
  var targets = List<Target>()
  targets.reserve(1 + tips.size)
  targets.push(Target { pole: own, microohms: site.shared(own, own) })
  for pole in tips {
    if pole != own {
      targets.push(Target { pole, microohms: site.shared(own, pole) })
    }
  }

  targets
}

// Returns a number that the drop from `worst_with` can't be less than.
pub inline fn Feeder.floor(self, site: Site, applicant: Member, limit: Int) -> Int {
  proved require @serves(site)
  claim 0 <= result <= worst_drop(site.strung, @members(), applicant, site.loads.blocks)

  @witnesses.floor(site, proof_only(@members()), applicant, limit)
}

simd fn Feeder.search_year(edit self, site: Site, edit search: Search, edit scratch: Scratch) {
  proved require @serves(site), search.is_right(site, @members(), @occupancy.tips)

  spec members = (old self).members()
  claim @still_serves(old self, site) and search.is_right(site, members, @occupancy.tips)
  claim every block in site.loads.blocks { search.is_done_with(site, members, block) }

  simd512.enable()

  applicant = search.applicant
  var bounds = copy @ceilings.tops, highest = -1, highest_group: Size = 0
  add_peaks(edit bounds, site, proof_only(members), applicant)
  prove every index, block in site.loads.blocks {
    is_top(bounds[index / lanes][index % lanes], site.strung, members + [applicant], block)
  }

  for group, bound in bounds {
    top = largest(bound)
    if top > highest { (highest, highest_group) = (top, group) }
  }

  // The block with the highest bound comes first, since what it has rules out most of the others.
  first = highest_group * lanes + masks.first_set_bit(reaching(bounds[highest_group], highest))
  @search_block(site, first, edit search, edit scratch)

  for group, bound in bounds {
    invariant every index, done in site.loads.blocks {
      (index != first and index / lanes >= group) or search.is_done_with(site, members, done)
    }

    var reached = u64(reaching(bound, search.worst.drop))
    while reached != 0 {
      invariant every index, done in site.loads.blocks {
        (index != first
            and (index / lanes > group
              or (index / lanes == group and has_bit(reached, index % lanes))))
          or search.is_done_with(site, members, done)
      }

      if search.worst.drop > search.limit { return }
      lane = masks.first_set_bit(reached)
      block = group * lanes + lane
      reached = masks.clear_first_set_bit(reached)
      if bound[lane] >= search.worst.drop and block != first {
        @search_block(site, block, edit search, edit scratch)
      }
    }
  }
}

simd fn Feeder.search_block(
  edit self,
  site: Site,
  block: Size,
  edit search: Search,
  edit scratch: Scratch,
) {
  proved require @serves(site), search.is_right(site, @members(), @occupancy.tips)

  spec members = (old self).members()
  claim @still_serves(old self, site) and search.is_right(site, members, @occupancy.tips)
  claim search.worst.drop >= old search.worst.drop
  claim block < site.loads.blocks.size
    and search.is_done_with(site, members, site.loads.blocks[block])

  simd512.enable()

  @update_ceilings(site, block, edit scratch)
  applicant = search.applicant
  peak = site.loads.peak_in(applicant.profile, block)

  // An applicant who draws nothing in this block only has their own drop to fear.
  count = if peak > 0 { search.targets.size } else { 1 }
  ceilings = @ceilings.at_poles(site, block)
  spec loads = site.loads.blocks[block]
  prove are_ceilings(ceilings, site.strung, members, loads)
  likeliest = set_bounds(edit search.targets, count, ceilings, peak)
  prove every index in 0..count {
    is_ceiling(
      search.targets[index].bound,
      site.strung,
      members + [applicant],
      loads,
      search.targets[index].pole,
    )
  } by {
    pole = search.targets[index].pole
    member_raises_ceiling(ceilings[pole], site.strung, members, loads, pole, applicant, peak)
  }

  if search.targets[likeliest].bound >= search.worst.drop {
    @search_pole(site, search.targets[likeliest].pole, block, edit search)
    for index in 0..count {
      invariant search.worst.is_found(site, members, applicant)
        and search.worst.drop >= old search.worst.drop
      invariant every done in 0..count {
        (done >= index and done != likeliest)
          or fits_at(
            search.worst.drop,
            site.strung,
            members,
            applicant,
            loads,
            search.targets[done].pole,
          )
          or search.worst.drop > search.limit
      }

      Target { pole, bound, .. } = search.targets[index]
      if bound >= search.worst.drop and index != likeliest and search.worst.drop <= search.limit {
        @search_pole(site, pole, block, edit search)
      }
    }
  }

  prove if search.worst.drop <= search.limit {
    fits_in(search.worst.drop, site.strung, members, applicant, loads)
  } by {
    prove every index in 0..count {
      fits_at(search.worst.drop, site.strung, members, applicant, loads, search.targets[index].pole)
    }

    targets_are_enough(search.worst.drop, site, members, applicant, @occupancy.tips, loads)
  }

  @lower_top(site, block)
}

// Works out the bounds of the first `count` targets, and returns the index of the highest.
inline fn set_bounds(
  edit targets: [Target],
  count: Size,
  ceilings: [Int],
  peak: Milliamps,
) -> Size {
  proved require 0 < count <= targets.size
  claim every index, target in targets {
    target.pole == (old targets)[index].pole and target.microohms == (old targets)[index].microohms
  }

  claim result < count and every index in 0..count {
    targets[index].has_bound(ceilings, peak) and targets[index].bound <= targets[result].bound
  }

  var highest = Int.min_value(), likeliest: Size = 0
  for index in 0..count {
    invariant if index == 0 {
      likeliest == 0 and highest == Int.min_value()
    } else {
      likeliest < index and highest == targets[likeliest].bound
    }

    edit target = targets[index]
    target.bound = ceilings[target.pole] + Int(target.microohms) * peak
    if target.bound > highest { (highest, likeliest) = (target.bound, index) }
  }

  likeliest
}

spec fn Target.has_bound(self, ceilings: [Int], peak: Int) -> Bool {
  @pole < ceilings.size and @bound == ceilings[@pole] + @microohms * peak
}

// Lowers a block's top to the highest ceiling of a tip.
inline fn Feeder.lower_top(edit self, site: Site, block: Size) {
  proved require @serves(site), @ceilings.allow_for(block, @crowd().members)
  claim @still_serves(old self, site)

  ceilings = @ceilings.at_poles(site, block)
  spec loads = site.loads.blocks[block]
  prove are_ceilings(ceilings, site.strung, @members(), loads)
  var top = 0
  for at, tip in @occupancy.tips {
    invariant top >= 0 and every done in @occupancy.tips[..at] {
      is_ceiling(top, site.strung, @members(), loads, done)
    }

    top = max(top, ceilings[tip])
  }

  prove every pole in 0..site.strung.wires.size {
    every k in 0..lanes { drop_in(site.strung, @members(), loads, k, pole) <= top }
  } by {
    tips_are_lowest(top, site, @members(), @occupancy.tips, loads, k, pole)
  }

  @ceilings.lower_top(block, top)
}

// No pole is lower than all of the tips, unless a member who's off their routes is.
proof fn tips_are_lowest(
  limit: Int,
  site: Site,
  members: [Member],
  tips: [Size],
  block: Block,
  lane: Int,
  pole: Int,
) {
  require limit >= 0, every tip in tips { drop_in(site.strung, members, block, lane, tip) <= limit }
  require every member in members {
    leads_to_tip(site.network, tips, member.pole)
      or drop_in(site.strung, members, block, lane, member.pole) <= limit
  }

  claim drop_in(site.strung, members, block, lane, pole) <= limit

  prove every member in members {
    drop_in(site.strung, members, block, lane, member.pole) <= limit
  } by {
    if tips.first_where(tip => feeds(site.network, member.pole, tip)) is some(tip) {
      drops_grow_outward(site.strung, members, block, lane, member.pole, tip)
    }
  }

  someone_is_as_low(limit, site.strung, members, block, lane, pole)
}

proof fn targets_are_enough(
  limit: Int,
  site: Site,
  members: [Member],
  applicant: Member,
  tips: [Size],
  block: Block,
) {
  require limit >= 0, fits_at(limit, site.strung, members, applicant, block, applicant.pole)
  require every tip in tips { fits_at(limit, site.strung, members, applicant, block, tip) }
  require every member in members {
    member.pole == plant or leads_to_tip(site.network, tips, member.pole)
  }

  claim fits_in(limit, site.strung, members, applicant, block)

  prove every pole in 0..site.strung.wires.size {
    every k in 0..lanes {
      if block.current(applicant.profile, k) > 0 {
        drop_in(site.strung, members + [applicant], block, k, pole) <= limit
      }
    }
  } by {
    tips_are_lowest(limit, site, members + [applicant], tips, block, k, pole)
  }
}

// Looks at a pole, and at those before it for as long as they could tie with it.
simd fn Feeder.search_pole(edit self, site: Site, start: Size, block: Size, edit search: Search) {
  proved require @serves(site),
    @ceilings.allow_for(block, @crowd().members),
    block < site.loads.blocks.size
  proved require search.worst.is_found(site, @members(), search.applicant)

  spec members = (old self).members()
  claim @still_serves(old self, site) and @ceilings.allow_for(block, @crowd().members)
  claim search.worst.is_found(site, members, search.applicant)
    and search.worst.drop >= old search.worst.drop
  claim fits_at(
    search.worst.drop,
    site.strung,
    members,
    search.applicant,
    site.loads.blocks[block],
    start,
  )

  simd512.enable()

  applicant = search.applicant
  loads = site.loads.blocks[block]
  currents = loads.tile(applicant.profile)
  var pole = start
  loop {
    invariant @still_serves(old self, site) and @ceilings.allow_for(block, @crowd().members)
    invariant search.worst.is_found(site, members, applicant)
      and search.worst.drop >= old search.worst.drop
    invariant pole == start
      or fits_at(search.worst.drop, site.strung, members, applicant, loads, start)

    var drops = @table.drops(site, pole, block)
    @ceilings.set(site, @crowd(), block, pole, largest(drops))
    add_product(edit drops, site.shared(applicant.pole, pole), currents)
    proof sharing_is_mutual(site.strung, applicant.pole, pole)
    prove every k in 0..lanes {
      drops[k] == drop_in(site.strung, members + [applicant], loads, k, pole)
    }

    is_own = pole == applicant.pole
    if not is_own { keep_while_drawing(edit drops, currents) }

    if reaching(drops, search.worst.drop) == 0 { return }
    drop = largest(drops)
    at_worst = reaching(drops, drop)
    slot = Slot { block, lane: masks.first_set_bit(at_worst) }
    hour = site.loads.hours[block][slot.lane]
    member = if is_own { applicant } else { @occupancy.first_at(pole) }
    proof one_drop_is_floor(
      site.strung, members, applicant, site.loads.blocks, block, slot.lane, pole,
    )
    search.offer(Worst { customer: member.customer, pole, hour, slot, drop })

    // A pole nearer the plant only ties in an hour when nothing is drawn here.
    if is_own or at_worst & ~flowing(loads.tile(member.profile)) == 0 { return }
    pole = @occupancy.next_inward(site.network, pole) else return
  }
}

inline fn Search.offer(edit self, other: Worst) {
  applicant = @applicant.customer
  rank = (-other.drop, other.customer != applicant, other.customer, other.hour)
  if rank < (-@worst.drop, @worst.customer != applicant, @worst.customer, @worst.hour) {
    @worst = other
  }
}
