// Finds who would be worst off on a phase with one more member.
part of feeder

// The search for one applicant. `worst` is the worst that's been found so far.
type Search { applicant: Member, limit: Int, worst: Worst, targets: List<Target> }

// A pole that could be the worst, with the resistance that it shares with the applicant. `bound` is
// for the block that's being searched.
data Target { pole: Size, microohms: Microohms, bound: Int = 0 }

// Returns the largest drop that a new member would have a part in. That's their own in any hour, or
// someone else's in an hour when they add to it. A tie goes to the applicant, then to the customer
// who's listed first, and then to the earliest hour.
//
// It returns none if that drop is above `limit`.
pub fn Feeder.worst_with(
  edit self,
  site: Site,
  applicant: Member,
  limit: Int,
  edit scratch: Scratch,
) -> Worst? {
  floor = @floor(site, applicant, limit)
  if floor > limit { return none }

  if @before is none { @ceilings.tighten_tops(site, @table.members, edit scratch) }

  // Drops only grow on the way out, so the worst is the applicant's own or is at a tip.
  own = applicant.pole
  var targets = List<Target>()
  targets.reserve(1 + @occupancy.tips.size)
  targets.push(Target { pole: own, microohms: site.shared(own, own) })
  for pole in @occupancy.tips {
    if pole != own {
      targets.push(Target { pole, microohms: site.shared(own, pole) })
    }
  }

  // Whoever really has the floor's drop, or a larger one, takes this one's place.
  nobody = Worst { customer: Size.largest(), pole: plant, hour: 0, drop: floor }
  var search = Search { applicant, limit, worst: nobody, targets }
  @search_year(site, edit search, edit scratch)

  worst = search.worst
  found = Witness { pole: worst.pole, slot: site.loads.slots[worst.hour], drop: worst.drop }
  @witnesses.remember(Witness { ..found, drop: found.drop - found.share(site, applicant) })
  if worst.drop <= limit { worst } else { none }
}

// Returns a number that the drop from `worst_with` can't be less than.
pub inline fn Feeder.floor(self, site: Site, applicant: Member, limit: Int) -> Int {
  @witnesses.floor(site, proof_only(@members()), applicant, limit)
}

simd fn Feeder.search_year(edit self, site: Site, edit search: Search, edit scratch: Scratch) {
  simd512.enable()

  applicant = search.applicant
  own = site.shared(applicant.pole, applicant.pole)
  var bounds = copy @ceilings.tops, highest = -1, highest_group: Size = 0
  for group, edit bound in bounds {
    add_product(edit bound, own, site.loads.peaks[group].tile(applicant.profile))
    top = largest(bound)
    if top > highest { (highest, highest_group) = (top, group) }
  }

  // The block with the highest bound comes first, since what it has rules out most of the others.
  first_lane = masks.first_set_bit(reaching(bounds[highest_group], highest))
  bounds[highest_group][first_lane] = -1
  @search_block(site, highest_group * lanes + first_lane, edit search, edit scratch)

  for group, bound in bounds {
    var reached = u64(reaching(bound, search.worst.drop))
    while reached != 0 and search.worst.drop <= search.limit {
      lane = masks.first_set_bit(reached)
      reached = masks.clear_first_set_bit(reached)
      if bound[lane] >= search.worst.drop {
        @search_block(site, group * lanes + lane, edit search, edit scratch)
      }
    }
  }
}

simd fn Feeder.search_block(
  edit self,
  site: Site,
  block: Size,
  edit search: Search,
  edit scratch: Scratch,
) {
  simd512.enable()

  @update_ceilings(site, block, edit scratch)
  peak = site.loads.peak_in(search.applicant.profile, block)

  // An applicant who draws nothing in this block only has their own drop to fear.
  count = if peak > 0 { search.targets.size } else { 1 }
  ceilings = @ceilings.at_poles(site, block)
  var highest = -1, likeliest: Size = 0
  for index, edit target in search.targets[..count] {
    target.bound = ceilings[target.pole] + Int(target.microohms) * peak
    if target.bound > highest { (highest, likeliest) = (target.bound, index) }
  }

  if highest >= search.worst.drop {
    @search_pole(site, search.targets[likeliest].pole, block, edit search)
    for index in 0..count {
      Target { pole, bound, .. } = search.targets[index]
      if bound >= search.worst.drop and index != likeliest and search.worst.drop <= search.limit {
        @search_pole(site, pole, block, edit search)
      }
    }
  }

  lowered = @ceilings.at_poles(site, block)
  var top = 0
  for tip in @occupancy.tips { top = max(top, lowered[tip]) }

  @ceilings.lower_top(block, top)
}

// Looks at a pole, and at those before it for as long as they could tie with it.
simd fn Feeder.search_pole(edit self, site: Site, start: Size, block: Size, edit search: Search) {
  simd512.enable()

  applicant = search.applicant
  loads = site.loads.blocks[block]
  currents = loads.tile(applicant.profile)
  var pole = start
  loop {
    var drops = @table.drops(site, pole, block)
    @ceilings.set(site, @crowd(), block, pole, largest(drops))
    add_product(edit drops, site.shared(applicant.pole, pole), currents)

    is_own = pole == applicant.pole
    if not is_own { keep_while_drawing(edit drops, currents) }

    if reaching(drops, search.worst.drop) == 0 { return }
    drop = largest(drops)
    at_worst = reaching(drops, drop)
    hour = site.loads.hours[block][masks.first_set_bit(at_worst)]
    member = if is_own { applicant } else { @occupancy.first_at(pole) }
    search.offer(Worst { customer: member.customer, pole, hour, drop })

    // A pole nearer the plant only ties in an hour when nothing is drawn here.
    if is_own or at_worst & ~flowing(loads.tile(member.profile)) == 0 { return }
    pole = @occupancy.next_inward(site.network, pole) else return
  }
}

inline fn Search.offer(edit self, other: Worst) {
  applicant = @applicant.customer
  rank = (-other.drop, other.customer != applicant, other.customer, other.hour)
  if rank < (-@worst.drop, @worst.customer != applicant, @worst.customer, @worst.hour) {
    @worst = other
  }
}
