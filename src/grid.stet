// A line's three phases with their customers, and who would be worst off with one more.
import ./feeder { Feeder, Worst }
import ./line { Line, Member }
import ./line_drops { drop_in, is_ceiling }
import ./line_model { Phases, Terms, phases_of }
import ./loads { Loads }
import ./network { Microohms, Network }
import ./scratch { Scratch }
import ./site { Site }
import ./village { Phase, Village }
import ./worst_case { worst_drop }

// One customer's drop in one hour, in nanovolts.
pub data Dip { customer: Size, hour: Size, drop: Int }

pub type Grid { pub readonly site: Site, feeders: List<Feeder>, scratch: Scratch }
  // No product, ceiling, tip or witness is ever out of date.
  claim @feeders.size == 3 and every feeder in @feeders { feeder.serves(@site) }

pub spec fn Grid.phases(self) -> Phases {
  Phases { a: @feeders[0].members(), b: @feeders[1].members(), c: @feeders[2].members() }
}

// The same, without those whom an upgrade has added.
pub spec fn Grid.own_phases(self) -> Phases {
  claim if @site.is_as_built() { result == @phases() }

  Phases {
    a: @feeders[0].own_members(),
    b: @feeders[1].own_members(),
    c: @feeders[2].own_members(),
  }
}

pub spec fn Grid.worst_drop(self, member: Member, phase: Phase) -> Int {
  worst_drop(@site.strung, @phases().on(phase), member, @site.loads.blocks)
}

pub spec fn Grid.terms(self, allowed_drop: Int) -> Terms {
  Terms { network: @site.strung, loads: @site.loads, allowed_drop }
}

// Says whether it has the same wires and members.
pub spec fn Grid.is_like(self, other: Grid) -> Bool {
  identical(@site, other.site)
    and @phases() == other.phases()
    and @own_phases() == other.own_phases()
}

// Returns the grid with the line's present customers.
pub fn Grid.new(village: Village, line: Line) -> Grid {
  claim result.site.loads == village.loads and result.site.network == line.network
  claim result.site.is_as_built() and result.phases() == phases_of(line.connected)

  site = Site.new(village.loads, line.network)
  feeders = Phase.all.map(_ => Feeder.new(site))
  scratch = Scratch.new(site)
  var grid = Grid { site, feeders, scratch }
  for at, (member, phase) in line.connected {
    invariant grid.phases() == phases_of(line.connected[..at])

    grid.connect(member, phase)
  }

  grid
}

pub fn Grid.connect(edit self, member: Member, phase: Phase) {
  claim @phases() == (old self).phases().plus(member, phase)
  claim @site.is_as_built() or @own_phases() == (old self).own_phases()

  @feeders[Int(phase)].connect(@site, member)
}

// Starts to try an upgrade, with less resistance in the wire that feeds `pole`. An earlier one is
// undone first, along with its connections.
pub fn Grid.restring(edit self, pole: Size, microohms: Microohms) {
  claim @site.loads == old @site.loads and @site.network == old @site.network
  claim @site.correction.first == pole and not @site.is_as_built()
  claim @site.strung == @site.network.restrung(pole, microohms)
  claim @own_phases() == (old self).own_phases() and @phases() == @own_phases()

  @site.restring(pole, microohms)
  for index in 0..@feeders.size {
    invariant @feeders.size == 3 and every each, feeder in @feeders {
      feeder.own_members() == (old @feeders)[each].own_members()
        and if each < index {
          feeder.serves(@site) and feeder.members() == feeder.own_members()
        } else {
          feeder.is_right(@site.network, @site.loads)
        }
    }

    @feeders[index].start_upgrade(@site)
  }
}

// Returns the largest drop that a new connection would have a part in, as `Feeder.worst_with` does.
pub fn Grid.worst_with(edit self, member: Member, phase: Phase) -> Worst {
  claim @is_like(old self) and result.drop == @worst_drop(member, phase)
  claim result.is_due_to(@site, @phases().on(phase), member)

  @feeders[Int(phase)].worst_with(@site, member, Int.max_value(), edit @scratch)
    else panic("no drop is above that")
}

// Returns its dip, or none if it's above `limit`. That's often much quicker to tell.
pub fn Grid.worst_dip_within(edit self, member: Member, phase: Phase, limit: Int) -> Dip? {
  claim @is_like(old self)
  claim (result is none) == (@worst_drop(member, phase) > limit)
  claim if result is some(dip) { dip.drop == @worst_drop(member, phase) }

  dip_of(try @feeders[Int(phase)].worst_with(@site, member, limit, edit @scratch))
}

// Quickly returns a number that the worst dip can't be less than. It stops once it's above `limit`.
pub inline fn Grid.floor(self, member: Member, phase: Phase, limit: Int) -> Int {
  claim result <= @worst_drop(member, phase)

  @feeders[Int(phase)].floor(@site, member, limit)
}

// Returns a connected customer's largest drop in the first hour that has it, if it's above `floor`.
pub fn Grid.worst_dip_of(edit self, member: Member, phase: Phase, floor: Int) -> Dip? {
  require member.pole < @site.network.pole_count()
  claim @is_like(old self)
  claim is_worst_of(result, floor, @site.network, @phases().on(phase), @site.loads, member)

  dip_of(try @feeders[Int(phase)].worst_of(@site, member, floor, edit @scratch))
}

// Says whether `found` is a member's largest drop if that's above `floor`, and otherwise none.
pub spec fn is_worst_of(
  found: Dip?,
  floor: Int,
  network: Network,
  members: [Member],
  loads: Loads,
  member: Member,
) -> Bool {
  (every block in loads.blocks {
    is_ceiling(
      if found is some(dip) { dip.drop } else { floor },
      network,
      members,
      block,
      member.pole,
    )
  })
    and if found is some(dip) {
      dip.customer == member.customer
        and dip.drop > floor
        and loads.slots.get(dip.hour) is some(slot)
        and dip.drop == drop_in(network, members, loads.blocks[slot.block], slot.lane, member.pole)
    } else {
      true
    }
}

pub fn dip_of(worst: Worst) -> Dip {
  Dip { customer: worst.customer, hour: worst.hour, drop: worst.drop }
}
