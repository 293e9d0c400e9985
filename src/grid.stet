// A line's three phases with their customers, and who would be worst off with one more.
import ./feeder { Feeder, Worst }
import ./line { Line, Member }
import ./network { Microohms }
import ./scratch { Scratch }
import ./site { Site }
import ./village { Phase, Village }

// One customer's drop in one hour, in nanovolts.
pub data Dip { customer: Size, hour: Size, drop: Int }

pub type Grid { pub readonly site: Site, feeders: List<Feeder>, scratch: Scratch }

// Returns the grid with the line's present customers.
pub fn Grid.new(village: Village, line: Line) -> Grid {
  site = Site.new(village.loads, line.network)
  feeders = Phase.all.map(_ => Feeder.new(site))
  scratch = Scratch.new(site)
  var grid = Grid { site, feeders, scratch }
  for (member, phase) in line.connected { grid.connect(member, phase) }

  grid
}

pub fn Grid.connect(edit self, member: Member, phase: Phase) {
  @feeders[Int(phase)].connect(@site, member)
}

// Starts a trial with less resistance in the wire that feeds `pole`. An earlier trial is undone
// first, along with its connections.
pub fn Grid.restring(edit self, pole: Size, microohms: Microohms) {
  @site.restring(pole, microohms)
  for edit feeder in @feeders { feeder.start_trial(@site) }
}

// Returns the largest drop that a new connection would have a part in, as `Feeder.worst_with` does.
pub fn Grid.worst_dip_with(edit self, member: Member, phase: Phase) -> Dip {
  @worst_dip_within(member, phase, Int.max_value()) else panic("no drop is above that")
}

// Returns the same, or none if it's above `limit`. That's often much quicker to tell.
pub fn Grid.worst_dip_within(edit self, member: Member, phase: Phase, limit: Int) -> Dip? {
  dip_of(try @feeders[Int(phase)].worst_with(@site, member, limit, edit @scratch))
}

// Quickly returns a number that the worst dip can't be less than. It stops once it's above `limit`.
pub inline fn Grid.floor(self, member: Member, phase: Phase, limit: Int) -> Int {
  @feeders[Int(phase)].floor(@site, member, limit)
}

// Returns a connected customer's largest drop in the first hour that has it, if it's above `floor`.
pub fn Grid.worst_dip_of(edit self, member: Member, phase: Phase, floor: Int) -> Dip? {
  dip_of(try @feeders[Int(phase)].worst_of(@site, member, floor, edit @scratch))
}

fn dip_of(worst: Worst) -> Dip {
  Dip { customer: worst.customer, hour: worst.hour, drop: worst.drop }
}
