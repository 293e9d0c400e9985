import sim
import ./layout { Layout }
import ./network { Draw, Network }
import ./samples { any_loads, any_member, any_network }

fn check_drops(edit table: DropTable, site: Site, network: Network, members: [Member]) {
  for block, hours in site.loads.hours {
    walked = hours.map(hour => network.walk(members.map(member => Draw {
      pole: member.pole,
      milliamps: site.loads.milliamps(member.profile, hour),
    })))

    for pole in 0..network.pole_count() {
      drops = table.drops(site, pole, block)
      expect copy drops[..] == walked.map(in_hour => in_hour[pole])
    }
  }
}

test "every drop equals the plain walk, as built and with upgrades" (size: u8) {
  network = Layout.of(any_network(1 + size % 12)).lines[1]
  loads = any_loads(6, 1 + Sim.below(80))
  var site = Site.new(loads, network)
  var table = DropTable.new(site), members = List<Member>()
  for _ in 0..Sim.below(41) {
    members.push(any_member(network))
    table.add(site, members[members.size - 1])
    if Sim.below(16) == 0 { check_drops(edit table, site, network, members) }
  }

  check_drops(edit table, site, network, members)

  // An upgrade leaves nothing behind for the next one.
  for _ in 0..3 {
    pole = 1 + Sim.below(network.pole_count() - 1)
    microohms = i32(1 + Sim.below(network.wires[pole].microohms))
    site.restring(pole, microohms)
    table.start_upgrade(site)
    added = List.filled_by(Sim.below(4), _ => any_member(network))
    for member in added { table.add(site, member) }

    check_drops(edit table, site, network.with_resistance(pole, microohms), members + added)
  }
}
