import sim
import ./layout { Layout }
import ./network { Draw, Network }
import ./samples { any_loads, any_member, any_network }

// Returns each pole's largest drop in a block, by the plain walk.
fn largest_drops(site: Site, network: Network, members: [Member], block: Size) -> List<Int> {
  var tops = List.filled(network.pole_count(), 0)
  for hour in site.loads.hours[block] {
    draws = members.map(member => Draw {
      pole: member.pole,
      milliamps: site.loads.milliamps(member.profile, hour),
    })

    for pole, drop in network.walk(draws) { tops[pole] = max(tops[pole], drop) }
  }

  tops
}

test "no drop is above its ceiling, and one that's just been measured is exact" (size: u8) {
  network = Layout.of(any_network(1 + size % 16)).lines[1]
  loads = any_loads(6, 1 + Sim.below(100))
  site = Site.new(loads, network)
  var ceilings = Ceilings.new(site), scratch = Scratch.new(site), members = List<Member>()
  for _ in 0..Sim.below(50) {
    member = any_member(network, first_pole: 1)
    ceilings.raise_tops(
      site,
      Crowd { earlier: proof_only([]), members: proof_only(members) },
      member,
    )
    members.push(member)
    ceilings.tighten_tops(site, members, edit scratch)

    block = Sim.below(loads.blocks.size)
    drops = largest_drops(site, network, members, block)
    expect drops.all(drop => drop <= ceilings.top(block))

    slack = sim.one_of([1, 8, 8])
    ceilings.update(site, members, block, slack, edit scratch)
    for pole, ceiling in ceilings.at_poles(site, block) {
      expect drops[pole] <= ceilings.top(block)
      expect if slack == 1 { drops[pole] == ceiling } else { drops[pole] <= ceiling }
    }
  }
}
