// The voltage drops on one phase of a line. They're the table of shared resistance times the hourly
// currents, multiplied out for one pole and one block of hours when that's asked for.
import cpu/simd512
import ./block { Tile, lanes }
import ./line { Member }
import ./line_drops { drop_in, flow_in }
import ./loads { Loads, Slot }
import ./network { Network }
import ./site { Site, correction_lowers_drops }
import ./vectors { Drops, add_currents, add_product, subtract_product }

// A product, which has the first `count` members in it so far.
type Product { drops: Drops, count: Size, pole: ProofOnly<Size>, block: ProofOnly<Size> }

// While an upgrade is tried, `members` stays as it is and new ones go in `added`, so the products
// serve every upgrade.
pub type DropTable {
  pub readonly members: List<Member> = [],
  pub readonly added: List<Member> = [],
  products: List<Product> = [],
  places: List<List<u32>>,  // for each block and pole: 0, or 1 more than an index into `products`
  flows: List<Tile> = [],   // the current that `members` draw through the restrung wire
  flow_places: List<u32>,   // for each block, as in `places`
  restrung: Size? = none,   // the pole that the restrung wire feeds
  beyond: List<Size> = [],  // the profiles of the members who are beyond it
}

// Says whether all that the table keeps is true, of the wires as they were built.
pub spec fn DropTable.is_right(self, network: Network, loads: Loads) -> Bool {
  are_products(@products, @places, network, loads, @members)
    and if @restrung is some(wire) {
      wire > 0
        and add_up_to_flow(@beyond, network, loads, @members, wire)
        and are_flows(@flows, @flow_places, network, loads, @members, wire)
    } else {
      @added.is_empty()
    }
}

// Says whether it's also set up for the site's upgrade, or for none if the site has none.
pub spec fn DropTable.serves(self, site: Site) -> Bool {
  @is_right(site.network, site.loads)
    and if site.is_as_built() { @restrung is none } else { @restrung == site.correction.first }
}

spec fn are_products(
  products: [Product],
  places: [List<u32>],
  network: Network,
  loads: Loads,
  members: [Member],
) -> Bool {
  opaque

  (every product in products { product.is_right(network, loads, members) })
    and every block, row in places {
      every pole, place in row {
        place == 0
          or (place <= products.size
            and products[place - 1].pole == pole
            and products[place - 1].block == block)
      }
    }
}

spec fn Product.is_right(self, network: Network, loads: Loads, members: [Member]) -> Bool {
  @count <= members.size and @block < loads.blocks.size and every k in 0..lanes {
    @drops[k] == drop_in(network, members[..@count], loads.blocks[@block], k, @pole)
  }
}

spec fn add_up_to_flow(
  profiles: [Size],
  network: Network,
  loads: Loads,
  members: [Member],
  wire: Int,
) -> Bool {
  opaque

  every block in loads.blocks {
    every k in 0..lanes {
      profiles.sum(profile => block.current(profile, k))
        == flow_in(network, members, block, k, wire)
    }
  }
}

spec fn are_flows(
  flows: [Tile],
  places: [u32],
  network: Network,
  loads: Loads,
  members: [Member],
  wire: Int,
) -> Bool {
  opaque

  every block, place in places {
    place == 0
      or (place <= flows.size and block < loads.blocks.size and every k in 0..lanes {
        flows[place - 1][k] == flow_in(network, members, loads.blocks[block], k, wire)
      })
  }
}

pub fn DropTable.new(site: Site) -> DropTable {
  claim result.members.is_empty() and result.added.is_empty()
  claim if site.is_as_built() { result.serves(site) }

  block_count = site.loads.blocks.size
  DropTable { places: List.filled(block_count, []), flow_places: List.filled(block_count, 0) }
}

pub fn DropTable.add(edit self, site: Site, member: Member) {
  proved require @serves(site)
  claim @serves(site)
  claim if site.is_as_built() {
    @members == old @members + [member] and @added.is_empty()
  } else {
    @members == old @members and @added == old @added + [member]
  }

  if @restrung is none { @members.push(member) } else { @added.push(member) }
}

// Starts to try the site's upgrade, and forgets the last one.
pub fn DropTable.start_upgrade(edit self, site: Site) {
  proved require @is_right(site.network, site.loads), not site.is_as_built()
  claim @serves(site) and @members == old @members and @added.is_empty()

  @added.clear()
  if @restrung == site.correction.first { return }
  @restrung = site.correction.first
  @flows.clear()
  @flow_places.fill(0)
  @beyond.clear()
  for at, member in @members {
    invariant add_up_to_flow(
      @beyond,
      site.network,
      site.loads,
      @members[..at],
      site.correction.first,
    )

    if site.correction.covers(member.pole) { @beyond.push(member.profile) }
  }
}

// Returns the drop at a pole in each of a block's hours.
pub inline fn DropTable.drops(edit self, site: Site, pole: Size, block: Size) -> Drops {
  proved require @serves(site)
  claim @serves(site) and @members == old @members and @added == old @added
  claim block < site.loads.blocks.size and every k in 0..lanes {
    result[k] == drop_in(site.strung, @members + @added, site.loads.blocks[block], k, pole)
  }

  index = @multiply(site, pole, block)
  var drops = @products[index].drops
  if site.correction.covers(pole) {
    subtract_product(edit drops, site.correction.saving, @flow(site, block))
  }

  loads = site.loads.blocks[block]
  prove every k in 0..lanes { drops[k] == drop_in(site.strung, @members, loads, k, pole) } by {
    correction_lowers_drops(site, @members, loads, k, pole)
  }

  for at, member in @added {
    invariant every k in 0..lanes {
      drops[k] == drop_in(site.strung, @members + @added[..at], loads, k, pole)
    }

    add_product(edit drops, site.shared(pole, member.pole), loads.tile(member.profile))
  }

  drops
}

pub simd fn DropTable.drop_at(edit self, site: Site, pole: Size, slot: Slot) -> Int {
  proved require @serves(site)
  claim @serves(site) and @members == old @members and @added == old @added
  claim slot.block < site.loads.blocks.size
    and result
      == drop_in(site.strung, @members + @added, site.loads.blocks[slot.block], slot.lane, pole)

  simd512.enable()

  @drops(site, pole, slot.block)[slot.lane]
}

// Returns the current in the restrung wire, without those whom the upgrade has added.
pub inline fn DropTable.flow(edit self, site: Site, block: Size) -> Tile {
  proved require @serves(site), not site.is_as_built()
  claim @serves(site) and @members == old @members and @added == old @added
  claim block < site.loads.blocks.size and every k in 0..lanes {
    result[k] == flow_in(site.network, @members, site.loads.blocks[block], k, site.correction.first)
  }

  if @flow_places[block] == 0 { @add_up_flow(site, block) }
  @flows[@flow_places[block] - 1]
}

simd fn DropTable.add_up_flow(edit self, site: Site, block: Size) {
  proved require @serves(site), not site.is_as_built()
  claim @serves(site)

  simd512.enable()

  loads = site.loads.blocks[block]
  var flow: Tile = [0; lanes]
  for profile in @beyond { loads.prefetch(profile) }
  for at, profile in @beyond {
    invariant every k in 0..lanes { flow[k] == @beyond[..at].sum(each => loads.current(each, k)) }

    add_currents(edit flow, loads.tile(profile))
  }

  @flows.push(flow)
  @flow_places[block] = u32(@flows.size)
}

// Multiplies a pole's row of the table by the currents of the members that its product still lacks.
// Returns the product's index.
simd fn DropTable.multiply(edit self, site: Site, pole: Size, block: Size) -> Size {
  proved require are_products(@products, @places, site.network, site.loads, @members)
  claim are_products(@products, @places, site.network, site.loads, @members)
  claim result < @products.size and block < site.loads.blocks.size and every k in 0..lanes {
    @products[result].drops[k] == drop_in(site.network, @members, site.loads.blocks[block], k, pole)
  }

  simd512.enable()

  loads = site.loads.blocks[block]
  edit places = @places[block]
  if places.is_empty() { places = List.filled(site.network.pole_count(), 0) }
  if places[pole] == 0 {
    @products.push(Product {
      drops: [0; lanes],
      count: 0,
      pole: proof_only(pole),
      block: proof_only(block),
    })

    places[pole] = u32(@products.size)
  }

  index = Int(places[pole]) - 1
  edit product = @products[index]
  if product.count == @members.size { return index }

  row = site.resistance.row(pole)
  var drops = product.drops
  for member in @members[product.count..] { loads.prefetch(member.profile) }
  for at, member in @members[product.count..] {
    invariant every k in 0..lanes {
      drops[k] == drop_in(site.network, @members[..product.count + at], loads, k, pole)
    }

    add_product(edit drops, row[member.pole], loads.tile(member.profile))
  }

  (product.drops, product.count) = (drops, @members.size)
  index
}
