// The voltage drops on one phase of a line. They're the table of shared resistance times the hourly
// currents, multiplied out for one pole and one block of hours when that's asked for.
import cpu/simd512
import ./block { Tile, lanes }
import ./line { Member }
import ./loads { Slot }
import ./site { Site }
import ./vectors { Drops, add_currents, add_product, subtract_product }

// A product, which has the first `count` members in it so far.
type Product { drops: Drops, count: Size }

// While an upgrade is tried, `members` stays as it is and new ones go in `added`, so the products
// serve every trial.
pub type DropTable {
  pub readonly members: List<Member> = [],
  pub readonly added: List<Member> = [],
  products: List<Product> = [],
  places: List<List<u32>>,  // for each block and pole: 0, or 1 more than an index into `products`
  flows: List<Tile> = [],   // the current that `members` draw through the restrung wire
  flow_places: List<u32>,   // for each block, as in `places`
  restrung: Size? = none,   // the pole that the restrung wire feeds
  beyond: List<Size> = [],  // the profiles of the members who are beyond it
}

pub fn DropTable.new(site: Site) -> DropTable {
  block_count = site.loads.blocks.size
  DropTable { places: List.filled(block_count, []), flow_places: List.filled(block_count, 0) }
}

pub fn DropTable.add(edit self, member: Member) {
  if @restrung is none { @members.push(member) } else { @added.push(member) }
}

// Starts a trial of the site's restrung wire, and forgets the last trial.
pub fn DropTable.start_trial(edit self, site: Site) {
  @added.clear()
  if @restrung == site.correction.first { return }
  @restrung = site.correction.first
  @flows.clear()
  @flow_places.fill(0)
  @beyond.clear()
  for member in @members {
    if site.correction.covers(member.pole) { @beyond.push(member.profile) }
  }
}

// Returns the drop at a pole in each of a block's hours.
pub inline fn DropTable.drops(edit self, site: Site, pole: Size, block: Size) -> Drops {
  index = @multiply(site, pole, block)
  var drops = @products[index].drops
  if site.correction.covers(pole) {
    subtract_product(edit drops, site.correction.saving, @flow(site, block))
  }

  loads = site.loads.blocks[block]
  for member in @added {
    add_product(edit drops, site.shared(pole, member.pole), loads.tile(member.profile))
  }

  drops
}

pub simd fn DropTable.drop_at(edit self, site: Site, pole: Size, slot: Slot) -> Int {
  simd512.enable()

  @drops(site, pole, slot.block)[slot.lane]
}

// Returns the current in the restrung wire, apart from what's been added in this trial.
pub inline fn DropTable.flow(edit self, site: Site, block: Size) -> Tile {
  if @flow_places[block] == 0 { @add_up_flow(site, block) }
  @flows[@flow_places[block] - 1]
}

simd fn DropTable.add_up_flow(edit self, site: Site, block: Size) {
  simd512.enable()

  loads = site.loads.blocks[block]
  var flow: Tile = [0; lanes]
  for profile in @beyond { loads.prefetch(profile) }
  for profile in @beyond { add_currents(edit flow, loads.tile(profile)) }

  @flows.push(flow)
  @flow_places[block] = u32(@flows.size)
}

// Multiplies a pole's row of the table by the currents of the members that its product still lacks.
// Returns the product's index.
simd fn DropTable.multiply(edit self, site: Site, pole: Size, block: Size) -> Size {
  simd512.enable()

  edit places = @places[block]
  if places.is_empty() { places = List.filled(site.network.pole_count(), 0) }
  if places[pole] == 0 {
    @products.push(Product { drops: [0; lanes], count: 0 })
    places[pole] = u32(@products.size)
  }

  index = Int(places[pole]) - 1
  edit product = @products[index]
  if product.count == @members.size { return index }

  row = site.resistance.row(pole)
  loads = site.loads.blocks[block]
  var drops = product.drops
  for member in @members[product.count..] { loads.prefetch(member.profile) }
  for member in @members[product.count..] {
    add_product(edit drops, row[member.pole], loads.tile(member.profile))
  }

  product = Product { drops, count: @members.size }
  index
}
