// What a line's three phases have in common: its wires, its table of shared resistance and the
// loads. One wire can be restrung, to try an upgrade.
import ./block { Block }
import ./circuit { feeds, in_common, is_restrung, restringing_keeps_routes, restringing_saves }
import ./line { Member }
import ./line_drops {
  drop_in, drops_grow_outward, flow_crosses_route, flow_in, restringing_lowers_drops,
}
import ./loads { Loads }
import ./network { Microohms, Network, plant }
import ./runs { are_run_ends, run_ends }
import ./shared_resistance { SharedResistance }

// Poles `first..end` are those beyond a restrung wire, and `saving` is the resistance that it
// loses. Correcting for it saves building a table for every upgrade that's tried.
pub data Correction { first: Size = plant, end: Size = 0, saving: Microohms = 0 }

pub inline fn Correction.covers(self, pole: Size) -> Bool { @first <= pole < @end }

// No wire feeds the plant, so a correction that starts there is for no wire.
spec fn Correction.is_empty(self) -> Bool { @first == plant }

pub type Site {
  pub readonly loads: read Loads,
  pub readonly network: read Network,
  pub readonly resistance: SharedResistance,
  pub readonly ends: List<Size>,  // the poles beyond a wire are `pole..ends[pole]`
  pub readonly correction: Correction = Correction {},
  pub readonly strung: ProofOnly<Network>,  // the wires as they are with the correction
}
  claim @resistance.is_for(@network) and are_run_ends(@network, @ends)
  claim @correction.turns(@network, @strung)

// Says whether no wire is restrung.
pub spec fn Site.is_as_built(self) -> Bool { @correction.is_empty() }

// Says whether it corrects the table for one network into that for another.
pub spec fn Correction.turns(self, built: Network, strung: Network) -> Bool {
  if @is_empty() { return @end == 0 and @saving == 0 and strung == built }
  is_restrung(built, strung, @first, @saving)
    and @first < @end <= built.wires.size
    and every pole: Size { @covers(pole) == feeds(built, @first, pole) }
}

// The network has to be one of a Layout's lines.
pub fn Site.new(loads: Loads, network: Network) -> Site {
  claim result.loads == loads and result.network == network and result.is_as_built()

  resistance = SharedResistance.of(network)
  Site { loads, network, resistance, ends: run_ends(network), strung: proof_only(network) }
}

// Puts back any wire that was restrung, and lowers the resistance of the one that feeds `pole`.
pub fn Site.restring(edit self, pole: Size, microohms: Microohms) {
  require 0 < pole < @network.wires.size, microohms <= @network.wires[pole].microohms
  claim @loads == old @loads and @network == old @network
  claim @correction.first == pole and @strung == @network.restrung(pole, microohms)

  wire = @network.wires[pole]
  @correction = Correction {
    first: pole,
    end: @ends[pole],
    saving: Microohms(wire.microohms - microohms),
  }

  @strung = proof_only(@network.restrung(pole, microohms))
}

// Returns the resistance that two poles share, with the correction.
pub inline fn Site.shared(self, pole: Size, other: Size) -> Microohms {
  claim pole < @network.wires.size and other < @network.wires.size
  claim result == in_common(@strung, pole, other) by { correction_is_right(self, pole, other) }

  is_corrected = @correction.covers(pole) & @correction.covers(other)
  Microohms(@resistance.row(pole)[other] - if is_corrected { @correction.saving } else { 0 })
}

pub proof fn correction_is_right(site: Site, pole: Size, other: Size) {
  spec is_corrected = site.correction.covers(pole) and site.correction.covers(other)
  claim in_common(site.strung, pole, other)
    == in_common(site.network, pole, other)
      - if is_corrected { Int(site.correction.saving) } else { 0 }
  claim feeds(site.strung, pole, other) == feeds(site.network, pole, other)

  Correction { first, saving, .. } = site.correction

  // The poles that the correction covers are those that the wire feeds.
  if not site.is_as_built() {
    restringing_saves(site.network, site.strung, first, saving, pole, other)
    restringing_keeps_routes(site.network, site.strung, first, saving, pole, other)
  }
}

pub proof fn correction_lowers_drops(
  site: Site,
  members: [Member],
  block: Block,
  lane: Int,
  pole: Size,
) {
  spec saved =
    site.correction.saving * flow_in(site.network, members, block, lane, site.correction.first)
  claim drop_in(site.strung, members, block, lane, pole)
    == drop_in(site.network, members, block, lane, pole)
      - if site.correction.covers(pole) { saved } else { 0 }

  Correction { first, saving, .. } = site.correction
  if not site.is_as_built() {
    restringing_lowers_drops(site.network, site.strung, first, saving, members, block, lane, pole)
  }
}

// Returns the largest drop that the correction could bring down to `allowed_drop`. All of the
// restrung wire's current has come the whole way from the plant, so the wire saves no more of a
// drop than its saving is of that route.
pub fn Site.largest_curable(self, allowed_drop: Int) -> i128 {
  require allowed_drop >= 0
  claim @cures_at_most(result, allowed_drop)

  route = Int(@resistance.row(@correction.first)[@correction.first])
  i128(allowed_drop) * route / (route - @correction.saving)
}

pub spec fn Site.cures_at_most(self, largest: Int, allowed_drop: Int) -> Bool {
  route = in_common(@network, @correction.first, @correction.first)
  @correction.saving < route and (largest + 1) * (route - @correction.saving) > allowed_drop * route
}

// A drop that's above `largest_curable` is still too large with the correction, whoever causes it.
pub proof fn stays_too_large(
  site: Site,
  largest: Int,
  allowed_drop: Int,
  members: [Member],
  block: Block,
  lane: Int,
  pole: Size,
) {
  require site.cures_at_most(largest, allowed_drop)
  claim if drop_in(site.network, members, block, lane, pole) > largest {
    drop_in(site.strung, members, block, lane, pole) > allowed_drop
  }

  Correction { first, saving, .. } = site.correction
  route = in_common(site.network, first, first)
  flow = flow_in(site.network, members, block, lane, first)
  before = drop_in(site.network, members, block, lane, pole)
  after = drop_in(site.strung, members, block, lane, pole)
  correction_lowers_drops(site, members, block, lane, pole)
  if site.correction.covers(pole) {
    flow_crosses_route(site.network, members, block, lane, first)
    drops_grow_outward(site.network, members, block, lane, first, pole)

    // The drop here is at least what the wire's current loses on its route.
    prove saving * (route * flow) <= saving * before
  }

  // The wire saves no more of the drop than its saving is of the route.
  prove route * after >= before * (route - saving)
}
