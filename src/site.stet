// What a line's three phases have in common: its wires, its table of shared resistance and the
// loads. One wire can be restrung, to try an upgrade.
import ./loads { Loads }
import ./network { Microohms, Network }
import ./shared_resistance { SharedResistance }

// Poles `first..end` are those beyond a restrung wire, and `saving` is the resistance that it
// loses. Correcting for it saves building a table for every upgrade that's tried.
pub data Correction { first: Size = 0, end: Size = 0, saving: Microohms = 0 }

pub inline fn Correction.covers(self, pole: Size) -> Bool { @first <= pole < @end }

pub type Site {
  pub readonly loads: read Loads,
  pub readonly network: read Network,
  pub readonly resistance: SharedResistance,
  pub readonly ends: List<Size>,  // the poles beyond a wire are `pole..ends[pole]`
  pub readonly correction: Correction = Correction {},
}

// The network has to be one of a Layout's lines.
pub fn Site.new(loads: Loads, network: Network) -> Site {
  var ends: List<Size> = List.filled_by(network.pole_count(), pole => pole + 1)
  for pole in reverse 1..ends.size {
    from = network.wires[pole].from
    ends[from] = max(ends[from], ends[pole])
  }

  Site { loads, network, resistance: SharedResistance.of(network), ends }
}

// Puts back any wire that was restrung, and lowers the resistance of the one that feeds `pole`.
pub fn Site.restring(edit self, pole: Size, microohms: Microohms) {
  require microohms <= @network.wires[pole].microohms

  saving = Microohms(@network.wires[pole].microohms - microohms)
  @correction = Correction { first: pole, end: @ends[pole], saving }
}

// Returns the resistance that two poles share, with the correction.
pub inline fn Site.shared(self, pole: Size, other: Size) -> Microohms {
  is_corrected = @correction.covers(pole) & @correction.covers(other)
  Microohms(@resistance.row(pole)[other] - if is_corrected { @correction.saving } else { 0 })
}

// Returns the largest drop that the correction could bring down to `allowed_drop`. All of the
// restrung wire's current has come the whole way from the plant, so the wire saves no more of a
// drop than its saving is of that route.
pub fn Site.largest_curable(self, allowed_drop: Int) -> i128 {
  route = Int(@resistance.row(@correction.first)[@correction.first])
  i128(allowed_drop) * route / (route - @correction.saving)
}
