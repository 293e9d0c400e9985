// The exact drops during a trial, worked out only when they're asked for. A pole's drop is the sum
// of those on the legs of its route, so the poles beyond a junction share the work before it.
part of trial

// One phase of the wires from a pole's junction to the pole.
type Leg {
  phase: Phase,
  pole: Size,
  trial_number: Size = 0,  // the trial that the rest is for
  count: Size = 0,         // how many of the admitted `shares` and `growth` allow for
  shares: List<Share> = [],
  growth: Int = 0,  // the most that the shares can add to a drop
  products: List<Product> = [],
  places: List<u32> = [],  // for each key: 0, or 1 more than an index into `products`
}

// The load of someone who was admitted, and how much of a leg's resistance it crosses.
data Share { profile: Size, microohms: Microohms }

// A leg's drops with the first `count` shares. The blocks have the first keys, and then the groups.
type Product { drops: Drops, key: Size, count: Size }

inline fn Leg.update_shares(edit self, trial: Trial) {
  if @trial_number != trial.number {
    (@trial_number, @count, @growth) = (trial.number, 0, 0)
    @shares.clear()
    @places.grow_to(trial.baseline.loads.blocks.size + trial.baseline.loads.peaks.size, 0)
    for product in @products { @places[product.key] = 0 }
    @products.clear()
  }

  added = trial.added[Int(@phase)][..]
  if @count == added.size { return }
  (forks, junction) = (trial.baseline.forks[@pole][..], trial.baseline.junctions[@pole])
  for Member { pole, profile, .. } in added[@count..] {
    if forks[pole] <= junction { continue }
    microohms = Microohms(trial.routes[forks[pole]] - trial.routes[junction])
    @shares.push(Share { profile, microohms })
    @growth += Int(microohms) * trial.baseline.peaks[profile]
  }

  @count = added.size
}

// Returns `start()` plus each share times its current in `loads`.
inline fn Leg.product(
  edit self,
  trial: Trial,
  key: Size,
  loads: Block,
  start: fn() -> Drops,
) -> Drops {
  @update_shares(trial)
  if @places[key] == 0 {
    @products.push(Product { drops: start(), key, count: 0 })
    @places[key] = u32(@products.size)
  }

  edit product = @products[@places[key] - 1]
  var drops = product.drops
  if product.count == @shares.size { return drops }
  for share in @shares[product.count..] {
    add_product(edit drops, share.microohms, loads.tile(share.profile))
  }

  (product.drops, product.count) = (drops, @shares.size)
  drops
}

// Returns the drops on the leg that ends at `end`, before anyone is admitted.
simd fn Trial.starting_drops(self, phase: Phase, end: Size, block: Size) -> Drops {
  simd512.enable()

  (readings, junction) = (@baseline.readings[Int(phase)][..], @baseline.junctions[end])
  var drops = copy readings[end].drops[block]
  inner = readings[junction].drops[block]
  for k in 0..lanes { drops[k] -= inner[k] }
  for Saving { pole, microohms } in @savings {
    if pole > junction and @baseline.feeds(pole, end) {
      subtract_product(edit drops, microohms, readings[pole].flows[block])
    }
  }

  drops
}

// `legs` has one phase's leg for each pole, here and below.
inline fn Trial.drops(self, edit legs: [Leg], spot: Spot) -> Drops {
  var drops = [0; lanes], pole = spot.pole
  (phase, loads) = (legs[pole].phase, @baseline.loads.blocks[spot.block])
  while pole != plant {
    on_leg =
      legs[pole].product(self, spot.block, loads, () => @starting_drops(phase, pole, spot.block))
    for k in 0..lanes { drops[k] += on_leg[k] }
    pole = @baseline.junctions[pole]
  }

  drops
}

// Returns the most that the admitted can have added to a pole's drop, in each block of a group.
inline fn Trial.growth_in(self, edit legs: [Leg], end: Size, group: Size) -> Drops {
  var growth = [0; lanes], pole = end
  key = @baseline.loads.blocks.size + group
  while pole != plant {
    on_leg = legs[pole].product(self, key, @baseline.loads.peaks[group], () => [0; lanes])
    for k in 0..lanes { growth[k] += on_leg[k] }
    pole = @baseline.junctions[pole]
  }

  growth
}

// The same, for any hour of the year.
inline fn Trial.growth(self, edit legs: [Leg], end: Size) -> Int {
  var growth = 0, pole = end
  while pole != plant {
    legs[pole].update_shares(self)
    growth += legs[pole].growth
    pole = @baseline.junctions[pole]
  }

  growth
}

// Returns the largest drop at a spot. With an applicant, that's the largest that they'd have a part
// in, or -1 if there's none.
simd fn Trial.worst_at(self, edit legs: [Leg], spot: Spot, applicant: Member?) -> Int {
  simd512.enable()

  @worst_of(spot, @drops(edit legs, spot), applicant)
}

inline fn Trial.worst_of(self, spot: Spot, take drops: Drops, applicant: Member?) -> Int {
  if applicant is some(member) {
    currents = @baseline.loads.blocks[spot.block].tile(member.profile)
    add_product(edit drops, @shared(spot.pole, member.pole), currents)
    if member.pole != spot.pole { keep_while_drawing(edit drops, currents) }
  }

  largest(drops)
}
