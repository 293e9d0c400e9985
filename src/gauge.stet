// The drops at one pole and on one phase during a trial, worked out only where they could matter.
part of trial

// `tops` has a ceiling for each group of 32 blocks, and allows for the first `count` who were
// admitted. Each of `groups` has a finer one, and only catches up when its top is too high.
type Gauge {
  phase: Phase,
  pole: Size,
  trial_number: Size = 0,  // the trial that the rest is for
  tops: List<Int> = [],
  count: Size = 0,
  groups: List<Group> = [],
  products: List<Product> = [],
  places: List<u32> = [],  // for each block: 0, or 1 more than an index into `products`
}

// A ceiling for each block, with the first `count` who were admitted. It has no count until the
// trial first needs it.
type Group { ceilings: Drops = [0; lanes], count: Size? = none }

// A block's drops, with the first `count` who were admitted.
type Product { drops: Drops, block: Size, count: Size }

inline fn Gauge.forget_earlier_trial(edit self, trial: Trial) {
  if @trial_number == trial.number { return }
  (@trial_number, @count) = (trial.number, 0)
  @tops.clear()
  @tops.extend(trial.baseline.readings[Int(@phase)][@pole].group_tops)
  @groups.grow_to(@tops.size, Group {})
  for edit group in @groups { group.count = none }
  @places.grow_to(trial.baseline.loads.blocks.size, 0)
  for product in @products { @places[product.block] = 0 }
  @products.clear()
}

// Returns the largest drop in a block. With an applicant, that's the largest that they'd have a
// part in, or -1 if there's none.
inline fn Gauge.worst_in(edit self, trial: Trial, block: Size, applicant: Member?) -> Int {
  @forget_earlier_trial(trial)
  @worst_of(trial, block, @drops(trial, block), applicant)
}

inline fn Gauge.worst_of(
  self,
  trial: Trial,
  block: Size,
  take drops: Drops,
  applicant: Member?,
) -> Int {
  if applicant is some(member) {
    currents = trial.baseline.loads.blocks[block].tile(member.profile)
    add_product(edit drops, trial.shared(@pole, member.pole), currents)
    if member.pole != @pole { keep_while_drawing(edit drops, currents) }
  }

  largest(drops)
}

inline fn Gauge.drops(edit self, trial: Trial, block: Size) -> Drops {
  if @places[block] == 0 { @start_product(trial, block) }
  edit product = @products[@places[block] - 1]
  (added, loads) = (trial.added[Int(@phase)][..], trial.baseline.loads.blocks[block])
  var drops = product.drops
  if product.count == added.size { return drops }
  for member in added[product.count..] {
    add_product(edit drops, trial.shared(@pole, member.pole), loads.tile(member.profile))
  }

  (product.drops, product.count) = (drops, added.size)
  drops
}

simd fn Gauge.start_product(edit self, trial: Trial, block: Size) {
  simd512.enable()

  readings = trial.baseline.readings[Int(@phase)][..]
  var drops = copy readings[@pole].drops[block]
  for Saving { pole, microohms } in trial.savings {
    if trial.baseline.feeds(pole, @pole) {
      subtract_product(edit drops, microohms, readings[pole].flows[block])
    }
  }

  @products.push(Product { drops, block, count: 0 })
  @places[block] = u32(@products.size)
}

// Raises `worst` to the largest `worst_in` of any block, but stops once it's above `limit`.
// Returns a ceiling on the pole's drops without the applicant.
simd fn Gauge.find_worse(
  edit self,
  trial: Trial,
  applicant: Member?,
  limit: Int,
  edit worst: Finding,
) -> Int {
  simd512.enable()

  @forget_earlier_trial(trial)
  @update_tops(trial)
  shared = if applicant is some(member) { trial.shared(@pole, member.pole) } else { 0 }
  peak = if applicant is some(member) { trial.baseline.peaks[member.profile] } else { 0 }
  for group, peaks in trial.baseline.loads.peaks {
    if @tops[group] + Int(shared) * peak <= worst.drop { continue }

    @update_group(trial, group)
    var bounds = copy @groups[group].ceilings
    if applicant is some(member) {
      currents = peaks.tile(member.profile)
      add_product(edit bounds, shared, currents)
      if member.pole != @pole { keep_while_drawing(edit bounds, currents) }
    }

    var reached = u64(reaching(bounds, worst.drop + 1))
    while reached != 0 and worst.drop <= limit {
      lane = masks.first_set_bit(reached)
      reached = masks.clear_first_set_bit(reached)
      if bounds[lane] <= worst.drop { continue }

      block = group * lanes + lane
      drops = @drops(trial, block)
      @groups[group].ceilings[lane] = largest(drops)
      drop = @worst_of(trial, block, drops, applicant)
      if drop > worst.drop { worst = Finding { spot: Spot { pole: @pole, block }, drop } }
    }

    @tops[group] = largest(@groups[group].ceilings)
    if worst.drop > limit { break }
  }

  @tops.max() else panic("there's an hour")
}

inline fn Gauge.update_tops(edit self, trial: Trial) {
  added = trial.added[Int(@phase)][..]
  growth = added[@count..].sum(member => {
    Int(trial.shared(@pole, member.pole)) * trial.baseline.peaks[member.profile]
  })

  for edit top in @tops { top += growth }

  @count = added.size
}

// A restrung wire saves at least what its smallest current in a block gives, and someone who's
// admitted costs at most what their peak does.
inline fn Gauge.update_group(edit self, trial: Trial, index: Size) {
  edit group = @groups[index]
  var ceilings = group.ceilings
  if group.count is none {
    readings = trial.baseline.readings[Int(@phase)][..]
    ceilings = readings[@pole].tops[index]
    for Saving { pole, microohms } in trial.savings {
      if trial.baseline.feeds(pole, @pole) {
        subtract_product(edit ceilings, microohms, readings[pole].least_flows[index])
      }
    }
  }

  (added, peaks) = (trial.added[Int(@phase)][..], trial.baseline.loads.peaks[index])
  for member in added[(group.count else 0)..] {
    add_product(edit ceilings, trial.shared(@pole, member.pole), peaks.tile(member.profile))
  }

  group = Group { ceilings, count: added.size }
}
