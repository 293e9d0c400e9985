// Ceilings on the drops at one pole and on one phase during a trial, which say where to look.
part of trial

// `tops` has a ceiling for each group of 32 blocks, and each of `groups` has finer ones. They're
// stored less the growth so far, so that admitting someone changes none of them.
type Gauge {
  phase: Phase,
  pole: Size,
  trial_number: Size = 0,  // the trial that `tops` is for
  tops: List<Int> = [],
  groups: List<Group> = [],
}

// A ceiling for each block.
type Group { ceilings: Drops = [0; lanes], trial_number: Size = 0 }

inline fn Gauge.forget_earlier_trial(edit self, trial: Trial) {
  if @trial_number == trial.number { return }
  @trial_number = trial.number
  @tops.clear()
  @tops.extend(trial.baseline.readings[Int(@phase)][@pole].group_tops)
  @groups.grow_to(@tops.size, Group {})
}

// Raises `worst` to the largest `worst_at` of any block, but stops once it's above `limit`.
// Returns a ceiling on the pole's drops without the applicant.
simd fn Gauge.find_worse(
  edit self,
  trial: Trial,
  edit legs: [Leg],
  applicant: Member?,
  limit: Int,
  edit worst: Finding,
) -> Int {
  simd512.enable()

  @forget_earlier_trial(trial)
  growth = trial.growth(edit legs, @pole)
  shared = if applicant is some(member) { trial.shared(@pole, member.pole) } else { 0 }
  peak = if applicant is some(member) { trial.baseline.peaks[member.profile] } else { 0 }
  for group, peaks in trial.baseline.loads.peaks {
    if @tops[group] + growth + Int(shared) * peak <= worst.drop { continue }

    @start_group(trial, group)
    grown = trial.growth_in(edit legs, @pole, group)
    var ceilings = copy @groups[group].ceilings
    for k in 0..lanes { ceilings[k] += grown[k] }

    var bounds = copy ceilings
    if applicant is some(member) {
      currents = peaks.tile(member.profile)
      add_product(edit bounds, shared, currents)
      if member.pole != @pole { keep_while_drawing(edit bounds, currents) }
    }

    var reached = u64(reaching(bounds, worst.drop + 1))
    while reached != 0 and worst.drop <= limit {
      lane = masks.first_set_bit(reached)
      reached = masks.clear_first_set_bit(reached)
      if bounds[lane] <= worst.drop { continue }

      spot = Spot { pole: @pole, block: group * lanes + lane }
      drops = trial.drops(edit legs, spot)
      ceilings[lane] = largest(drops)
      @groups[group].ceilings[lane] = ceilings[lane] - grown[lane]
      drop = trial.worst_of(spot, drops, applicant)
      if drop > worst.drop { worst = Finding { spot, drop } }
    }

    @tops[group] = largest(ceilings) - growth
    if worst.drop > limit { break }
  }

  growth + (@tops.max() else panic("there's an hour"))
}

// A restrung wire saves at least what its smallest current in a block gives.
inline fn Gauge.start_group(edit self, trial: Trial, index: Size) {
  if @groups[index].trial_number == trial.number { return }
  readings = trial.baseline.readings[Int(@phase)][..]
  var ceilings = copy readings[@pole].tops[index]
  for Saving { pole, microohms } in trial.savings {
    if trial.baseline.feeds(pole, @pole) {
      subtract_product(edit ceilings, microohms, readings[pole].least_flows[index])
    }
  }

  @groups[index] = Group { ceilings, trial_number: trial.number }
}
