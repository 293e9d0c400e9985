// Finds who would still be left out if some of a line's wires were restrung. It decides as
// `admission` does, but gives no reasons, since a search takes millions of these trials.
part gauge, leg

import masks
import cpu/simd512
import ./baseline { Baseline, Tip }
import ./block { Block, lanes }
import ./line { Member }
import ./network { Microohms, plant }
import ./vectors {
  Drops, add_product, flowing, keep_while_drawing, largest, reaching, subtract_product,
}
import ./village { Phase }

// The resistance that the wire which feeds `pole` loses.
pub data Saving { pole: Size, microohms: Microohms }

// How one trial differs from the baseline.
type Trial {
  baseline: read Baseline,
  number: Size = 0,
  savings: List<Saving> = [],
  routes: List<Microohms>,    // from the plant to each pole
  added: List<List<Member>>,  // who has been admitted on each phase
}

inline fn Trial.shared(self, pole: Size, other: Size) -> Microohms {
  @routes[@baseline.forks[pole][other]]
}

// A pole in a block of hours.
data Spot { pole: Size, block: Size }

data Finding { spot: Spot, drop: Int }

// Runs one trial after another. A hint is where someone's drop on a phase was last found to be
// worst. It's looked at first, and a poor one only costs time.
pub type Trials {
  trial: Trial,
  allowed_drop: Int,
  legs: List<List<Leg>>,             // for each phase and pole
  gauges: List<List<Gauge>>,         // for each phase and pole
  tips: List<List<Tip>> = [],        // for each phase, with those who have been admitted
  low: List<(Member, Phase, Spot)>,  // who is too low in the baseline, with a hint
  hints: List<[Spot; 3]>,            // for each applicant
}

pub fn Trials.new(baseline: Baseline, allowed_drop: Int) -> Trials {
  (line, count) = (baseline.line, baseline.line.network.pole_count())
  var low = List<(Member, Phase, Spot)>()
  for (member, phase) in line.connected {
    if baseline.readings[Int(phase)][member.pole].top() > allowed_drop {
      low.push((member, phase, Spot { pole: member.pole, block: 0 }))
    }
  }

  Trials {
    trial: Trial { baseline, routes: List.filled(count, 0), added: [[], [], []] },
    allowed_drop,
    legs: Phase.all.map(phase => List.filled_by(count, pole => Leg { phase, pole })),
    gauges: Phase.all.map(phase => List.filled_by(count, pole => Gauge { phase, pole })),
    low,
    hints: line.waiting.map(applicant => [Spot { pole: applicant.pole, block: 0 }; 3]),
  }
}

// Lists who would still be too low with these savings, and then who would still be refused.
pub simd fn Trials.left_out(edit self, savings: [Saving]) -> List<Size> {
  simd512.enable()

  @trial.start(savings)
  @tips = @trial.baseline.tips
  var customers = List<Size>()
  for index in 0..@low.size {
    if @stays_low(index) { customers.push(@low[index].0.customer) }
  }

  for place, applicant in @trial.baseline.line.waiting {
    if @best_phase(applicant, place) is some(phase) {
      @connect(applicant, phase)
    } else {
      customers.push(applicant.customer)
    }
  }

  customers
}

fn Trial.start(edit self, savings: [Saving]) {
  @number += 1
  @savings.clear()
  @savings.extend(savings)
  for edit members in @added { members.clear() }

  wires = @baseline.line.network.wires[..]
  for pole in 1..wires.size { @routes[pole] = wires[pole].microohms }
  for saving in savings { @routes[saving.pole] -= saving.microohms }
  for pole in 1..wires.size { @routes[pole] += @routes[wires[pole].from] }
}

// Nobody is admitted who'd push a customer below the minimum, so the admitted can't change this.
inline fn Trials.stays_low(edit self, index: Size) -> Bool {
  (member, phase, hint) = @low[index]
  edit legs = @legs[Int(phase)]
  if @trial.worst_at(edit legs, hint, none) > @allowed_drop { return true }

  var worst = Finding { spot: hint, drop: @allowed_drop }
  edit gauge = @gauges[Int(phase)][member.pole]
  _ = gauge.find_worse(@trial, edit legs, none, @allowed_drop, edit worst)
  @low[index].2 = worst.spot
  worst.drop > @allowed_drop
}

// Returns the phase that's wanted if it has room, or else the one with the most, if any has some.
// A tie goes to A, then B.
inline fn Trials.best_phase(edit self, applicant: Member, place: Size) -> Phase? {
  if applicant.wanted is some(wanted) and @has_room(applicant, place, wanted) { return wanted }

  var floors = [0; 3], likeliest = 0
  for index, hint in @hints[place] {
    floors[index] = @trial.worst_at(edit @legs[index], hint, applicant)
    if floors[index] < floors[likeliest] { likeliest = index }
  }

  var best: Phase? = none, least = @allowed_drop
  for turn in 0..3 {
    index = (likeliest + turn) % 3
    limit = if best is some(rival) and Int(rival) < index { least - 1 } else { least }
    if floors[index] > limit { continue }

    var worst = Finding { spot: @hints[place][index], drop: floors[index] }
    @find_worst(applicant, Phase.all[index], limit, edit worst)
    @hints[place][index] = worst.spot
    if worst.drop <= limit { (best, least) = (Phase.all[index], worst.drop) }
  }

  best
}

inline fn Trials.has_room(edit self, applicant: Member, place: Size, phase: Phase) -> Bool {
  hint = @hints[place][Int(phase)]
  floor = @trial.worst_at(edit @legs[Int(phase)], hint, applicant)
  if floor > @allowed_drop { return false }

  var worst = Finding { spot: hint, drop: @allowed_drop }
  @find_worst(applicant, phase, @allowed_drop, edit worst)
  @hints[place][Int(phase)] = worst.spot
  worst.drop <= @allowed_drop
}

// Raises `worst` to the largest drop that an applicant would have a part in, or to any that's above
// `limit`. Drops only grow on the way out, so it's their own or is at a tip.
simd fn Trials.find_worst(
  edit self,
  applicant: Member,
  phase: Phase,
  limit: Int,
  edit worst: Finding,
) {
  simd512.enable()

  edit legs = @legs[Int(phase)]
  edit gauges = @gauges[Int(phase)]
  peak = @trial.baseline.peaks[applicant.profile]
  (forks, routes) = (@trial.baseline.forks[applicant.pole][..], @trial.routes[..])
  var is_own_ruled_out = false
  for edit tip in @tips[Int(phase)] {
    if tip.top + Int(routes[forks[tip.pole]]) * peak <= worst.drop {
      is_own_ruled_out |= forks[tip.pole] == applicant.pole
    } else {
      tip.top = gauges[tip.pole].find_worse(@trial, edit legs, applicant, limit, edit worst)
      if worst.drop > limit { return }
    }
  }

  if is_own_ruled_out { return }
  _ = gauges[applicant.pole].find_worse(@trial, edit legs, applicant, limit, edit worst)
}

// A pole that's no longer a tip stays among them, which only costs time.
fn Trials.connect(edit self, applicant: Member, phase: Phase) {
  (pole, peaks) = (applicant.pole, @trial.baseline.peaks[..])
  (forks, routes) = (@trial.baseline.forks[pole][..], @trial.routes[..])
  edit tips = @tips[Int(phase)]
  edit added = @trial.added[Int(phase)]
  added.push(applicant)

  peak = peaks[applicant.profile]
  var is_new_tip = true
  for edit tip in tips {
    tip.top += Int(routes[forks[tip.pole]]) * peak
    is_new_tip &= forks[tip.pole] != pole
  }

  if is_new_tip {
    growth = added.sum(member => Int(routes[forks[member.pole]]) * peaks[member.profile])
    tips.push(Tip { pole, top: @trial.baseline.readings[Int(phase)][pole].top() + growth })
  }
}
