// Finds who would still be left out if some of a line's wires were restrung. It decides as
// `admission` does, but gives no reasons, since a search takes thousands of these trials.
part gauge, leg, outcome

import bitset { BitSet }
import masks
import cpu/simd512
import ./baseline { Baseline, Tip }
import ./block { Block, lanes }
import ./line { Member }
import ./network { Microohms, plant }
import ./vectors { Drops, add_product, keep_while_drawing, largest, reaching, subtract_product }
import ./village { Phase }

// The resistance that the wire which feeds `pole` loses.
pub data Saving { pole: Size, microohms: Microohms }

// How one trial differs from the baseline.
type Trial {
  baseline: read Baseline,
  number: Size = 0,
  savings: List<Saving> = [],
  routes: List<Microohms>,    // from the plant to each pole
  added: List<List<Member>>,  // who has been admitted on each phase
}

inline fn Trial.shared(self, pole: Size, other: Size) -> Microohms {
  @routes[@baseline.forks[pole][other]]
}

// A pole in a block of hours.
data Spot { pole: Size, block: Size }

data Finding { spot: Spot, drop: Int }

// Runs one trial after another.
pub type Trials {
  trial: Trial,
  allowed_drop: Int,
  legs: List<List<Leg>>,  // for each phase and pole
  gauges: List<List<Gauge>>,  // for each phase and pole
  tips: List<List<Tip>> = [],  // for each phase, with those who have been admitted
  latest: [Spot; 3] = [Spot { pole: plant, block: 0 }; 3],  // where each phase was last worst
}

pub fn Trials.new(baseline: Baseline, allowed_drop: Int) -> Trials {
  count = baseline.line.network.pole_count()
  Trials {
    trial: Trial { baseline, routes: List.filled(count, 0), added: [[], [], []] },
    allowed_drop,
    legs: Phase.all.map(phase => List.filled_by(count, pole => Leg { phase, pole })),
    gauges: Phase.all.map(phase => List.filled_by(count, pole => Gauge { phase, pole })),
  }
}

pub fn Trials.run(edit self, savings: [Saving]) -> Outcome {
  @rerun(Outcome.undecided(@trial.baseline, @allowed_drop), savings, Size.largest())
}

// Decides as `run` does, but stops once `enough` are left out. `savings` has to begin with those of
// the earlier trial.
pub simd fn Trials.rerun(edit self, earlier: Outcome, savings: [Saving], enough: Size) -> Outcome {
  simd512.enable()

  @trial.start(savings)
  @tips = @trial.baseline.tips
  more = savings[earlier.saving_count..]
  var outcome = Outcome { saving_count: savings.size, low: [], rulings: copy earlier.rulings }
  @recheck_low(earlier, more, edit outcome)
  @decide_applicants(earlier.decided, more, enough, edit outcome)
  outcome.collect_bottlenecks(@trial.baseline.line.waiting)
  outcome
}

// Adds those who are still too low. `more` has the savings that the earlier trial lacked, here and
// below.
inline fn Trials.recheck_low(edit self, earlier: Outcome, more: [Saving], edit outcome: Outcome) {
  for low in earlier.low {
    // A spot that is only a guess has no bottleneck.
    is_known = earlier.bottlenecks.has(low.spot.pole) and not @trial.lowers(more, low.spot)
    spot = if is_known { low.spot } else { @still_low_at(low) else continue }
    outcome.low.push(Low { ..low, spot })
    outcome.left_out.push(low.customer)
  }
}

// Goes down the waiting list, and brings the earlier trial's rulings up to date. The first `known`
// of them stand, unless a new saving lowers a drop that they rest on.
inline fn Trials.decide_applicants(
  edit self,
  take known: Size,
  more: [Saving],
  enough: Size,
  edit outcome: Outcome,
) {
  for place, applicant in @trial.baseline.line.waiting {
    if outcome.left_out.size >= enough { break }
    edit ruling = outcome.rulings[place]
    if place >= known or @trial.unsettles(more, applicant, ruling) {
      phase = @best_phase(applicant, edit ruling.spots)

      // Every later ruling was made with this one as it was, so none of them is known any more.
      if phase != ruling.phase { known = 0 }
      ruling.phase = phase
    }

    outcome.decided += 1
    if ruling.phase is some(phase) {
      @connect(applicant, phase)
    } else {
      outcome.left_out.push(applicant.customer)
    }
  }
}

inline fn Trial.lowers(self, savings: [Saving], spot: Spot) -> Bool {
  savings.any(saving => @baseline.feeds(saving.pole, spot.pole))
}

inline fn Trial.unsettles(self, savings: [Saving], applicant: Member, ruling: Ruling) -> Bool {
  Phase.all.any(phase => {
    @lowers(savings, ruling.spots[Int(phase)]) and ruling.rests_on(applicant, phase)
  })
}

fn Trial.start(edit self, savings: [Saving]) {
  @number += 1
  @savings.clear()
  @savings.extend(savings)
  for edit members in @added { members.clear() }

  wires = @baseline.line.network.wires[..]
  for pole in 1..wires.size { @routes[pole] = wires[pole].microohms }
  for saving in savings { @routes[saving.pole] -= saving.microohms }
  for pole in 1..wires.size { @routes[pole] += @routes[wires[pole].from] }
}

// Nobody is admitted who'd push a customer below the minimum, so the admitted can't change this.
inline fn Trials.still_low_at(edit self, low: Low) -> Spot? {
  edit legs = @legs[Int(low.phase)]
  if @trial.worst_at(edit legs, low.spot, none) > @allowed_drop { return low.spot }

  var worst = Finding { spot: low.spot, drop: @allowed_drop }
  edit gauge = @gauges[Int(low.phase)][low.spot.pole]
  _ = gauge.find_worse(@trial, edit legs, none, @allowed_drop, edit worst)
  if worst.drop > @allowed_drop { worst.spot } else { none }
}

// Returns the phase that's wanted if it has room, or else the one with the most, if any has some.
// A tie goes to A, then B.
inline fn Trials.best_phase(edit self, applicant: Member, edit spots: [Spot; 3]) -> Phase? {
  if applicant.wanted is some(wanted) and @has_room(applicant, wanted, edit spots[Int(wanted)]) {
    return wanted
  }

  var floors = [0; 3], likeliest = 0
  for index, hint in spots {
    floors[index] = @trial.worst_at(edit @legs[index], hint, applicant)
    if floors[index] < floors[likeliest] { likeliest = index }
  }

  var best: Phase? = none, least = @allowed_drop
  for turn in 0..3 {
    index = (likeliest + turn) % 3
    limit = if best is some(rival) and Int(rival) < index { least - 1 } else { least }
    if floors[index] > limit { continue }

    // With no drop above this, the phase wins, and it doesn't matter by how much.
    winning = min(limit, min(floors[(index + 1) % 3], floors[(index + 2) % 3]) - 1)
    var worst = Finding { spot: spots[index], drop: max(floors[index], winning) }
    @find_worst(applicant, Phase.all[index], limit, edit worst)
    spots[index] = worst.spot
    if worst.drop <= limit { (best, least) = (Phase.all[index], worst.drop) }
  }

  best
}

inline fn Trials.has_room(edit self, applicant: Member, phase: Phase, edit hint: Spot) -> Bool {
  floor = @trial.worst_at(edit @legs[Int(phase)], hint, applicant)
  if floor > @allowed_drop { return false }

  var worst = Finding { spot: hint, drop: @allowed_drop }
  @find_worst(applicant, phase, @allowed_drop, edit worst)
  hint = worst.spot
  worst.drop <= @allowed_drop
}

// Raises `worst` to the largest drop that an applicant would have a part in, or to any that's above
// `limit`. Drops only grow on the way out, so it's their own or is at a tip.
simd fn Trials.find_worst(
  edit self,
  applicant: Member,
  phase: Phase,
  limit: Int,
  edit worst: Finding,
) {
  simd512.enable()

  edit legs = @legs[Int(phase)]
  edit gauges = @gauges[Int(phase)]
  edit latest = @latest[Int(phase)]
  if latest != worst.spot {
    drop = @trial.worst_at(edit legs, latest, applicant)
    if drop > worst.drop { worst = Finding { spot: latest, drop } }
    if drop > limit { return }
  }

  peak = @trial.baseline.peaks[applicant.profile]
  (forks, routes) = (@trial.baseline.forks[applicant.pole][..], @trial.routes[..])
  var is_own_ruled_out = false
  for edit tip in @tips[Int(phase)] {
    if tip.top + Int(routes[forks[tip.pole]]) * peak <= worst.drop {
      is_own_ruled_out |= forks[tip.pole] == applicant.pole
    } else {
      tip.top = gauges[tip.pole].find_worse(@trial, edit legs, applicant, limit, edit worst)
      if worst.drop > limit { break }
    }
  }

  if worst.drop <= limit and not is_own_ruled_out {
    _ = gauges[applicant.pole].find_worse(@trial, edit legs, applicant, limit, edit worst)
  }

  latest = worst.spot
}

// A pole that's no longer a tip stays among them, which only costs time.
fn Trials.connect(edit self, applicant: Member, phase: Phase) {
  (pole, peaks) = (applicant.pole, @trial.baseline.peaks[..])
  (forks, routes) = (@trial.baseline.forks[pole][..], @trial.routes[..])
  edit tips = @tips[Int(phase)]
  edit added = @trial.added[Int(phase)]
  added.push(applicant)

  peak = peaks[applicant.profile]
  var is_new_tip = true
  for edit tip in tips {
    tip.top += Int(routes[forks[tip.pole]]) * peak
    is_new_tip &= forks[tip.pole] != pole
  }

  if is_new_tip {
    growth = added.sum(member => Int(routes[forks[member.pole]]) * peaks[member.profile])
    tips.push(Tip { pole, top: @trial.baseline.readings[Int(phase)][pole].top() + growth })
  }
}
