// What a trial decided and why, so that one with more wires restrung needn't decide it all again.
//
// Each decision rests on a few drops that are too large. Restringing raises no drop, and only
// lowers those beyond the wire. So if it feeds none of those few, and the earlier decisions stand,
// this one does too.
part of trial

pub type Outcome {
  pub readonly left_out: List<Size> = [],  // who is still too low, and then who is still refused
  pub readonly saving_count: Size = 0,     // how many savings the trial had
  low: List<Low>,
  rulings: List<Ruling>,  // for each applicant
  decided: Size = 0,  // how many of those the trial reached. The rest are only hints
  bottlenecks: BitSet = BitSet.new(),  // the poles that any of this rests on
}

// A customer who is too low at `spot`.
data Low { customer: Size, phase: Phase, spot: Spot }

// For each phase that the applicant didn't get, `spots` has one with no room, or with less than
// theirs. A later trial looks there first, and a poor hint only costs it time.
data Ruling { phase: Phase? = none, spots: [Spot; 3] }

inline fn Ruling.rests_on(self, applicant: Member, phase: Phase) -> Bool {
  @phase is none or (@phase != phase and @phase != applicant.wanted)
}

// Returns an outcome in which nothing has been decided, and every spot is a guess.
fn Outcome.undecided(baseline: Baseline, allowed_drop: Int) -> Outcome {
  var low = List<Low>()
  for (Member { customer, pole, .. }, phase) in baseline.line.connected {
    if baseline.readings[Int(phase)][pole].top() > allowed_drop {
      low.push(Low { customer, phase, spot: Spot { pole, block: 0 } })
    }
  }

  rulings = baseline.line.waiting.map(applicant => {
    Ruling { spots: [Spot { pole: applicant.pole, block: 0 }; 3] }
  })

  Outcome { low, rulings }
}

inline fn Outcome.collect_bottlenecks(edit self, waiting: [Member]) {
  for low in @low { @bottlenecks.add(low.spot.pole) }
  for place, ruling in @rulings[..@decided] {
    for index, spot in ruling.spots {
      if ruling.rests_on(waiting[place], Phase.all[index]) { @bottlenecks.add(spot.pole) }
    }
  }
}

// Says whether a decision could change if the wire that feeds `pole`, or any beyond it, were
// restrung.
pub fn Outcome.depends_on(self, baseline: Baseline, pole: Size) -> Bool {
  @bottlenecks.first_from(pole) is some(bottleneck) and baseline.feeds(pole, bottleneck)
}
