// Goes down a line's waiting list, and approves or refuses each applicant.
import ./grid { Dip, Grid, dip_of }
import ./line { Member }
import ./line_model { Phases, Terms }
import ./refusal { Refusal }
import ./rules { approvals }
import ./village { Connection, Phase, Village }

// An approval has the worst dip on its phase, and a refusal has the worst on each of the three.
pub type Verdict = approved(Phase, Dip) | refused([Dip; 3])

pub data Decision { applicant: Size, verdict: Verdict }

// Returns the connection, if one was approved.
pub fn Decision.connection(self) -> Connection? {
  :approved(phase, _) = @verdict else return none
  Connection { customer: @applicant, phase }
}

pub fn approved_connections(decisions: [Decision]) -> List<Connection> {
  claim result == approvals(decisions)

  decisions.filter_map(decision => decision.connection())
}

// Says whether it's the model's verdict, and each of its dips has the worst drop on its phase.
pub spec fn Verdict.follows(self, terms: Terms, phases: Phases, applicant: Member) -> Bool {
  best = terms.best_phase(phases, applicant)
  match self {
    :approved(phase, dip) => best == phase and dip.drop == terms.worst(phases, applicant, phase)
    :refused(dips) => best is none and every phase: Phase {
      dips[Int(phase)].drop == terms.worst(phases, applicant, phase)
    }
  }
}

// Returns a decision for each applicant and the reasons for each refusal, and connects those who
// are approved.
pub fn admit(
  edit grid: Grid,
  village: Village,
  waiting: [Member],
) -> (List<Decision>, List<Refusal>) {
  // Everyone gets one decision, in waiting order.
  claim result.0.size == waiting.size
  claim every place, decision in result.0 { decision.applicant == waiting[place].customer }

  // Each depends only on those who were ahead.
  spec terms = (old grid).terms(village.supply.allowed_drop())
  spec start = (old grid).phases()
  claim every place, decision in result.0 {
    decision.verdict.follows(terms, terms.after(start, waiting[..place]), waiting[place])
  }

  claim grid.phases() == terms.after(start, waiting)
  claim result.1.map(refusal => refusal.applicant) == terms.refused(start, waiting)
  claim every refusal in result.1 { refusal.stands(terms, grid.phases()) }

  var decisions = List<Decision>(), refusals = List<Refusal>()
  for at, applicant in waiting {
    invariant decisions.size == at and grid.phases() == terms.after(start, waiting[..at])
    invariant every place, decision in decisions {
      decision.applicant == waiting[place].customer
        and decision.verdict.follows(terms, terms.after(start, waiting[..place]), waiting[place])
    }

    invariant refusals.map(refusal => refusal.applicant) == terms.refused(start, waiting[..at])
    invariant every refusal in refusals { refusal.stands(terms, grid.phases()) }

    (verdict, refused) = consider(edit grid, applicant, village.supply.allowed_drop())
    decisions.push(Decision { applicant: applicant.customer, verdict })
    if refused is some(refusal) { refusals.push(refusal) }
  }

  (decisions, refusals)
}

// Decides on one applicant, and connects them if they're approved.
fn consider(edit grid: Grid, applicant: Member, allowed_drop: Int) -> (Verdict, Refusal?) {
  spec before = (old grid).phases()
  claim result.0.follows(grid.terms(allowed_drop), before, applicant)
  claim if result.0 is :approved(phase, _) {
    grid.phases() == before.plus(applicant, phase) and result.1 is none
  } else {
    grid.phases() == before
      and result.1 is some(refusal)
      and refusal.applicant == applicant
      and refusal.stands(grid.terms(allowed_drop), before)
  }

  if approve(edit grid, applicant, allowed_drop) is some(approval) { return (approval, none) }
  a = grid.worst_with(applicant, :a)
  b = grid.worst_with(applicant, :b)
  c = grid.worst_with(applicant, :c)
  refusal = Refusal { applicant, reasons: [a.witness(), b.witness(), c.witness()] }
  (:refused([dip_of(a), dip_of(b), dip_of(c)]), refusal)
}

// Connects an applicant and returns the approval, or returns none if no phase has room.
pub fn approve(edit grid: Grid, applicant: Member, allowed_drop: Int) -> Verdict? {
  // Nobody is refused while a phase has room.
  claim (result is none)
    == every phase: Phase { (old grid).worst_drop(applicant, phase) > allowed_drop }

  // A wish is met just when its phase has room.
  claim if applicant.wanted is some(wanted) {
    (result is some(:approved(given, _)) and given == wanted)
      == ((old grid).worst_drop(applicant, wanted) <= allowed_drop)
  }

  spec before = (old grid).phases()
  claim if result is some(verdict) {
    verdict is :approved(phase, _)
      and verdict.follows(grid.terms(allowed_drop), before, applicant)
      and grid.phases() == before.plus(applicant, phase)
  } else {
    grid.phases() == before
  }

  claim grid.site.is_as_built() or grid.own_phases() == (old grid).own_phases()

  choice = wish_with_room(edit grid, applicant, allowed_drop)
    else judge(dips_in_the_running(edit grid, applicant, allowed_drop), allowed_drop)
  (phase, dip) = try choice
  grid.connect(applicant, phase)
  :approved(phase, dip)
}

// Returns the phase that the applicant wants and its worst dip, if it has room.
inline fn wish_with_room(edit grid: Grid, applicant: Member, allowed_drop: Int) -> (Phase, Dip)? {
  phase = try applicant.wanted
  if grid.floor(applicant, phase, allowed_drop) > allowed_drop { return none }
  (phase, try grid.worst_dip_within(applicant, phase, allowed_drop))
}

// Returns the worst dip on each phase, or none for one that couldn't be chosen.
inline fn dips_in_the_running(edit grid: Grid, applicant: Member, allowed_drop: Int) -> [Dip?; 3] {
  claim grid.is_like(old grid)

  // A phase is only left out if it has no room, or less than one that isn't.
  claim every phase: Phase {
    if result[Int(phase)] is some(dip) {
      dip.drop == grid.worst_drop(applicant, phase)
    } else {
      is_beaten(grid.worst_drop(applicant, phase), result, allowed_drop)
    }
  }

  var floors = [0; 3]
  for phase in Phase.all {
    floors[Int(phase)] = grid.floor(applicant, phase, allowed_drop)
  }

  if floors.all(floor => floor > allowed_drop) { return [none; 3] }

  // A phase's dip is only worked out if it could be chosen, so the likeliest phase goes first.
  var dips: [Dip?; 3] = [none; 3], is_tried = [false; 3], limit = allowed_drop
  for _ in Phase.all {
    invariant every phase: Phase {
      real = (old grid).worst_drop(applicant, phase)
      if not is_tried[Int(phase)] {
        dips[Int(phase)] is none and floors[Int(phase)] <= real
      } else if dips[Int(phase)] is some(dip) {
        dip.drop == real
      } else {
        real > limit
      }
    }

    var next = Phase.a
    for phase in Phase.all {
      is_likelier = is_tried[Int(next)] or floors[Int(phase)] < floors[Int(next)]
      if is_likelier and not is_tried[Int(phase)] { next = phase }
    }

    if floors[Int(next)] > limit { break }
    is_tried[Int(next)] = true
    dips[Int(next)] = grid.worst_dip_within(applicant, next, limit)
    limit = dips[Int(next)]?.drop else limit
  }

  dips
}

spec fn is_beaten(drop: Int, dips: [Dip?; 3], allowed_drop: Int) -> Bool {
  drop > allowed_drop or any other in dips { other is some(dip) and dip.drop < drop }
}

// Chooses the phase that leaves the most room, given the worst dip on each that's in the running.
fn judge(dips: [Dip?; 3], allowed_drop: Int) -> (Phase, Dip)? {
  claim if result is some((phase, dip)) {
    dips[Int(phase)] == dip
      and dip.drop <= allowed_drop
      and dips.all(other => if other is some(rival) { dip.drop <= rival.drop } else { true })
  }

  // A tie goes to the earlier phase.
  claim if result is some((phase, dip)) {
    every earlier in 0..Int(phase) {
      if dips[earlier] is some(rival) { dip.drop < rival.drop }
    }
  }

  claim if result is none {
    dips.all(other => if other is some(dip) { dip.drop > allowed_drop } else { true })
  }

  var best: (Phase, Dip)? = none
  for phase in Phase.all {
    dip = dips[Int(phase)] else continue
    is_better = if best is some((_, earlier)) { dip.drop < earlier.drop } else { true }
    if is_better and dip.drop <= allowed_drop { best = (phase, dip) }
  }

  best
}
