// Goes down a line's waiting list, and approves or refuses each applicant.
import ./grid { Dip, Grid }
import ./line { Member }
import ./village { Connection, Phase, Village }

// An approval has the worst dip on its phase, and a refusal has the worst on each of the three.
pub type Verdict = approved(Phase, Dip) | refused([Dip; 3])

pub data Decision { applicant: Size, verdict: Verdict }

// Returns the connection, if one was approved.
pub fn Decision.connection(self) -> Connection? {
  :approved(phase, _) = @verdict else return none
  Connection { customer: @applicant, phase }
}

pub fn approved_connections(decisions: [Decision]) -> List<Connection> {
  decisions.filter_map(decision => decision.connection())
}

// Returns a decision for each applicant, and connects those who are approved.
pub fn admit(edit grid: Grid, village: Village, waiting: [Member]) -> List<Decision> {
  // Everyone gets one decision, in waiting order.
  claim result.size == waiting.size
  claim every place, decision in result { decision.applicant == waiting[place].customer }

  var decisions = List<Decision>()
  for applicant in waiting { decisions.push(consider(edit grid, village, applicant)) }

  decisions
}

// Decides on one applicant, and connects them if they're approved.
pub fn consider(edit grid: Grid, village: Village, applicant: Member) -> Decision {
  claim result.applicant == applicant.customer

  allowed_drop = village.supply.allowed_drop()
  verdict = approve(edit grid, applicant, allowed_drop) else :refused([
    grid.worst_dip_with(applicant, :a),
    grid.worst_dip_with(applicant, :b),
    grid.worst_dip_with(applicant, :c),
  ])

  Decision { applicant: applicant.customer, verdict }
}

// Connects an applicant and returns the approval, or returns none if no phase has room.
pub fn approve(edit grid: Grid, applicant: Member, allowed_drop: Int) -> Verdict? {
  var floors = [0; 3]
  for phase in Phase.all {
    floors[Int(phase)] = grid.floor(applicant, phase, allowed_drop)
  }

  if floors.all(floor => floor > allowed_drop) { return none }

  // A phase's dip is only worked out if it could be chosen, so the likeliest phase goes first.
  var dips: [Dip?; 3] = [none; 3], limit = allowed_drop
  for _ in Phase.all {
    var next = Phase.a
    for phase in Phase.all {
      if floors[Int(phase)] < floors[Int(next)] { next = phase }
    }

    if floors[Int(next)] > limit { break }
    floors[Int(next)] = Int.max_value()
    dips[Int(next)] = grid.worst_dip_within(applicant, next, limit)
    limit = dips[Int(next)]?.drop else limit
  }

  (phase, dip) = try judge(dips, allowed_drop)
  grid.connect(applicant, phase)
  :approved(phase, dip)
}

// Chooses the phase that leaves the most room, given the worst dip on each that's in the running.
fn judge(dips: [Dip?; 3], allowed_drop: Int) -> (Phase, Dip)? {
  claim if result is some((phase, dip)) {
    dips[Int(phase)] == dip
      and dip.drop <= allowed_drop
      and dips.all(other => if other is some(rival) { dip.drop <= rival.drop } else { true })
  }

  // Nobody is refused while a phase has room.
  claim if result is none {
    dips.all(other => if other is some(dip) { dip.drop > allowed_drop } else { true })
  }

  var best: (Phase, Dip)? = none
  for phase in Phase.all {
    dip = dips[Int(phase)] else continue
    is_better = if best is some((_, earlier)) { dip.drop < earlier.drop } else { true }
    if is_better and dip.drop <= allowed_drop { best = (phase, dip) }
  }

  best
}
