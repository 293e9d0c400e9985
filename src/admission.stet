// Goes down a line's waiting list, and approves or refuses each applicant.
import ./grid { Dip, Grid }
import ./line { Member }
import ./village { Connection, Phase, Village }

// An approval has the worst dip on its phase, and a refusal has the worst on each of the three.
pub type Verdict = approved(Phase, Dip) | refused([Dip; 3])

pub data Decision { applicant: Size, verdict: Verdict }

// Returns the connection, if one was approved.
pub fn Decision.connection(self) -> Connection? {
  :approved(phase, _) = @verdict else return none
  Connection { customer: @applicant, phase }
}

pub fn approved_connections(decisions: [Decision]) -> List<Connection> {
  decisions.filter_map(decision => decision.connection())
}

// Returns a decision for each applicant, and connects those who are approved.
pub fn admit(edit grid: Grid, village: Village, waiting: [Member]) -> List<Decision> {
  // Everyone gets one decision, in waiting order.
  claim result.size == waiting.size
  claim every place, decision in result { decision.applicant == waiting[place].customer }

  var decisions = List<Decision>()
  for applicant in waiting { decisions.push(consider(edit grid, village, applicant)) }

  decisions
}

// Decides on one applicant, and connects them if they're approved.
pub fn consider(edit grid: Grid, village: Village, applicant: Member) -> Decision {
  claim result.applicant == applicant.customer

  dips = [
    grid.worst_dip_with(applicant, :a),
    grid.worst_dip_with(applicant, :b),
    grid.worst_dip_with(applicant, :c),
  ]

  verdict = judge(dips, village.supply.allowed_drop())
  if verdict is :approved(phase, _) { grid.connect(applicant, phase) }
  Decision { applicant: applicant.customer, verdict }
}

// Chooses the phase that leaves the most room, given the worst dip on each.
fn judge(dips: [Dip; 3], allowed_drop: Int) -> Verdict {
  claim if result is :approved(phase, dip) {
    dip == dips[Int(phase)]
      and dip.drop <= allowed_drop
      and dips.all(other => dip.drop <= other.drop)
  }

  // Nobody is refused while a phase has room.
  claim if result is :refused(named) { named == dips and dips.all(dip => dip.drop > allowed_drop) }

  var best = Phase.a
  for phase in Phase.all {
    if dips[Int(phase)].drop < dips[Int(best)].drop { best = phase }
  }

  dip = dips[Int(best)]
  if dip.drop <= allowed_drop { :approved(best, dip) } else { :refused(dips) }
}
