// Finds the one wire that, restrung with a thicker cable, would admit the most refused applicants.
import ./admission { Decision, consider }
import ./grid { Dip, Grid }
import ./line { Line, Member }
import ./network { Microohms }
import ./village { Phase, Village }
import ./wiring { Cable, Span }

// `admitted` has the approvals that it would add, in waiting order.
pub data Upgrade { span: Span, cable: Cable, admitted: List<Decision> = [] }

pub fn Upgrade.microohms(self) -> Microohms { Microohms(@cable.microohms(@span.metres)) }

pub fn Upgrade.naira(self) -> Int { @cable.naira_per_metre * @span.metres }

// `poles` has the pole of the customer in each dip.
data Refusal { applicant: Member, dips: [Dip; 3], poles: List<Size> }

// An upgrade of the wire that feeds one of a line's poles.
data Candidate { pole: Size, upgrade: Upgrade }

// Returns the best upgrade on one line. `grid` has everyone who's connected or was approved by
// `decisions`, and they all stay as they are.
pub fn best_upgrade(
  edit grid: Grid,
  village: Village,
  line: Line,
  decisions: [Decision],
) -> Upgrade? {
  refusals = refusals_in(line, decisions)
  choose(candidates(village, line, refusals).map(candidate => {
    Upgrade { ..candidate.upgrade, admitted: admitted_by(candidate, edit grid, village, refusals) }
  }))
}

fn refusals_in(line: Line, decisions: [Decision]) -> List<Refusal> {
  members = line.connected.map(((member, _)) => member) + line.waiting
  poles = Map.of(members, member => (member.customer, member.pole))
  var refusals = List<Refusal>()
  for place, decision in decisions {
    :refused(dips) = decision.verdict else continue
    named = dips.map(dip => poles.get(dip.customer) else panic("a dip is on its applicant's line"))
    refusals.push(Refusal { applicant: line.waiting[place], dips, poles: named })
  }

  refusals
}

// Chooses the upgrade that admits the most, then the cheapest, and then the first.
pub fn choose(upgrades: [Upgrade]) -> Upgrade? {
  claim (result is none) == upgrades.all(upgrade => upgrade.admitted.is_empty())
  claim if result is some(best) {
    upgrades.has(best) and every other in upgrades {
      other.admitted.size < best.admitted.size
        or (other.admitted.size == best.admitted.size and other.naira() >= best.naira())
    }
  }

  upgrades
    .filter(upgrade => not upgrade.admitted.is_empty())
    .min_by(upgrade => (-upgrade.admitted.size, upgrade.naira()))
}

// Lists each thicker cable for each wire that feeds someone whom a refusal names. No other wire can
// help, since those customers would stay as low as they were.
fn candidates(village: Village, line: Line, refusals: [Refusal]) -> List<Candidate> {
  named_poles = refusals.flat_map(refusal => refusal.poles)
  var found = List<Candidate>()
  for wire in line.spans {
    is_beyond = line.network.poles_beyond(wire.pole)
    if not named_poles.any(pole => is_beyond[pole]) { continue }
    span = village.wiring.spans[wire.span]
    for cable in village.wiring.cables {
      if cable.ohms_per_km < span.cable.ohms_per_km {
        found.push(Candidate { pole: wire.pole, upgrade: Upgrade { span, cable } })
      }
    }
  }

  found
}

fn admitted_by(
  candidate: Candidate,
  edit grid: Grid,
  village: Village,
  refusals: [Refusal],
) -> List<Decision> {
  grid.restring(candidate.pole, candidate.upgrade.microohms())
  var admitted = List<Decision>()
  for refusal in refusals {
    if refusal.still_holds(edit grid, village) { continue }
    decision = consider(edit grid, village, refusal.applicant)
    if decision.verdict is :approved(_, _) { admitted.push(decision) }
  }

  admitted
}

// Says whether the same customers would still be too low in the same hours. That settles most
// refusals by three drops, where considering one again takes several years of them.
fn Refusal.still_holds(self, edit grid: Grid, village: Village) -> Bool {
  Phase.all.all(phase => {
    (pole, hour) = (@poles[Int(phase)], @dips[Int(phase)].hour)
    grid.drop_with(@applicant, phase, pole, hour) > village.supply.allowed_drop()
  })
}
