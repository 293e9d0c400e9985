// Finds the one wire that, restrung with a thicker cable, would admit the most refused applicants.
import parallel
import ./admission { Decision, consider }
import ./grid { Dip, Grid }
import ./network { Microohms }
import ./village { Connection, Phase, Village }
import ./wiring { Cable, Span }

// `admitted` has the approvals that it would add, in waiting order.
pub data Upgrade { span: Span, cable: Cable, admitted: List<Decision> = [] }

pub fn Upgrade.microohms(self) -> Microohms { Microohms(@cable.microohms(@span.metres)) }

pub fn Upgrade.naira(self) -> Int { @cable.naira_per_metre * @span.metres }

data Refusal { applicant: Size, dips: [Dip; 3] }

// `grid` has everyone who's connected or was approved by `decisions`, and they all stay as they
// are.
pub fn best_upgrade(grid: Grid, village: Village, decisions: [Decision]) -> Upgrade? {
  refusals = decisions.filter_map(decision => {
    :refused(dips) = decision.verdict else return none
    Refusal { applicant: decision.applicant, dips }
  })

  choose(parallel.map(candidates(village, refusals), upgrade => {
    Upgrade { ..upgrade, admitted: admitted_by(upgrade, grid, village, refusals) }
  }))
}

// Chooses the upgrade that admits the most, then the cheapest, and then the first.
fn choose(upgrades: [Upgrade]) -> Upgrade? {
  claim (result is none) == upgrades.all(upgrade => upgrade.admitted.is_empty())
  claim if result is some(best) {
    upgrades.has(best) and every other in upgrades {
      other.admitted.size < best.admitted.size
        or (other.admitted.size == best.admitted.size and other.naira() >= best.naira())
    }
  }

  upgrades
    .filter(upgrade => not upgrade.admitted.is_empty())
    .min_by(upgrade => (-upgrade.admitted.size, upgrade.naira()))
}

// Lists each thicker cable for each wire that feeds someone whom a refusal names. No other wire can
// help, since those customers would stay as low as they were.
fn candidates(village: Village, refusals: [Refusal]) -> List<Upgrade> {
  named_poles =
    refusals.flat_map(refusal => refusal.dips.map(dip => village.customers[dip.customer].pole))
  var upgrades = List<Upgrade>()
  for span in village.wiring.spans {
    is_beyond = village.wiring.network.poles_beyond(span.pole)
    if not named_poles.any(pole => is_beyond[pole]) { continue }
    for cable in village.wiring.cables {
      if cable.ohms_per_km < span.cable.ohms_per_km { upgrades.push(Upgrade { span, cable }) }
    }
  }

  upgrades
}

fn admitted_by(
  upgrade: Upgrade,
  grid: Grid,
  village: Village,
  refusals: [Refusal],
) -> List<Decision> {
  var trial = grid.restrung(village, upgrade.span.pole, upgrade.microohms())
  var admitted = List<Decision>()
  for refusal in refusals {
    if refusal.still_holds(trial, village) { continue }
    decision = consider(edit trial, village, refusal.applicant)
    if decision.verdict is :approved(_, _) { admitted.push(decision) }
  }

  admitted
}

// Says whether the same customers would still be too low in the same hours. That settles most
// refusals by three drops, where considering one again takes several years of them.
fn Refusal.still_holds(self, grid: Grid, village: Village) -> Bool {
  Phase.all.all(phase => {
    dip = @dips[Int(phase)]
    connection = Connection { customer: @applicant, phase }
    grid.drop_with(village, connection, dip.customer, dip.hour) > village.supply.allowed_drop()
  })
}
