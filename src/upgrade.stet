// Finds the one wire that, restrung with a thicker cable, would admit the most refused applicants.
import ./admission { Decision, approve }
import ./grid { Grid }
import ./line { Line, Member }
import ./network { Microohms }
import ./refusal { Refusal, hopes_for }
import ./village { Village }
import ./wiring { Cable, Span }

// `admitted` has the approvals that it would add, in waiting order.
pub data Upgrade { span: Span, cable: Cable, admitted: List<Decision> = [] }

pub fn Upgrade.microohms(self) -> Microohms { Microohms(@cable.microohms(@span.metres)) }

pub fn Upgrade.naira(self) -> Int { @cable.naira_per_metre * @span.metres }

// Returns the best upgrade on one line. `grid` has everyone who's connected or was approved,
// and they all stay as they are.
pub fn best_upgrade(
  edit grid: Grid,
  village: Village,
  line: Line,
  refusals: [Refusal],
) -> Upgrade? {
  var upgrades = List<Upgrade>()
  for wire in line.spans {
    span = village.wiring.spans[wire.span]
    hopes = hopes_for(grid.site, wire.pole, refusals)
    if hopes.all(hope => hope is none) { continue }
    for cable in village.wiring.cables {
      if cable.ohms_per_km >= span.cable.ohms_per_km { continue }
      var upgrade = Upgrade { span, cable }
      grid.restring(wire.pole, upgrade.microohms())
      upgrade.admitted = admitted_by(edit grid, village.supply.allowed_drop(), refusals, hopes)
      upgrades.push(upgrade)
    }
  }

  choose(upgrades)
}

// Chooses the upgrade that admits the most, then the cheapest, and then the first.
pub fn choose(upgrades: [Upgrade]) -> Upgrade? {
  claim (result is none) == upgrades.all(upgrade => upgrade.admitted.is_empty())
  claim if result is some(best) {
    upgrades.has(best) and every other in upgrades {
      other.admitted.size < best.admitted.size
        or (other.admitted.size == best.admitted.size and other.naira() >= best.naira())
    }
  }

  upgrades
    .filter(upgrade => not upgrade.admitted.is_empty())
    .min_by(upgrade => (-upgrade.admitted.size, upgrade.naira()))
}

// Goes down the list again, on a grid that has just been restrung.
fn admitted_by(
  edit grid: Grid,
  allowed_drop: Int,
  refusals: [Refusal],
  hopes: [Int?],
) -> List<Decision> {
  largest = grid.site.largest_curable(allowed_drop)
  var admitted = List<Decision>()
  for place, hope in hopes {
    if not (hope is some(drop) and drop <= largest) { continue }
    applicant = refusals[place].applicant
    verdict = approve(edit grid, applicant, allowed_drop) else continue
    admitted.push(Decision { applicant: applicant.customer, verdict })
  }

  admitted
}
