// What a list of restrung wires would do for those who were refused or are too low.
import ./admission { Decision, approved_connections }
import ./grid { Dip }
import ./network { Microohms, Network }
import ./plan { Plan }
import ./supply { Supply }
import ./village { Village }
import ./wiring { Cable, Span }

// A wire, and the cable that it would get.
pub data Change { span: Span, cable: Cable }

pub fn Change.naira(self) -> Int { @cable.naira_per_metre * @span.metres }

pub data Restringing {
  changes: List<Change>,
  decisions: List<Decision>,  // a new one for each applicant who was refused
  were_low: List<Dip>,        // the new worst hour of each customer who was too low
}

// `cables` has the new cable, if any, for each of the village's spans.
pub fn Restringing.of(village: Village, plan: Plan, cables: [Cable?]) -> Restringing {
  changes = changes_of(village.wiring.spans, cables)

  // This is the village once the work is done. It has no cables to buy, so no upgrade is tried.
  var later = plan.carried_out(village)
  later.wiring.network = restring(village.wiring.network, changes)
  later.wiring.cables = []
  decisions = Plan.of(later).decisions

  later.connected.append(approved_connections(decisions))
  Restringing { changes, decisions, were_low: worst_hours(later, plan.already_low) }
}

pub fn Restringing.naira(self) -> Int { @changes.sum(change => change.naira()) }

pub fn Restringing.admitted(self) -> List<Decision> {
  @decisions.filter(decision => decision.verdict is :approved(_, _))
}

pub fn Restringing.lifted_count(self, supply: Supply) -> Size {
  @were_low.count(dip => dip.drop <= supply.allowed_drop())
}

fn changes_of(spans: [Span], cables: [Cable?]) -> List<Change> {
  var changes = List<Change>()
  for row, span in spans {
    if cables[row] is some(cable) { changes.push(Change { span, cable }) }
  }

  changes
}

fn restring(built: Network, changes: [Change]) -> Network {
  var network = copy built
  for Change { span, cable } in changes {
    network = network.with_resistance(span.pole, Microohms(cable.microohms(span.metres)))
  }

  network
}

// Returns the worst hour in this village of each customer whom `earlier` names.
fn worst_hours(take village: Village, earlier: [Dip]) -> List<Dip> {
  // If no drop is allowed, a plan lists the worst hour of everyone who has one.
  village.supply = Supply { ..village.supply, minimum: village.supply.source }
  village.waiting = []
  worst = Plan.of(village).already_low
  earlier.map(low => {
    worst.first_where(dip => dip.customer == low.customer) else panic("no cable is without loss")
  })
}
