// What a list of restrung wires would do for those who were refused or are too low.
part restringing_rules

import ./admission { Decision, approved_connections }
import ./circuit { is_no_thinner, thicker_wires_lose_less }
import ./grid { Dip }
import ./network { Network }
import ./plan { Plan, decide_waiting }
import ./rules {
  all_state_the_worst, approvals, are_truthful, draws_on, drop_of, harms_nobody, is_truthful,
  is_worst_hour, pole_of, states_the_worst,
}
import ./supply { Supply }
import ./village { Connection, Village }
import ./wiring { Change, Span }
import ./worst_hours { worst_hours }

pub data Restringing {
  changes: List<Change>,
  decisions: List<Decision>,  // a new one for each applicant who was refused
  were_low: List<Dip>,        // the new worst hour of each customer who was too low
}

// `chosen` may be in any order.
pub fn Restringing.of(village: Village, plan: Plan, chosen: [Change]) -> Restringing {
  claim result.keeps_the_rules(village, plan)

  changes = in_file_order(chosen, village.wiring.spans)

  // This is the village once the work is done.
  var later = plan.carried_out(village)
  later.wiring.network = restring(village.wiring.network, changes)
  decisions = decide_waiting(later)
  proof rules_carry_over(later, village, decisions)
  proof nobody_loses(village, later.wiring.network, later.connected, approvals(decisions))

  later.connected.append(approved_connections(decisions))
  proof drops_carry_over(later, village, later.connected)
  were_low = worst_hours(later, plan.already_low.map(dip => dip.customer))
  Restringing { changes, decisions, were_low }
}

pub fn Restringing.naira(self) -> Int {
  claim result == price_of(@changes)

  @changes.sum(change => change.naira())
}

pub fn Restringing.admitted(self) -> List<Decision> {
  @decisions.filter(decision => decision.verdict is :approved(_, _))
}

pub fn Restringing.lifted_count(self, supply: Supply) -> Size {
  @were_low.count(dip => dip.drop <= supply.allowed_drop())
}

fn in_file_order(chosen: [Change], spans: [Span]) -> List<Change> {
  require every row, span in spans { span.row == row }
  claim are_listed_once(result, spans)

  by_row = Map.of(chosen, change => (change.span.row, change))
  var changes = List<Change>()
  for row, span in spans {
    if by_row.get(row) is some(change) { changes.push(Change { ..change, span }) }
  }

  changes
}

fn restring(built: Network, changes: [Change]) -> Network {
  claim result == restrung_by(built, changes) and is_no_thinner(result, built)

  var network = copy built
  for change in changes {
    (pole, microohms) = (change.span.pole, change.microohms())
    if microohms >= built.wires[pole].microohms { panic("a new cable is thicker") }
    network = network.with_resistance(pole, microohms)
  }

  network
}
