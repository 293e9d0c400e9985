// All that the command works out for a village.
part combine

import parallel
import ./admission { Decision, admit, approved_connections }
import ./already_low { are_the_low, find_already_low, line_lists_its_low }
import ./audit { is_sound }
import ./by_line {
  line_has_the_worst, line_of, member_of, one_more_connection, phases_on, terms_of,
  waiting_keeps_order, waiting_on,
}
import ./grid { Dip, Grid }
import ./layout { Layout }
import ./line { Line, Member, lines_of, locate }
import ./line_model { Phases, phases_of }
import ./rules {
  all_state_the_worst, approvals, are_truthful, harms_nobody, is_lowest, lists_the_low,
  one_more_decision,
}
import ./upgrade { DecidedLine, Upgrade, best_upgrade, choose }
import ./upgrade_by_line {
  is_best_upgrade, line_offers, offer_states_the_worst, decided_on, upgraded,
}
import ./village { Connection, Village }

pub data Plan {
  already_low: List<Dip>,  // present customers who are too low before anyone is added
  decisions: List<Decision>,
  upgrade: Upgrade?,
}

pub spec fn Plan.keeps_the_rules(self, village: Village) -> Bool {
  @is_safe(village)
    and @is_truthful(village)
    and @states_the_worst(village)
    and @is_best(village)
    and lists_the_low(village, @already_low)
    and @decisions.map(decision => decision.applicant) == village.waiting
}

pub spec fn Plan.is_safe(self, village: Village) -> Bool {
  harms_nobody(village, village.wiring.network, village.connected, approvals(@decisions))
    and if @upgrade is some(upgrade) {
      harms_nobody(
        village,
        upgraded(village, upgrade),
        village.connected + approvals(@decisions),
        approvals(upgrade.admitted),
      )
    } else {
      true
    }
}

pub spec fn Plan.is_truthful(self, village: Village) -> Bool {
  are_truthful(village, village.wiring.network, village.connected, @decisions)
    and if @upgrade is some(upgrade) {
      are_truthful(
        village,
        upgraded(village, upgrade),
        village.connected + approvals(@decisions),
        upgrade.admitted,
      )
    } else {
      true
    }
}

pub spec fn Plan.states_the_worst(self, village: Village) -> Bool {
  all_state_the_worst(village, village.wiring.network, village.connected, @decisions)
    and if @upgrade is some(upgrade) {
      all_state_the_worst(
        village,
        upgraded(village, upgrade),
        village.connected + approvals(@decisions),
        upgrade.admitted,
      )
    } else {
      true
    }
}

pub spec fn Plan.is_best(self, village: Village) -> Bool {
  layout = Layout.of(village.wiring.network)
  follow_the_model(village, layout, @decisions) and is_best_upgrade(village, layout, @upgrade)
}

// Says whether each verdict is the model's, with just the earlier approvals connected.
spec fn follow_the_model(village: Village, layout: Layout, decisions: [Decision]) -> Bool {
  every place, decision in decisions {
    follows_the_model(village, layout, village.connected + approvals(decisions[..place]), decision)
  }
}

spec fn follows_the_model(
  village: Village,
  layout: Layout,
  connected: [Connection],
  decision: Decision,
) -> Bool {
  line = line_of(village, layout, decision.applicant)
  network = layout.lines.get(line) else return false
  decision.verdict.follows(
    terms_of(village, network),
    phases_on(village, layout, line, connected),
    member_of(village, layout, decision.applicant),
  )
}

pub fn Plan.of(village: Village) -> Plan {
  claim result.passes_audit(village)

  // No approved connection pushes anyone below the minimum in any hour, with the upgrade or
  // without.
  claim result.is_safe(village)

  // Each dip is real, and each refusal names someone on each phase who'd be too low in that hour.
  claim result.is_truthful(village)

  // Each approval's dip is the worst that it has a part in.
  claim result.states_the_worst(village)

  // Each applicant gets the phase that they want if it has room, or else the one with the most. No
  // upgrade is better than this one.
  claim result.is_best(village)

  // Just those who are too low already are listed, each with their worst hour.
  claim lists_the_low(village, result.already_low)

  // Everyone gets one decision, in waiting order.
  claim result.decisions.map(decision => decision.applicant) == village.waiting

  layout = Layout.of(village.wiring.network)
  lines = lines_of(village, layout)
  plan = combine(
    village,
    layout,
    proof_only(lines),
    parallel.map(lines, line => plan_line(village, line)),
  )
  if not plan.passes_audit(village) { panic("the plan disagrees with a walk along the wires") }
  plan
}

// Returns the decisions that a plan would have, audited in the same way.
pub fn decide_waiting(village: Village) -> List<Decision> {
  claim harms_nobody(village, village.wiring.network, village.connected, approvals(result))
  claim are_truthful(village, village.wiring.network, village.connected, result)
  claim all_state_the_worst(village, village.wiring.network, village.connected, result)
  claim result.map(decision => decision.applicant) == village.waiting

  layout = Layout.of(village.wiring.network)
  lines = lines_of(village, layout)
  on_lines = parallel.map(lines, line => decide_line(village, line))
  decisions = in_waiting_order(village, layout, proof_only(lines), on_lines)
  if not is_sound(village, village.wiring.network, village.connected, decisions) {
    panic("the plan disagrees with a walk along the wires")
  }

  decisions
}

// Returns the village with the approved applicants connected, and the refused still waiting.
pub fn Plan.carried_out(self, village: Village) -> Village {
  refused = @decisions.filter(decision => decision.verdict is :refused(_))
  Village {
    ..village,
    connected: village.connected + approved_connections(@decisions),
    waiting: refused.map(decision => decision.applicant),
  }
}

spec fn Plan.is_for(self, village: Village, line: Line) -> Bool {
  (terms, start) = (terms_of(village, line.network), phases_of(line.connected))
  decided = DecidedLine {
    terms,
    phases: terms.after(start, line.waiting),
    refused: terms.refused(start, line.waiting),
  }

  are_the_low(@already_low, village, line, line.connected)
    and decided.cannot_beat(village.wiring, line.spans, @upgrade)
    and (if @upgrade is some(best) {
      decided.offers(village.wiring, line.spans, best)
    } else {
      true
    })
    and are_decisions_for(@decisions, village, line)
}

// Says whether these are the model's decisions for a line's waiting list.
spec fn are_decisions_for(decisions: [Decision], village: Village, line: Line) -> Bool {
  (terms, start) = (terms_of(village, line.network), phases_of(line.connected))
  decisions.size == line.waiting.size and every place, decision in decisions {
    decision.applicant == line.waiting[place].customer
      and decision.verdict.follows(
        terms,
        terms.after(start, line.waiting[..place]),
        line.waiting[place],
      )
  }
}

fn decide_line(village: Village, line: Line) -> List<Decision> {
  claim are_decisions_for(result, village, line)

  var grid = Grid.new(village, line)
  admit(edit grid, village, line.waiting).0
}

fn plan_line(village: Village, line: Line) -> Plan {
  claim result.is_for(village, line)

  var grid = Grid.new(village, line)
  low = find_already_low(edit grid, village, line)
  (decisions, refusals) = admit(edit grid, village, line.waiting)
  Plan { already_low: low, decisions, upgrade: best_upgrade(edit grid, village, line, refusals) }
}

fn Plan.passes_audit(self, village: Village) -> Bool {
  claim if result { @is_safe(village) and @is_truthful(village) }

  network = village.wiring.network
  if not is_sound(village, network, village.connected, @decisions) { return false }
  upgrade = @upgrade else return true
  restrung = network.with_resistance(upgrade.change.span.pole, upgrade.change.microohms())
  is_sound(
    village,
    restrung,
    village.connected + approved_connections(@decisions),
    upgrade.admitted,
  )
}
