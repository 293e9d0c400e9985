// All that the command works out for a village.
import parallel
import ./admission { Decision, Verdict, admit, approved_connections }
import ./audit { is_sound }
import ./grid { Dip, Grid }
import ./layout { Layout }
import ./line { Line, lines_of }
import ./network { Network }
import ./rules { approvals, are_truthful, harms_nobody }
import ./upgrade { Upgrade, best_upgrade, choose }
import ./village { Village }

pub data Plan {
  already_low: List<Dip>,  // present customers who are too low before anyone is added
  decisions: List<Decision>,
  upgrade: Upgrade?,
}

spec fn Plan.is_safe(self, village: Village) -> Bool {
  harms_nobody(village, village.wiring.network, village.connected, approvals(@decisions))
    and if @upgrade is some(upgrade) {
      harms_nobody(
        village,
        upgraded(village, upgrade),
        village.connected + approvals(@decisions),
        approvals(upgrade.admitted),
      )
    } else {
      true
    }
}

spec fn Plan.is_truthful(self, village: Village) -> Bool {
  are_truthful(village, village.wiring.network, village.connected, @decisions)
    and if @upgrade is some(upgrade) {
      are_truthful(
        village,
        upgraded(village, upgrade),
        village.connected + approvals(@decisions),
        upgrade.admitted,
      )
    } else {
      true
    }
}

spec fn upgraded(village: Village, upgrade: Upgrade) -> Network {
  village.wiring.network.restrung(upgrade.span.pole, upgrade.cable.microohms(upgrade.span.metres))
}

pub fn Plan.of(village: Village) -> Plan {
  claim result.passes_audit(village)

  // No approved connection pushes anyone below the minimum in any hour, with the upgrade or
  // without.
  claim result.is_safe(village)

  // Each dip is real, and each refusal names someone on each phase who'd be too low in that hour.
  claim result.is_truthful(village)

  // Everyone gets one decision, in waiting order.
  claim result.decisions.map(decision => decision.applicant) == village.waiting

  layout = Layout.of(village.wiring.network)
  plan = combine(village, parallel.map(lines_of(village, layout), line => plan_line(village, line)))
  if not plan.passes_audit(village) { panic("the plan disagrees with a walk along the wires") }
  plan
}

fn plan_line(village: Village, line: Line) -> Plan {
  var grid = Grid.new(village, line)
  already_low = line.connected.filter_map(((member, phase)) => {
    grid.worst_dip_of(member, phase, village.supply.allowed_drop())
  })

  (decisions, refusals) = admit(edit grid, village, line.waiting)
  Plan { already_low, decisions, upgrade: best_upgrade(edit grid, village, line, refusals) }
}

// Puts the plans for all of the lines back in the order of the files.
fn combine(village: Village, plans: [Plan]) -> Plan {
  claim result.decisions.map(decision => decision.applicant) == village.waiting

  var already_low = plans.flat_map(plan => plan.already_low)
  already_low.sort_by_int(dip => dip.customer)

  var verdicts: List<Verdict?> = List.filled(village.customers.size, none)
  for plan in plans {
    for decision in plan.decisions { verdicts[decision.applicant] = decision.verdict }
  }

  decisions = village.waiting.map(applicant => Decision {
    applicant,
    verdict: verdicts[applicant] else panic("each applicant is on a line"),
  })

  var upgrades = plans.filter_map(plan => plan.upgrade)
  upgrades.sort_by_int(upgrade => upgrade.span.row)
  Plan { already_low, decisions, upgrade: choose(upgrades) }
}

fn Plan.passes_audit(self, village: Village) -> Bool {
  claim if result { @is_safe(village) and @is_truthful(village) }

  network = village.wiring.network
  if not is_sound(village, network, village.connected, @decisions) { return false }
  upgrade = @upgrade else return true
  restrung = network.with_resistance(upgrade.span.pole, upgrade.microohms())
  is_sound(
    village,
    restrung,
    village.connected + approved_connections(@decisions),
    upgrade.admitted,
  )
}
