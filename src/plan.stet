// All that the command works out for a village.
import parallel
import ./admission { Decision, admit, approved_connections }
import ./audit { is_sound }
import ./grid { Dip, Grid }
import ./upgrade { Upgrade, best_upgrade }
import ./village { Village }

pub data Plan {
  already_low: List<Dip>,  // present customers who are too low before anyone is added
  decisions: List<Decision>,
  upgrade: Upgrade?,
}

pub fn Plan.of(village: Village) -> Plan {
  claim result.passes_audit(village)
  claim result.decisions.map(decision => decision.applicant) == village.waiting

  var grid = Grid.new(village)
  dips = parallel.map(village.connected, connection => grid.worst_dip_of(village, connection))
  already_low = dips.filter(dip => dip.drop > village.supply.allowed_drop())
  decisions = admit(edit grid, village)
  grid.settle()

  plan = Plan { already_low, decisions, upgrade: best_upgrade(grid, village, decisions) }
  if not plan.passes_audit(village) { panic("the plan disagrees with a walk along the wires") }
  plan
}

fn Plan.passes_audit(self, village: Village) -> Bool {
  network = village.wiring.network
  if not is_sound(village, network, village.connected, @decisions) { return false }
  upgrade = @upgrade else return true
  restrung = network.with_resistance(upgrade.span.pole, upgrade.microohms())
  is_sound(
    village,
    restrung,
    village.connected + approved_connections(@decisions),
    upgrade.admitted,
  )
}
