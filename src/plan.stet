// All that the command works out for a village.
import parallel
import ./admission { Decision, admit }
import ./audit { is_sound }
import ./grid { Dip, Grid }
import ./village { Village }

pub data Plan {
  already_low: List<Dip>,  // present customers who are too low before anyone is added
  decisions: List<Decision>,
}

pub fn Plan.of(village: Village) -> Plan {
  claim is_sound(village, village.wiring.network, village.connected, result.decisions)

  var grid = Grid.new(village)
  already_low = parallel
    .map(village.connected, connection => grid.worst_dip_of(village, connection))
    .filter(dip => dip.drop > village.supply.allowed_drop())
  decisions = admit(edit grid, village)
  if not is_sound(village, village.wiring.network, village.connected, decisions) {
    panic("the decisions disagree with a plain walk along the wires")
  }

  Plan { already_low, decisions }
}
