// All that the command works out for a village.
import parallel
import ./admission { Decision, admit }
import ./grid { Dip, Grid }
import ./village { Village }

pub data Plan {
  already_low: List<Dip>,  // present customers who are too low before anyone is added
  decisions: List<Decision>,
}

pub fn Plan.of(village: Village) -> Plan {
  var grid = Grid.new(village)
  already_low = parallel
    .map(village.connected, connection => grid.worst_dip_of(village, connection))
    .filter(dip => dip.drop > village.supply.allowed_drop())
  decisions = admit(edit grid, village)
  Plan { already_low, decisions }
}
