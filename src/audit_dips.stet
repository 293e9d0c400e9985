// Checks the dips that the decisions name on one phase of a line.
part of audit

// Says whether each dip is what the walk gives at its point in the list, and whether the applicant
// adds to it if it's someone else's. Dips in the same hour share their currents.
fn Case.has_true_dips(self, loads: Loads, network: Network) -> Bool {
  var statements = copy @statements
  statements.sort_by_int(statement => statement.dip.hour)
  wires = network.wires[..]
  var drawn = List.filled(wires.size, 0), flows = copy drawn
  var hour: Size? = none, count: Size = 0
  for Statement { applicant, count: needed, pole, dip } in statements {
    slot = loads.slots[dip.hour]
    block = loads.blocks[slot.block]
    if hour != dip.hour {
      drawn.fill(0)
      count = 0
    }

    if hour != dip.hour or count < needed {
      for member in @members[count..needed] {
        drawn[member.pole] += block.milliamps(member.profile, slot.lane)
      }

      flows.copy_from(drawn)
      for outer in reverse 1..wires.size { flows[wires[outer].from] += flows[outer] }
      (hour, count) = (dip.hour, needed)
    }

    // Going inward, the applicant's route joins this one at some pole.
    milliamps = block.milliamps(applicant.profile, slot.lane)
    var before = 0, added = 0, at = pole, theirs = applicant.pole
    while at != 0 {
      while theirs > at { theirs = wires[theirs].from }
      before += wires[at].microohms * flows[at]
      if theirs == at { added += Int(wires[at].microohms) * milliamps }
      at = wires[at].from
    }

    if dip.drop != before + added { return false }
    if dip.customer != applicant.customer and added == 0 { return false }
  }

  true
}
