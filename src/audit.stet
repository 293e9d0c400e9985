// Checks decisions by a walk along the wires, before anyone acts on them. It uses neither the table
// of shared resistance nor the ceilings, and has its own walk so that one slip can't fool both.
part audit_docket, audit_harm, audit_dips

import masks
import parallel
import cpu/simd512
import ./admission { Decision }
import ./block { Block, Lane, Tile, lanes }
import ./by_line { connection_is_member, connections_add_up, line_gives_drop, line_of, phases_on }
import ./circuit { drop_at, feeds, gathered, in_common, turn_passes_current }
import ./grid { Dip }
import ./layout { Layout }
import ./line { Member, locate }
import ./line_drops { draws_of, drop_in, follows_ohms_law, is_ceiling, peaks_give_ceiling }
import ./loads { Loads }
import ./network { Draw, Network }
import ./rules { approvals, are_truthful, drop_of, harms_nobody, is_true_dip, is_truthful }
import ./vectors { add_currents, flowing, reaching }
import ./village { Connection, Phase, Village }
import ./walk_stages {
  are_drops, are_gathered, is_gathered, is_idle, member_joins, pole_passes_inward, wire_loses,
}

// What the decisions say about one phase of one line. `members` has the `present` ones first.
type Case { members: List<Member> = [], present: Size = 0, statements: List<Statement> = [] }
  claim @present <= @members.size
    and every statement in @statements { statement.count <= @members.size }

// A dip, for an applicant who came after the first `count` members. `pole` is its customer's.
data Statement { applicant: Member, count: Size, pole: Size, dip: Dip }

// Says whether decisions are safe and truthful, on a network that has the `present` connections.
// The tests compare it with `plain_is_sound`.
pub fn is_sound(
  village: Village,
  network: Network,
  present: [Connection],
  decisions: [Decision],
) -> Bool {
  claim if result {
    harms_nobody(village, network, present, approvals(decisions))
  }

  claim if result { are_truthful(village, network, present, decisions) }

  layout = Layout.of(network)
  docket = Docket.of(village, proof_only(network), layout, present, decisions) else return false
  allowed_drop = village.supply.allowed_drop()
  verdicts = parallel.filled_by(3 * docket.cases.size, index => {
    case = docket.cases[index / 3][index % 3]
    wires = layout.lines[index / 3]
    case.harms_nobody(village.loads, wires, allowed_drop)
      and case.has_true_dips(village.loads, wires)
  })

  if verdicts.has(false) { return false }
  prove every line, cases in docket.cases {
    every phase in 0..3 {
      verdicts[3 * line + phase] and cases[phase].is_safe(village, layout.lines[line])
    }
  }

  proof safe_lines_harm_nobody(docket, village, network, layout, present, approvals(decisions))
  true
}

spec fn Case.is_true(self, loads: Loads, network: Network) -> Bool {
  every statement in @statements { statement.is_true(@members, loads, network) }
}

spec fn Case.is_safe(self, village: Village, network: Network) -> Bool {
  every block in village.loads.blocks { @spares(network, block, village.supply.allowed_drop()) }
}

proof fn safe_lines_harm_nobody(
  docket: Docket,
  village: Village,
  network: Network,
  layout: Layout,
  present: [Connection],
  added: [Connection],
) {
  require layout.splits(network),
    docket.has_members(village, layout, present + added),
    docket.has_present(village, layout, present)
  require every line, cases in docket.cases {
    every phase in 0..3 { cases[phase].is_safe(village, layout.lines[line]) }
  }

  claim harms_nobody(village, network, present, added)

  allowed_drop = village.supply.allowed_drop()
  prove every hour in 0..village.hours.size {
    every one: Connection {
      drop_of(village, network, present + added, one, hour)
        <= if added.has(one) {
          allowed_drop
        } else {
          max(allowed_drop, drop_of(village, network, present, one, hour))
        }
    }
  } by {
    line = line_of(village, layout, one.customer)
    case = docket.cases[line][Int(one.phase)]
    line_gives_drop(village, network, layout, present, one, hour)
    line_gives_drop(village, network, layout, present + added, one, hour)
    connections_add_up(village, layout, line, one.phase, present, added)
    prove case.spares(
      layout.lines[line],
      village.loads.blocks[village.loads.slots[hour].block],
      allowed_drop,
    )
    if added.has(one) { connection_is_member(village, layout, added, one) }
  }
}
