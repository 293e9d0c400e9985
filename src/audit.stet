// Checks decisions by a walk along the wires, before anyone acts on them. It uses neither the table
// of shared resistance nor the ceilings, and has its own walk so that one slip can't fool both.
part audit_harm, audit_dips

import masks
import parallel
import cpu/simd512
import ./admission { Decision }
import ./block { Block, Lane, Tile, lanes }
import ./circuit { drop_at, feeds, gathered, in_common, turn_passes_current }
import ./grid { Dip }
import ./layout { Layout }
import ./line { Member, locate }
import ./line_drops { draws_of, drop_in, follows_ohms_law, is_ceiling, peaks_give_ceiling }
import ./loads { Loads }
import ./network { Draw, Network }
import ./vectors { add_currents, flowing, reaching }
import ./village { Connection, Phase, Village }
import ./walk_stages {
  are_drops, are_gathered, is_gathered, is_idle, member_joins, pole_passes_inward, wire_loses,
}

// What the decisions say about one phase of one line. `members` has the `present` ones first.
type Case { members: List<Member> = [], present: Size = 0, statements: List<Statement> = [] }
  claim @present <= @members.size

// A dip, for an applicant who came after the first `count` members. `pole` is its customer's.
data Statement { applicant: Member, count: Size, pole: Size, dip: Dip }

// Says whether decisions are safe and truthful, on a network that has the `present` connections.
// The tests compare it with `plain_is_sound`.
pub fn is_sound(
  village: Village,
  network: Network,
  present: [Connection],
  decisions: [Decision],
) -> Bool {
  layout = Layout.of(network)
  cases = cases_of(village, layout, present, decisions) else return false
  allowed_drop = village.supply.allowed_drop()
  verdicts = parallel.filled_by(cases.size, index => {
    wires = layout.lines[index / Phase.all.size]
    cases[index].harms_nobody(village.loads, wires, allowed_drop)
      and cases[index].has_true_dips(village.loads, wires)
  })

  not verdicts.has(false)
}

// Returns a case for each phase of each line. Returns none if a refusal has a dip that's allowed,
// or a dip names someone other than the applicant who isn't on that phase of their line by then.
fn cases_of(
  village: Village,
  layout: Layout,
  present: [Connection],
  decisions: [Decision],
) -> List<Case>? {
  var cases = List.filled(layout.lines.size * Phase.all.size, Case {})
  var is_on = List.filled(village.customers.size, [false; 3])
  for Connection { customer, phase } in present {
    (line, member) = locate(village, layout, customer)
    edit case = cases[line * Phase.all.size + Int(phase)]
    case.members.push(member)
    case.present += 1
    is_on[customer][Int(phase)] = true
  }

  for decision in decisions {
    (line, applicant) = locate(village, layout, decision.applicant)
    for phase in Phase.all {
      dip = match decision.verdict {
        :approved(chosen, dip) => if phase == chosen { dip } else { continue }
        :refused(dips) => dips[Int(phase)]
      }

      is_approved = decision.verdict is :approved(_, _)
      if not is_approved and dip.drop <= village.supply.allowed_drop() { return none }
      (named_line, named) = locate(village, layout, dip.customer)
      is_neighbor = named_line == line and is_on[dip.customer][Int(phase)]
      if dip.customer != applicant.customer and not is_neighbor { return none }

      edit case = cases[line * Phase.all.size + Int(phase)]
      case.statements.push(Statement { applicant, count: case.members.size, pole: named.pole, dip })
      if is_approved {
        case.members.push(applicant)
        is_on[applicant.customer][Int(phase)] = true
      }
    }
  }

  cases
}
