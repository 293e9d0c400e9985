// Puts a plan into words for the operator.
import ./admission { Decision }
import ./grid { Dip }
import ./plan { Plan }
import ./rules { lists_the_low }
import ./upgrade { Upgrade }
import ./village { Phase, Village }

pub fn report(village: Village, plan: Plan) -> Text {
  // No caller can print a plan that breaks the spec's rules.
  proved require plan.is_safe(village), plan.is_truthful(village), plan.states_the_worst(village)
  proved require plan.is_best(village), lists_the_low(village, plan.already_low)
  proved require plan.decisions.map(decision => decision.applicant) == village.waiting

  var text = heading(village)
  if not plan.already_low.is_empty() { add_already_low(edit text, village, plan.already_low) }
  add_waiting_list(edit text, village, plan.decisions)
  if plan.upgrade is some(upgrade) {
    add_recommendation(edit text, village, upgrade)
  } else if plan.decisions.any(decision => decision.verdict is :refused(_)) {
    text.add("\nNo upgrade of one wire to a cable in cables.csv would admit anyone else.\n")
  }

  text
}

fn heading(village: Village) -> Text {
  customers = village.connected.size.with_noun("customer", "customers")
  hours = village.hours.size.with_noun("hour", "hours")
  supply = village.supply
  "Modeled {customers} over {hours}, from {supply.source} V at the plant"
    + " to a minimum of {supply.minimum} V.\n"
}

fn add_already_low(edit text: Text, village: Village, dips: [Dip]) {
  text.add("\nAlready below the minimum:\n")
  for dip in dips {
    text.add("  ")
    add_dip(edit text, village, dip, "has")
    text.add("\n")
  }
}

fn add_waiting_list(edit text: Text, village: Village, decisions: [Decision]) {
  approved = decisions.count(decision => decision.verdict is :approved(_, _))
  applicants = decisions.size.with_noun("applicant", "applicants")
  text.add("\nApproved {approved.with_commas()} of {applicants}.\n")
  for decision in decisions { add_entry(edit text, village, decision) }
}

fn add_recommendation(edit text: Text, village: Village, upgrade: Upgrade) {
  Upgrade { span, cable, admitted } = upgrade
  from = village.wiring.pole_names[village.wiring.network.wires[span.pole].from]
  to = village.wiring.pole_names[span.pole]
  text.add("\nBest upgrade: restring {from} to {to} ({span.metres.with_commas()} m)")
  text.add(" with {cable.name} in place of {span.cable.name},")
  text.add(" for {upgrade.naira().with_commas()} naira.\n")
  text.add("It would admit {admitted.size.with_commas()} more.\n")
  for decision in admitted { add_entry(edit text, village, decision) }
}

fn add_entry(edit text: Text, village: Village, decision: Decision) {
  // Applicants are numbered in waiting order, after the customers.
  place = decision.applicant - village.connected.size
  text.add("  {place + 1}. {village.customers[decision.applicant].name}: ")
  match decision.verdict {
    :approved(phase, dip) => {
      text.add("phase {phase.letter}. At worst, ")
      add_dip(edit text, village, dip, "has")
      text.add(".\n")
    }
    :refused(dips) => {
      text.add("refused.\n")
      for phase in Phase.all {
        text.add("       On {phase.letter}, ")
        add_dip(edit text, village, dips[Int(phase)], "would have")
        text.add(".\n")
      }
    }
  }
}

fn add_dip(edit text: Text, village: Village, dip: Dip, verb: Str) {
  level = village.supply.level(dip.drop)
  text.add("{village.customers[dip.customer].name} {verb} ")
  if level > 0 { text.add("{level} V") } else { text.add("no voltage left") }
  text.add(" at {village.hours[dip.hour]}")
}
