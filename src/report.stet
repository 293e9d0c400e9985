// Puts a plan into words for the operator.
import ./admission { Decision }
import ./grid { Dip }
import ./plan { Plan }
import ./upgrade { Upgrade }
import ./village { Phase, Village }

pub fn report(village: Village, plan: Plan) -> Text {
  var sections: List<Text> = [heading(village)]
  if not plan.already_low.is_empty() { sections.push(already_low(village, plan.already_low)) }
  sections.push(waiting_list(village, plan.decisions))
  if plan.upgrade is some(upgrade) {
    sections.push(recommendation(village, upgrade))
  } else if plan.decisions.any(decision => decision.verdict is :refused(_)) {
    sections.push("No upgrade of one wire to a cable in cables.csv would admit anyone else.\n")
  }

  sections.join("\n")
}

fn heading(village: Village) -> Text {
  customers = village.connected.size.with_noun("customer", "customers")
  hours = village.hours.size.with_noun("hour", "hours")
  supply = village.supply
  "Modeled {customers} over {hours}, from {supply.source} V at the plant"
    + " to a minimum of {supply.minimum} V.\n"
}

fn already_low(village: Village, dips: [Dip]) -> Text {
  var text = "Already below the minimum:\n"
  for dip in dips { text.add("  {describe(village, dip, "has")}\n") }

  text
}

fn waiting_list(village: Village, decisions: [Decision]) -> Text {
  approved = decisions.count(decision => decision.verdict is :approved(_, _))
  applicants = decisions.size.with_noun("applicant", "applicants")
  var text = "Approved {approved.with_commas()} of {applicants}.\n"
  for decision in decisions { text.add(entry(village, decision)) }

  text
}

fn recommendation(village: Village, upgrade: Upgrade) -> Text {
  Upgrade { span, cable, admitted } = upgrade
  from = village.wiring.pole_names[village.wiring.network.wires[span.pole].from]
  to = village.wiring.pole_names[span.pole]
  var text = "Best upgrade: restring {from} to {to} ({span.metres.with_commas()} m)"
  text.add(" with {cable.name} in place of {span.cable.name},")
  text.add(" for {upgrade.naira().with_commas()} naira.\n")
  text.add("It would admit {admitted.size.with_commas()} more.\n")
  for decision in admitted { text.add(entry(village, decision)) }

  text
}

fn entry(village: Village, decision: Decision) -> Text {
  place = village.waiting.find(decision.applicant) else panic("a decision is about an applicant")
  var text = "  {place + 1}. {village.customers[decision.applicant].name}: "
  match decision.verdict {
    :approved(phase, dip) => {
      text.add("phase {phase.letter}. At worst, {describe(village, dip, "has")}.\n")
    }
    :refused(dips) => {
      text.add("refused.\n")
      for phase in Phase.all {
        text.add("       On {phase.letter}, {describe(village, dips[Int(phase)], "would have")}.\n")
      }
    }
  }

  text
}

fn describe(village: Village, dip: Dip, verb: Str) -> Text {
  level = village.supply.level(dip.drop)
  volts = if level > 0 { "{level} V" } else { "no voltage left" }
  "{village.customers[dip.customer].name} {verb} {volts} at {village.hours[dip.hour]}"
}
