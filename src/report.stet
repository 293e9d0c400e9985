// Puts a plan into words for the operator.
import ./admission { Decision }
import ./budget { Budget }
import ./grid { Dip }
import ./plan { Plan }
import ./restringing { Restringing, price_of }
import ./upgrade { Upgrade }
import ./village { Phase, Village }
import ./wiring { Change, Span }

// No caller can print a plan that breaks the spec's rules.
pub fn report(village: Village, plan: Plan) -> Text {
  proved require plan.keeps_the_rules(village)

  var text = before_any_upgrade(village, plan)
  if plan.upgrade is some(upgrade) {
    add_recommendation(edit text, village, upgrade)
  } else if plan.decisions.any(decision => decision.verdict is :refused(_)) {
    text.add("\nNo upgrade of one wire to a cable in cables.csv would admit anyone else.\n")
  }

  text
}

// The same, with a list of wires in place of the upgrade.
pub fn report_within(village: Village, plan: Plan, budget: Budget, list: Restringing) -> Text {
  proved require plan.keeps_the_rules(village)
  proved require list.keeps_the_rules(village, plan), price_of(list.changes) <= budget

  var text = before_any_upgrade(village, plan)
  if not list.changes.is_empty() {
    add_changes(edit text, village, budget, list)
    if not list.were_low.is_empty() { add_lifted(edit text, village, list) }
    add_admitted(edit text, village, list.admitted())
  } else if not list.decisions.is_empty() or not list.were_low.is_empty() {
    text.add("\nNo restringing within {budget.with_commas()} naira was found to help anyone.\n")
  }

  text
}

fn before_any_upgrade(village: Village, plan: Plan) -> Text {
  var text = heading(village)
  if not plan.already_low.is_empty() { add_already_low(edit text, village, plan.already_low) }
  add_waiting_list(edit text, village, plan.decisions)
  text
}

fn heading(village: Village) -> Text {
  customers = village.connected.size.with_noun("customer", "customers")
  hours = village.hours.size.with_noun("hour", "hours")
  supply = village.supply
  "Modeled {customers} over {hours}, from {supply.source} V at the plant"
    + " to a minimum of {supply.minimum} V.\n"
}

fn add_already_low(edit text: Text, village: Village, dips: [Dip]) {
  text.add("\nAlready below the minimum:\n")
  for dip in dips {
    text.add("  ")
    add_dip(edit text, village, dip, "has")
    text.add("\n")
  }
}

fn add_waiting_list(edit text: Text, village: Village, decisions: [Decision]) {
  approved = decisions.count(decision => decision.verdict is :approved(_, _))
  applicants = decisions.size.with_noun("applicant", "applicants")
  text.add("\nApproved {approved.with_commas()} of {applicants}.\n")
  add_warning(edit text, approved)
  for decision in decisions { add_entry(edit text, village, decision) }
}

fn add_recommendation(edit text: Text, village: Village, upgrade: Upgrade) {
  Change { span, cable } = upgrade.change
  text.add("\nBest upgrade: restring {wire_name(village, span)}")
  text.add(" with {cable.name} in place of {span.cable.name},")
  text.add(" for {upgrade.change.naira().with_commas()} naira.\n")
  add_admitted(edit text, village, upgrade.admitted)
}

fn add_changes(edit text: Text, village: Village, budget: Budget, list: Restringing) {
  wires = list.changes.size.with_noun("wire", "wires")
  metres = list.changes.sum(change => change.span.metres)
  text.add("\nWithin {budget.with_commas()} naira: restring {wires} ({metres.with_commas()} m),")
  text.add(" for {list.naira().with_commas()} naira.\n")
  for change in list.changes {
    text.add("  {wire_name(village, change.span)}: ")
    text.add("{change.cable.name} in place of {change.span.cable.name},")
    text.add(" {change.naira().with_commas()} naira.\n")
  }
}

fn wire_name(village: Village, span: Span) -> Text {
  from = village.wiring.pole_names[village.wiring.network.wires[span.pole].from]
  to = village.wiring.pole_names[span.pole]
  "{from} to {to} ({span.metres.with_commas()} m)"
}

fn add_lifted(edit text: Text, village: Village, list: Restringing) {
  lifted = list.lifted_count(village.supply).with_commas()
  text.add("It would lift {lifted} of {list.were_low.size.with_commas()} to the minimum.\n")
  for dip in list.were_low {
    text.add("  ")
    add_dip(edit text, village, dip, "would have")
    text.add(if dip.drop > village.supply.allowed_drop() { ", still too low.\n" } else { ".\n" })
  }
}

fn add_admitted(edit text: Text, village: Village, admitted: [Decision]) {
  text.add("It would admit {admitted.size.with_commas()} more.\n")
  add_warning(edit text, admitted.size)
  for decision in admitted { add_entry(edit text, village, decision) }
}

fn add_warning(edit text: Text, connection_count: Size) {
  if connection_count < 2 { return }
  text.add("Each \"at worst\" leaves out later connections,")
  text.add(" which may lower it as far as the minimum.\n")
}

fn add_entry(edit text: Text, village: Village, decision: Decision) {
  // Applicants are numbered in waiting order, after the customers.
  place = decision.applicant - village.connected.size
  applicant = village.customers[decision.applicant]
  text.add("  {place + 1}. {applicant.name}: ")
  match decision.verdict {
    :approved(phase, dip) => {
      text.add("phase {phase.letter}")
      if applicant.wanted == phase { text.add(", as wanted") }
      text.add(". At worst, ")
      add_dip(edit text, village, dip, "has")
      text.add(".\n")
    }
    :refused(dips) => {
      text.add("refused.\n")
      for phase in Phase.all {
        text.add("       On {phase.letter}, ")
        add_dip(edit text, village, dips[Int(phase)], "would have")
        text.add(".\n")
      }
    }
  }
}

fn add_dip(edit text: Text, village: Village, dip: Dip, verb: Str) {
  level = village.supply.level(dip.drop)
  text.add("{village.customers[dip.customer].name} {verb} ")
  if level > 0 { text.add("{level} V") } else { text.add("no voltage left") }
  text.add(" at {village.hours[dip.hour]}")
}
