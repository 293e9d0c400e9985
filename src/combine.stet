// Puts the plans for all of the lines back in the order of the files.
part of plan

spec fn are_for_lines(plans: [Plan], village: Village, layout: Layout, lines: [Line]) -> Bool {
  layout.splits(village.wiring.network)
    and lines.size == layout.lines.size
    and plans.size == lines.size
    and every index, line in lines {
      line.is_of(village, layout, index) and plans[index].is_for(village, line)
    }
}

fn combine(village: Village, layout: Layout, lines: ProofOnly<List<Line>>, plans: [Plan]) -> Plan {
  proved require are_for_lines(plans, village, layout, lines)
  claim result.decisions.map(decision => decision.applicant) == village.waiting
  claim lists_the_low(village, result.already_low)

  var verdicts: List<Verdict?> = List.filled(village.customers.size, none)
  for plan in plans {
    for decision in plan.decisions { verdicts[decision.applicant] = decision.verdict }
  }

  decisions = village.waiting.map(applicant => Decision {
    applicant,
    verdict: verdicts[applicant] else panic("each applicant is on a line"),
  })

  var upgrades = plans.filter_map(plan => plan.upgrade)
  upgrades.sort_by_int(upgrade => upgrade.span.row)
  Plan { already_low: all_low(village, layout, lines, plans), decisions, upgrade: choose(upgrades) }
}

fn all_low(
  village: Village,
  layout: Layout,
  lines: ProofOnly<List<Line>>,
  plans: [Plan],
) -> List<Dip> {
  proved require are_for_lines(plans, village, layout, lines)
  claim lists_the_low(village, result)

  var dips = plans.flat_map(plan => plan.already_low)
  prove every index, plan in plans {
    every dip in plan.already_low {
      any one in village.connected { is_lowest(village, one, dip) }
    }
  } by {
    line_lists_its_low(village, layout, index, lines[index], plan.already_low)
  }

  prove every one in village.connected {
    is_lowest(village, one, none) or any dip in dips { is_lowest(village, one, dip) }
  } by {
    index = line_of(village, layout, one.customer)
    line_lists_its_low(village, layout, index, lines[index], plans[index].already_low)
  }

  dips.sort_by_int(dip => dip.customer)
  dips
}
