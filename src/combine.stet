// Puts the plans for all of the lines back in the order of the files.
part of plan

spec fn are_for_lines(plans: [Plan], village: Village, layout: Layout, lines: [Line]) -> Bool {
  layout.splits(village.wiring.network)
    and lines.size == layout.lines.size
    and plans.size == lines.size
    and every index, line in lines {
      line.is_of(village, layout, index) and plans[index].is_for(village, line)
    }
}

fn combine(village: Village, layout: Layout, lines: ProofOnly<List<Line>>, plans: [Plan]) -> Plan {
  proved require are_for_lines(plans, village, layout, lines)
  claim result.decisions.map(decision => decision.applicant) == village.waiting
  claim lists_the_low(village, result.already_low)
  claim result.states_the_worst(village) and follow_the_model(village, layout, result.decisions)
  claim is_best_upgrade(village, layout, result.upgrade)

  decisions = in_waiting_order(village, layout, lines, plans.map(plan => plan.decisions))
  best = best_of_all(village, proof_only(layout), lines, plans)
  spec connected = village.connected + approvals(decisions)
  prove every index in 0..lines.size {
    if best is some(upgrade) and line_offers(village, layout, index, upgrade) {
      all_state_the_worst(village, upgraded(village, upgrade), connected, upgrade.admitted)
    }
  } by {
    if best is some(upgrade) {
      offer_states_the_worst(village, layout, index, connected, upgrade)
    }
  }

  Plan { already_low: all_low(village, layout, lines, plans), decisions, upgrade: best }
}

fn best_of_all(
  village: Village,
  layout: ProofOnly<Layout>,
  lines: ProofOnly<List<Line>>,
  plans: [Plan],
) -> Upgrade? {
  proved require are_for_lines(plans, village, layout, lines)
  claim is_best_upgrade(village, layout, result)

  var upgrades = plans.filter_map(plan => plan.upgrade)
  upgrades.sort_by_int(upgrade => upgrade.change.span.row)
  prove every index, plan in plans {
    decided_on(village, layout, index).cannot_beat(village.wiring, lines[index].spans, plan.upgrade)
      and if plan.upgrade is some(upgrade) {
        upgrades.has(upgrade) and line_offers(village, layout, index, upgrade)
      } else {
        true
      }
  }

  best = choose(upgrades)
  prove every index in 0..plans.size {
    decided_on(village, layout, index).cannot_beat(village.wiring, lines[index].spans, best)
  }

  best
}

fn all_low(
  village: Village,
  layout: Layout,
  lines: ProofOnly<List<Line>>,
  plans: [Plan],
) -> List<Dip> {
  proved require are_for_lines(plans, village, layout, lines)
  claim lists_the_low(village, result)

  var dips = plans.flat_map(plan => plan.already_low)
  prove every index, plan in plans {
    every dip in plan.already_low {
      any one in village.connected { is_lowest(village, one, dip) }
    }
  } by {
    line_lists_its_low(village, layout, index, lines[index], plan.already_low)
  }

  prove every one in village.connected {
    is_lowest(village, one, none) or any dip in dips { is_lowest(village, one, dip) }
  } by {
    index = line_of(village, layout, one.customer)
    line_lists_its_low(village, layout, index, lines[index], plans[index].already_low)
  }

  dips.sort_by_int(dip => dip.customer)
  dips
}

// Goes down the waiting list, and takes the next decision from each applicant's line.
fn in_waiting_order(
  village: Village,
  layout: Layout,
  lines: ProofOnly<List<Line>>,
  on_lines: [List<Decision>],
) -> List<Decision> {
  proved require layout.splits(village.wiring.network)
  proved require lines.size == layout.lines.size, on_lines.size == lines.size
  proved require every index, line in lines {
    line.is_of(village, layout, index) and are_decisions_for(on_lines[index], village, line)
  }

  claim result.map(decision => decision.applicant) == village.waiting
  claim all_state_the_worst(village, village.wiring.network, village.connected, result)
  claim follow_the_model(village, layout, result)
  claim every index, line in lines {
    phases_on(village, layout, index, village.connected + approvals(result))
      == after_turns(village, line, line.waiting)
  }

  var decisions = List<Decision>(), taken = List.filled(on_lines.size, 0)
  for at, applicant in village.waiting {
    invariant decisions.map(decision => decision.applicant) == village.waiting[..at]
    invariant all_state_the_worst(village, village.wiring.network, village.connected, decisions)
    invariant follow_the_model(village, layout, decisions)
    invariant taken.size == lines.size and every each, line in lines {
      ahead = waiting_on(village, layout, each, village.waiting[..at])
      taken[each] == ahead.size
        and phases_on(village, layout, each, village.connected + approvals(decisions))
          == after_turns(village, line, ahead)
    }

    (index, _) = locate(village, layout, applicant)
    next = on_lines[index][taken[index]]
    spec connected = village.connected + approvals(decisions)
    spec member = member_of(village, layout, applicant)
    proof waiting_keeps_order(village, layout, index, village.waiting, at + 1)
    prove lines[index].waiting[taken[index]] == member
    prove lines[index].waiting[..taken[index]]
      == waiting_on(village, layout, index, village.waiting[..at])
    prove next.applicant == applicant
      and next.verdict.follows(
        terms_of(village, lines[index].network),
        phases_on(village, layout, index, connected),
        member,
      )
    proof line_has_the_worst(village, village.wiring.network, layout, connected, next)
    proof one_more_decision(village, village.wiring.network, village.connected, decisions, next)

    decisions.push(next)
    taken[index] += 1
    prove every each, line in lines {
      phases_on(village, layout, each, village.connected + approvals(decisions))
        == after_turns(village, line, waiting_on(village, layout, each, village.waiting[..at + 1]))
    } by {
      if next.verdict is :approved(phase, _) {
        one_more_connection(village, layout, each, connected, Connection {
          customer: applicant,
          phase,
        })
      }
    }
  }

  decisions
}

spec fn after_turns(village: Village, line: Line, applicants: [Member]) -> Phases {
  terms_of(village, line.network).after(phases_of(line.connected), applicants)
}
