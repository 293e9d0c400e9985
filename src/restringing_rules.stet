// The rules for a list of restrung wires, by Ohm's law. These definitions are only for claims.
part of restringing

pub spec fn Restringing.keeps_the_rules(self, village: Village, plan: Plan) -> Bool {
  network = restrung_by(village.wiring.network, @changes)
  (present, admitted) = (village.connected + approvals(plan.decisions), approvals(@decisions))
  refused = plan.decisions.filter(decision => decision.verdict is :refused(_))
  are_listed_once(@changes, village.wiring.spans)
    and @decisions.map(decision => decision.applicant)
      == refused.map(decision => decision.applicant)
    and decides_fairly(village, network, present, @decisions)
    and pushes_nobody_below(village, network, present, admitted)
    and are_worst_hours(@were_low, plan.already_low, village, network, present + admitted)
}

// This works the price out for itself, so that it can't share a slip in `Change.naira`.
pub spec fn price_of(changes: [Change]) -> Int {
  changes.sum(change => change.cable.naira_per_metre * change.span.metres)
}

// Says whether these are some of the spans, each once and in their order.
spec fn are_listed_once(changes: [Change], spans: [Span]) -> Bool {
  every at, change in changes {
    spans.get(change.span.row) == change.span
      and (at == 0 or changes[at - 1].span.row < change.span.row)
  }
}

spec fn restrung_by(built: Network, changes: [Change]) -> Network {
  Change { span, cable } = changes.last() else return built
  restrung_by(built, changes[..changes.size - 1]).restrung(span.pole, cable.microohms(span.metres))
}

// Says whether the decisions keep the rules that those of a plan do.
spec fn decides_fairly(
  village: Village,
  network: Network,
  present: [Connection],
  decisions: [Decision],
) -> Bool {
  opaque

  harms_nobody(village, network, present, approvals(decisions))
    and are_truthful(village, network, present, decisions)
    and all_state_the_worst(village, network, present, decisions)
}

// Says whether each present customer has the minimum, or all they had on the wires as built.
spec fn pushes_nobody_below(
  village: Village,
  network: Network,
  present: [Connection],
  admitted: [Connection],
) -> Bool {
  opaque

  every hour in 0..village.hours.size {
    every one in present {
      drop_of(village, network, present + admitted, one, hour) <= max(
        village.supply.allowed_drop(),
        drop_of(village, village.wiring.network, present, one, hour),
      )
    }
  }
}

// Says whether `dips` has the largest drop of each customer in `earlier`, and an hour that has it.
spec fn are_worst_hours(
  dips: [Dip],
  earlier: [Dip],
  village: Village,
  network: Network,
  everyone: [Connection],
) -> Bool {
  dips.size == earlier.size and every at, dip in dips {
    dip.customer == earlier[at].customer and is_worst_hour(village, network, everyone, dip)
  }
}

proof fn nobody_loses(
  village: Village,
  network: Network,
  present: [Connection],
  admitted: [Connection],
) {
  require is_no_thinner(network, village.wiring.network),
    harms_nobody(village, network, present, admitted)
  claim pushes_nobody_below(village, network, present, admitted)

  prove every hour in 0..village.hours.size {
    every one in present {
      drop_of(village, network, present, one, hour)
        <= drop_of(village, village.wiring.network, present, one, hour)
    }
  } by {
    thicker_wires_lose_less(
      network,
      village.wiring.network,
      draws_on(village, present, one.phase, hour),
      pole_of(village, one.customer),
    )
  }
}

// A drop depends on nothing in a village but its people and their loads.
proof fn drops_carry_over(later: Village, village: Village, connections: [Connection]) {
  require later.customers == village.customers, later.loads == village.loads
  claim every one: Connection {
    every hour: Int {
      drop_of(later, later.wiring.network, connections, one, hour)
        == drop_of(village, later.wiring.network, connections, one, hour)
    }
  }
}

proof fn rules_carry_over(later: Village, village: Village, decisions: [Decision]) {
  spec network = later.wiring.network

  require later.customers == village.customers,
    later.loads == village.loads,
    later.supply == village.supply
  require decides_fairly(later, network, later.connected, decisions)

  claim decides_fairly(village, network, later.connected, decisions)

  drops_carry_over(later, village, later.connected)
  drops_carry_over(later, village, later.connected + approvals(decisions))
  prove every place, decision in decisions {
    connected = later.connected + approvals(decisions[..place])
    is_truthful(village, network, connected, decision)
      and states_the_worst(village, network, connected, decision)
  } by {
    ahead = later.connected + approvals(decisions[..place])
    customer = decision.applicant
    drops_carry_over(later, village, ahead)
    drops_carry_over(later, village, ahead + [Connection { customer, phase: :a }])
    drops_carry_over(later, village, ahead + [Connection { customer, phase: :b }])
    drops_carry_over(later, village, ahead + [Connection { customer, phase: :c }])
  }
}
