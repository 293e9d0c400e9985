// The spec's rules, for the whole village and by Ohm's law. They mention no line, table, peak or
// ceiling. These definitions are only for claims, and never run.
import ./admission { Decision }
import ./circuit { drop_at }
import ./grid { Dip }
import ./network { Draw, Network, plant }
import ./village { Connection, Phase, Village }

pub spec fn pole_of(village: Village, customer: Int) -> Size {
  village.customers.get(customer)?.pole else plant
}

pub spec fn profile_of(village: Village, customer: Int) -> Size {
  village.customers.get(customer)?.profile else 0
}

// What those of the connections that are on a phase draw in an hour.
pub spec fn draws_on(
  village: Village,
  connections: [Connection],
  phase: Phase,
  hour: Int,
) -> [Draw] {
  connections.filter(connection => connection.phase == phase).map(connection => Draw {
    pole: pole_of(village, connection.customer),
    milliamps: village.loads.current(profile_of(village, connection.customer), hour),
  })
}

// The drop that `one` has in an hour, when these are the connections.
pub spec fn drop_of(
  village: Village,
  network: Network,
  connections: [Connection],
  one: Connection,
  hour: Int,
) -> Int {
  opaque

  drop_at(network, draws_on(village, connections, one.phase, hour), pole_of(village, one.customer))
}

// The connections that decisions approve, in order.
pub spec fn approvals(decisions: [Decision]) -> [Connection] {
  last = decisions.last() else return []
  earlier = approvals(decisions[..decisions.size - 1])
  :approved(phase, _) = last.verdict else return earlier
  earlier + [Connection { customer: last.applicant, phase }]
}

// Says whether, in every hour, each new customer has the minimum voltage, and each present one
// either has it too or has lost nothing.
pub spec fn harms_nobody(
  village: Village,
  network: Network,
  present: [Connection],
  added: [Connection],
) -> Bool {
  allowed_drop = village.supply.allowed_drop()
  every hour in 0..village.hours.size {
    (every one in added {
      drop_of(village, network, present + added, one, hour) <= allowed_drop
    })
      and every one in present {
        drop_of(village, network, present + added, one, hour)
          <= max(allowed_drop, drop_of(village, network, present, one, hour))
      }
  }
}

// Says whether a dip is the drop that its customer would have in its hour, with the applicant
// connected. It has to be the applicant's own, or that of someone on the phase whom they'd lower.
pub spec fn is_true_dip(
  village: Village,
  network: Network,
  connected: [Connection],
  applicant: Connection,
  dip: Dip,
) -> Bool {
  named = Connection { customer: dip.customer, phase: applicant.phase }
  dip.hour < village.hours.size
    and dip.drop == drop_of(village, network, connected + [applicant], named, dip.hour)
    and (named == applicant
      or (connected.has(named)
        and dip.drop > drop_of(village, network, connected, named, dip.hour)))
}

// Says whether an approval's dip is true, or a refusal has a true one that's too low on each phase.
pub spec fn is_truthful(
  village: Village,
  network: Network,
  connected: [Connection],
  decision: Decision,
) -> Bool {
  customer = decision.applicant
  match decision.verdict {
    :approved(phase, dip) =>
      is_true_dip(village, network, connected, Connection { customer, phase }, dip)
    :refused(dips) => every phase: Phase {
      dips[Int(phase)].drop > village.supply.allowed_drop()
        and is_true_dip(
          village,
          network,
          connected,
          Connection { customer, phase },
          dips[Int(phase)],
        )
    }
  }
}

pub spec fn are_truthful(
  village: Village,
  network: Network,
  present: [Connection],
  decisions: [Decision],
) -> Bool {
  every place, decision in decisions {
    is_truthful(village, network, present + approvals(decisions[..place]), decision)
  }
}

// Says whether `found` is a present customer's worst hour if they're too low then, or else none.
pub spec fn is_lowest(village: Village, one: Connection, found: Dip?) -> Bool {
  (network, allowed_drop) = (village.wiring.network, village.supply.allowed_drop())
  limit = if found is some(dip) { dip.drop } else { allowed_drop }
  (every hour in 0..village.hours.size {
    drop_of(village, network, village.connected, one, hour) <= limit
  })
    and if found is some(dip) {
      dip.customer == one.customer
        and dip.hour < village.hours.size
        and dip.drop > allowed_drop
        and dip.drop == drop_of(village, network, village.connected, one, dip.hour)
    } else {
      true
    }
}

// Says whether these are the worst hours of all who are too low already, and of nobody else.
pub spec fn lists_the_low(village: Village, dips: [Dip]) -> Bool {
  (every dip in dips {
    any one in village.connected { is_lowest(village, one, dip) }
  })
    and every one in village.connected {
      is_lowest(village, one, none) or any dip in dips { is_lowest(village, one, dip) }
    }
}

// Says whether a dip has its customer's largest drop, and an hour that has it.
pub spec fn is_worst_hour(
  village: Village,
  network: Network,
  everyone: [Connection],
  dip: Dip,
) -> Bool {
  dip.hour < village.hours.size and any one in everyone {
    one.customer == dip.customer
      and dip.drop == drop_of(village, network, everyone, one, dip.hour)
      and every hour in 0..village.hours.size {
        drop_of(village, network, everyone, one, hour) <= dip.drop
      }
  }
}

// A truthful refusal means that the applicant would harm someone on every phase.
pub proof fn no_refusal_is_needless(
  village: Village,
  network: Network,
  connected: [Connection],
  decision: Decision,
  phase: Phase,
) {
  require decision.verdict is :refused(_), is_truthful(village, network, connected, decision)
  claim not harms_nobody(village, network, connected, [
    Connection { customer: decision.applicant, phase },
  ])
}

// Says whether an approval's drop is allowed, and no hour has a larger one for the applicant or for
// anyone on the phase whom they lower then.
pub spec fn states_the_worst(
  village: Village,
  network: Network,
  connected: [Connection],
  decision: Decision,
) -> Bool {
  :approved(phase, dip) = decision.verdict else return true
  applicant = Connection { customer: decision.applicant, phase }
  dip.drop <= village.supply.allowed_drop() and every hour in 0..village.hours.size {
    drop_of(village, network, connected + [applicant], applicant, hour) <= dip.drop
      and every one in connected {
        one.phase != phase
          or drop_of(village, network, connected + [applicant], one, hour)
            <= max(dip.drop, drop_of(village, network, connected, one, hour))
      }
  }
}

pub spec fn all_state_the_worst(
  village: Village,
  network: Network,
  present: [Connection],
  decisions: [Decision],
) -> Bool {
  every place, decision in decisions {
    states_the_worst(village, network, present + approvals(decisions[..place]), decision)
  }
}

pub proof fn one_more_decision(
  village: Village,
  network: Network,
  present: [Connection],
  earlier: [Decision],
  last: Decision,
) {
  require all_state_the_worst(village, network, present, earlier)
  require states_the_worst(village, network, present + approvals(earlier), last)
  claim all_state_the_worst(village, network, present, earlier + [last])
  claim present + approvals(earlier + [last])
    == if last.verdict is :approved(phase, _) {
      present + approvals(earlier) + [Connection { customer: last.applicant, phase }]
    } else {
      present + approvals(earlier)
    }
}
