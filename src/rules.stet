// The spec's rules, for the whole village and by Ohm's law. They mention no line, table, peak or
// ceiling. These definitions are only for claims, and never run.
import ./admission { Decision }
import ./circuit { drop_at }
import ./network { Draw, Network, plant }
import ./village { Connection, Phase, Village }

pub spec fn pole_of(village: Village, customer: Int) -> Size {
  village.customers.get(customer)?.pole else plant
}

pub spec fn profile_of(village: Village, customer: Int) -> Size {
  village.customers.get(customer)?.profile else 0
}

// What those of the connections that are on a phase draw in an hour.
pub spec fn draws_on(
  village: Village,
  connections: [Connection],
  phase: Phase,
  hour: Int,
) -> [Draw] {
  connections.filter(connection => connection.phase == phase).map(connection => Draw {
    pole: pole_of(village, connection.customer),
    milliamps: village.loads.current(profile_of(village, connection.customer), hour),
  })
}

// The drop that `one` has in an hour, when these are the connections.
pub spec fn drop_of(
  village: Village,
  network: Network,
  connections: [Connection],
  one: Connection,
  hour: Int,
) -> Int {
  opaque

  drop_at(network, draws_on(village, connections, one.phase, hour), pole_of(village, one.customer))
}

// The connections that decisions approve, in order.
pub spec fn approvals(decisions: [Decision]) -> [Connection] {
  last = decisions.last() else return []
  earlier = approvals(decisions[..decisions.size - 1])
  :approved(phase, _) = last.verdict else return earlier
  earlier + [Connection { customer: last.applicant, phase }]
}

// Says whether, in every hour, each new customer has the minimum voltage, and each present one
// either has it too or has lost nothing.
pub spec fn harms_nobody(
  village: Village,
  network: Network,
  present: [Connection],
  added: [Connection],
) -> Bool {
  allowed_drop = village.supply.allowed_drop()
  every hour in 0..village.hours.size {
    (every one in added {
      drop_of(village, network, present + added, one, hour) <= allowed_drop
    })
      and every one in present {
        drop_of(village, network, present + added, one, hour)
          <= max(allowed_drop, drop_of(village, network, present, one, hour))
      }
  }
}
