// The spec's rules, for the whole village and by Ohm's law. They mention no line, table, peak or
// ceiling. These definitions are only for claims, and never run.
import ./circuit { drop_at }
import ./network { Draw, Network, plant }
import ./village { Connection, Phase, Village }

pub spec fn pole_of(village: Village, customer: Int) -> Size {
  village.customers.get(customer)?.pole else plant
}

pub spec fn profile_of(village: Village, customer: Int) -> Size {
  village.customers.get(customer)?.profile else 0
}

// What those of the connections that are on a phase draw in an hour.
pub spec fn draws_on(
  village: Village,
  connections: [Connection],
  phase: Phase,
  hour: Int,
) -> [Draw] {
  connections.filter(connection => connection.phase == phase).map(connection => Draw {
    pole: pole_of(village, connection.customer),
    milliamps: village.loads.current(profile_of(village, connection.customer), hour),
  })
}

// The drop that `one` has in an hour, when these are the connections.
pub spec fn drop_of(
  village: Village,
  network: Network,
  connections: [Connection],
  one: Connection,
  hour: Int,
) -> Int {
  opaque

  drop_at(network, draws_on(village, connections, one.phase, hour), pole_of(village, one.customer))
}
