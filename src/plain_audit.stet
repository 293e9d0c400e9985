// The audit by the plain walk, an hour at a time. The program runs audit.stet, which is tested
// against this.
import parallel
import ./admission { Decision, approved_connections }
import ./circuit { drop_at }
import ./grid { Dip }
import ./network { Draw, Network }
import ./village { Connection, Phase, Village }

// Says whether decisions are safe and truthful, on a network that has the `present` connections.
pub fn plain_is_sound(
  village: Village,
  network: Network,
  present: [Connection],
  decisions: [Decision],
) -> Bool {
  harms_nobody(village, network, present, approved_connections(decisions))
    and has_true_dips(village, network, present, decisions)
}

// Says whether, in every hour, each new customer has the minimum voltage, and each present one
// either has it too or has lost nothing.
fn harms_nobody(
  village: Village,
  network: Network,
  present: [Connection],
  added: [Connection],
) -> Bool {
  claim if result {
    every hour in 0..village.hours.size {
      every phase: Phase {
        spares_everyone(
          network,
          village.draws(present, phase, hour),
          village.draws(added, phase, hour),
          village.supply.allowed_drop(),
        )
      }
    }
  }

  allowed_drop = village.supply.allowed_drop()
  safe_hours = parallel.filled_by(village.hours.size, hour => {
    Phase.all.all(phase => {
      is_harmless(
        network,
        village.draws(present, phase, hour),
        village.draws(added, phase, hour),
        allowed_drop,
      )
    })
  })

  not safe_hours.has(false)
}

fn is_harmless(network: Network, present: [Draw], added: [Draw], allowed_drop: Int) -> Bool {
  claim result == spares_everyone(network, present, added, allowed_drop)

  before = network.walk(present)
  after = network.walk(present + added)
  added.all(draw => after[draw.pole] <= allowed_drop)
    and present.all(draw => after[draw.pole] <= max(allowed_drop, before[draw.pole]))
}

// The harm that must never happen, by Ohm's law: a customer is too low, and is new or worse off.
spec fn spares_everyone(
  network: Network,
  present: [Draw],
  added: [Draw],
  allowed_drop: Int,
) -> Bool {
  (every draw in added { drop_at(network, present + added, draw.pole) <= allowed_drop })
    and every draw in present {
      drop_at(network, present + added, draw.pole) <= allowed_drop
        or drop_at(network, present + added, draw.pole) <= drop_at(network, present, draw.pole)
    }
}

// Says whether each dip is what the walk gives at that point in the list, and whether each refusal
// has one that's too large on every phase.
fn has_true_dips(
  village: Village,
  network: Network,
  present: [Connection],
  decisions: [Decision],
) -> Bool {
  var connected = copy present
  for Decision { applicant: customer, verdict } in decisions {
    match verdict {
      :approved(phase, dip) => {
        connection = Connection { customer, phase }
        if not is_true_dip(village, network, connected, connection, dip) { return false }
        connected.push(connection)
      }
      :refused(dips) => for phase in Phase.all {
        dip = dips[Int(phase)]
        if dip.drop <= village.supply.allowed_drop() { return false }
        if not is_true_dip(village, network, connected, Connection { customer, phase }, dip) {
          return false
        }
      }
    }
  }

  true
}

// A dip has to be the applicant's own, or that of a customer on the phase whose drop they add to.
fn is_true_dip(
  village: Village,
  network: Network,
  connected: [Connection],
  applicant: Connection,
  dip: Dip,
) -> Bool {
  phase = applicant.phase
  pole = village.customers[dip.customer].pole
  draws = village.draws(connected, phase, dip.hour)
  before = network.walk(draws)[pole]
  after = network.walk(draws + village.draws([applicant], phase, dip.hour))[pole]
  is_lowered = connected.has(Connection { customer: dip.customer, phase }) and after > before
  dip.drop == after and (dip.customer == applicant.customer or is_lowered)
}
