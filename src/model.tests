// A slow model of the spec, which tries every customer in every hour and only calls the code
// to look up a current.
import ./admission { Decision }
import ./grid { Dip }
import ./restringing { Restringing }
import ./upgrade { Upgrade }
import ./village { Connection, Phase, Village }
import ./wiring { Cable, Change, Span }

// Lists the wires between a customer and the plant, each by the pole that it feeds.
fn route(village: Village, customer: Size) -> List<Size> {
  var wires = List<Size>(), pole = village.customers[customer].pole
  while pole != 0 {
    wires.push(pole)
    pole = village.wiring.network.wires[pole].from
  }

  wires
}

// Returns the drop of each connection in an hour. Each load lowers the voltage for everyone who
// shares a wire and a phase with it.
pub fn drops(village: Village, connections: [Connection], hour: Size) -> List<Int> {
  wires = village.wiring.network.wires
  var flows = List.filled(wires.size, [0, 0, 0])
  for Connection { customer, phase } in connections {
    milliamps = village.milliamps(customer, hour)
    for wire in route(village, customer) { flows[wire][Int(phase)] += milliamps }
  }

  connections.map(connection => {
    route(village, connection.customer)
      .sum(wire => flows[wire][Int(connection.phase)] * wires[wire].microohms)
  })
}

// Returns the worst of the applicant's own drops and of those that the applicant makes larger.
pub fn worst_dip(village: Village, connected: [Connection], applicant: Connection) -> Dip {
  everyone = connected + [applicant]
  var dips = List<Dip>()
  for hour in 0..village.hours.size {
    before = drops(village, connected, hour)
    for index, drop in drops(village, everyone, hour) {
      if index == connected.size or drop > before[index] {
        dips.push(Dip { customer: everyone[index].customer, hour, drop })
      }
    }
  }

  dips.min_by(dip => (-dip.drop, dip.customer != applicant.customer, dip.customer, dip.hour))
    else panic("the applicant has a drop in each hour")
}

// Lists the present customers who are too low, each in the first hour that's their worst.
pub fn already_low(village: Village) -> List<Dip> {
  allowed = (village.supply.source.units - village.supply.minimum.units) * 10_000_000
  by_hour = List.filled_by(village.hours.size, hour => drops(village, village.connected, hour))
  var dips = List<Dip>()
  for index, Connection { customer, .. } in village.connected {
    hour = by_hour.find_max_by(in_hour => in_hour[index]) else panic("there's an hour")
    if by_hour[hour][index] > allowed {
      dips.push(Dip { customer, hour, drop: by_hour[hour][index] })
    }
  }

  dips
}

// Considers each applicant in turn, with everyone who was approved before them connected.
pub fn decide(village: Village, already: [Connection], applicants: [Size]) -> List<Decision> {
  allowed = (village.supply.source.units - village.supply.minimum.units) * 10_000_000
  var connected = copy already, decisions = List<Decision>()
  for applicant in applicants {
    dips = Phase.all.map(phase => worst_dip(village, connected, Connection {
      customer: applicant,
      phase,
    }))

    with_room = Phase.all.filter(phase => dips[Int(phase)].drop <= allowed)
    wanted = village.customers[applicant].wanted
    if with_room.min_by(phase => (wanted != phase, dips[Int(phase)].drop)) is some(phase) {
      connected.push(Connection { customer: applicant, phase })
      decisions.push(Decision { applicant, verdict: :approved(phase, dips[Int(phase)]) })
    } else {
      decisions.push(Decision { applicant, verdict: :refused([dips[0], dips[1], dips[2]]) })
    }
  }

  decisions
}

// Tries every thicker cable on every wire, and goes down the refused applicants again for each.
pub fn best_upgrade(village: Village) -> Upgrade? {
  var connected = copy village.connected, refused = List<Size>()
  for Decision { applicant, verdict } in decide(village, village.connected, village.waiting) {
    match verdict {
      :approved(phase, _) => connected.push(Connection { customer: applicant, phase })
      :refused(_) => refused.push(applicant)
    }
  }

  var best: Upgrade? = none, best_score = (0, 0)
  for span in village.wiring.spans {
    for cable in village.wiring.cables.filter(cable => cable.ohms_per_km < span.cable.ohms_per_km) {
      var restrung = copy village
      restrung.wiring.network.wires[span.pole].microohms =
        i32(2 * span.metres * cable.ohms_per_km.units)
      admitted =
        decide(restrung, connected, refused).filter(decision => decision.verdict is :approved(_, _))
      score = (admitted.size, -span.metres * cable.naira_per_metre)
      if score > best_score {
        (best, best_score) = (Upgrade { change: Change { span, cable }, admitted }, score)
      }
    }
  }

  best
}

// Restrings each span that has a cable in `cables`, and goes down the refused applicants again.
// `first` has the decisions from before.
pub fn restringing(village: Village, first: [Decision], cables: [Cable?]) -> Restringing {
  var restrung = copy village, changes = List<Change>()
  for span in village.wiring.spans {
    cable = cables[span.row] else continue
    changes.push(Change { span, cable })
    restrung.wiring.network.wires[span.pole].microohms =
      i32(2 * span.metres * cable.ohms_per_km.units)
  }

  refused = first.filter(each => each.verdict is :refused(_)).map(each => each.applicant)
  decisions = decide(restrung, village.connected + connections(first), refused)
  everyone = village.connected + connections(first) + connections(decisions)
  by_hour = List.filled_by(village.hours.size, hour => drops(restrung, everyone, hour))
  were_low = already_low(village).map(low => {
    hour = by_hour.find_max_by(in_hour => in_hour[low.customer]) else panic("there's an hour")
    Dip { customer: low.customer, hour, drop: by_hour[hour][low.customer] }
  })

  Restringing { changes, decisions, were_low }
}

fn connections(decisions: [Decision]) -> List<Connection> {
  decisions.filter_map(decision => match decision.verdict {
    :approved(phase, _) => Connection { customer: decision.applicant, phase }
    :refused(_) => none
  })
}

// A list, and the step that led to it. `ties` has its far wire's row, its length and its cable.
pub data Candidate {
  cables: List<Cable?>,
  naira: Int = 0,
  helped: Int = 0,
  ties: (Int, Int, Int) = (0, 0, 0),
}

pub fn empty_list(village: Village) -> Candidate {
  Candidate { cables: List.filled(village.wiring.spans.size, none) }
}

// Puts a list in the model's own form, which has the new cable, if any, for each span.
pub fn cables_of(village: Village, changes: [Change]) -> List<Cable?> {
  var cables = empty_list(village).cables
  for change in changes { cables[change.span.row] = change.cable }

  cables
}

// Lists who is admitted, and then who is lifted.
pub fn helped_by(village: Village, first: [Decision], cables: [Cable?]) -> List<Size> {
  allowed = (village.supply.source.units - village.supply.minimum.units) * 10_000_000
  list = restringing(village, first, cables)
  connections(list.decisions).map(connection => connection.customer)
    + list.were_low.filter(dip => dip.drop <= allowed).map(dip => dip.customer)
}

// Lists every stretch, each from its far wire inward.
fn stretches(village: Village) -> List<List<Span>> {
  var all = List<List<Span>>()
  for far in village.wiring.spans {
    var stretch = List<Span>(), pole = far.pole
    while village.wiring.spans.first_where(span => span.pole == pole) is some(next) {
      stretch.push(next)
      all.push(stretch)
      pole = village.wiring.network.wires[pole].from
    }
  }

  all
}

// Tries every step from a list, and returns those that are within the budget and help more people.
pub fn steps_from(
  village: Village,
  first: [Decision],
  list: Candidate,
  budget: Int,
) -> List<Candidate> {
  var candidates = List<Candidate>()
  for stretch in stretches(village) {
    for index, cable in village.wiring.cables {
      var cables = copy list.cables
      for span in stretch {
        if (cables[span.row] else span.cable).ohms_per_km > cable.ohms_per_km {
          cables[span.row] = cable
        }
      }

      (far, near) = (stretch[0].row, stretch[stretch.size - 1].row)
      if cables[far] == list.cables[far] or cables[near] == list.cables[near] { continue }
      naira =
        village.wiring.spans.sum(span => span.metres * (cables[span.row]?.naira_per_metre else 0))
      if naira > budget { continue }
      helped = helped_by(village, first, cables).size
      if helped > list.helped {
        candidates.push(Candidate { cables, naira, helped, ties: (far, stretch.size, index) })
      }
    }
  }

  candidates
}

pub fn least_per_person(list: Candidate, candidates: [Candidate]) -> Candidate? {
  cheapest = candidates.filter(candidate => candidates.all(other => {
    (candidate.naira - list.naira) * (other.helped - list.helped)
      <= (other.naira - list.naira) * (candidate.helped - list.helped)
  }))

  cheapest.min_by(candidate => (-candidate.helped, candidate.ties))
}

pub fn most_people(candidates: [Candidate]) -> Candidate? {
  candidates.min_by(candidate => (-candidate.helped, candidate.naira, candidate.ties))
}

// Chooses a list by trying every step on every line each time. It may have spare wires.
pub fn chosen(village: Village, first: [Decision], budget: Int) -> List<Cable?> {
  empty = empty_list(village)
  var list = copy empty
  while least_per_person(list, steps_from(village, first, list, budget)) is some(next) {
    list = next
  }

  if most_people(steps_from(village, first, empty, budget)) is some(single) {
    if single.helped > list.helped or (single.helped == list.helped and single.naira < list.naira) {
      list = single
    }
  }

  list.cables
}

// Lists the wires that could each keep their old cable, with just the same people helped.
pub fn spare_wires(village: Village, first: [Decision], cables: [Cable?]) -> List<Change> {
  village.wiring.spans.filter_map(span => {
    change = Change { span, cable: try cables[span.row] }
    var shorter = copy cables
    shorter[span.row] = none
    is_spare = helped_by(village, first, shorter) == helped_by(village, first, cables)
    if is_spare { change } else { none }
  })
}

pub fn within_budget(village: Village, budget: Int) -> Restringing {
  first = decide(village, village.connected, village.waiting)
  var cables = chosen(village, first, budget)
  loop {
    dearest = spare_wires(village, first, cables).min_by(spare => {
      (-spare.span.metres * spare.cable.naira_per_metre, spare.span.row)
    }) else return restringing(village, first, cables)

    cables[dearest.span.row] = none
  }
}
