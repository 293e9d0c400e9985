// What a voltage drop is, by Ohm's law. These definitions are only for claims, and never run.
import ./network { Draw, Network }

// Says whether the power for `pole` passes through `through`.
pub spec fn feeds(network: Network, through: Int, pole: Int) -> Bool {
  claim if result { through <= pole }
  decreases pole

  if pole <= through or pole <= 0 or pole >= network.wires.size { return pole == through }
  feeds(network, through, network.wires[pole].from)
}

// The current in the wire that feeds a pole is all that's drawn there or beyond.
pub spec fn flow(network: Network, draws: [Draw], pole: Int) -> Int {
  draws.sum(draw => if feeds(network, pole, draw.pole) { Int(draw.milliamps) } else { 0 })
}

// Each wire on the way to a pole loses its resistance times its current.
pub spec fn drop_at(network: Network, draws: [Draw], pole: Int) -> Int {
  decreases pole

  if pole <= 0 or pole >= network.wires.size { return 0 }
  wire = network.wires[pole]
  drop_at(network, draws, wire.from) + wire.microohms * flow(network, draws, pole)
}

// The resistance of those wires on the way to `pole` that also feed `other`.
pub spec fn in_common(network: Network, pole: Int, other: Int) -> Int {
  claim result >= 0
  decreases pole

  if pole <= 0 or pole >= network.wires.size { return 0 }
  wire = network.wires[pole]
  in_common(network, wire.from, other)
    + if feeds(network, pole, other) { Int(wire.microohms) } else { 0 }
}

pub proof fn nothing_drawn(network: Network, draws: [Draw], pole: Int) {
  require draws.size == 0
  claim drop_at(network, draws, pole) == 0
  decreases pole

  if 0 < pole < network.wires.size { nothing_drawn(network, draws, network.wires[pole].from) }
}

pub proof fn last_draw_adds(network: Network, draws: [Draw], pole: Int) {
  require draws.size > 0

  spec last = draws[draws.size - 1]
  claim drop_at(network, draws, pole)
    == drop_at(network, draws[..draws.size - 1], pole)
      + in_common(network, pole, last.pole) * last.milliamps

  decreases pole

  if 0 < pole < network.wires.size { last_draw_adds(network, draws, network.wires[pole].from) }
}

pub proof fn sharing_is_mutual(network: Network, pole: Int, other: Int) {
  require pole >= 0, other >= 0
  claim in_common(network, pole, other) == in_common(network, other, pole)
  decreases pole + other

  if pole < network.wires.size and (pole > other or (pole > 0 and other >= network.wires.size)) {
    sharing_is_mutual(network, network.wires[pole].from, other)
  } else if pole != other and 0 < other < network.wires.size {
    sharing_is_mutual(network, pole, network.wires[other].from)
  }
}

// The walk passes each pole's current inward, starting with the last pole. This says whether what's
// drawn at `pole` has reached `through`, once the poles from `done` on have had their turn.
pub spec fn has_reached(network: Network, through: Int, pole: Int, done: Int) -> Bool {
  claim if done <= through + 1 { result == feeds(network, through, pole) }
  decreases pole

  if pole <= through or pole <= 0 or pole < done or pole >= network.wires.size {
    return pole == through
  }

  has_reached(network, through, network.wires[pole].from, done)
}

// The current that has reached a pole by then.
pub spec fn gathered(network: Network, draws: [Draw], pole: Int, done: Int) -> Int {
  draws.sum(draw => if has_reached(network, pole, draw.pole, done) {
    Int(draw.milliamps)
  } else {
    0
  })
}

// On its turn, a pole passes all that has reached it to the pole before it.
pub proof fn turn_passes_current(network: Network, draws: [Draw], turn: Int, pole: Int) {
  require 0 < turn < network.wires.size, pole >= 0
  claim gathered(network, draws, pole, turn)
    == gathered(network, draws, pole, turn + 1)
      + if pole == network.wires[turn].from { gathered(network, draws, turn, turn + 1) } else { 0 }

  if draws.last() is some(last) {
    turn_passes_current(network, draws[..draws.size - 1], turn, pole)
    turn_passes_draw(network, turn, pole, last.pole)
  }
}

proof fn turn_passes_draw(network: Network, turn: Int, through: Int, pole: Int) {
  require 0 < turn < network.wires.size, through >= 0

  spec had = has_reached(network, through, pole, turn + 1)
  spec gets = through == network.wires[turn].from and has_reached(network, turn, pole, turn + 1)
  claim has_reached(network, through, pole, turn) == (had or gets) and not (had and gets)

  decreases pole

  if turn <= pole < network.wires.size {
    turn_passes_draw(network, turn, through, network.wires[pole].from)
  }
}

pub proof fn feeding_is_transitive(network: Network, inner: Int, middle: Int, outer: Int) {
  claim if feeds(network, inner, middle) and feeds(network, middle, outer) {
    feeds(network, inner, outer)
  }

  // Two poles on one route are on each other's.
  claim if inner <= middle and feeds(network, inner, outer) and feeds(network, middle, outer) {
    feeds(network, inner, middle)
  }

  decreases outer

  if 0 < outer < network.wires.size {
    feeding_is_transitive(network, inner, middle, network.wires[outer].from)
  }
}

// Says whether `after` is `before`, with `saving` less resistance in the wire that feeds `wire`.
pub spec fn is_restrung(before: Network, after: Network, wire: Int, saving: Int) -> Bool {
  0 < wire < before.wires.size
    and after.wires.size == before.wires.size
    and every pole in 0..before.wires.size {
      after.wires[pole].from == before.wires[pole].from
        and after.wires[pole].microohms
          == before.wires[pole].microohms - if pole == wire { saving } else { 0 }
    }
}

// Two poles share less resistance just if both are beyond the restrung wire.
pub proof fn restringing_saves(
  before: Network,
  after: Network,
  wire: Int,
  saving: Int,
  pole: Int,
  other: Int,
) {
  require is_restrung(before, after, wire, saving)
  claim in_common(after, pole, other)
    == in_common(before, pole, other)
      - if feeds(before, wire, pole) and feeds(before, wire, other) { saving } else { 0 }
  decreases pole

  if 0 < pole < before.wires.size {
    restringing_saves(before, after, wire, saving, before.wires[pole].from, other)
  }
}

pub proof fn restringing_keeps_routes(
  before: Network,
  after: Network,
  wire: Int,
  saving: Int,
  through: Int,
  pole: Int,
) {
  require is_restrung(before, after, wire, saving)
  claim feeds(after, through, pole) == feeds(before, through, pole)
  decreases pole

  if 0 < pole < before.wires.size {
    restringing_keeps_routes(before, after, wire, saving, through, before.wires[pole].from)
  }
}

// No pole shares more with another than its whole route.
pub proof fn shares_at_most_its_route(network: Network, pole: Int, other: Int, beyond: Int) {
  require feeds(network, pole, beyond)
  claim in_common(network, pole, other) <= in_common(network, pole, beyond)
  decreases pole

  if 0 < pole < network.wires.size {
    feeding_is_transitive(network, network.wires[pole].from, pole, beyond)
    shares_at_most_its_route(network, network.wires[pole].from, other, beyond)
  }
}

// Says whether `after` has the routes of `before`, and no wire with more resistance.
pub spec fn is_no_thinner(after: Network, before: Network) -> Bool {
  after.wires.size == before.wires.size and every pole, wire in after.wires {
    wire.from == before.wires[pole].from and wire.microohms <= before.wires[pole].microohms
  }
}

pub proof fn thicker_wires_lose_less(after: Network, before: Network, draws: [Draw], pole: Int) {
  require is_no_thinner(after, before)
  claim drop_at(after, draws, pole) <= drop_at(before, draws, pole)
  decreases pole

  if 0 < pole < before.wires.size {
    thicker_wires_lose_less(after, before, draws, before.wires[pole].from)

    // The wire carries the same current, since it feeds the same poles.
    prove every draw in draws {
      feeds(after, pole, draw.pole) == feeds(before, pole, draw.pole)
    }
  }
}
