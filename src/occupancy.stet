// Which poles have someone on one phase of a line. Those at the plant are left out, since no load
// lowers their voltage.
import ./circuit { feeds }
import ./line { Member }
import ./network { Network, plant }

// A tip is a pole that has someone, with nobody beyond it. Everyone at a pole has the same voltage,
// so the first listed stands for them.
pub type Occupancy {
  pub readonly tips: List<Size> = [],
  firsts: List<Member?>,
  is_passed: List<Bool>,  // whether someone is beyond the pole
}

// Says whether each member is at the plant, or on the way to a tip.
pub spec fn Occupancy.has_all(self, network: Network, members: [Member]) -> Bool {
  opaque

  claim if result {
    every member in members {
      member.pole == plant or leads_to_tip(network, @tips, member.pole)
    }
  }

  are_led_to_tips(network, @tips, @firsts, @is_passed) and every member in members {
    member.pole == plant or (member.pole < @firsts.size and @firsts[member.pole] is not none)
  }
}

pub spec fn leads_to_tip(network: Network, tips: [Size], pole: Int) -> Bool {
  any tip in tips { feeds(network, pole, tip) }
}

spec fn are_led_to_tips(
  network: Network,
  tips: [Size],
  firsts: [Member?],
  is_passed: [Bool],
) -> Bool {
  firsts.size == is_passed.size and every pole in 0..firsts.size {
    if firsts[pole] is not none or is_passed[pole] { leads_to_tip(network, tips, pole) }
  }
}

pub fn Occupancy.new(network: Network) -> Occupancy {
  claim result.has_all(network, [])

  count = network.pole_count()
  Occupancy { firsts: List.filled(count, none), is_passed: List.filled(count, false) }
}

pub fn Occupancy.add(
  edit self,
  network: Network,
  earlier: ProofOnly<List<Member>>,
  member: Member,
) {
  proved require @has_all(network, earlier)
  claim @has_all(network, earlier + [member])

  if member.pole == plant { return }
  if @firsts[member.pole] is some(first) {
    if member.customer < first.customer { @firsts[member.pole] = member }
    return
  }

  @firsts[member.pole] = member
  if @is_passed[member.pole] { return }
  @tips.push(member.pole)

  var pole = network.wires[member.pole].from
  while pole != plant and not @is_passed[pole] {
    invariant pole < member.pole and feeds(network, pole, member.pole) and @tips.has(member.pole)

    prove every inner: Size {
      if feeds(network, inner, pole) { feeds(network, inner, member.pole) }
    }

    @is_passed[pole] = true
    if @firsts[pole] is not none { @tips.retain(tip => tip != pole) }
    pole = network.wires[pole].from
  }
}

pub fn Occupancy.first_at(self, pole: Size) -> Member {
  @firsts[pole] else panic("someone is at the pole")
}

// Returns the nearest pole toward the plant that has someone.
pub fn Occupancy.next_inward(self, network: Network, start: Size) -> Size? {
  var pole = network.wires[start].from
  while pole != plant and @firsts[pole] is none { pole = network.wires[pole].from }

  if pole == plant { none } else { pole }
}
