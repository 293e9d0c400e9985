// Which poles have someone on one phase of a line. Those at the plant are left out, since no load
// lowers their voltage.
import ./line { Member }
import ./network { Network, plant }

// A tip is a pole that has someone, with nobody beyond it. Everyone at a pole has the same voltage,
// so the first listed stands for them.
pub type Occupancy {
  pub readonly tips: List<Size> = [],
  firsts: List<Member?>,
  is_passed: List<Bool>,  // whether someone is beyond the pole
}

pub fn Occupancy.new(network: Network) -> Occupancy {
  count = network.pole_count()
  Occupancy { firsts: List.filled(count, none), is_passed: List.filled(count, false) }
}

pub fn Occupancy.add(edit self, network: Network, member: Member) {
  if member.pole == plant { return }
  if @firsts[member.pole] is some(first) {
    if member.customer < first.customer { @firsts[member.pole] = member }
    return
  }

  @firsts[member.pole] = member
  if @is_passed[member.pole] { return }
  @tips.push(member.pole)

  var pole = network.wires[member.pole].from
  while pole != plant and not @is_passed[pole] {
    @is_passed[pole] = true
    if @firsts[pole] is not none { @tips.retain(tip => tip != pole) }
    pole = network.wires[pole].from
  }
}

pub fn Occupancy.first_at(self, pole: Size) -> Member {
  @firsts[pole] else panic("someone is at the pole")
}

// Returns the nearest pole toward the plant that has someone.
pub fn Occupancy.next_inward(self, network: Network, start: Size) -> Size? {
  var pole = network.wires[start].from
  while pole != plant and @firsts[pole] is none { pole = network.wires[pole].from }

  if pole == plant { none } else { pole }
}
