// Checks decisions by a walk along the wires, before anyone acts on them. It uses neither the table
// of shared resistance nor the ceilings, and has its own walk so that one slip can't fool both.
import masks
import parallel
import cpu/simd512
import ./admission { Decision }
import ./block { Block, Tile, lanes }
import ./grid { Dip }
import ./layout { Layout }
import ./line { Member, locate }
import ./loads { Loads }
import ./network { Network }
import ./vectors { flowing, reaching }
import ./village { Connection, Phase, Village }

// What the decisions say about one phase of one line. `members` has the `present` ones first.
data Case { members: List<Member> = [], present: Size = 0, statements: List<Statement> = [] }

// A dip, for an applicant who came after the first `count` members. `pole` is its customer's.
data Statement { applicant: Member, count: Size, pole: Size, dip: Dip }

// Says whether decisions are safe and truthful, on a network that has the `present` connections.
// The tests compare it with `plain_is_sound`.
pub fn is_sound(
  village: Village,
  network: Network,
  present: [Connection],
  decisions: [Decision],
) -> Bool {
  layout = Layout.of(network)
  cases = cases_of(village, layout, present, decisions) else return false
  allowed_drop = village.supply.allowed_drop()
  verdicts = parallel.filled_by(cases.size, index => {
    wires = layout.lines[index / Phase.all.size]
    cases[index].harms_nobody(village.loads, wires, allowed_drop)
      and cases[index].has_true_dips(village.loads, wires)
  })

  not verdicts.has(false)
}

// Returns a case for each phase of each line. Returns none if a refusal has a dip that's allowed,
// or a dip names someone other than the applicant who isn't on that phase of their line by then.
fn cases_of(
  village: Village,
  layout: Layout,
  present: [Connection],
  decisions: [Decision],
) -> List<Case>? {
  var cases = List.filled(layout.lines.size * Phase.all.size, Case {})
  var is_on = List.filled(village.customers.size, [false; 3])
  for Connection { customer, phase } in present {
    (line, member) = locate(village, layout, customer)
    edit case = cases[line * Phase.all.size + Int(phase)]
    case.members.push(member)
    case.present += 1
    is_on[customer][Int(phase)] = true
  }

  for decision in decisions {
    (line, applicant) = locate(village, layout, decision.applicant)
    for phase in Phase.all {
      dip = match decision.verdict {
        :approved(chosen, dip) => if phase == chosen { dip } else { continue }
        :refused(dips) => dips[Int(phase)]
      }

      is_approved = decision.verdict is :approved(_, _)
      if not is_approved and dip.drop <= village.supply.allowed_drop() { return none }
      (named_line, named) = locate(village, layout, dip.customer)
      is_neighbor = named_line == line and is_on[dip.customer][Int(phase)]
      if dip.customer != applicant.customer and not is_neighbor { return none }

      edit case = cases[line * Phase.all.size + Int(phase)]
      case.statements.push(Statement { applicant, count: case.members.size, pole: named.pole, dip })
      if is_approved {
        case.members.push(applicant)
        is_on[applicant.customer][Int(phase)] = true
      }
    }
  }

  cases
}

// Says whether, in every hour, each new member has the minimum voltage, and each present one
// either has it too or has lost nothing.
fn Case.harms_nobody(self, loads: Loads, network: Network, allowed_drop: Int) -> Bool {
  if @members.size == @present { return true }
  var walk = Walk.new(network, @members[@present..])
  for group, peaks in loads.peaks {
    // A block is safe if nobody would be too low with everyone at their peak at once.
    var doubtful = u64(walk.through(self, network, peaks, allowed_drop).anyone_low)
    while doubtful != 0 {
      block = loads.blocks[group * lanes + masks.first_set_bit(doubtful)]
      hours = walk.through(self, network, block, allowed_drop)

      // Every member shares the line's first wire, so any new current lowers them all.
      if hours.new_low != 0 or hours.anyone_low & hours.new_drawing != 0 { return false }
      doubtful = masks.clear_first_set_bit(doubtful)
    }
  }

  true
}

// Space to walk 32 hours at once, with an item for each pole.
type Walk { flows: List<Tile>, drops: List<[Int; lanes]>, has_new: List<Bool> }

// Each has a bit for each hour of a block.
data Hours { anyone_low: u32, new_low: u32, new_drawing: u32 }

fn Walk.new(network: Network, added: [Member]) -> Walk {
  count = network.pole_count()
  var has_new = List.filled(count, false)
  for member in added { has_new[member.pole] = true }

  Walk { flows: List.filled(count, [0; lanes]), drops: List.filled(count, [0; lanes]), has_new }
}

simd fn Walk.through(
  edit self,
  case: Case,
  network: Network,
  block: Block,
  allowed_drop: Int,
) -> Hours {
  simd512.enable()

  var hours = Hours { anyone_low: 0, new_low: 0, new_drawing: 0 }
  for member in case.members { block.prefetch(member.profile) }
  for index, member in case.members {
    currents = block.tile(member.profile)
    edit flow = @flows[member.pole]
    for k in 0..lanes { flow[k] += currents[k] }
    if index >= case.present { hours.new_drawing |= flowing(currents) }
  }

  for pole in reverse 1..network.pole_count() {
    outer = copy @flows[pole]
    edit inner = @flows[network.wires[pole].from]
    for k in 0..lanes { inner[k] += outer[k] }
  }

  // A pole that has nobody is never lower than one that has someone, so all are looked at.
  @flows[0] = [0; lanes]
  for pole in 1..network.pole_count() {
    wire = network.wires[pole]
    var drops = copy @drops[wire.from]
    flow = copy @flows[pole]
    for k in 0..lanes { drops[k] += Int(wire.microohms) * Int(flow[k]) }
    (@flows[pole], @drops[pole]) = ([0; lanes], drops)

    low = reaching(drops, allowed_drop + 1)
    hours.anyone_low |= low
    hours.new_low |= if @has_new[pole] { low } else { 0 }
  }

  hours
}

// Says whether each dip is what the walk gives at its point in the list, and whether the applicant
// adds to it if it's someone else's. Dips in the same hour share their currents.
fn Case.has_true_dips(self, loads: Loads, network: Network) -> Bool {
  var statements = copy @statements
  statements.sort_by_int(statement => statement.dip.hour)
  wires = network.wires[..]
  var drawn = List.filled(wires.size, 0), flows = copy drawn
  var hour: Size? = none, count: Size = 0
  for Statement { applicant, count: needed, pole, dip } in statements {
    slot = loads.slots[dip.hour]
    block = loads.blocks[slot.block]
    if hour != dip.hour {
      drawn.fill(0)
      count = 0
    }

    if hour != dip.hour or count < needed {
      for member in @members[count..needed] {
        drawn[member.pole] += block.milliamps(member.profile, slot.lane)
      }

      flows.copy_from(drawn)
      for outer in reverse 1..wires.size { flows[wires[outer].from] += flows[outer] }
      (hour, count) = (dip.hour, needed)
    }

    // Going inward, the applicant's route joins this one at some pole.
    milliamps = block.milliamps(applicant.profile, slot.lane)
    var before = 0, added = 0, at = pole, theirs = applicant.pole
    while at != 0 {
      while theirs > at { theirs = wires[theirs].from }
      before += wires[at].microohms * flows[at]
      if theirs == at { added += Int(wires[at].microohms) * milliamps }
      at = wires[at].from
    }

    if dip.drop != before + added { return false }
    if dip.customer != applicant.customer and added == 0 { return false }
  }

  true
}
