// What each line has of a village, and why its drops are the village's. This is only for claims.
import ./admission { Decision }
import ./circuit { last_draw_adds, nothing_drawn }
import ./layout { Layout, lines_keep_sharing }
import ./line { LineSpan, Member }
import ./line_drops { drop_in }
import ./line_model { Phases, Terms, phases_of }
import ./network { Network }
import ./rules { draws_on, drop_of, pole_of, profile_of, states_the_worst }
import ./village { Connection, Phase, Village }
import ./wiring { Span }
import ./worst_case { one_drop_is_floor }

pub spec fn line_of(village: Village, layout: Layout, customer: Size) -> Size {
  layout.place(pole_of(village, customer)).line
}

pub spec fn member_of(village: Village, layout: Layout, customer: Size) -> Member {
  Member {
    customer,
    pole: layout.place(pole_of(village, customer)).pole,
    profile: profile_of(village, customer),
    wanted: village.customers.get(customer)?.wanted,
  }
}

pub spec fn spans_on(layout: Layout, line: Int, spans: [Span]) -> [LineSpan] {
  require spans.size <= Size.largest()
  claim every wire in result {
    wire.span < spans.size
      and layout.place(spans[wire.span].pole).line == line
      and layout.place(spans[wire.span].pole).pole == wire.pole
  }

  claim every index, span in spans {
    layout.place(span.pole).line != line or any wire in result { wire.span == index }
  }

  last = spans.last() else return []
  place = layout.place(last.pole)
  earlier = spans_on(layout, line, spans[..spans.size - 1])
  if place.line == line {
    earlier + [LineSpan { span: spans.size - 1, pole: place.pole }]
  } else {
    earlier
  }
}

pub spec fn connected_on(
  village: Village,
  layout: Layout,
  line: Int,
  connections: [Connection],
) -> [(Member, Phase)] {
  claim every each in result {
    any one in connections {
      line_of(village, layout, one.customer) == line
        and each == (member_of(village, layout, one.customer), one.phase)
    }
  }

  claim every one in connections {
    line_of(village, layout, one.customer) != line
      or result.has((member_of(village, layout, one.customer), one.phase))
  }

  Connection { customer, phase } = connections.last() else return []
  earlier = connected_on(village, layout, line, connections[..connections.size - 1])
  if line_of(village, layout, customer) != line { return earlier }
  earlier + [(member_of(village, layout, customer), phase)]
}

pub spec fn waiting_on(village: Village, layout: Layout, line: Int, waiting: [Size]) -> [Member] {
  claim every member in result {
    line_of(village, layout, member.customer) == line
      and member_of(village, layout, member.customer) == member
  }

  customer = waiting.last() else return []
  earlier = waiting_on(village, layout, line, waiting[..waiting.size - 1])
  if line_of(village, layout, customer) != line { return earlier }
  earlier + [member_of(village, layout, customer)]
}

pub spec fn phases_on(
  village: Village,
  layout: Layout,
  line: Int,
  connections: [Connection],
) -> Phases {
  phases_of(connected_on(village, layout, line, connections))
}

pub proof fn one_more_connection(
  village: Village,
  layout: Layout,
  line: Int,
  connections: [Connection],
  one: Connection,
) {
  spec before = phases_on(village, layout, line, connections)
  claim phases_on(village, layout, line, connections + [one])
    == if line_of(village, layout, one.customer) == line {
      before.plus(member_of(village, layout, one.customer), one.phase)
    } else {
      before
    }
}

// A customer's drop can be worked out from their own line alone.
pub proof fn line_gives_drop(
  village: Village,
  network: Network,
  layout: Layout,
  connections: [Connection],
  one: Connection,
  hour: Int,
) {
  require layout.splits(network), 0 <= hour < village.hours.size

  spec line = line_of(village, layout, one.customer)
  spec slot = village.loads.slots[hour]
  claim drop_of(village, network, connections, one, hour) == drop_in(
    layout.lines[line],
    phases_on(village, layout, line, connections).on(one.phase),
    village.loads.blocks[slot.block],
    slot.lane,
    member_of(village, layout, one.customer).pole,
  )

  pole = pole_of(village, one.customer)
  draws = draws_on(village, connections, one.phase, hour)
  if connections.last() is some(last) {
    earlier = connections[..connections.size - 1]
    line_gives_drop(village, network, layout, earlier, one, hour)
    one_more_connection(village, layout, line, earlier, last)
    if last.phase == one.phase {
      prove draws.size > 0
        and draws[..draws.size - 1] == draws_on(village, earlier, one.phase, hour)
      last_draw_adds(network, draws, pole)
      lines_keep_sharing(layout, network, pole, pole_of(village, last.customer))
    } else {
      prove draws == draws_on(village, earlier, one.phase, hour)
    }
  } else {
    nothing_drawn(network, draws, pole)
  }
}

pub proof fn connections_add_up(
  village: Village,
  layout: Layout,
  line: Int,
  phase: Phase,
  present: [Connection],
  added: [Connection],
) {
  claim phases_on(village, layout, line, present + added).on(phase)
    == phases_on(village, layout, line, present).on(phase)
      + phases_on(village, layout, line, added).on(phase)

  if added.last() is some(last) {
    earlier = added[..added.size - 1]
    connections_add_up(village, layout, line, phase, present, earlier)
    one_more_connection(village, layout, line, earlier, last)
    one_more_connection(village, layout, line, present + earlier, last)
  }
}

pub proof fn connection_is_member(
  village: Village,
  layout: Layout,
  connections: [Connection],
  one: Connection,
) {
  require connections.has(one)
  claim phases_on(village, layout, line_of(village, layout, one.customer), connections)
    .on(one.phase)
    .has(member_of(village, layout, one.customer))

  (earlier, last) = (connections[..connections.size - 1], connections[connections.size - 1])
  if last != one { connection_is_member(village, layout, earlier, one) }
}

pub proof fn waiting_keeps_order(
  village: Village,
  layout: Layout,
  line: Int,
  waiting: [Size],
  count: Int,
) {
  require 0 <= count <= waiting.size
  claim waiting_on(village, layout, line, waiting[..count])
    .is_prefix_of(waiting_on(village, layout, line, waiting))

  if count < waiting.size {
    waiting_keeps_order(village, layout, line, waiting[..waiting.size - 1], count)
  }
}

pub spec fn terms_of(village: Village, network: Network) -> Terms {
  Terms { network, loads: village.loads, allowed_drop: village.supply.allowed_drop() }
}

// The worst drop on an applicant's line is the worst that they cause in the village.
pub proof fn line_has_the_worst(
  village: Village,
  network: Network,
  layout: Layout,
  connected: [Connection],
  decision: Decision,
) {
  spec line = line_of(village, layout, decision.applicant)
  spec member = member_of(village, layout, decision.applicant)
  spec phases = phases_on(village, layout, line, connected)

  require layout.splits(network),
    decision.verdict.follows(terms_of(village, layout.lines[line]), phases, member)

  claim states_the_worst(village, network, connected, decision)

  if decision.verdict is :approved(phase, dip) {
    applicant = Connection { customer: decision.applicant, phase }
    prove every hour, slot in village.loads.slots {
      every one: Connection {
        if one.phase == phase {
          drop_of(village, network, connected + [applicant], one, hour)
            <= if one == applicant {
              dip.drop
            } else {
              max(dip.drop, drop_of(village, network, connected, one, hour))
            }
        }
      }
    } by {
      line_gives_drop(village, network, layout, connected, one, hour)
      line_gives_drop(village, network, layout, connected + [applicant], one, hour)
      one_more_connection(
        village,
        layout,
        line_of(village, layout, one.customer),
        connected,
        applicant,
      )
      pole = member_of(village, layout, one.customer).pole
      one_drop_is_floor(
        layout.lines[line],
        phases.on(phase),
        member,
        village.loads.blocks,
        slot.block,
        slot.lane,
        pole,
      )
    }
  }
}

// A connection's drop in each hour is the one that its line gives.
pub proof fn line_gives_every_hour(village: Village, layout: Layout, one: Connection) {
  spec index = line_of(village, layout, one.customer)

  require layout.splits(village.wiring.network)

  claim every hour, slot in village.loads.slots {
    drop_of(village, village.wiring.network, village.connected, one, hour) == drop_in(
      layout.lines[index],
      phases_on(village, layout, index, village.connected).on(one.phase),
      village.loads.blocks[slot.block],
      slot.lane,
      member_of(village, layout, one.customer).pole,
    )
  } by {
    line_gives_drop(village, village.wiring.network, layout, village.connected, one, hour)
  }
}
