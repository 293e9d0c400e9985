// Why an upgrade that's worked out on its line is true of the village. This is only for claims.
import ./admission { Decision }
import ./by_line {
  connected_on, line_has_the_worst, line_of, member_of, one_more_connection, phases_on, spans_on,
  terms_of, waiting_on,
}
import ./layout { Layout, restrung_line_splits }
import ./line { Member }
import ./network { Network }
import ./rules { all_state_the_worst, approvals, one_more_decision }
import ./upgrade { DecidedLine, Upgrade, are_approvals }
import ./village { Connection, Village }
import ./wiring { Change }

pub spec fn upgraded(village: Village, upgrade: Upgrade) -> Network {
  Change { span, cable } = upgrade.change
  village.wiring.network.restrung(span.pole, cable.microohms(span.metres))
}

// What the model leaves of one line's waiting list.
pub spec fn decided_on(village: Village, layout: Layout, line: Int) -> DecidedLine {
  require 0 <= line < layout.lines.size

  terms = terms_of(village, layout.lines[line])
  start = phases_on(village, layout, line, village.connected)
  waiting = waiting_on(village, layout, line, village.waiting)
  DecidedLine { terms, phases: terms.after(start, waiting), refused: terms.refused(start, waiting) }
}

pub spec fn line_offers(village: Village, layout: Layout, line: Int, upgrade: Upgrade) -> Bool {
  0 <= line < layout.lines.size
    and decided_on(village, layout, line)
      .offers(village.wiring, spans_on(layout, line, village.wiring.spans), upgrade)
}

// Says whether this upgrade admits someone in the model, and none admits more, or as many for less.
pub spec fn is_best_upgrade(village: Village, layout: Layout, best: Upgrade?) -> Bool {
  (if best is some(upgrade) {
    not upgrade.admitted.is_empty()
      and any line in 0..layout.lines.size { line_offers(village, layout, line, upgrade) }
  } else {
    true
  })
    and every line in 0..layout.lines.size {
      decided_on(village, layout, line)
        .cannot_beat(village.wiring, spans_on(layout, line, village.wiring.spans), best)
    }
}

pub proof fn offer_states_the_worst(
  village: Village,
  layout: Layout,
  line: Int,
  connected: [Connection],
  upgrade: Upgrade,
) {
  require layout.splits(village.wiring.network), line_offers(village, layout, line, upgrade)
  require phases_on(village, layout, line, connected) == decided_on(village, layout, line).phases
  claim all_state_the_worst(village, upgraded(village, upgrade), connected, upgrade.admitted)

  Change { span, cable } = upgrade.change
  (pole, microohms) = (span.pole, cable.microohms(span.metres))
  restrung = layout.restrung(pole, microohms)
  restrung_line_splits(layout, village.wiring.network, pole, microohms)
  places_decide_members(village, layout, restrung, line, connected)
  approvals_state_the_worst(
    village,
    upgraded(village, upgrade),
    restrung,
    line,
    connected,
    decided_on(village, layout, line).refused,
    upgrade.admitted,
  )
}

proof fn places_decide_members(
  village: Village,
  layout: Layout,
  other: Layout,
  line: Int,
  connections: [Connection],
) {
  require layout.places == other.places
  claim connected_on(village, layout, line, connections)
    == connected_on(village, other, line, connections)

  if connections.size > 0 {
    places_decide_members(village, layout, other, line, connections[..connections.size - 1])
  }
}

proof fn approvals_state_the_worst(
  village: Village,
  network: Network,
  layout: Layout,
  line: Int,
  present: [Connection],
  waiting: [Member],
  admitted: [Decision],
) {
  require layout.splits(network), 0 <= line < layout.lines.size
  require every member in waiting {
    line_of(village, layout, member.customer) == line
      and member_of(village, layout, member.customer) == member
  }

  spec terms = terms_of(village, layout.lines[line])
  spec start = phases_on(village, layout, line, present)

  require are_approvals(admitted, terms, start, waiting)

  claim all_state_the_worst(village, network, present, admitted)
  claim terms.after(start, waiting)
    == phases_on(village, layout, line, present + approvals(admitted))

  decreases waiting.size

  if waiting.last() is some(applicant) {
    ahead = waiting[..waiting.size - 1]
    if terms.best_phase(terms.after(start, ahead), applicant) is some(phase) {
      (earlier, last) = (admitted[..admitted.size - 1], admitted[admitted.size - 1])
      approvals_state_the_worst(village, network, layout, line, present, ahead, earlier)
      line_has_the_worst(village, network, layout, present + approvals(earlier), last)
      one_more_decision(village, network, present, earlier, last)
      one_more_connection(village, layout, line, present + approvals(earlier), Connection {
        customer: last.applicant,
        phase,
      })

      prove earlier + [last] == admitted
    } else {
      approvals_state_the_worst(village, network, layout, line, present, ahead, admitted)
    }
  }
}
