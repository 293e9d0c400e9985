// Finds the one wire that, restrung with a thicker cable, would admit the most refused applicants.
import ./admission { Decision, approve }
import ./grid { Grid }
import ./line { Line, LineSpan, Member }
import ./line_model { Phases, Terms, nobody_is_admitted }
import ./refusal { Refusal, hopeless_stay_refused, hopes_for, incurable_stay_refused }
import ./village { Village }
import ./wiring { Cable, Change, Span, Wiring }

// `admitted` has the approvals that it would add, in waiting order.
pub data Upgrade { change: Change, admitted: List<Decision> }

// For claims, a line once its waiting list has been decided.
pub spec data DecidedLine { terms: Terms, phases: Phases, refused: List<Member> }

spec fn decided_in(grid: Grid, allowed_drop: Int, refusals: [Refusal]) -> DecidedLine {
  DecidedLine {
    terms: Terms { network: grid.site.network, loads: grid.site.loads, allowed_drop },
    phases: grid.own_phases(),
    refused: refusals.map(refusal => refusal.applicant),
  }
}

spec fn all_stand(grid: Grid, allowed_drop: Int, refusals: [Refusal]) -> Bool {
  decided = decided_in(grid, allowed_drop, refusals)
  every refusal in refusals { refusal.stands(decided.terms, decided.phases) }
}

// How many more the model admits with another cable in the span, which feeds the line's `pole`.
pub spec fn DecidedLine.admits(self, pole: Int, span: Span, cable: Cable) -> Int {
  @terms.restrung(pole, cable.microohms(span.metres)).admits(@phases, @refused)
}

// Says whether an upgrade has just the approvals that the model would make.
pub spec fn DecidedLine.gives(self, pole: Int, upgrade: Upgrade) -> Bool {
  Change { span, cable } = upgrade.change
  terms = @terms.restrung(pole, cable.microohms(span.metres))
  are_approvals(upgrade.admitted, terms, @phases, @refused)
}

pub spec fn are_approvals(
  decisions: [Decision],
  terms: Terms,
  start: Phases,
  waiting: [Member],
) -> Bool {
  claim if result { decisions.size == terms.admits(start, waiting) }
  decreases waiting.size

  last = waiting.last() else return decisions.is_empty()
  ahead = waiting[..waiting.size - 1]
  before = terms.after(start, ahead)
  if terms.best_phase(before, last) is none { return are_approvals(decisions, terms, start, ahead) }
  decision = decisions.last() else return false
  decision.applicant == last.customer
    and decision.verdict.follows(terms, before, last)
    and are_approvals(decisions[..decisions.size - 1], terms, start, ahead)
}

// Says whether an upgrade is one of a line's wires in a thicker cable, with the model's approvals.
pub spec fn DecidedLine.offers(self, wiring: Wiring, wires: [LineSpan], upgrade: Upgrade) -> Bool {
  Change { span, cable } = upgrade.change
  wiring.cables.has(cable) and cable.ohms_per_km < span.cable.ohms_per_km and any wire in wires {
    wiring.spans.get(wire.span) == span and @gives(wire.pole, upgrade)
  }
}

// Says whether no such upgrade admits more than `best`, or as many for less.
pub spec fn DecidedLine.cannot_beat(
  self,
  wiring: Wiring,
  wires: [LineSpan],
  best: Upgrade?,
) -> Bool {
  every wire in wires {
    wiring.spans.get(wire.span) is some(span) and every cable in wiring.cables {
      if cable.ohms_per_km < span.cable.ohms_per_km {
        is_as_good(best, @admits(wire.pole, span, cable), cable.naira_per_metre * span.metres)
      }
    }
  }
}

// This works the price out for itself, so that it can't share a slip in `Change.naira`.
pub spec fn is_as_good(best: Upgrade?, count: Int, naira: Int) -> Bool {
  count == 0
    or (best is some(chosen)
      and (chosen.admitted.size > count
        or (chosen.admitted.size == count
          and chosen.change.cable.naira_per_metre * chosen.change.span.metres <= naira)))
}

// Returns the best upgrade on one line. `grid` has everyone who's connected or was approved, and
// they all stay as they are.
pub fn best_upgrade(
  edit grid: Grid,
  village: Village,
  line: Line,
  refusals: [Refusal],
) -> Upgrade? {
  proved require all_stand(grid, village.supply.allowed_drop(), refusals)

  spec decided = decided_in(old grid, village.supply.allowed_drop(), refusals)
  claim if result is some(best) { decided.offers(village.wiring, line.spans, best) }
  claim decided.cannot_beat(village.wiring, line.spans, result)

  allowed_drop = village.supply.allowed_drop()
  wiring = village.wiring
  var upgrades = List<Upgrade>()
  for at, wire in line.spans {
    invariant decided_in(grid, allowed_drop, refusals) == decided
    invariant every upgrade in upgrades { decided.offers(wiring, line.spans, upgrade) }
    invariant every done in line.spans[..at] {
      wiring.spans.get(done.span) is some(span)
        and decided.has_tried(upgrades, done.pole, span, wiring.cables)
    }

    upgrades.append(
      try_cables(
        edit grid,
        allowed_drop,
        refusals,
        wire.pole,
        wiring.spans[wire.span],
        wiring.cables,
      )
    )
  }

  choose(upgrades)
}

// Says whether `upgrades` has each of these cables that's thicker and would admit anyone.
spec fn DecidedLine.has_tried(
  self,
  upgrades: [Upgrade],
  pole: Int,
  span: Span,
  cables: [Cable],
) -> Bool {
  every cable in cables {
    if cable.ohms_per_km < span.cable.ohms_per_km and @admits(pole, span, cable) != 0 {
      any upgrade in upgrades {
        upgrade.change == Change { span, cable }
          and upgrade.admitted.size == @admits(pole, span, cable)
      }
    }
  }
}

// Tries each thicker cable in one span, unless none could admit anyone.
fn try_cables(
  edit grid: Grid,
  allowed_drop: Int,
  refusals: [Refusal],
  pole: Size,
  span: Span,
  cables: [Cable],
) -> List<Upgrade> {
  proved require all_stand(grid, allowed_drop, refusals)

  spec decided = decided_in(old grid, allowed_drop, refusals)
  claim decided_in(grid, allowed_drop, refusals) == decided
  claim decided.has_tried(result, pole, span, cables)
  claim every upgrade in result { decided.offers_at(upgrade, pole, span, cables) }

  var upgrades = List<Upgrade>()
  hopes = hopes_for(grid.site, pole, refusals)
  if hopes.all(hope => hope is none) {
    prove every cable in cables { decided.admits(pole, span, cable) == 0 } by {
      upgraded = decided.terms.restrung(pole, cable.microohms(span.metres))
      prove every place, applicant in decided.refused {
        upgraded.best_phase(decided.phases, applicant) is none
      } by {
        hopeless_stay_refused(
          refusals[place],
          decided.terms,
          decided.phases,
          pole,
          cable.microohms(span.metres),
        )
      }

      nobody_is_admitted(upgraded, decided.phases, decided.refused)
    }

    return upgrades
  }

  for cable in cables {
    invariant decided_in(grid, allowed_drop, refusals) == decided

    if cable.ohms_per_km >= span.cable.ohms_per_km { continue }
    change = Change { span, cable }
    grid.restring(pole, change.microohms())
    admitted = admitted_by(edit grid, allowed_drop, refusals, hopes)
    upgrades.push(Upgrade { change, admitted })
  }

  upgrades
}

spec fn DecidedLine.offers_at(
  self,
  upgrade: Upgrade,
  pole: Int,
  span: Span,
  cables: [Cable],
) -> Bool {
  upgrade.change.span == span
    and cables.has(upgrade.change.cable)
    and upgrade.change.cable.ohms_per_km < span.cable.ohms_per_km
    and @gives(pole, upgrade)
}

// Chooses the upgrade that admits the most, then the cheapest, and then the first.
pub fn choose(upgrades: [Upgrade]) -> Upgrade? {
  claim (result is none) == upgrades.all(upgrade => upgrade.admitted.is_empty())
  claim if result is some(best) {
    upgrades.has(best) and every other in upgrades {
      other.admitted.size < best.admitted.size
        or (other.admitted.size == best.admitted.size
          and other.change.naira() >= best.change.naira())
    }
  }

  upgrades
    .filter(upgrade => not upgrade.admitted.is_empty())
    .min_by(upgrade => (-upgrade.admitted.size, upgrade.change.naira()))
}

// Goes down the list again, on a grid that has just been restrung.
fn admitted_by(
  edit grid: Grid,
  allowed_drop: Int,
  refusals: [Refusal],
  hopes: [Int?],
) -> List<Decision> {
  proved require all_stand(grid, allowed_drop, refusals), grid.phases() == grid.own_phases()
  proved require not grid.site.is_as_built(), hopes.size == refusals.size
  proved require every place, refusal in refusals {
    refusal.has_hope(grid.site.network, grid.site.correction.first, hopes[place])
  }

  spec decided = decided_in(old grid, allowed_drop, refusals)
  spec upgraded = (old grid).terms(allowed_drop)
  claim grid.own_phases() == decided.phases
  claim are_approvals(result, upgraded, decided.phases, decided.refused)

  largest = grid.site.largest_curable(allowed_drop)
  var admitted = List<Decision>()
  for place, hope in hopes {
    invariant grid.own_phases() == decided.phases
      and grid.phases() == upgraded.after(decided.phases, decided.refused[..place])
    invariant every refusal in refusals { refusal.stands(decided.terms, grid.phases()) }
    invariant are_approvals(admitted, upgraded, decided.phases, decided.refused[..place])

    if not (hope is some(drop) and drop <= largest) {
      proof incurable_stay_refused(
        refusals[place],
        decided.terms,
        grid.phases(),
        grid.site,
        hope,
        largest,
      )
      continue
    }

    applicant = refusals[place].applicant
    verdict = approve(edit grid, applicant, allowed_drop) else continue
    admitted.push(Decision { applicant: applicant.customer, verdict })
  }

  admitted
}
