// Why an applicant was refused, kept so that upgrades which couldn't help them needn't be tried.
import ./circuit { feeds }
import ./line { Member }
import ./line_drops { drop_in, restringing_lowers_drops }
import ./line_model { Phases, Terms }
import ./network { Network }
import ./site { Site, correction_lowers_drops, stays_too_large }
import ./village { Phase }
import ./witnesses { Witness }
import ./worst_case { has_part, one_drop_is_floor }

// `reasons` has the pole and the hour that would be too low on each phase.
pub data Refusal { applicant: Member, reasons: [Witness; 3] }

// Says whether each of those would still be at least as low.
pub spec fn Refusal.stands(self, terms: Terms, phases: Phases) -> Bool {
  opaque

  every phase: Phase {
    Witness { pole, slot, drop } = @reasons[Int(phase)]
    terms.loads.blocks.get(slot.block) is some(block)
      and has_part(@applicant, block, slot.lane, pole)
      and terms.allowed_drop
        < drop
        <= drop_in(terms.network, phases.on(phase) + [@applicant], block, slot.lane, pole)
  }
}

// Connecting someone else never makes room.
pub proof fn refusal_lasts(
  refusal: Refusal,
  terms: Terms,
  phases: Phases,
  member: Member,
  phase: Phase,
) {
  about refusal.stands(terms, phases), phases.plus(member, phase)
  claim if refusal.stands(terms, phases) { refusal.stands(terms, phases.plus(member, phase)) }
}

// Says whether `hope` is at most each of its drops that the wire which feeds `pole` has a part in.
// It can only be none if there are no such drops.
pub spec fn Refusal.has_hope(self, network: Network, pole: Int, hope: Int?) -> Bool {
  every reason in @reasons {
    if feeds(network, pole, reason.pole) { hope is some(least) and least <= reason.drop }
  }
}

// Returns for each refusal the least of its drops that are beyond the wire that feeds `pole`.
pub fn hopes_for(site: Site, pole: Size, refusals: [Refusal]) -> List<Int?> {
  claim result.size == refusals.size
  claim every place, refusal in refusals { refusal.has_hope(site.network, pole, result[place]) }

  end = site.ends[pole]
  refusals.map(refusal => {
    var least: Int? = none
    for reason in refusal.reasons {
      if pole <= reason.pole < end { least = min(least else reason.drop, reason.drop) }
    }

    least
  })
}

// No cable in a wire helps an applicant who has no hope there.
pub proof fn hopeless_stay_refused(
  refusal: Refusal,
  terms: Terms,
  phases: Phases,
  pole: Int,
  microohms: Int,
) {
  require refusal.stands(terms, phases), refusal.has_hope(terms.network, pole, none)
  claim terms.restrung(pole, microohms).best_phase(phases, refusal.applicant) is none

  upgraded = terms.restrung(pole, microohms)
  applicant = refusal.applicant
  prove every phase: Phase {
    upgraded.worst(phases, applicant, phase) > terms.allowed_drop
  } by {
    Witness { pole: named, slot, .. } = refusal.reasons[Int(phase)]
    one_drop_is_floor(
      upgraded.network,
      phases.on(phase),
      applicant,
      terms.loads.blocks,
      slot.block,
      slot.lane,
      named,
    )
    if upgraded.network != terms.network {
      saving = terms.network.wires[pole].microohms - microohms
      restringing_lowers_drops(
        terms.network,
        upgraded.network,
        pole,
        saving,
        phases.on(phase) + [applicant],
        terms.loads.blocks[slot.block],
        slot.lane,
        named,
      )
    }
  }
}

// Nor does the site's cable help one whose hope is above `largest_curable`.
pub proof fn incurable_stay_refused(
  refusal: Refusal,
  terms: Terms,
  phases: Phases,
  site: Site,
  hope: Int?,
  largest: Int,
) {
  require terms.network == site.network, refusal.stands(terms, phases)
  require refusal.has_hope(site.network, site.correction.first, hope),
    site.cures_at_most(largest, terms.allowed_drop)
  require if hope is some(least) { least > largest }

  spec upgraded = Terms { ..terms, network: site.strung }
  claim upgraded.best_phase(phases, refusal.applicant) is none

  applicant = refusal.applicant
  prove every phase: Phase {
    upgraded.worst(phases, applicant, phase) > terms.allowed_drop
  } by {
    Witness { pole: named, slot, .. } = refusal.reasons[Int(phase)]
    (members, block) = (phases.on(phase) + [applicant], terms.loads.blocks[slot.block])
    one_drop_is_floor(
      upgraded.network,
      phases.on(phase),
      applicant,
      terms.loads.blocks,
      slot.block,
      slot.lane,
      named,
    )
    correction_lowers_drops(site, members, block, slot.lane, named)
    stays_too_large(site, largest, terms.allowed_drop, members, block, slot.lane, named)
  }
}
