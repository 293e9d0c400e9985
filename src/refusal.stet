// Why an applicant was refused, kept so that upgrades which couldn't help them needn't be tried.
import ./line { Member }
import ./line_drops { drop_in }
import ./line_model { Phases, Terms }
import ./village { Phase }
import ./witnesses { Witness }
import ./worst_case { has_part }

// `reasons` has the pole and the hour that would be too low on each phase.
pub data Refusal { applicant: Member, reasons: [Witness; 3] }

// Says whether each of those would still be at least as low.
pub spec fn Refusal.stands(self, terms: Terms, phases: Phases) -> Bool {
  opaque

  every phase: Phase {
    Witness { pole, slot, drop } = @reasons[Int(phase)]
    terms.loads.blocks.get(slot.block) is some(block)
      and has_part(@applicant, block, slot.lane, pole)
      and terms.allowed_drop
        < drop
        <= drop_in(terms.network, phases.on(phase) + [@applicant], block, slot.lane, pole)
  }
}

// Connecting someone else never makes room.
pub proof fn refusal_lasts(
  refusal: Refusal,
  terms: Terms,
  phases: Phases,
  member: Member,
  phase: Phase,
) {
  about refusal.stands(terms, phases), phases.plus(member, phase)
  claim if refusal.stands(terms, phases) { refusal.stands(terms, phases.plus(member, phase)) }
}
