// How a line's waiting list is decided when every phase, pole and hour is looked at. These
// definitions are only for claims, and never run.
import ./line { Member }
import ./loads { Loads }
import ./network { Network }
import ./village { Phase }
import ./worst_case { worst_drop }

// Who is on each phase.
pub spec data Phases { a: List<Member>, b: List<Member>, c: List<Member> }

pub spec fn Phases.on(self, phase: Phase) -> [Member] {
  match phase {
    :a => @a
    :b => @b
    :c => @c
  }
}

pub spec fn Phases.plus(self, member: Member, phase: Phase) -> Phases {
  match phase {
    :a => Phases { ..self, a: @a + [member] }
    :b => Phases { ..self, b: @b + [member] }
    :c => Phases { ..self, c: @c + [member] }
  }
}

pub spec fn phases_of(connected: [(Member, Phase)]) -> Phases {
  (member, phase) = connected.last() else return Phases { a: [], b: [], c: [] }
  phases_of(connected[..connected.size - 1]).plus(member, phase)
}

// All that stays the same while the list is gone through.
pub spec data Terms { network: Network, loads: Loads, allowed_drop: Int }

pub spec fn Terms.worst(self, phases: Phases, applicant: Member, phase: Phase) -> Int {
  worst_drop(@network, phases.on(phase), applicant, @loads.blocks)
}

// The phase that's wanted if it has room, or else the one with the most, or none if none has any.
// A tie goes to A, then B.
pub spec fn Terms.best_phase(self, phases: Phases, applicant: Member) -> Phase? {
  if applicant.wanted is some(wanted) and @worst(phases, applicant, wanted) <= @allowed_drop {
    return wanted
  }

  (a, b, c) =
    (@worst(phases, applicant, :a), @worst(phases, applicant, :b), @worst(phases, applicant, :c))
  least = min(a, min(b, c))
  if least > @allowed_drop { return none }
  if a == least { :a } else if b == least { :b } else { :c }
}

// Who is on each phase once these applicants have had their turns.
pub spec fn Terms.after(self, start: Phases, waiting: [Member]) -> Phases {
  last = waiting.last() else return start
  before = @after(start, waiting[..waiting.size - 1])
  if @best_phase(before, last) is some(phase) { before.plus(last, phase) } else { before }
}

// Those of the applicants for whom no phase had room.
pub spec fn Terms.refused(self, start: Phases, waiting: [Member]) -> [Member] {
  claim result.size <= waiting.size and every member in result { waiting.has(member) }

  last = waiting.last() else return []
  ahead = waiting[..waiting.size - 1]
  @refused(start, ahead) + if @best_phase(@after(start, ahead), last) is none { [last] } else { [] }
}

pub spec fn Terms.restrung(self, pole: Int, microohms: Int) -> Terms {
  Terms { ..self, network: @network.restrung(pole, microohms) }
}

pub spec fn Terms.admits(self, start: Phases, waiting: [Member]) -> Int {
  waiting.size - @refused(start, waiting).size
}

pub proof fn nobody_is_admitted(terms: Terms, start: Phases, waiting: [Member]) {
  require every applicant in waiting { terms.best_phase(start, applicant) is none }
  claim terms.after(start, waiting) == start and terms.admits(start, waiting) == 0

  if waiting.size > 0 {
    nobody_is_admitted(terms, start, waiting[..waiting.size - 1])
  }
}
