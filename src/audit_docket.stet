// Sorts the decisions by line and phase, for the audit.
part of audit

// A case for each phase of each line, and whether each customer is on each phase.
data Docket { cases: List<[Case; 3]>, is_on: List<[Bool; 3]> }

spec fn Docket.has_members(
  self,
  village: Village,
  layout: Layout,
  connections: [Connection],
) -> Bool {
  @cases.size == layout.lines.size and every phase: Phase {
    (every line, cases in @cases {
      cases[Int(phase)].members == phases_on(village, layout, line, connections).on(phase)
    })
      and every customer: Size {
        if customer < @is_on.size and @is_on[customer][Int(phase)] {
          connections.has(Connection { customer, phase })
        }
      }
  }
}

spec fn Docket.has_present(self, village: Village, layout: Layout, present: [Connection]) -> Bool {
  every phase: Phase {
    every line, cases in @cases {
      cases[Int(phase)].present == phases_on(village, layout, line, present).on(phase).size
    }
  }
}

// Says whether nothing has changed, except that members and statements were added at the end.
spec fn Docket.extends(self, earlier: Docket) -> Bool {
  @cases.size == earlier.cases.size and every line, cases in @cases {
    every phase in 0..3 {
      was = earlier.cases[line][phase]
      cases[phase].present == was.present
        and was.members.is_prefix_of(cases[phase].members)
        and was.statements.is_prefix_of(cases[phase].statements)
    }
  }
}

// Returns none if a refusal has a dip that's allowed, or a dip names someone other than the
// applicant who isn't on that phase of their line by then.
fn Docket.of(
  village: Village,
  layout: Layout,
  present: [Connection],
  decisions: [Decision],
) -> Docket? {
  claim if result is some(found) {
    found.has_members(village, layout, present + approvals(decisions))
      and found.has_present(village, layout, present)
  }

  var docket = Docket.new(village, layout, present)
  for at, decision in decisions {
    invariant docket.has_members(village, layout, present + approvals(decisions[..at]))
    invariant docket.has_present(village, layout, present)

    spec connected = present + approvals(decisions[..at])
    if not docket.add(village, layout, proof_only(connected), decision) { return none }
    prove present + approvals(decisions[..at + 1]) == connected + approvals([decision])
  }

  docket
}

fn Docket.new(village: Village, layout: Layout, present: [Connection]) -> Docket {
  claim result.has_members(village, layout, present)
    and result.has_present(village, layout, present)

  var docket = Docket {
    cases: List.filled(layout.lines.size, [Case {}, Case {}, Case {}]),
    is_on: List.filled(village.customers.size, [false; 3]),
  }

  for at, connection in present {
    invariant docket.has_members(village, layout, present[..at])

    docket.connect(village, layout, proof_only(present[..at]), connection)
  }

  for edit cases in docket.cases {
    for edit case in cases { case.present = case.members.size }
  }

  docket
}

fn Docket.add(
  edit self,
  village: Village,
  layout: Layout,
  connected: ProofOnly<List<Connection>>,
  decision: Decision,
) -> Bool {
  proved require @has_members(village, layout, connected)
  claim @extends(old self)
  claim if result {
    @has_members(village, layout, connected + approvals([decision]))
  }

  customer = decision.applicant
  match decision.verdict {
    :approved(phase, dip) => {
      if not @state(village, layout, Connection { customer, phase }, dip) { return false }
      @connect(village, layout, connected, Connection { customer, phase })
      true
    }
    :refused(dips) => dips.all(dip => dip.drop > village.supply.allowed_drop())
      and @state(village, layout, Connection { customer, phase: :a }, dips[0])
      and @state(village, layout, Connection { customer, phase: :b }, dips[1])
      and @state(village, layout, Connection { customer, phase: :c }, dips[2])
  }
}

fn Docket.connect(
  edit self,
  village: Village,
  layout: Layout,
  connected: ProofOnly<List<Connection>>,
  one: Connection,
) {
  proved require @has_members(village, layout, connected)
  claim @has_members(village, layout, connected + [one]) and @extends(old self)

  (line, member) = locate(village, layout, one.customer)
  @cases[line][Int(one.phase)].members.push(member)
  @is_on[one.customer][Int(one.phase)] = true
  prove every phase: Phase {
    every each, cases in @cases {
      cases[Int(phase)].members == phases_on(village, layout, each, connected + [one]).on(phase)
    }
  } by {
    one_more_connection(village, layout, each, connected, one)
  }
}

// Adds a dip to its case, unless it names someone whom the applicant couldn't lower.
fn Docket.state(edit self, village: Village, layout: Layout, one: Connection, dip: Dip) -> Bool {
  claim @extends(old self) and every line, cases in @cases {
    every phase in 0..3 { cases[phase].members == (old @cases)[line][phase].members }
  }

  (line, applicant) = locate(village, layout, one.customer)
  (named_line, named) = locate(village, layout, dip.customer)
  is_neighbor = named_line == line and @is_on[dip.customer][Int(one.phase)]
  if dip.customer != one.customer and not is_neighbor { return false }

  edit case = @cases[line][Int(one.phase)]
  case.statements.push(Statement { applicant, count: case.members.size, pole: named.pole, dip })
  true
}
