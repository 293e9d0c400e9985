// Sorts the decisions by line and phase, for the audit.
part of audit

// A case for each phase of each line, and whether each customer is on each phase.
data Docket { cases: List<[Case; 3]>, is_on: List<[Bool; 3]> }

spec fn Docket.has_members(
  self,
  village: Village,
  layout: Layout,
  connections: [Connection],
) -> Bool {
  @cases.size == layout.lines.size and every phase: Phase {
    (every line, cases in @cases {
      cases[Int(phase)].members == phases_on(village, layout, line, connections).on(phase)
    })
      and every customer: Size {
        if customer < @is_on.size and @is_on[customer][Int(phase)] {
          connections.has(Connection { customer, phase })
        }
      }
  }
}

spec fn Docket.has_present(self, village: Village, layout: Layout, present: [Connection]) -> Bool {
  every phase: Phase {
    every line, cases in @cases {
      cases[Int(phase)].present == phases_on(village, layout, line, present).on(phase).size
    }
  }
}

// Says whether nothing has changed, except that members and statements were added at the end.
spec fn Docket.extends(self, earlier: Docket) -> Bool {
  @cases.size == earlier.cases.size and every line, cases in @cases {
    every phase in 0..3 {
      was = earlier.cases[line][phase]
      cases[phase].present == was.present
        and was.members.is_prefix_of(cases[phase].members)
        and was.statements.is_prefix_of(cases[phase].statements)
    }
  }
}

// Says whether every statement is true, which is what's left for the walk to check.
spec fn Docket.is_true(self, village: Village, layout: Layout) -> Bool {
  @cases.size == layout.lines.size and every line, cases in @cases {
    every phase in 0..3 { cases[phase].is_true(village.loads, layout.lines[line]) }
  }
}

proof fn earlier_is_true(docket: Docket, earlier: Docket, village: Village, layout: Layout) {
  require docket.extends(earlier)
  claim if docket.is_true(village, layout) { earlier.is_true(village, layout) }
}

// Returns none if a refusal has a dip that's allowed, or a dip names someone other than the
// applicant who isn't on that phase of their line by then.
fn Docket.of(
  village: Village,
  network: ProofOnly<Network>,
  layout: Layout,
  present: [Connection],
  decisions: [Decision],
) -> Docket? {
  proved require layout.splits(network)
  claim if result is some(found) {
    found.has_members(village, layout, present + approvals(decisions))
      and found.has_present(village, layout, present)
  }

  claim if result is some(found) and found.is_true(village, layout) {
    are_truthful(village, network, present, decisions)
  }

  var docket = Docket.new(village, layout, present)
  for at, decision in decisions {
    // All that's still unchecked about the decisions so far is in a statement.
    invariant if docket.is_true(village, layout) {
      every place in 0..at {
        is_truthful(village, network, present + approvals(decisions[..place]), decisions[place])
      }
    }

    spec connected = present + approvals(decisions[..at])
    if not docket.add(village, network, layout, proof_only(connected), decision) { return none }
  }

  docket
}

fn Docket.new(village: Village, layout: Layout, present: [Connection]) -> Docket {
  claim result.has_members(village, layout, present)
    and result.has_present(village, layout, present)

  var docket = Docket {
    cases: List.filled(layout.lines.size, [Case {}, Case {}, Case {}]),
    is_on: List.filled(village.customers.size, [false; 3]),
  }

  for at, connection in present {
    docket.connect(village, layout, proof_only(present[..at]), connection)
  }

  for edit cases in docket.cases {
    for edit case in cases { case.present = case.members.size }
  }

  docket
}

fn Docket.add(
  edit self,
  village: Village,
  network: ProofOnly<Network>,
  layout: Layout,
  connected: ProofOnly<List<Connection>>,
  decision: Decision,
) -> Bool {
  proved require layout.splits(network), @has_members(village, layout, connected)
  claim @extends(old self)
  claim if result {
    @has_members(village, layout, connected + approvals([decision]))
  }

  claim if result and @is_true(village, layout) {
    (old self).is_true(village, layout) and is_truthful(village, network, connected, decision)
  }

  customer = decision.applicant
  match decision.verdict {
    :approved(phase, dip) => {
      if not @state(village, network, layout, connected, customer, phase, dip) { return false }
      spec stated = self
      @connect(village, layout, connected, Connection { customer, phase })
      proof earlier_is_true(self, stated, village, layout)
      true
    }
    :refused(dips) => dips.all(dip => dip.drop > village.supply.allowed_drop())
      and @state(village, network, layout, connected, customer, :a, dips[0])
      and @state(village, network, layout, connected, customer, :b, dips[1])
      and @state(village, network, layout, connected, customer, :c, dips[2])
  }
}

fn Docket.connect(
  edit self,
  village: Village,
  layout: Layout,
  connected: ProofOnly<List<Connection>>,
  one: Connection,
) {
  proved require @has_members(village, layout, connected)
  claim @has_members(village, layout, connected + [one]) and @extends(old self)

  (line, member) = locate(village, layout, one.customer)
  @cases[line][Int(one.phase)].members.push(member)
  @is_on[one.customer][Int(one.phase)] = true
}

// Adds a dip to its case, unless it names someone whom the applicant couldn't lower.
fn Docket.state(
  edit self,
  village: Village,
  network: ProofOnly<Network>,
  layout: Layout,
  connected: ProofOnly<List<Connection>>,
  customer: Size,
  phase: Phase,
  dip: Dip,
) -> Bool {
  proved require layout.splits(network), @has_members(village, layout, connected)

  spec one = Connection { customer, phase }
  claim @has_members(village, layout, connected) and @extends(old self)
  claim if result and @is_true(village, layout) {
    (old self).is_true(village, layout) and is_true_dip(village, network, connected, one, dip)
  }

  (line, applicant) = locate(village, layout, customer)
  (named_line, named) = locate(village, layout, dip.customer)
  is_neighbor = named_line == line and @is_on[dip.customer][Int(phase)]
  if dip.customer != customer and not is_neighbor { return false }

  statement = Statement {
    applicant,
    count: @cases[line][Int(phase)].members.size,
    pole: named.pole,
    dip,
  }

  @cases[line][Int(phase)].statements.push(statement)

  prove if @is_true(village, layout) { is_true_dip(village, network, connected, one, dip) } by {
    prove statement.is_true_after(
      phases_on(village, layout, line, connected).on(phase),
      village.loads,
      layout.lines[line],
    )
    theirs = Connection { customer: dip.customer, phase }
    line_gives_drop(village, network, layout, connected, theirs, dip.hour)
    line_gives_drop(village, network, layout, connected + [one], theirs, dip.hour)
  }

  true
}
