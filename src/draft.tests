import sim
import ./line { split_into_lines }
import ./model
import ./plan { Plan }
import ./samples { Sketch, any_board, any_budget, any_hamlet }

fn drafts_of(village: Village) -> List<Draft> {
  split_into_lines(village).map(line => Draft.new(village, line))
}

// Lists the steps that add at most `naira_left`, cheapest first.
fn Draft.steps(self, village: Village, naira_left: Int) -> List<Step> {
  var steps = List<Step>()
  for near in @line.spans {
    for cable in 0..village.wiring.cables.size {
      steps.append(@steps_from(village, near.pole, cable))
    }
  }

  steps.filter(step => step.naira <= naira_left).sorted_by(step => step.naira)
}

// Returns each step's far wire, length, cable and price.
fn Draft.listing(self, village: Village, naira_left: Int) -> List<(Int, Int, Int, Int)> {
  @steps(village, naira_left).map(step => (step.far.span, step.length, step.cable, step.naira))
}

test "a stretch may pass over a wire that's thick already, but can't end with one" {
  village = Sketch { wires: "plant,a,1,thin\na,b,10,thick\nb,c,100,thin\n" }.village()
  draft = drafts_of(village)[1]
  expect draft.listing(village, 30_300) == [(0, 1, 1, 300), (2, 1, 1, 30_000), (2, 3, 1, 30_300)]
  expect draft.listing(village, 30_299).size == 2
}

test "a wire that's chosen again adds the difference in price, which may be negative" {
  village = Sketch {
    cables: "thin,5,100\nthick,2.5,300\nbargain,1,200\n",
    wires: "plant,a,100,thin\na,b,10,thin\n",
  }.village()

  var draft = copy drafts_of(village)[1]
  draft.apply(village, Step {
    far: LineSpan { span: 0, pole: 1 },
    length: 1,
    cable: 1,
    naira: 30_000,
  })

  expect draft.listing(village, 0) == [(0, 1, 2, -10_000), (1, 2, 2, -8000)]
}

test "prices per person are compared exactly" {
  step = Step { far: LineSpan { span: 0, pole: 1 }, length: 1, cable: 0, naira: 0 }
  cheaper = Step { ..step, naira: 999_999_949_999, people: 19_999_999 }
  dearer = Step { ..step, naira: 999_999_999_999, people: 20_000_000 }
  expect Aim.least_per_person.find_best([dearer, none, cheaper]) == (2, cheaper)
  expect Aim.most_people.find_best([dearer, none, cheaper]) == (0, dearer)
}

test "the best first step is that of the model" (size: u8) {
  (village, budget) = (any_hamlet(size), any_budget())
  (plan, empty) = (Plan.of(village), model.empty_list(village))
  later = plan.carried_out(village)
  candidates = model.steps_from(village, plan.decisions, empty, budget)
  for (aim, expected) in [
    (Aim.least_per_person, model.least_per_person(empty, candidates)),
    (Aim.most_people, model.most_people(candidates)),
  ] {
    steps = drafts_of(later).map(draft => draft.best_step(later, budget, aim))
    best = aim.find_best(steps)?.1
    expect best.map(step => (step.naira, step.people, (step.far.span, step.length, step.cable)))
      == expected.map(list => (list.naira, list.helped, list.ties))
  }
}

test "the best step beyond a board is that of a whole trial for every step" (size: u8) {
  first = any_board(3 + size % 8, 2)
  village = Plan.of(first).carried_out(first)
  var draft = copy drafts_of(village)[1]
  for _ in 0..3 {
    (aim, naira_left) = (sim.one_of(Aim.all), any_budget())
    restrung = draft.restrung_line()
    baseline = Baseline.new(village.loads, restrung)
    var trials = Trials.new(baseline, village.supply.allowed_drop())
    needy = trials.run([]).left_out.size
    steps: List<Step?> = draft.steps(village, naira_left).map(step => {
      some(Step { ..step, people: needy - trials.run(draft.savings(village, step)).left_out.size })
    })

    best = aim.find_best(steps)?.1
    expect draft.best_step(village, naira_left, aim) == best
    if best is some(step) { draft.apply(village, step) }
  }
}
