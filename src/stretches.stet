// Finds a line's best next step, by lengthening each stretch outward a wire at a time. Most wires
// can't change the outcome of the stretch before them, and so need no trial.
part of draft

// Lists the steps for a cable whose near wire feeds `near`, without counting their people. Each
// comes just before those that lengthen it.
fn Draft.steps_from(self, village: Village, near: Size, cable: Size) -> List<Step> {
  var steps = List<Step>(), stretches = List<(Size, Int)>()
  new_cable = village.wiring.cables[cable]
  if @saving(near, new_cable) <= 0 { return steps }

  for pole in near..@line.network.pole_count() {
    from = @line.network.wires[pole].from
    if from < near < pole { break }
    var (length, naira) = if pole == near { (0, 0) } else { stretches[from - near] }
    length += 1
    if @saving(pole, new_cable) > 0 {
      naira += @added_naira(pole, new_cable)
      steps.push(Step { far: LineSpan { span: @spans[pole - 1].row, pole }, length, cable, naira })
    }

    stretches.push((length, naira))
  }

  steps
}

// If each wire is too dear by itself, so is every stretch.
fn Draft.has_step_within(self, village: Village, naira_left: Int) -> Bool {
  @line.spans.any(wire => village.wiring.cables.any(cable => {
    @saving(wire.pole, cable) > 0 and @added_naira(wire.pole, cable) <= naira_left
  }))
}

// Returns the best step that adds at most `naira_left`, unless none helps anyone else. It doesn't
// look if fewer than `fewest` people on the line need help.
pub fn Draft.best_step(
  self,
  village: Village,
  naira_left: Int,
  aim: Aim,
  fewest: Int = 1,
) -> Step? {
  if not @has_step_within(village, naira_left) { return none }
  restrung = @restrung_line()
  baseline = Baseline.new(village.loads, restrung)
  var trials = Trials.new(baseline, village.supply.allowed_drop())
  search = StepSearch { village, draft: self, baseline, naira_left, aim, unchanged: trials.run([]) }
  if search.unchanged.left_out.size < fewest { return none }

  var starts = List<(Size, Size)>()
  for near in 1..@line.network.pole_count() {
    if not search.unchanged.depends_on(baseline, near) { continue }
    for cable in 0..village.wiring.cables.size { starts.push((near, cable)) }
  }

  // Single wires go first, so that every core has their best to rule out dearer steps with.
  var best: Step? = none
  for count in [1, @spans.size] {
    found = parallel.map(starts, ((near, cable)) => {
      search.best_of(@steps_from(village, near, cable).first_items(count), best)
    })

    if aim.find_best(found) is some((_, step)) { best = step }
  }

  best
}

// `unchanged` is the outcome of the list so far.
type StepSearch {
  village: read Village,
  draft: read Draft,
  baseline: read Baseline,
  naira_left: Int,
  aim: Aim,
  unchanged: Outcome,
}

// Returns the best of `best` and the steps, which are in the order of `steps_from`.
fn StepSearch.best_of(self, steps: [Step], take best: Step?) -> Step? {
  needy = @unchanged.left_out.size
  if not steps.any(step => @could_win(Step { ..step, people: needy }, best)) { return best }

  // `savings` are the step's, and `outcomes[n]` is of the last trial with at most n of them.
  var trials = Trials.new(@baseline, @village.supply.allowed_drop())
  var savings = List<Saving>(), outcomes: List<Frozen<Outcome>> = [Frozen.of(@unchanged)]
  for step in steps {
    pole = step.far.pole
    while savings.last() is some(last) and not @baseline.feeds(last.pole, pole) {
      _ = savings.pop()
    }

    outcomes.truncate(savings.size + 1)
    var outcome = outcomes[savings.size]
    saved = @draft.saving(pole, @village.wiring.cables[step.cable])
    savings.push(Saving { pole, microohms: Microohms(saved) })

    could_differ = outcome.depends_on(@baseline, savings[outcome.saving_count].pole)
    at_best = Step { ..step, people: needy - if could_differ { 0 } else { outcome.left_out.size } }
    if @could_win(at_best, best) {
      // A trial that stops early has left out too many to win.
      enough = needy - @aim.people_needed(at_best, best) + 1
      outcome = Frozen.of(trials.rerun(outcome, savings, enough))
      tried = Step { ..step, people: needy - outcome.left_out.size }
      if @aim.improves_on(tried, best) { best = tried }
    }

    outcomes.push(outcome)
  }

  best
}

// A step that's too dear doesn't rule out longer ones, which may replace a dearer cable on the
// list.
fn StepSearch.could_win(self, step: Step, best: Step?) -> Bool {
  step.naira <= @naira_left and @aim.improves_on(step, best)
}
