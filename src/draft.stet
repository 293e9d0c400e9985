// One line's part of the list so far, and the search for its best next step.
part stretches

import parallel
import ./baseline { Baseline }
import ./line { Line, LineSpan }
import ./network { Microohms }
import ./trial { Outcome, Saving, Trials }
import ./village { Village }
import ./wiring { Cable, Change, Span }

// A cable for the stretch of `length` wires that ends with `far`. `cable` is a place in cables.csv.
// `naira` and `people` are what it adds to the list's price and to those whom the list helps.
pub data Step { far: LineSpan, length: Size, cable: Size, naira: Int, people: Int = 0 }

pub type Aim = least_per_person | most_people

// Both steps have to help someone.
fn Aim.prefers(self, step: Step, rival: Step) -> Bool {
  (score, theirs) = match self {
    :least_per_person => (i128(step.naira) * rival.people, i128(rival.naira) * step.people)
    :most_people => (i128(-step.people), i128(-rival.people))
  }

  score < theirs or (score == theirs and step.tie_rank() < rival.tie_rank())
}

// The price only matters to `most_people`, since it's equal for as many people at the same rate.
fn Step.tie_rank(self) -> (Int, Int, Size, Size, Size) {
  (-@people, @naira, @far.span, @length, @cable)
}

// Returns the best of the steps that help anyone, and its index.
pub fn Aim.find_best(self, steps: [Step?]) -> (Size, Step)? {
  var best: (Size, Step)? = none
  for index, found in steps {
    step = found else continue
    if @improves_on(step, best?.1) { best = (index, step) }
  }

  best
}

pub fn Aim.improves_on(self, step: Step, best: Step?) -> Bool {
  step.people > 0 and if best is some(rival) { @prefers(step, rival) } else { true }
}

// Returns the fewest people that a step has to help to be the best. `step.people` are enough.
fn Aim.people_needed(self, step: Step, best: Step?) -> Int {
  var people = 1
  while not @improves_on(Step { ..step, people }, best) { people += 1 }

  people
}

// `line` stays as it was built. `spans[pole - 1]` feeds `pole`, and `changes[pole - 1]` is what the
// list does to that wire. The price and the restrung wires are worked out from those.
pub type Draft { line: Line, spans: List<Span>, changes: List<Change?> }

// The village has its approved applicants connected, here and below.
pub fn Draft.new(village: Village, take line: Line) -> Draft {
  spans = line.spans.sorted_by(wire => wire.pole).map(wire => village.wiring.spans[wire.span])
  Draft { line, changes: List.filled(spans.size, none), spans }
}

pub fn Draft.listed(self) -> List<Change> { @changes.filter_map(change => change) }

pub fn Draft.naira(self) -> Int { @line.spans.sum(wire => @naira_at(wire.pole)) }

// Returns what the list pays for the wire that feeds `pole`.
fn Draft.naira_at(self, pole: Size) -> Int { @changes[pole - 1]?.naira() else 0 }

fn Draft.added_naira(self, pole: Size, cable: Cable) -> Int {
  cable.naira(@spans[pole - 1].metres) - @naira_at(pole)
}

// Returns the resistance that the list leaves in the wire that feeds `pole`.
fn Draft.microohms_at(self, pole: Size) -> Microohms {
  @changes[pole - 1]?.microohms() else @line.network.wires[pole].microohms
}

// Returns how much of that a cable would save, which is only above 0 if it's thicker.
fn Draft.saving(self, pole: Size, cable: Cable) -> Int {
  @microohms_at(pole) - cable.microohms(@spans[pole - 1].metres)
}

fn Draft.restrung_line(self) -> Line {
  var line = copy @line
  for pole in 1..line.network.pole_count() {
    line.network.wires[pole].microohms = @microohms_at(pole)
  }

  line
}

pub fn Draft.apply(edit self, village: Village, step: Step) {
  expected_naira = @naira() + step.naira
  for Saving { pole, .. } in @savings(village, step) {
    @changes[pole - 1] = Change { span: @spans[pole - 1], cable: village.wiring.cables[step.cable] }
  }

  if @naira() != expected_naira { panic("a step costs what the search expected") }
}

fn Draft.savings(self, village: Village, step: Step) -> List<Saving> {
  var savings = List<Saving>(), pole = step.far.pole
  for _ in 0..step.length {
    saving = @saving(pole, village.wiring.cables[step.cable])
    if saving > 0 { savings.push(Saving { pole, microohms: Microohms(saving) }) }
    pole = @line.network.wires[pole].from
  }

  savings
}

// Leaves out the dearest spare wire until there's none. People may be on other phases after each,
// so a wire that was needed is looked at again.
pub fn Draft.drop_spare_wires(edit self, village: Village) {
  var savings = @savings_dearest_first()
  if savings.is_empty() { return }

  baseline = Baseline.new(village.loads, @line)
  var trials = Trials.new(baseline, village.supply.allowed_drop())
  left_out = trials.run(savings).left_out
  while find_spare(edit trials, savings, left_out) is some(at) {
    @changes[savings.remove(at).pole - 1] = none
  }
}

// Returns what each listed wire saves. Those with the same price are in the order of wires.csv.
fn Draft.savings_dearest_first(self) -> List<Saving> {
  listed = @line.spans.map(wire => wire.pole).filter(pole => @changes[pole - 1] is not none)
  listed.sorted_by(pole => -@naira_at(pole)).map(pole => {
    Saving { pole, microohms: Microohms(@line.network.wires[pole].microohms - @microohms_at(pole)) }
  })
}

// Finds the first saving without which just the same people are left out.
fn find_spare(edit trials: Trials, savings: [Saving], left_out: [Size]) -> Size? {
  for at in 0..savings.size {
    if trials.run(savings[..at] + savings[at + 1..]).left_out == left_out { return at }
  }

  none
}
