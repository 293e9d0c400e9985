// One line's part of the list so far, and the search for its best next step.
part stretches

import parallel
import ./baseline { Baseline }
import ./line { Line, LineSpan }
import ./network { Microohms }
import ./trial { Outcome, Saving, Trials }
import ./village { Village }
import ./wiring { Cable, Span }

// A cable for the stretch of `length` wires that ends with `far`. `cable` is a place in cables.csv.
// `naira` and `people` are what it adds to the list's price and to those whom the list helps.
pub data Step { far: LineSpan, length: Size, cable: Size, naira: Int, people: Int = 0 }

pub type Aim = least_per_person | most_people

// Both steps have to help someone.
fn Aim.prefers(self, step: Step, rival: Step) -> Bool {
  (score, theirs) = match self {
    :least_per_person => (i128(step.naira) * rival.people, i128(rival.naira) * step.people)
    :most_people => (i128(-step.people), i128(-rival.people))
  }

  score < theirs or (score == theirs and step.tie_rank() < rival.tie_rank())
}

// The price only matters to `most_people`, since it's equal for as many people at the same rate.
fn Step.tie_rank(self) -> (Int, Int, Size, Size, Size) {
  (-@people, @naira, @far.span, @length, @cable)
}

// Returns the best of the steps that help anyone, and its index.
pub fn Aim.find_best(self, steps: [Step?]) -> (Size, Step)? {
  var best: (Size, Step)? = none
  for index, found in steps {
    step = found else continue
    if @improves_on(step, best?.1) { best = (index, step) }
  }

  best
}

fn Aim.improves_on(self, step: Step, best: Step?) -> Bool {
  step.people > 0 and if best is some(rival) { @prefers(step, rival) } else { true }
}

// Returns the fewest people that a step has to help to be the best. `step.people` are enough.
fn Aim.people_needed(self, step: Step, best: Step?) -> Int {
  var people = 1
  while not @improves_on(Step { ..step, people }, best) { people += 1 }

  people
}

// A wire, and its new cable if it has one.
pub data Entry { span: Span, cable: Cable? = none }

fn Entry.microohms(self) -> Int { (@cable else @span.cable).microohms(@span.metres) }

// Returns the resistance that a cable would save, which is only above 0 if it's thicker.
fn Entry.saving(self, cable: Cable) -> Int { @microohms() - cable.microohms(@span.metres) }

fn Entry.naira(self) -> Int { (@cable?.naira_per_metre else 0) * @span.metres }

fn Entry.added_naira(self, cable: Cable) -> Int { cable.naira_per_metre * @span.metres - @naira() }

// The line's network has the list so far in place, and `entries[pole - 1]` feeds `pole`.
pub type Draft { line: Line, pub readonly entries: List<Entry> }

// The village has its approved applicants connected, here and below.
pub fn Draft.new(village: Village, take line: Line) -> Draft {
  wires = line.spans.sorted_by(wire => wire.pole)
  Draft { line, entries: wires.map(wire => Entry { span: village.wiring.spans[wire.span] }) }
}

pub fn Draft.apply(edit self, village: Village, step: Step) {
  for Saving { pole, microohms } in @savings(village, step) {
    @entries[pole - 1].cable = village.wiring.cables[step.cable]
    @line.network.wires[pole].microohms -= microohms
  }
}

// Leaves out the dearest spare wire until there's none, and returns the naira saved. A wire is
// spare if just the same people are helped without it.
pub fn Draft.drop_spare_wires(edit self, village: Village) -> Int {
  var built = copy @line, listed = List<Saving>()
  for LineSpan { pole, .. } in @line.spans {
    entry = @entries[pole - 1]
    if entry.cable is none { continue }
    microohms = Microohms(entry.span.cable.microohms(entry.span.metres) - entry.microohms())
    built.network.wires[pole].microohms += microohms
    listed.push(Saving { pole, microohms })
  }

  if listed.is_empty() { return 0 }
  listed.sort_by_int(saving => -@entries[saving.pole - 1].naira())

  baseline = Baseline.new(village.loads, built)
  var trials = Trials.new(baseline, village.supply.allowed_drop()), naira = 0, at = 0
  left_out = trials.run(listed).left_out
  while at < listed.size {
    if trials.run(listed[..at] + listed[at + 1..]).left_out != left_out {
      at += 1
      continue
    }

    Saving { pole, microohms } = listed.remove(at)
    naira += @entries[pole - 1].naira()
    @entries[pole - 1].cable = none
    @line.network.wires[pole].microohms += microohms

    // People may be on other phases now, so a wire that was needed may be spare.
    at = 0
  }

  naira
}

fn Draft.savings(self, village: Village, step: Step) -> List<Saving> {
  var savings = List<Saving>(), pole = step.far.pole
  for _ in 0..step.length {
    saving = @entries[pole - 1].saving(village.wiring.cables[step.cable])
    if saving > 0 { savings.push(Saving { pole, microohms: Microohms(saving) }) }
    pole = @line.network.wires[pole].from
  }

  savings
}
