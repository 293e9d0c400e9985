// One line's part of the list so far, and the search for its best next step.
import parallel
import ./baseline { Baseline }
import ./line { Line, LineSpan }
import ./network { Microohms, plant }
import ./trial { Saving, Trials }
import ./village { Village }
import ./wiring { Cable, Span }

// A cable for the stretch of `length` wires that ends with `far`. `cable` is a place in cables.csv.
// `naira` and `people` are what it adds to the list's price and to those whom the list helps.
pub data Step { far: LineSpan, length: Size, cable: Size, naira: Int, people: Int = 0 }

pub type Aim = least_per_person | most_people

// Both steps have to help someone.
fn Aim.prefers(self, step: Step, rival: Step) -> Bool {
  (score, theirs) = match self {
    :least_per_person => (i128(step.naira) * rival.people, i128(rival.naira) * step.people)
    :most_people => (i128(-step.people), i128(-rival.people))
  }

  score < theirs or (score == theirs and step.tie_rank() < rival.tie_rank())
}

// The price only matters to `most_people`, since it's equal for as many people at the same rate.
fn Step.tie_rank(self) -> (Int, Int, Size, Size, Size) {
  (-@people, @naira, @far.span, @length, @cable)
}

// Returns the index of the best step that's offered.
pub fn Aim.find_best(self, offers: [Step?]) -> Size? {
  var best: (Size, Step)? = none
  for index, offer in offers {
    step = offer else continue
    if @improves_on(step, best.map(found => found.1)) { best = (index, step) }
  }

  best.map(found => found.0)
}

fn Aim.improves_on(self, step: Step, best: Step?) -> Bool {
  step.people > 0 and if best is some(rival) { @prefers(step, rival) } else { true }
}

// A wire, and its new cable if it has one.
pub data Entry { span: Span, cable: Cable? = none }

fn Entry.microohms(self) -> Int { (@cable else @span.cable).microohms(@span.metres) }

// Returns the resistance that a cable would save, which is only above 0 if it's thicker.
fn Entry.saving(self, cable: Cable) -> Int { @microohms() - cable.microohms(@span.metres) }

fn Entry.naira(self) -> Int { (@cable?.naira_per_metre else 0) * @span.metres }

fn Entry.added_naira(self, cable: Cable) -> Int { cable.naira_per_metre * @span.metres - @naira() }

// The line's network has the list so far in place, and `entries[pole - 1]` feeds `pole`.
pub type Draft { line: Line, pub readonly entries: List<Entry> }

// The village has its approved applicants connected, here and below.
pub fn Draft.new(village: Village, take line: Line) -> Draft {
  wires = line.spans.sorted_by(wire => wire.pole)
  Draft { line, entries: wires.map(wire => Entry { span: village.wiring.spans[wire.span] }) }
}

pub fn Draft.apply(edit self, village: Village, step: Step) {
  for Saving { pole, microohms } in @savings(village, step) {
    @entries[pole - 1].cable = village.wiring.cables[step.cable]
    @line.network.wires[pole].microohms -= microohms
  }
}

// Leaves out the dearest spare wire until there's none, and returns the naira saved. A wire is
// spare if just the same people are helped without it.
pub fn Draft.drop_spare_wires(edit self, village: Village) -> Int {
  var built = copy @line, listed = List<Saving>()
  for LineSpan { pole, .. } in @line.spans {
    entry = @entries[pole - 1]
    if entry.cable is none { continue }
    microohms = Microohms(entry.span.cable.microohms(entry.span.metres) - entry.microohms())
    built.network.wires[pole].microohms += microohms
    listed.push(Saving { pole, microohms })
  }

  if listed.is_empty() { return 0 }
  listed.sort_by_int(saving => -@entries[saving.pole - 1].naira())

  baseline = Baseline.new(village.loads, built)
  var trials = Trials.new(baseline, village.supply.allowed_drop()), naira = 0, at = 0
  left_out = trials.run(listed).left_out
  while at < listed.size {
    if trials.run(listed[..at] + listed[at + 1..]).left_out != left_out {
      at += 1
      continue
    }

    Saving { pole, microohms } = listed.remove(at)
    naira += @entries[pole - 1].naira()
    @entries[pole - 1].cable = none
    @line.network.wires[pole].microohms += microohms

    // People may be on other phases now, so a wire that was needed may be spare.
    at = 0
  }

  naira
}

fn Draft.savings(self, village: Village, step: Step) -> List<Saving> {
  var savings = List<Saving>(), pole = step.far.pole
  for _ in 0..step.length {
    saving = @entries[pole - 1].saving(village.wiring.cables[step.cable])
    if saving > 0 { savings.push(Saving { pole, microohms: Microohms(saving) }) }
    pole = @line.network.wires[pole].from
  }

  savings
}

// Lists the steps that add at most `room` naira, cheapest first, without counting their people.
fn Draft.steps(self, village: Village, room: Int) -> List<Step> {
  var steps = List<Step>()
  for far in @line.spans {
    for index, cable in village.wiring.cables {
      if @entries[far.pole - 1].saving(cable) <= 0 { continue }

      // A longer stretch can cost less, if it replaces a dearer cable on the list.
      var step = Step { far, length: 0, cable: index, naira: 0 }, pole = far.pole
      while pole != plant {
        step.length += 1
        if @entries[pole - 1].saving(cable) > 0 {
          step.naira += @entries[pole - 1].added_naira(cable)
          if step.naira <= room { steps.push(step) }
        }

        pole = @line.network.wires[pole].from
      }
    }
  }

  steps.sort_by_int(step => step.naira)
  steps
}

// Steps are tried in rounds, and the best so far rules out dearer ones. A core takes a run at a
// time.
const runs_per_round = 32

// Returns the best step that adds at most `room` naira, unless none helps anyone else. It doesn't
// look if fewer than `fewest` people on the line need help.
pub fn Draft.best_step(
  self,
  village: Village,
  room: Int,
  aim: Aim,
  fewest: Int = 1,
  round_size: Size = 2048,
) -> Step? {
  steps = @steps(village, room)
  if steps.is_empty() { return none }
  (baseline, allowed_drop) = (Baseline.new(village.loads, @line), village.supply.allowed_drop())
  var unchanged = Trials.new(baseline, allowed_drop), best: Step? = none
  start = unchanged.run([])
  left_out = start.left_out.size
  if left_out < fewest { return none }

  run_size = round_size.ceil_div(runs_per_round)
  for round in steps.chunks(round_size) {
    // A step isn't tried if it would lose even by helping everyone.
    hopeful = round.filter(step => aim.improves_on(Step { ..step, people: left_out }, best))
    runs = parallel.filled_by(hopeful.size.ceil_div(run_size), run => {
      var trials = Trials.new(baseline, allowed_drop)
      hopeful[run * run_size..].first_items(run_size).map(step => {
        outcome = trials.rerun(start, @savings(village, step), left_out)
        Step { ..step, people: left_out - outcome.left_out.size }
      })
    })

    for run in runs {
      for step in run {
        if aim.improves_on(step, best) { best = step }
      }
    }
  }

  best
}
