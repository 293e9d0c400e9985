// Chooses which wires to restring within a budget, a step at a time. A better list may exist.
import ./draft { Aim, Draft, Step }
import ./line { split_into_lines }
import ./plan { Plan }
import ./restringing { Restringing, price_of }
import ./village { Village }
import ./wiring { Cable }

pub type Budget = Int where 0 <= it <= 1_000_000_000_000, "has to be from 0 to 1,000,000,000,000"

// A list with a draft for each line, and what the search makes of its price and its people.
type Choice { drafts: List<Draft>, naira: Int = 0, people: Int = 0 }

pub fn restring_within(village: Village, plan: Plan, budget: Budget) -> Restringing {
  claim result.keeps_the_rules(village, plan) and price_of(result.changes) <= budget

  choice = choose(plan.carried_out(village), budget)
  restringing = Restringing.of(village, plan, choice.cables(village))
  people = restringing.admitted().size + restringing.lifted_count(village.supply)
  if choice.naira != restringing.naira() or choice.people != people {
    panic("the search disagrees with a plan for the restrung wires")
  }

  if restringing.naira() > budget { panic("each step fits the budget") }
  restringing
}

fn choose(village: Village, budget: Budget) -> Choice {
  lines = split_into_lines(village)
  empty = Choice { drafts: lines.map(line => Draft.new(village, line)) }
  finished = step_by_step(village, empty, budget)
  single = single_step(village, empty, budget, finished.people)
  is_single_better = (-single.people, single.naira) < (-finished.people, finished.naira)
  var choice = if is_single_better { single } else { finished }

  // Whether a wire is spare depends only on its own line, so the lines can go in any order.
  for edit draft in choice.drafts { choice.naira -= draft.drop_spare_wires(village) }

  choice
}

fn step_by_step(village: Village, take choice: Choice, budget: Budget) -> Choice {
  aim = Aim.least_per_person

  // Each line's best step, and the room that there was when it was found. Lines share no wire, so
  // it stays the best until its line changes, it no longer fits, or there's more room than that.
  var offers: List<Step?> = List.filled(choice.drafts.size, none)
  var rooms: List<Int?> = List.filled(choice.drafts.size, none)
  loop {
    room = budget - choice.naira
    for line, draft in choice.drafts {
      is_too_dear = offers[line] is some(step) and step.naira > room
      if rooms[line] is some(earlier) and room <= earlier and not is_too_dear { continue }
      (offers[line], rooms[line]) = (draft.best_step(village, room, aim), room)
    }

    changed = choice.take_best(village, aim, offers) else return choice
    rooms[changed] = none
  }
}

// Takes the step that helps most, on the lines where one could help as many as `fewest`.
fn single_step(village: Village, take choice: Choice, budget: Budget, fewest: Int) -> Choice {
  offers = choice.drafts.map(draft => draft.best_step(village, budget, :most_people, fewest))
  _ = choice.take_best(village, :most_people, offers)
  choice
}

// Takes the best of the lines' steps, if there is one, and returns its line.
fn Choice.take_best(edit self, village: Village, aim: Aim, offers: [Step?]) -> Size? {
  line = try aim.find_best(offers)
  step = offers[line] else panic("the best was offered")
  @drafts[line].apply(village, step)
  @naira += step.naira
  @people += step.people
  line
}

// Returns the new cable, if any, for each of the village's spans.
fn Choice.cables(self, village: Village) -> List<Cable?> {
  var cables: List<Cable?> = List.filled(village.wiring.spans.size, none)
  for draft in @drafts {
    for entry in draft.entries { cables[entry.span.row] = entry.cable }
  }

  cables
}
