// Chooses which wires to restring within a budget, a step at a time. A better list may exist.
import ./draft { Aim, Draft, Step }
import ./line { split_into_lines }
import ./plan { Plan }
import ./restringing { Restringing, price_of }
import ./village { Village }

pub type Budget = Int where 0 <= it <= 1_000_000_000_000, "has to be from 0 to 1,000,000,000,000"

// A list with a draft for each line, and how many the search expects it to help.
type Choice { drafts: List<Draft>, people: Int = 0 }

pub fn restring_within(village: Village, plan: Plan, budget: Budget) -> Restringing {
  claim result.keeps_the_rules(village, plan) and price_of(result.changes) <= budget

  choice = choose(plan.carried_out(village), budget)
  restringing = Restringing.of(village, plan, choice.drafts.flat_map(draft => draft.listed()))
  people = restringing.admitted().size + restringing.lifted_count(village.supply)
  if choice.naira() != restringing.naira() or choice.people != people {
    panic("the search disagrees with a plan for the restrung wires")
  }

  if restringing.naira() > budget { panic("each step fits the budget") }
  restringing
}

fn choose(village: Village, budget: Budget) -> Choice {
  lines = split_into_lines(village)
  empty = Choice { drafts: lines.map(line => Draft.new(village, line)) }
  finished = step_by_step(village, empty, budget)
  single = single_step(village, empty, budget, finished.people)
  is_single_better = (-single.people, single.naira()) < (-finished.people, finished.naira())
  var choice = if is_single_better { single } else { finished }

  // Whether a wire is spare depends only on its own line, so the lines can go in any order.
  for edit draft in choice.drafts { draft.drop_spare_wires(village) }

  choice
}

// A line's best step, if it has one, of those that add at most `naira_left`.
data Offer { step: Step?, naira_left: Int }

fn Offer.of(draft: Draft, village: Village, naira_left: Int) -> Offer {
  Offer { step: draft.best_step(village, naira_left, :least_per_person), naira_left }
}

// Lines share no wire, so a step on another line changes nothing here but the money. A step stays
// the best unless it no longer fits, or there's more to spend than when it was found.
fn Offer.stands(self, naira_left: Int) -> Bool {
  is_too_dear = @step is some(step) and step.naira > naira_left
  naira_left <= @naira_left and not is_too_dear
}

fn step_by_step(village: Village, take choice: Choice, budget: Budget) -> Choice {
  var offers = choice.drafts.map(draft => Offer.of(draft, village, budget))
  var naira_left: Int = budget
  while best_offer(edit offers, village, choice.drafts, naira_left) is some((line, step)) {
    choice.apply(village, line, step)
    naira_left -= step.naira
    offers[line] = Offer.of(choice.drafts[line], village, naira_left)
  }

  choice
}

// Renews each offer that no longer stands, and returns the best step with its line.
fn best_offer(
  edit offers: [Offer],
  village: Village,
  drafts: [Draft],
  naira_left: Int,
) -> (Size, Step)? {
  var best: Step? = none, best_line: Size = 0
  for line, edit offer in offers {
    if not offer.stands(naira_left) { offer = Offer.of(drafts[line], village, naira_left) }
    if offer.step is some(step) and Aim.least_per_person.improves_on(step, best) {
      (best_line, best) = (line, step)
    }
  }

  (best_line, try best)
}

// Takes the step that helps most, on the lines where one could help as many as `fewest`.
fn single_step(village: Village, take choice: Choice, budget: Budget, fewest: Int) -> Choice {
  steps = choice.drafts.map(draft => draft.best_step(village, budget, :most_people, fewest))
  if Aim.most_people.find_best(steps) is some((line, step)) { choice.apply(village, line, step) }
  choice
}

fn Choice.apply(edit self, village: Village, line: Size, step: Step) {
  @drafts[line].apply(village, step)
  @people += step.people
}

fn Choice.naira(self) -> Int { @drafts.sum(draft => draft.naira()) }
