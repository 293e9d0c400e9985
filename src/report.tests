import ./budget { restring_within }
import ./samples { Sketch, any_budget, any_hamlet, any_sketch }

// Returns the report without a budget, and then the one with it.
fn both_reports(village: Village, budget: Budget) -> Text {
  plan = Plan.of(village)
  report(village, plan)
    + report_within(village, plan, budget, restring_within(village, plan, budget))
}

test "a line says \"as wanted\" just when it gives the phase that was wanted" (size: u8) {
  village = any_hamlet(size)
  for line in both_reports(village, Budget(any_budget())).lines() {
    expect line.contains("as wanted") == village.customers.any(customer => {
      customer.wanted is some(phase) and line.contains(". {customer.name}: phase {phase.letter}")
    })
  }
}

test "a column of blank wishes changes no report" (size: u8) {
  sketch = any_sketch(size)
  rows = sketch.waiting.lines().map(row => row.cut_last(',').0)
  blank = Sketch { ..sketch, waiting: rows.map(row => "{row},\n").join("") }
  without = Sketch { ..sketch, waiting_columns: "name,pole,load", waiting: rows.join("\n") }
  budget = Budget(any_budget())
  expect both_reports(blank.village(), budget) == both_reports(without.village(), budget)
}

test "a warning comes under a count just when one connection follows another" (size: u8) {
  warning =
    `Each "at worst" leaves out later connections, which may lower it as far as the minimum.`
  for section in both_reports(any_hamlet(size), Budget(any_budget())).split_text("\n\n") {
    lines = section.lines()
    if section.count("At worst") < 2 {
      expect not lines.has(warning)
    } else {
      count = lines.find_where(line => {
        line.starts_with("Approved") or line.starts_with("It would admit")
      }) else panic("connections are counted")

      expect lines[count + 1] == warning and section.count(warning) == 1
    }
  }
}
