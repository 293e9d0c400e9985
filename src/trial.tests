import sim
import ./line { Line, split_into_lines }
import ./plan { Plan }
import ./restringing { Restringing }
import ./samples { Sketch, any_board, any_changes, any_peaks, any_sketch, any_village }
import ./village { Village }
import ./wiring { Change }

fn savings_on(line: Line, changes: [Change]) -> List<Saving> {
  line.spans.filter_map(wire => {
    Change { span, cable } = try changes.first_where(change => change.span.row == wire.span)
    saved = span.cable.microohms(span.metres) - cable.microohms(span.metres)
    Saving { pole: wire.pole, microohms: Microohms(saved) }
  })
}

// Tries several lists in a row, since a trial keeps things from the one before.
fn expect_true_counts(village: Village) {
  plan = Plan.of(village)
  lists = List.filled_by(4, _ => any_changes(village))
  var counts = List.filled(lists.size, 0)
  for line in split_into_lines(plan.carried_out(village)) {
    baseline = Baseline.new(village.loads, line)
    var trials = Trials.new(baseline, village.supply.allowed_drop())
    for at, changes in lists {
      counts[at] += trials.run(savings_on(line, changes)).left_out.size
    }
  }

  expect counts == lists.map(changes => {
    list = Restringing.of(village, plan, changes)
    refused = list.decisions.size - list.admitted().size
    refused + list.were_low.size - list.lifted_count(village.supply)
  })
}

test "a trial leaves out as many as a plan for the restrung village" (size: u8) {
  expect_true_counts(any_village(size))
}

test "so does one for long lines from a board, with service wires" (size: u8) {
  expect_true_counts(any_board(25 + size % 25, sim.one_of([2, 40])))
}

test "so does one with a few peaks among more blocks than one group has" (size: u8) {
  loads = any_peaks("p0,p1,p2,p3", sim.one_of(["0,0,0,0", "10,0,10,20"]), 12, () => {
    List.filled_by(4, _ => "{sim.one_of([0, 100, 200, 400, 1000])}").join(",")
  })

  expect_true_counts(Sketch { ..any_sketch(size), loads }.village())
}

test "a trial that starts from another's outcome decides as a fresh one does" (size: u8) {
  first = if size % 2 == 0 { any_village(size) } else { any_board(4 + size % 20, 3) }
  village = Plan.of(first).carried_out(first)
  for line in split_into_lines(village) {
    baseline = Baseline.new(village.loads, line)
    var trials = Trials.new(baseline, village.supply.allowed_drop()), savings = List<Saving>()
    var earlier = trials.run([])
    for saving in savings_on(line, any_changes(village)) {
      savings.push(saving)
      fresh = trials.run(savings)
      if not earlier.depends_on(baseline, saving.pole) { expect_to_begin(fresh, earlier) }

      enough = sim.one_of([Size.largest(), Size(Sim.below(fresh.left_out.size + 2))])
      earlier = trials.rerun(earlier, savings, enough)
      expect_to_begin(fresh, earlier)
      expect earlier.decided == line.waiting.size or earlier.left_out.size >= enough
    }
  }
}

fn expect_to_begin(whole: Outcome, start: Outcome) {
  expect whole.left_out.first_items(start.left_out.size) == start.left_out
  for place in 0..start.decided {
    expect whole.rulings[place].phase == start.rulings[place].phase
  }
}

test "an applicant needs the minimum in an idle hour, when those further out don't count" {
  village = Sketch {
    loads: "hour,kiln,lamp\nnoon,2400,0\ndusk,0,200\n",
    customers: "1,far,A,kiln\n2,far,B,kiln\n3,far,C,kiln\n",
    waiting: "Ada,near,lamp\n",
  }.village()

  line = split_into_lines(village)[1]
  baseline = Baseline.new(village.loads, line)
  var trials = Trials.new(baseline, village.supply.allowed_drop())
  expect trials.run([Saving { pole: 2, microohms: 500_000 }]).left_out.size == 4
  expect trials.run([Saving { pole: 1, microohms: 500_000 }]).left_out.size == 3
}
