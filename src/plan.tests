import sim
import ./model
import ./samples { Sketch, any_peaks, any_village, volt }
import ./supply { Supply }
import ./wiring { Change }

test "every plan passes its audit" (size: u8) {
  village = any_village(size)
  expect Plan.of(village).passes_audit(village)
}

test "the audit catches an upgrade of the wrong wire" {
  village = Sketch { waiting: "Mill,far,mill\n" }.village()
  plan = Plan.of(village)
  upgrade = plan.upgrade else panic("a thick wire on its route admits the mill")
  wrong = Upgrade { ..upgrade, change: Change { ..upgrade.change, span: village.wiring.spans[2] } }
  expect not Plan { ..plan, upgrade: wrong }.passes_audit(village)
}

test "those who are too low already are listed in the file's order, whatever their line" {
  village = Sketch {
    loads: "hour,kiln,lamp\nnoon,2100,0\ndusk,2200,0\n",
    customers: "Ada,side,A,kiln\nBola,near,B,kiln\nChidi,plant,B,kiln\nDayo,side,A,lamp\n",
  }.village()

  expect Plan.of(village).already_low
    == [0, 1, 3].map(customer => Dip { customer, hour: 1, drop: 11 * volt })
}

test "those who are too low already are those of the model" (size: u8) {
  village = any_village(size)
  expect Plan.of(village).already_low == model.already_low(village)
}

fn model_plan(village: Village) -> Plan {
  Plan {
    already_low: model.already_low(village),
    decisions: model.decide(village, village.connected, village.waiting),
    upgrade: model.best_upgrade(village),
  }
}

// The claims say nothing of ties, or of a run that panics. These tests are for those.
test "a few equal peaks among more blocks than one group has give the model's plan" (_seed: u8) {
  peaks = ["400,0,0", "400,600,0", "0,600,1200", "0,0,1200"]
  village = Sketch {
    loads: any_peaks(
      "home,shop,mill",
      sim.one_of(["0,0,0", "10,0,10"]),
      8,
      () => sim.one_of(peaks),
    ),
    customers: "Ada,far,A,home\nMill,far,B,mill\nBola,near,C,shop\n",
    waiting: "1,far,shop\n2,far,mill\n3,near,home\n",
  }.village()

  expect village.loads.peaks.size == 2
  expect Plan.of(village) == model_plan(village)
}

test "the longest route and the largest total current overflow nothing" {
  village = Sketch {
    cables: "bad,1000,1\nbetter,999.999,2\nbest,0.001,1000000000\n",
    wires: "plant,near,999,bad\nnear,far,1,bad\n",
    loads: "hour,city,town,lamp\nnoon,200000000,199999998,2\ndusk,0,199999998,1\n",
    customers: "Lagos,far,A,city\n",
    waiting: "Ibadan,far,town\nAda,far,lamp\n",
  }.village()

  plan = Plan.of(village)
  expect plan == model_plan(village) and plan.upgrade?.change.cable.name.value == "best"
}

test "when no drop is allowed, only those who cause and have none are approved" {
  sketch = Sketch {
    customers: "Ada,far,A,lamp\n",
    waiting: "1,near,none\n2,plant,mill\n3,side,lamp\n",
  }

  village = Village.read(Supply { source: 200, minimum: 200 }, sketch.sheets())
  plan = Plan.of(village)
  expect plan == model_plan(village)
  expect approved_connections(plan.decisions)
    == [Connection { customer: 1, phase: :b }, Connection { customer: 2, phase: :a }]
}
