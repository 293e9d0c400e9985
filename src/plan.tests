import ./samples { Sketch, any_village }

test "every plan passes its audit" (size: u8) {
  village = any_village(size)
  expect Plan.of(village).passes_audit(village)
}

test "the audit catches an upgrade of the wrong wire" {
  village = Sketch { waiting: "Mill,far,mill\n" }.village()
  plan = Plan.of(village)
  upgrade = plan.upgrade else panic("a thick wire on its route admits the mill")
  wrong = Upgrade { ..upgrade, span: village.wiring.spans[2] }
  expect not Plan { ..plan, upgrade: wrong }.passes_audit(village)
}

test "those who are too low already are listed in the file's order, whatever their line" {
  village = Sketch {
    loads: "hour,kiln,lamp\nnoon,2100,0\ndusk,2200,0\n",
    customers: "Ada,side,A,kiln\nBola,near,B,kiln\nChidi,plant,B,kiln\nDayo,side,A,lamp\n",
  }.village()

  expect Plan.of(village).already_low
    == [0, 1, 3].map(customer => Dip { customer, hour: 1, drop: 11_000_000_000 })
}
