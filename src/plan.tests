import ./samples { Sketch, any_village }

test "every plan passes its audit" (size: u8) {
  village = any_village(size)
  expect Plan.of(village).passes_audit(village)
}

test "the audit catches an upgrade of the wrong wire" {
  village = Sketch { waiting: "Mill,far,mill\n" }.village()
  plan = Plan.of(village)
  upgrade = plan.upgrade else panic("a thick wire on its route admits the mill")
  wrong = Upgrade { ..upgrade, span: village.wiring.spans[2] }
  expect not Plan { ..plan, upgrade: wrong }.passes_audit(village)
}
