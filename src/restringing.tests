import ./model
import ./samples { Sketch, any_changes, any_village, volt }

// Gives the thick cable to both wires on the way to the far pole.
fn with_thick_route(village: Village) -> Restringing {
  changes = village.wiring.spans[..2].map(span => Change { span, cable: village.wiring.cables[1] })
  Restringing.of(village, Plan.of(village), changes)
}

test "someone who was too low is shown with the admitted connected, and may have just the minimum" {
  village = Sketch {
    loads: "hour,mill,kiln,shop\nnoon,1200,2200,800\ndusk,1200,2200,800\n",
    customers: "Mill,far,A,mill\nKiln,far,B,kiln\nForge,far,C,kiln\n",
    waiting: "Shop,far,shop\n",
  }.village()

  restringing = with_thick_route(village)
  expect restringing.naira() == 60_000 and restringing.admitted().size == 1
  expect restringing.lifted_count(village.supply) == 1
  expect restringing.were_low.map(dip => (dip.customer, dip.hour, dip.drop))
    == [(0, 0, 10 * volt), (1, 0, 11 * volt), (2, 0, 11 * volt)]
}

test "an approval stands, even if it's in the way of someone ahead" {
  village = Sketch {
    loads: "hour,kiln,home\nnoon,1400,800\n",
    waiting: "Kiln,far,kiln\n1,far,home\n2,far,home\n3,far,home\n4,far,home\n",
  }.village()

  expect with_thick_route(village).admitted().map(decision => decision.applicant) == [4]
}

test "a list does what it does in the model" (size: u8) {
  village = any_village(size)
  (plan, changes) = (Plan.of(village), any_changes(village))
  expect Restringing.of(village, plan, changes)
    == model.restringing(village, plan.decisions, model.cables_of(village, changes))
}
