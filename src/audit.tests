import ./admission { Verdict }
import ./model
import ./samples { Sketch, any_village }

const dusk = 1

fn dip(customer: Size, hour: Size, volts: Int) -> Dip {
  Dip { customer, hour, drop: volts * 1_000_000_000 }
}

// Audits a verdict for each applicant.
fn accepts(sketch: Sketch, verdicts: [Verdict]) -> Bool {
  village = sketch.village()
  decisions = List.filled_by(verdicts.size, place => Decision {
    applicant: village.waiting[place],
    verdict: verdicts[place],
  })

  is_sound(village, village.wiring.network, village.connected, decisions)
}

test "an approval that takes a customer too low is caught" {
  sketch = Sketch { customers: "Ada,far,A,home\n", waiting: "Bola,near,home\n" }
  expect accepts(sketch, [:approved(:b, dip(1, dusk, 4))])
  expect not accepts(sketch, [:approved(:a, dip(1, dusk, 8))])
}

test "an approval that takes the applicant, or an earlier one, too low is caught" {
  expect not accepts(Sketch { waiting: "Mill,far,mill\n" }, [:approved(:c, dip(0, dusk, 0))])

  sketch = Sketch { waiting: "Ada,far,home\nBola,near,home\n" }
  expect not accepts(sketch, [:approved(:a, dip(0, dusk, 8)), :approved(:a, dip(1, dusk, 8))])
}

test "a customer who's too low already may not be lowered further" {
  idle_at_noon = Sketch { customers: "Mill,far,A,mill\n", waiting: "Bola,near,lamp\n" }
  expect accepts(idle_at_noon, [:approved(:a, dip(1, dusk, 1))])

  busy_at_noon = Sketch { ..idle_at_noon, waiting: "Bola,near,home\n" }
  expect not accepts(busy_at_noon, [:approved(:a, dip(1, dusk, 4))])
}

test "an approval with the wrong voltage is caught" {
  expect not accepts(Sketch { waiting: "Ada,far,home\n" }, [:approved(:a, dip(0, dusk, 7))])
}

test "a refusal has to name someone on each phase who'd really be too low" {
  sketch = Sketch {
    customers: "Ada,far,A,home\nBola,far,B,home\nChidi,far,C,home\n",
    waiting: "Dayo,near,home\n",
  }

  (on_a, on_b) = (dip(0, dusk, 12), dip(1, dusk, 12))
  expect accepts(sketch, [:refused([on_a, on_b, dip(2, dusk, 12)])])

  // These have the wrong drop, the wrong hour, the wrong phase, and a drop that's allowed.
  on_c = each(dip(2, dusk, 13), dip(2, 0, 12), dip(0, dusk, 12), dip(3, dusk, 8))
  expect not accepts(sketch, [:refused([on_a, on_b, on_c])])
}

test "a refusal can't blame an applicant for someone they don't affect" {
  sketch = Sketch {
    customers: "Ada,far,A,mill\nBola,far,B,mill\nChidi,far,C,mill\n",
    waiting: "Dayo,side,home\n",
  }

  expect not accepts(sketch, [:refused([dip(0, 0, 12), dip(1, 0, 12), dip(2, 0, 12)])])
}

test "the model's decisions pass" (size: u8) {
  village = any_village(size)
  decisions = model.decide(village, village.connected, village.waiting)
  expect is_sound(village, village.wiring.network, village.connected, decisions)
}
