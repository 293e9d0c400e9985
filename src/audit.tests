import sim
import ./admission { Verdict }
import ./model
import ./plain_audit { plain_is_sound }
import ./samples { Sketch, any_village, three_homes, volt, year_with_one_peak }

const dusk = 1

fn dip(customer: Size, hour: Size, volts: Int) -> Dip { Dip { customer, hour, drop: volts * volt } }

// Audits a verdict for each applicant.
fn accepts(sketch: Sketch, verdicts: [Verdict]) -> Bool {
  village = sketch.village()
  decisions = List.filled_by(verdicts.size, place => Decision {
    applicant: village.waiting[place],
    verdict: verdicts[place],
  })

  is_passed = is_sound(village, village.wiring.network, village.connected, decisions)
  expect is_passed == plain_is_sound(village, village.wiring.network, village.connected, decisions)
  is_passed
}

test "an approval that takes a customer too low is caught" {
  sketch = Sketch { customers: "Ada,far,A,home\n", waiting: "Bola,near,home\n" }
  expect accepts(sketch, [:approved(:b, dip(1, dusk, 4))])
  expect not accepts(sketch, [:approved(:a, dip(1, dusk, 8))])
}

test "an approval that takes the applicant, or an earlier one, too low is caught" {
  expect not accepts(Sketch { waiting: "Mill,far,mill\n" }, [:approved(:c, dip(0, dusk, 0))])

  sketch = Sketch { waiting: "Ada,far,home\nBola,near,home\n" }
  expect not accepts(sketch, [:approved(:a, dip(0, dusk, 8)), :approved(:a, dip(1, dusk, 8))])
}

test "a customer who's too low already may not be lowered further" {
  idle_at_noon = Sketch { customers: "Mill,far,A,mill\n", waiting: "Bola,near,lamp\n" }
  expect accepts(idle_at_noon, [:approved(:a, dip(1, dusk, 1))])

  busy_at_noon = Sketch { ..idle_at_noon, waiting: "Bola,near,home\n" }
  expect not accepts(busy_at_noon, [:approved(:a, dip(1, dusk, 4))])
}

test "an approval with the wrong voltage is caught" {
  expect not accepts(Sketch { waiting: "Ada,far,home\n" }, [:approved(:a, dip(0, dusk, 7))])
}

test "a refusal has to name someone on each phase who'd really be too low" {
  sketch = Sketch { customers: three_homes, waiting: "Dayo,near,home\n" }
  (on_a, on_b) = (dip(0, dusk, 12), dip(1, dusk, 12))
  expect accepts(sketch, [:refused([on_a, on_b, dip(2, dusk, 12)])])

  // These have the wrong drop, the wrong hour, the wrong phase, and a drop that's allowed.
  on_c = each(dip(2, dusk, 13), dip(2, 0, 12), dip(0, dusk, 12), dip(3, dusk, 8))
  expect not accepts(sketch, [:refused([on_a, on_b, on_c])])
}

test "a refusal can't blame an applicant for someone they don't affect" {
  sketch = Sketch {
    customers: "Ada,far,A,mill\nBola,far,B,mill\nChidi,far,C,mill\n",
    waiting: "Dayo,side,home\n",
  }

  expect not accepts(sketch, [:refused([dip(0, 0, 12), dip(1, 0, 12), dip(2, 0, 12)])])
}

test "the model's decisions pass" (size: u8) {
  village = any_village(size)
  decisions = model.decide(village, village.connected, village.waiting)
  expect is_sound(village, village.wiring.network, village.connected, decisions)
}

// Returns the model's dip as it is, or with one thing changed.
fn altered(village: Village, true_dip: Dip) -> Dip {
  match Sim.below(12) {
    0 => Dip { ..true_dip, customer: Sim.below(village.customers.size) }
    1 => Dip { ..true_dip, hour: Sim.below(village.hours.size) }
    2 => Dip { ..true_dip, drop: true_dip.drop + sim.one_of([-1, 1]) }
    else => true_dip
  }
}

// Most of these have true dips, so that it's often the harm that has to be caught.
test "careless decisions are judged as the plain audit judges them" (size: u8) {
  village = any_village(size)
  network = village.wiring.network
  var connected = copy village.connected, decisions = List<Decision>()
  for applicant in village.waiting.first_items(12) {
    dips = Phase.all.map(phase => {
      altered(village, model.worst_dip(village, connected, Connection {
        customer: applicant,
        phase,
      }))
    })

    chosen = sim.one_of(Phase.all)
    verdict: Verdict = if Sim.below(3) == 0 {
      :refused([dips[0], dips[1], dips[2]])
    } else {
      :approved(chosen, dips[Int(chosen)])
    }

    decisions.push(Decision { applicant, verdict })
    is_passed = plain_is_sound(village, network, village.connected, decisions)
    expect is_sound(village, network, village.connected, decisions) == is_passed
    if not is_passed {
      _ = decisions.pop()
    } else if verdict is :approved(phase, _) {
      connected.push(Connection { customer: applicant, phase })
    }
  }
}

test "harm in one hour of a year is caught" {
  bad_hour = each(0, 4000, 8759)
  loads = year_with_one_peak(bad_hour)
  expect not accepts(Sketch { loads, waiting: "Shop,far,shop\n" }, [:approved(:a, dip(0, 1, 1))])
  expect accepts(Sketch { loads, waiting: "Shop,near,shop\n" }, [
    :approved(:a, Dip { customer: 0, hour: 1, drop: volt / 2 }),
  ])
}
