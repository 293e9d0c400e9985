import ./model
import ./plan { Plan }
import ./samples { Sketch, any_village, three_homes, volt, with_wishes, year_with_one_peak }

fn decisions_for(village: Village) -> List<Decision> { Plan.of(village).decisions }

// Returns each applicant's phase, or a dash for a refusal.
fn phases(sketch: Sketch) -> Text {
  decisions_for(sketch.village())
    .map(decision => if decision.verdict is :approved(phase, _) { phase.letter } else { "-" })
    .join("")
}

test "each applicant goes on the phase with the most room" {
  expect phases(Sketch { waiting: "1,near,home\n2,near,lamp\n3,near,lamp\n4,near,lamp\n" })
    == "ABCB"
}

test "the last place goes to whoever is ahead, and a refusal doesn't stop the list" {
  waiting = "1,far,home\n2,far,home\n3,far,home\n4,far,home\n5,far,lamp\n"
  expect phases(Sketch { waiting }) == "ABC-A"
}

test "a large load that's first isn't passed over for more small ones" {
  sketch = Sketch {
    loads: "hour,big,small\nnoon,1000,200\n",
    customers: "Ada,far,B,big\nBola,far,C,big\n",
    waiting: "1,far,big\n2,far,small\n3,far,small\n",
  }

  expect phases(sketch) == "A--"
}

test "the chosen voltage itself is allowed, and a watt more isn't" {
  loads = "hour,exact,over\nnoon,2000,2001\n"
  expect phases(Sketch { loads, waiting: "1,near,over\n2,near,exact\n" }) == "-A"
}

test "a load fits if its hours differ from its neighbors'" {
  expect phases(Sketch { customers: three_homes, waiting: "1,near,home\n2,near,mill\n" }) == "-A"
}

test "a customer who's too low already only blocks those who would make it worse" {
  sketch = Sketch {
    customers: "Ada,far,A,mill\nBola,far,B,mill\nChidi,far,C,mill\n",
    waiting: "1,near,home\n2,near,lamp\n3,side,home\n4,far,lamp\n5,plant,mill\n",
  }

  // The fourth would lower nobody at noon, but would be too low then themselves.
  expect phases(sketch) == "-AA-A"
}

test "a wish comes before the most room, until its phase is full" {
  waiting = "1,near,home,C\n2,near,home,C\n3,near,home,C\n4,near,home,C\n5,near,lamp,C\n"
  expect phases(Sketch { waiting_columns: with_wishes, waiting }) == "CCABC"
}

test "a wish is met at the chosen voltage itself, and not with a watt more" {
  sketch = Sketch {
    loads: "hour,half,over\nnoon,1000,1001\n",
    customers: "Ada,near,B,half\n",
    waiting_columns: with_wishes,
    waiting: "1,near,over,B\n2,near,half,B\n",
  }

  expect phases(sketch) == "AB"
}

test "a wish can't lower a customer who's too low already" {
  sketch = Sketch {
    customers: "Ada,far,B,mill\n",
    waiting_columns: with_wishes,
    waiting: "1,near,home,B\n2,near,lamp,B\n",
  }

  expect phases(sketch) == "AB"
}

test "a wish can take the last place from someone behind, but not from someone ahead" {
  sketch = Sketch {
    loads: "hour,kiln,lamp\nnoon,2000,200\n",
    customers: "Ada,near,A,lamp\nBola,near,B,lamp\n",
    waiting_columns: with_wishes,
  }

  expect phases(Sketch { ..sketch, waiting: "1,near,lamp,A\n2,near,kiln,\n" }) == "AC"
  expect phases(Sketch { ..sketch, waiting: "1,near,lamp,C\n2,near,kiln,\n" }) == "C-"
  expect phases(Sketch { ..sketch, waiting: "1,near,kiln,\n2,near,lamp,C\n" }) == "CA"
}

test "one bad hour in a year is enough for a refusal, and it's named" {
  bad_hour = each(0, 4000, 8759)
  loads = year_with_one_peak(bad_hour)
  dip = Dip { customer: 0, hour: bad_hour, drop: 11 * volt }
  expect decisions_for(Sketch { loads, waiting: "Shop,far,shop\n" }.village())
    == [Decision { applicant: 0, verdict: :refused([dip, dip, dip]) }]
}

test "the decisions are those of the model" (size: u8) {
  village = any_village(size)
  expect decisions_for(village) == model.decide(village, village.connected, village.waiting)
}
