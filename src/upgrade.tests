import ./model
import ./plan { Plan }
import ./samples { Sketch, any_village, three_homes }

fn upgrade_for(village: Village) -> Upgrade? { Plan.of(village).upgrade }

// Returns the pole that the wire feeds, the cable, and the names of those it admits.
fn summary(sketch: Sketch) -> Text {
  village = sketch.village()
  upgrade = upgrade_for(village) else return "none"
  names = upgrade.admitted.map(decision => village.customers[decision.applicant].name)
  change = upgrade.change
  "{village.wiring.pole_names[change.span.pole]} {change.cable.name}: {names.join(" ")}"
}

test "the wire that carries both loads is the one to upgrade" {
  // It cuts Ada's drop from 12 V to 8 V. The far wire would cut it to 10 V, and costs more.
  sketch = Sketch {
    wires: "near,far,200,thick\nplant,near,100,thin\n",
    cables: "thin,5,100\nthick,2.5,300\nheavy,1.25,500\n",
    customers: three_homes,
    waiting: "Dayo,near,home\n",
  }

  expect summary(sketch) == "near thick: Dayo"
}

test "more applicants count for more than a lower price" {
  sketch = Sketch {
    cables: "thin,5,100\nthick,2.5,300\nheavy,0.5,9000\n",
    customers: three_homes,
    waiting: "1,near,home\n2,near,home\n3,near,home\n4,near,home\n5,near,home\n6,near,home\n7,near,home\n",
  }

  expect summary(sketch) == "near heavy: 1 2 3 4 5 6 7"
  expect summary(Sketch { ..sketch, cables: "thin,5,100\nthick,2.5,300\n" })
    == "near thick: 1 2 3 4 5 6"
}

test "there's no upgrade if nobody is refused, no cable is thicker, or none is thick enough" {
  expect summary(Sketch { waiting: "Ada,far,home\n" }) == "none"
  expect summary(Sketch { cables: "thin,5,100\n", waiting: "Mill,far,mill\n" }) == "none"
  expect summary(Sketch { loads: "hour,mill\nnoon,9000\n", waiting: "Mill,far,mill\n" }) == "none"
}

test "an upgrade can admit twenty more on each phase, in waiting order" {
  var waiting = ""
  for place in 0..100 { waiting += "{place},near,lamp\n" }

  // Each phase takes 10 lamps on the thin cable, and 30 on the heavy one.
  village = Sketch { cables: "thin,5,100\nheavy,1.65,300\n", waiting }.village()
  expect upgrade_for(village)?.admitted.map(decision => decision.applicant)
    == village.waiting[30..90]
}

test "the upgrade is that of the model" (size: u8) {
  village = any_village(size)
  expect upgrade_for(village) == model.best_upgrade(village)
}

test "of equal upgrades on two lines, the first in wires.csv is chosen" {
  // Lines are numbered from their first wires, which are in the other order here.
  sketch = Sketch {
    wires: "plant,a,1,thick\nplant,b,1,thick\nb,right,100,thin\na,left,100,thin\n",
    loads: "hour,kiln\nnoon,3000\n",
    waiting: "Ada,left,kiln\nBola,right,kiln\n",
  }

  expect summary(sketch) == "right thick: Bola"
}

test "an upgrade may bring someone to exactly the minimum" {
  sketch = Sketch {
    loads: "hour,over,exact\nnoon,4001,4000\n",
    waiting: "1,near,over\n2,near,exact\n",
  }

  expect summary(sketch) == "near thick: 2"
}
