import ./model
import ./samples { Sketch, any_budget, any_hamlet, any_street, with_wishes }
import ./wiring { Change }

// Returns the price, and then each wire's far pole and new cable.
fn summary(sketch: Sketch, budget: Budget) -> Text {
  village = sketch.village()
  list = restring_within(village, Plan.of(village), budget)
  expect list == model.within_budget(village, budget)
  wires = list.changes.map(change => {
    "{village.wiring.pole_names[change.span.pole]} {change.cable.name}"
  })

  "{list.naira()}: {wires.join(", ")}"
}

const kilns = "hour,small,large\nnoon,3000,9000\n"

test "the list is that of the model" (size: u8) {
  (village, budget) = (any_hamlet(size), Budget(any_budget()))
  expect restring_within(village, Plan.of(village), budget) == model.within_budget(village, budget)
}

test "a list has no spare wire, and helps just those whom its steps did" (size: u8) {
  (village, budget) = (any_street(size), Budget(any_budget()))
  plan = Plan.of(village)
  list = restring_within(village, plan, budget)
  cables = model.cables_of(village, list.changes)
  expect model.spare_wires(village, plan.decisions, cables) == []
  expect model.helped_by(village, plan.decisions, cables)
    == model.helped_by(village, plan.decisions, model.chosen(village, plan.decisions, budget))
  expect list == model.within_budget(village, budget)
}

test "the list helps at least as many as any one wire within the budget" (size: u8) {
  (village, budget) = (any_hamlet(size), Budget(any_budget()))
  plan = Plan.of(village)
  list = restring_within(village, plan, budget)
  for span in village.wiring.spans {
    for cable in village.wiring.cables.filter(cable => cable.ohms_per_km < span.cable.ohms_per_km) {
      if cable.naira_per_metre * span.metres > budget { continue }
      cables = model.cables_of(village, [Change { span, cable }])
      expect list.admitted().size + list.lifted_count(village.supply)
        >= model.helped_by(village, plan.decisions, cables).size
    }
  }
}

test "a wire that's chosen twice is paid for once" {
  sketch = Sketch {
    cables: "thin,5,100\nthick,2.5,100\nheavy,1,500\n",
    loads: kilns,
    waiting: "1,near,small\n2,near,large\n3,side,small\n",
  }

  expect summary(sketch, 60_000) == "60000: near heavy, side thick"
  expect summary(sketch, 59_999) == "20000: near thick, side thick"
}

test "a tie goes to the far wire that's first in wires.csv, and then to the first cable" {
  sketch = Sketch {
    cables: "thin,5,100\ntwin,2.5,300\nthick,2,300\n",
    wires: "plant,a,1,thick\nplant,b,1,thick\nb,right,100,thin\na,left,100,thin\n",
    loads: kilns,
    waiting: "Ada,left,small\nBola,right,small\n",
  }

  expect summary(sketch, 30_000) == "30000: right twin"
}

test "a wish can change which wire is best, with a budget and without" {
  // With a thick wire to near, the shop leaves phase C to the kiln only if it wants another.
  (wish, best) = each(("", "side"), ("C", "side"), ("A", "near"))
  sketch = Sketch {
    wires: "plant,side,100,thin\nplant,near,100,thin\n",
    loads: "hour,lamp,shop,kiln\nnoon,200,3000,4000\n",
    customers: "Ada,near,A,lamp\nBola,near,B,lamp\n",
    waiting_columns: with_wishes,
    waiting: "1,near,shop,{wish}\n2,near,kiln,\n3,side,shop,\n",
  }

  village = sketch.village()
  upgrade = Plan.of(village).upgrade else panic("either wire admits a shop")
  expect village.wiring.pole_names[upgrade.change.span.pole] == best
  expect summary(sketch, 30_000) == "30000: {best} thick"
}

test "a free cable needs no budget, and goes on no more wires than it has to" {
  sketch = Sketch {
    cables: "thin,5,100\ngift,2.5,0\n",
    wires: "near,far,100,thin\nplant,near,100,thin\n",
    waiting: "Mill,far,mill\n",
  }

  expect summary(sketch, 0) == "0: far gift"
}

test "a wire that was needed can be spare once a cheaper one is left out" {
  sketch = Sketch {
    cables: "thin,5,100\nthick,2.5,200\nheavy,1,400\n",
    wires: "plant,a,20,thin\na,e,10,thin\na,d,30,thin\na,b,30,thin\nb,c,10,thin\n",
    loads: "hour,mill,pump,kiln\nnoon,6000,7000,8000\n",
    customers: "Ada,e,C,mill\nBola,e,B,kiln\n",
    waiting: "1,d,mill\n2,d,kiln\n3,c,mill\n4,b,kiln\n5,d,kiln\n6,a,kiln\n7,c,pump\n8,e,kiln\n",
  }

  expect summary(sketch, 1_000_000) == "32000: a heavy, d heavy, b heavy"
}

test "a step with a negative price frees money for another line" {
  var waiting = ""
  for place, (pole, load, count) in [
    ("far", "lamp", 3),
    ("near", "kiln", 3),
    ("near", "shop", 12),
    ("side", "shop", 1),
  ] {
    for number in 0..count { waiting += "{place}.{number},{pole},{load}\n" }
  }

  sketch = Sketch {
    cables: "bad,50,1\nthin,5,100\nthick,0.625,300\nbargain,0.5,200\n",
    wires: "plant,near,100,thin\nnear,middle,200,thick\nmiddle,far,100,bad\nplant,side,50,thin\n",
    loads: "hour,lamp,kiln,shop\nnoon,200,20000,4200\n",
    waiting,
  }

  // The near wire is thick at first, since the bargain would let the kilns shut out the shops. The
  // far wire then spends the rest, and its lamps keep the kilns out.
  expect summary(sketch, 30_000) == "30000: near thick"
  expect summary(sketch, 40_000) == "40000: near bargain, far thin, side bargain"
}

test "the longest route, the largest current and the highest prices overflow nothing" {
  sketch = Sketch {
    cables: "bad,1000,1\nbetter,999.999,2\nbest,0.001,1000000000\nlong,0.002,1000000000\n",
    wires: "plant,near,999,bad\nnear,far,1,bad\nplant,side,500000000,long\n",
    loads: "hour,city,town,lamp\nnoon,200000000,199999996,2\ndusk,0,199999996,1\n",
    customers: "Lagos,far,A,city\n",
    waiting: "Ibadan,far,town\nAda,far,lamp\nBola,side,lamp\n",
  }

  expect summary(sketch, 1_000_000_000_000) == "999000000000: near best"
}
