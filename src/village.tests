import ./samples { Sketch, with_wishes }

fn mistake_in(sketch: Sketch) -> Text {
  _ = sketch.village() catch e { return e.text() }
  "none"
}

test "customers and applicants are read in order, with their loads as currents" {
  village = Sketch {
    customers: "Ada,far,B,home\nBola,plant,c,lamp\n",
    waiting: "Mill,near,mill\nChidi,side,home\n",
  }.village()

  expect village.hours == ["noon", "dusk"]
  expect village.customers.map(customer => customer.name) == ["Ada", "Bola", "Mill", "Chidi"]
  expect village.customers.map(customer => village.wiring.pole_names[customer.pole])
    == ["far", "plant", "near", "side"]
  expect village.connected
    == [Connection { customer: 0, phase: :b }, Connection { customer: 1, phase: :c }]
  expect village.waiting == [2, 3]
  expect [0, 1].map(hour => village.milliamps(0, hour)) == [1000, 4000]
  expect [0, 1].map(hour => village.milliamps(2, hour)) == [6000, 0]
}

test "a bad customer is named" {
  expect mistake_in(Sketch { customers: "Ada,far,D,home\n" })
    == "customers.csv, line 2: phase: has to be A, B or C"
  expect mistake_in(Sketch { customers: "Ada,moon,A,home\n" })
    == "customers.csv, line 2: no wire goes to moon"
  expect mistake_in(Sketch { waiting: "Ada,far,kiln\n" })
    == "waiting.csv, line 2: there's no load called kiln"
  expect mistake_in(Sketch { customers: "Ada,far,A,home\n", waiting: "Ada,near,home\n" })
    == "waiting.csv, line 2: Ada is listed twice"
}

fn wishes_in(sketch: Sketch) -> List<Phase?> {
  sketch.village().customers.map(customer => customer.wanted)
}

test "a wish is a phase in either case, or blank, with any spaces around it" {
  cells = ["A", "b", " c ", "\u{a0}B\t", "\" a\"", "", " ", "\u{a0}", "\"\""]
  waiting = List.filled_by(cells.size, at => "{cells[at]},{at},far,home\n").join("")
  expect wishes_in(Sketch { waiting_columns: "wanted_phase,name,pole,load", waiting })
    == [:a, :b, :c, :b, :a, none, none, none, none]
}

test "anything else is a mistake" {
  cell = each("AB", "A B", "D", "1", "-", "any", "\u{410}", "\u{200b}")
  waiting = "Ada,far,home,A\nEze,far,home,{cell}\n"
  expect mistake_in(Sketch { waiting_columns: with_wishes, waiting })
    == "waiting.csv, line 3: wanted_phase: has to be A, B, C or blank"
}

test "only the column of wishes may be left out" {
  expect wishes_in(Sketch { waiting: "Ada,far,home\n" }) == [none]
  expect mistake_in(Sketch { waiting_columns: "name,pole,wanted_phase" })
    == "waiting.csv: there's no column called load"
}

test "a no-break space after a name doesn't make it someone else's" {
  expect mistake_in(Sketch { customers: "Ada,far,A,home\n", waiting: "Ada\u{a0},near,home\n" })
    == "waiting.csv, line 2: Ada is listed twice"
}

test "a load that's missing, negative or not whole is refused" {
  watts = each("", "-1", "1.5", "many", "4294967296")
  expect mistake_in(Sketch { loads: "hour,home\nnoon,{watts}\n" })
    == "loads.csv, line 2: home: has to be whole watts, from 0 to 4,294,967,295"
}

test "loads need hours, each with a label of its own" {
  expect mistake_in(Sketch { loads: "" }) == "loads.csv: the first column has to be hour"
  expect mistake_in(Sketch { loads: "home\n5\n" }) == "loads.csv: the first column has to be hour"
  expect mistake_in(Sketch { loads: "hour,home\n" }) == "loads.csv: there are no hours"
  expect mistake_in(Sketch { loads: "hour,\nnoon,1\n" })
    == "loads.csv: a heading can't be blank or have control characters"
  expect mistake_in(Sketch { loads: "hour,home\n,1\n" })
    == "loads.csv, line 2: hour: can't be blank or have control characters"
  expect mistake_in(Sketch { loads: "hour,home\nnoon,1\nnoon,2\n" })
    == "loads.csv, line 3: the hour noon is listed twice"
}

test "the total current has a limit" {
  expect mistake_in(Sketch { loads: "hour,city\nnoon,400000001\n" })
    == "loads.csv, line 2: the loads come to more than 2,000,000 amps"

  full = Sketch { loads: "hour,city,lamp\nnoon,400000000,1\n", customers: "Lagos,far,A,city\n" }
  expect mistake_in(full) == "none"
  expect mistake_in(Sketch { ..full, waiting: "Ada,far,lamp\n" })
    == "waiting.csv, line 2: the loads come to more than 2,000,000 amps"
}
