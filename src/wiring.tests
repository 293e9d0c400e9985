const two_cables = "thin,1.91,900\nthick,0.443,3000\n"

fn read_wiring(cables: Str, wires: Str) -> Wiring {
  Wiring.read(
    Sheet { file: "cables.csv", text: "cable,ohms_per_km,naira_per_metre\n{cables}" },
    Sheet { file: "wires.csv", text: "from,to,metres,cable\n{wires}" },
  )
}

fn mistake_in(cables: Str = two_cables, wires: Str = "") -> Text {
  _ = read_wiring(cables, wires) catch e { return e.text() }
  "none"
}

test "wires are read in any order, with the resistance of a round trip" {
  wiring = read_wiring(two_cables, "market, well, 50, thin\nplant,market,100,thick\n")
  expect wiring.pole_names == ["plant", "market", "well"]
  expect wiring.network.wires[1..]
    == [Wire { from: 0, microohms: 88_600 }, Wire { from: 1, microohms: 191_000 }]
  expect wiring.spans.map(span => span.pole) == [2, 1]
}

test "wires that aren't a tree from the plant are refused" {
  expect mistake_in(wires: "plant,a,1,thin\nplant,b,1,thin\na,b,1,thin\n")
    == "wires.csv, line 4: b already has power, and wires can't form a ring"
  expect mistake_in(wires: "a,plant,1,thin\n")
    == "wires.csv, line 2: plant already has power, and wires can't form a ring"
  expect mistake_in(wires: "plant,a,1,thin\nb,c,1,thin\nc,b,1,thin\n")
    == "wires.csv, line 3: no wires lead from plant to b"
}

test "a route's resistance has a limit" {
  expect mistake_in("bad,1000,1\n", "plant,a,999,bad\na,b,1,bad\n") == "none"
  expect mistake_in("bad,1000,1\n", "plant,a,999,bad\na,b,2,bad\n")
    == "wires.csv, line 3: the route to b has more than 2,000 ohms"
  expect mistake_in("bad,1000000,1\n", "plant,a,1000000000,bad\n")
    == "wires.csv, line 2: the route to a has more than 2,000 ohms"
}

test "a bad cell is named" {
  expect mistake_in(wires: "plant,a,1,gold\n")
    == "wires.csv, line 2: cables.csv has no cable called gold"
  expect mistake_in(wires: "plant,a,0,thin\n")
    == "wires.csv, line 2: metres: has to be from 1 to 1,000,000,000"
  expect mistake_in(wires: "plant, ,1,thin\n")
    == "wires.csv, line 2: to: can't be blank or have control characters"
  expect mistake_in("thin,0,1\n")
    == "cables.csv, line 2: ohms_per_km: has to be from 0.001 to 1,000,000"
  expect mistake_in("thin,1,1\nthin,2,2\n") == "cables.csv, line 3: thin is listed twice"
  expect mistake_in("thin,0.4435,1\n")
    == "cables.csv, line 2: ohms_per_km: must be a number with at most 3 decimal places"
  expect mistake_in(wires: "plant,a,1\n")
    == "wires.csv, line 2: a row has a different number of cells than the header"
}

test "a file with no heading isn't taken for one with no rows" {
  sheet = Sheet { file: "wires.csv", text: each("", "plant,a,1,thin\n") }
  expect sheet.rows<WireRow>() fails sheet.mistake(none, "there's no column called from")
}
