// Networks and villages that several modules' tests use.
import sim
import ./line { Member }
import ./loads { Loads }
import ./network { Network, Wire, plant }
import ./scale { Scale }
import ./sheet { Sheet }
import ./supply { Supply }
import ./village { Sheets, Village }
import ./wiring { Change }

pub const volt = 1_000_000_000  // in nanovolts, as drops are

// plant ─100─ 1 ─20─ 2
//   │         └──3── 3
//   └────7─── 4
pub fn forked() -> Network {
  var network = Network.new()
  for (from, microohms) in [(0, 100), (1, 20), (1, 3), (0, 7)] {
    _ = network.extend(Wire { from, microohms: i32(microohms) })
  }

  network
}

// Draws a tree that has both long lines and forks.
pub fn any_network(wire_count: Size) -> Network {
  var network = Network.new()
  for last in 0..wire_count {
    from = if Sim.below(2) == 0 { last } else { Sim.below(last + 1) }
    _ = network.extend(Wire { from, microohms: i32(1 + Sim.below(1_000_000)) })
  }

  network
}

// Draws loads of which some fit in a byte and some don't.
pub fn any_loads(width: Size, hour_count: Size) -> Loads {
  tops = List.filled_by(width, _ => sim.one_of([2, 12, 200, 12_000]))
  watts = List.filled_by(hour_count, _ => tops.map(top => u32(Sim.below(top))))
  Loads.of(Scale.new(Supply { source: 230, minimum: 216.2 }), width, watts)
}

// Draws a member with one of six loads, at a pole that's numbered `first_pole` or higher.
pub fn any_member(network: Network, first_pole: Size = plant) -> Member {
  pole = first_pole + Sim.below(network.pole_count() - first_pole)
  Member { customer: 0, pole, profile: Sim.below(6) }
}

// Returns a loads.csv whose hours are numbered from 0. `watts` gives the rest of each row.
pub fn hourly_loads(columns: Str, hour_count: Size, watts: fn(Size) -> Text) -> Text {
  "hour,{columns}\n" + List.filled_by(hour_count, hour => "{hour},{watts(hour)}\n").join("")
}

// Returns a year for a shop that's only too much for a Sketch's far pole in one hour.
pub fn year_with_one_peak(bad_hour: Int) -> Text {
  hourly_loads("shop", 8760, hour => if hour == bad_hour { "1100" } else { "100" })
}

// Draws a loads.csv with more blocks than one group has. All but a few of its rows are `quiet`.
pub fn any_peaks(columns: Str, quiet: Str, peak_count: Size, peak: fn() -> Text) -> Text {
  var rows: List<Text> = List.filled(1100, quiet)
  for _ in 0..peak_count { rows[Sim.below(rows.size)] = peak() }

  hourly_loads(columns, rows.size, hour => rows[hour])
}

// A village that can be worked out by hand. Each wire has 1 ohm, and each 200 W takes 1 A, so it
// costs 1 V in each wire that it crosses. The most that anyone may lose is 10 V.
//
// plant ── near ── far
//   └───── side
pub data Sketch {
  cables: Text = "thin,5,100\nthick,2.5,300\n",
  wires: Text = "plant,near,100,thin\nnear,far,100,thin\nplant,side,100,thin\n",
  loads: Text = "hour,none,lamp,home,mill\nnoon,0,0,200,1200\ndusk,0,200,800,0\n",
  customer_columns: Text = "name,pole,phase,load",
  customers: Text = "",
  waiting_columns: Text = "name,pole,load",
  waiting: Text = "",
}

pub const with_wishes = "name,pole,load,wanted_phase"
pub const three_homes = "Ada,far,A,home\nBola,far,B,home\nChidi,far,C,home\n"
pub const thin_and_medium = "Thin,2,1000\nMedium,1,2000\n"

pub fn Sketch.sheets(self) -> Sheets {
  Sheets {
    cables: Sheet { file: "cables.csv", text: "cable,ohms_per_km,naira_per_metre\n{@cables}" },
    wires: Sheet { file: "wires.csv", text: "from,to,metres,cable\n{@wires}" },
    loads: Sheet { file: "loads.csv", text: @loads },
    customers: Sheet { file: "customers.csv", text: "{@customer_columns}\n{@customers}" },
    waiting: Sheet { file: "waiting.csv", text: "{@waiting_columns}\n{@waiting}" },
  }
}

pub fn map_sheets(sheets: Sheets, rewrite: fn(Sheet) -> Sheet) -> Sheets {
  Sheets {
    cables: rewrite(sheets.cables),
    wires: rewrite(sheets.wires),
    loads: rewrite(sheets.loads),
    customers: rewrite(sheets.customers),
    waiting: rewrite(sheets.waiting),
  }
}

pub fn Sketch.village(self) -> Village {
  Village.read(Supply { source: 210, minimum: 200 }, @sheets())
}

// Draws a village from round numbers, so that ties, idle hours and drops that are just at the limit
// are common. Some have customers who are too low already, some have several blocks of hours, and
// some have enough people for ceilings to be measured again. In half, most applicants want a phase.
pub fn any_sketch(size: u8) -> Sketch {
  var sketch = Sketch {
    cables: "thin,5,100\nthick,2.5,200\ntwin,2.5,200\nheavy,1,{sim.one_of([150, 400])}\n",
    wires: "",
    loads: "hour,p0,p1,p2,p3\n",
    waiting_columns: with_wishes,
  }

  var poles: List<Text> = ["plant"]
  for pole in 1..=1 + size % 7 {
    from = if Sim.below(2) == 0 { pole - 1 } else { Sim.below(pole) }
    cable = sim.one_of(["thin", "thin", "thick", "heavy"])
    sketch.wires += "{poles[from]},n{pole},{sim.one_of([50, 100, 100, 200])},{cable}\n"
    poles.push("n{pole}")
  }

  shape = Sim.below(8)
  (is_long, is_crowded) = (shape <= 1, shape == 2)
  for hour in 0..1 + Sim.below(4) + if is_long { 32 + Sim.below(40) } else { 0 } {
    // Peaks are rare in a long village, so that its blocks of hours differ.
    share = if is_crowded or (is_long and Sim.below(12) != 0) { 10 } else { 1 }
    watts = List.filled_by(4, _ => "{sim.one_of([0, 0, 100, 200, 200, 400, 1000]) / share}")
    sketch.loads += "h{hour},{watts.join(",")}\n"
  }

  for index in 0..Sim.below(sim.one_of([4, 10, 24])) {
    phase = sim.one_of(["A", "A", "B", "C"])
    sketch.customers += "c{index},{sim.one_of(poles)},{phase},p{Sim.below(4)}\n"
  }

  has_wishes = Sim.below(2) == 1
  for index in 0..if is_crowded { 30 + Sim.below(60) } else { Sim.below(16) } {
    wish = if has_wishes { sim.one_of(["", "A", "B", "C"]) } else { "" }
    sketch.waiting += "w{index},{sim.one_of(poles)},p{Sim.below(4)},{wish}\n"
  }

  sketch
}

pub fn any_village(size: u8) -> Village { any_sketch(size).village() }

// Draws a thicker cable for some of a village's spans.
pub fn any_changes(village: Village) -> List<Change> {
  village.wiring.spans.filter_map(span => {
    cable = sim.one_of(village.wiring.cables)
    if cable.ohms_per_km < span.cable.ohms_per_km { Change { span, cable } } else { none }
  })
}

// Draws a village that's small enough for the model to try every step of a list. Its wires are in
// any order, and a thicker cable may be cheaper or even free.
pub fn any_hamlet(size: u8) -> Village {
  var sketch = any_sketch(size)
  sketch.loads = sketch.loads.lines().first_items(4).join("\n")
  sketch.waiting = sketch.waiting.lines().first_items(16).join("\n")

  var rows = List<Text>()
  for row in sketch.wires.lines() { rows.insert(Sim.below(rows.size + 1), row) }
  sketch.wires = rows.join("\n")

  sketch.cables = ""
  for cable in ["thick,2.5", "thin,5", "heavy,1", "twin,2.5"] {
    sketch.cables += "{cable},{sim.one_of([0, 100, 100, 200, 200, 200, 400, 400])}\n"
  }

  Village.read(Supply { source: sim.one_of([203, 205, 210]), minimum: 200 }, sketch.sheets())
}

// Draws one long line with a few large loads. They need several wires each, so its lists often have
// spare ones. Its wires are in any order, and many have the same price.
pub fn any_street(size: u8) -> Village {
  var poles: List<Text> = ["plant"], rows = List<Text>()
  for pole in 1..=4 + size % 4 {
    from = if pole > 2 and Sim.below(5) == 4 { pole - 2 } else { pole - 1 }
    row = "{poles[from]},n{pole},{sim.one_of([10, 10, 20, 40])},thin\n"
    rows.insert(Sim.below(rows.size + 1), row)
    poles.push("n{pole}")
  }

  Sketch {
    cables: "thin,5,100\nthick,2.5,{sim.one_of([0, 100, 100])}\nheavy,1,{sim.one_of([200, 400])}\n",
    wires: rows.join(""),
    loads: "hour,p0,p1,p2\nnoon,2400,4000,7000\n",
    customers: "c,{sim.one_of(poles)},A,p{Sim.below(3)}\n",
    waiting: List.filled_by(4, name => "w{name},{sim.one_of(poles)},p{Sim.below(3)}\n").join(""),
  }.village()
}

// Draws up to three branching lines that leave the plant by one wire. Many of their people have a
// service wire.
pub fn any_board(pole_count: Size, hour_count: Size) -> Village {
  var sketch = Sketch {
    cables: "thin,5,100\nthick,2.5,{sim.one_of([0, 200])}\nheavy,1,{sim.one_of([150, 400])}\n",
    wires: "plant,n0,{sim.one_of([1, 30])},thick\n",
    loads: "hour,p0,p1,p2,p3\n",
    waiting_columns: with_wishes,
  }

  line_count = 1 + Sim.below(3)
  for pole in 1..pole_count {
    from = max(0, pole - line_count * (1 + Sim.below(3)))
    sketch.wires += "n{from},n{pole},{sim.one_of([20, 40])},{sim.one_of(["thin", "thick"])}\n"
  }

  for hour in 0..hour_count {
    share = if hour < 2 or Sim.below(12) == 11 { 1 } else { 10 }
    watts = List.filled_by(4, _ => "{sim.one_of([600, 0, 200, 400, 1500]) / share}")
    sketch.loads += "h{hour},{watts.join(",")}\n"
  }

  for name in 0..4 + pole_count {
    var pole = "n{Sim.below(pole_count)}"
    if Sim.below(2) == 1 {
      sketch.wires += "{pole},{name},{sim.one_of([20, 80])},thin\n"
      pole = "{name}"
    }

    if name % 4 == 0 {
      sketch.customers += "{name},{pole},{sim.one_of(["A", "B", "C"])},p{Sim.below(4)}\n"
    } else {
      sketch.waiting += "{name},{pole},p{Sim.below(4)},{sim.one_of(["", "", "", "A", "C"])}\n"
    }
  }

  Village.read(Supply { source: sim.one_of([205, 203, 210]), minimum: 200 }, sketch.sheets())
}

pub fn any_budget() -> Int {
  sim.one_of([0, 10_000, 20_000, 39_999, 40_000, 80_000, 1_000_000])
}
