// The poles and wires as the operator knows them, read from cables.csv and wires.csv.
import csv
import ./network { Microohms, Network, Wire, max_route_microohms, plant }
import ./sheet { Name, Row, Sheet }

// The ranges here keep a product of two of these numbers inside an Int.
type Metres = Int where 1 <= it <= 1_000_000_000, "has to be from 1 to 1,000,000,000"
type Naira = Int where 0 <= it <= 1_000_000_000, "has to be from 0 to 1,000,000,000"
type OhmsPerKm = Decimal(3) where 0 < it <= 1_000_000, "has to be from 0.001 to 1,000,000"

// A kind of cable. Its resistance is for one conductor, as on a maker's data sheet.
pub data Cable { name: Name, ohms_per_km: OhmsPerKm, naira_per_metre: Naira }

Cable is csv.Csv { name as "cable" }

data WireRow { from: Name, to: Name, metres: Metres, cable: Name }

WireRow is csv.Csv

// A wire in the operator's terms. `row` is its place in wires.csv, and it feeds `pole`.
pub data Span { row: Size, pole: Size, metres: Metres, cable: Cable }

// A wire, and the cable that it would be restrung with.
pub data Change { span: Span, cable: Cable }

// `spans` is in the order of wires.csv.
pub data Wiring { network: Network, pole_names: List<Text>, spans: List<Span>, cables: List<Cable> }

// Returns the resistance of a round trip. A thousandth of an ohm per km is a microohm per metre.
pub fn Cable.microohms(self, metres: Metres) -> Int { 2 * @ohms_per_km.units * metres }

pub fn Cable.naira(self, metres: Metres) -> Int { @naira_per_metre * metres }

pub fn Change.microohms(self) -> Microohms { Microohms(@cable.microohms(@span.metres)) }

pub fn Change.naira(self) -> Int { @cable.naira(@span.metres) }

pub fn Wiring.read(cables_sheet: Sheet, wires_sheet: Sheet) -> Wiring {
  cables = read_cables(cables_sheet)
  rows = wires_sheet.rows<WireRow>()
  var network = Network.new(), pole_names: List<Text> = ["plant"], routes: List<Int> = [0]
  var spans: List<Span?> = List.filled(rows.size, none)
  leaving = wires_leaving(wires_sheet, rows)

  // Poles are numbered as they're reached from the plant, so the rows can be in any order.
  var from: Size = plant
  while from < pole_names.size {
    for index in leaving.get(pole_names[from]) else [] {
      Row { line, cells: wire } = rows[index]
      cable = cables.get(wire.cable.value)
        else fail wires_sheet.mistake(line, "{cables_sheet.file} has no cable called {wire.cable}")
      microohms = cable.microohms(wire.metres)
      route = routes[from] + microohms
      if route > max_route_microohms {
        limit = (max_route_microohms / 1_000_000).with_commas()
        fail wires_sheet.mistake(line, "the route to {wire.to} has more than {limit} ohms")
      }

      pole = network.extend(Wire { from, microohms: Microohms(microohms) })
      spans[index] = Span { row: index, pole, metres: wire.metres, cable }
      pole_names.push(wire.to.value)
      routes.push(route)
    }

    from += 1
  }

  if spans.find_where(span => span is none) is some(index) {
    Row { line, cells: wire } = rows[index]
    fail wires_sheet.mistake(line, "no wires lead from plant to {wire.from}")
  }

  Wiring { network, pole_names, spans: spans.filter_map(span => span), cables: cables.values() }
}

fn read_cables(sheet: Sheet) -> Map<Text, Cable> {
  var cables = Map<Text, Cable>()
  for Row { line, cells: cable } in sheet.rows<Cable>() {
    if cables.has(cable.name.value) { fail sheet.mistake(line, "{cable.name} is listed twice") }
    cables[cable.name.value] = cable
  }

  cables
}

// Lists the rows that start at each pole. It fails if a pole is fed twice, as one in a ring is.
fn wires_leaving(sheet: Sheet, rows: [Row<WireRow>]) -> Map<Text, List<Size>> {
  var leaving = Map<Text, List<Size>>(), fed = Set<Text>()
  fed.add("plant")
  for index, row in rows {
    wire = row.cells
    if fed.has(wire.to.value) {
      fail sheet.mistake(row.line, "{wire.to} already has power, and wires can't form a ring")
    }

    fed.add(wire.to.value)
    leaving.get_or_insert(wire.from.value, []).push(index)
  }

  leaving
}
