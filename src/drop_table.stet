// The voltage drop at every pole in every hour, on one phase. It's the table of shared resistance
// times the table of hourly currents, built up a customer at a time.
import ./network { Milliamps }
import ./vectors { Term, add_products, largest }

// Adds `microohms[pole] * milliamps[hour]` to each drop.
pub type Change { microohms: List<i32>, pub readonly milliamps: List<Milliamps>, peak: Milliamps }

pub fn Change.new(take microohms: List<i32>, take milliamps: List<Milliamps>) -> Change {
  peak = milliamps.max() else panic("there's at least one hour")
  Change { microohms, milliamps, peak }
}

// Says whether this raises the drop at a pole, in the hours when its current flows.
pub fn Change.lowers_voltage_at(self, pole: Size) -> Bool { @microohms[pole] > 0 }

pub fn Change.at(self, pole: Size, hour: Size) -> Int { Int(@microohms[pole]) * @milliamps[hour] }

// Returns the most that this adds at a pole in any hour.
pub fn Change.ceiling(self, pole: Size) -> Int { max(Int(@microohms[pole]), 0) * @peak }

// Changes are multiplied in this many at a time. The table is then read from memory once for each
// batch, and a batch's currents for a year, about 560 KB, stay in the cache.
const batch = 16

type Row { drops: List<Int>, peak: Int }

// A drop is its entry in `rows`, plus what's pending. A copy shares the rows until it has a batch
// of its own, so it's cheap to try something out on one.
pub type DropTable { rows: Frozen<List<Row>>, pending: List<Change> = [] }

pub fn DropTable.new(pole_count: Size, hour_count: Size) -> DropTable {
  rows = List.filled_by(pole_count, _ => Row { drops: List.filled(hour_count, 0), peak: 0 })
  DropTable { rows: Frozen.of(rows) }
}

pub fn DropTable.add(edit self, take change: Change) {
  @pending.push(change)
  if @pending.size == batch { @settle() }
}

// Multiplies in what's pending. That changes no drop, but makes each quicker to read.
pub fn DropTable.settle(edit self) {
  changes = replace(edit @pending, [])
  @rows.edit_value(rows => {
    rows.parallel_each((pole, edit row) => {
      terms = terms_at(pole, changes)
      if not terms.is_empty() {
        add_products(edit row.drops, terms)
        row.peak = largest(row.drops)
      }
    })
  })
}

pub fn DropTable.at(self, pole: Size, hour: Size) -> Int {
  @rows.value[pole].drops[hour] + @pending.sum(change => change.at(pole, hour))
}

// Returns a number that the drop at a pole never exceeds, without reading its hours.
pub fn DropTable.ceiling(self, pole: Size) -> Int {
  @rows.value[pole].peak + @pending.sum(change => change.ceiling(pole))
}

// Returns the drop at a pole in each hour.
pub fn DropTable.row(self, pole: Size) -> List<Int> {
  var drops = copy @rows.value[pole].drops
  add_products(edit drops, terms_at(pole, @pending))
  drops
}

// Returns what the drop at a pole would be in each hour, after one more change.
pub fn DropTable.row_with(self, pole: Size, change: Change) -> List<Int> {
  var drops = copy @rows.value[pole].drops, terms = terms_at(pole, @pending)
  terms.push(change.term(pole))
  add_products(edit drops, terms)
  drops
}

fn Change.term(self, pole: Size) -> Term {
  Term { microohms: @microohms[pole], milliamps: @milliamps }
}

// Leaves out the zeros, which are all the customers on other lines out of the plant.
fn terms_at(pole: Size, changes: [Change]) -> List<Term> {
  changes.map(change => change.term(pole)).filter(term => term.microohms != 0)
}
