// The loops that run over a whole year, written for SIMD. A row has one pole's drop in each hour.
import ./network { Milliamps }

// One entry of the resistance table, and the hourly current that it multiplies. The resistance is
// negative if it stands for what a thicker cable takes away.
pub data Term { microohms: i32, milliamps: [Milliamps] }

// The sums for this many hours stay in registers while every term is added to them.
const tile = 32

// Adds each term's resistance times its current to each hour's drop.
pub simd fn add_products(edit row: [Int], terms: [Term]) {
  require every term in terms { term.milliamps.size == row.size }
  tested claim same as plain_add_products

  var at: Size = 0
  while at + tile <= row.size {
    var sums = [0; tile]
    for k in 0..tile { sums[k] = row[at + k] }
    for term in terms {
      currents = term.milliamps[at..at + tile]

      // This never wraps, since the limits in network.stet keep every drop below 2^62.
      for k in 0..tile { sums[k] = sums[k] +% Int(term.microohms) * Int(currents[k]) }
    }

    for k in 0..tile { row[at + k] = sums[k] }
    at += tile
  }

  for hour in at..row.size {
    for term in terms { row[hour] += Int(term.microohms) * Int(term.milliamps[hour]) }
  }
}

fn plain_add_products(edit row: [Int], terms: [Term]) {
  require every term in terms { term.milliamps.size == row.size }

  for term in terms {
    for hour in 0..row.size { row[hour] += Int(term.microohms) * Int(term.milliamps[hour]) }
  }
}

// Adds a customer's current to a wire's, in each hour.
pub simd fn add_currents(edit flow: [Milliamps], milliamps: [Milliamps]) {
  require milliamps.size == flow.size

  for hour in 0..flow.size { flow[hour] += milliamps[hour] }
}

// Returns the largest drop, or 0 if there's none above that.
pub simd fn largest(row: [Int]) -> Int {
  claim every drop in row { drop <= result }
  claim result == 0 or row.has(result)

  var top = 0
  for drop in row { top = max(top, drop) }

  top
}

// Returns the largest drop in the hours when a current flows, or 0 if there's none above that.
pub simd fn largest_while_drawing(row: [Int], milliamps: [Milliamps]) -> Int {
  require milliamps.size == row.size
  claim every hour in 0..row.size {
    if milliamps[hour] > 0 { row[hour] <= result }
  }

  claim result == 0 or any hour in 0..row.size { milliamps[hour] > 0 and row[hour] == result }

  var top = 0
  for hour in 0..row.size {
    top = max(top, if milliamps[hour] > 0 { row[hour] } else { 0 })
  }

  top
}
