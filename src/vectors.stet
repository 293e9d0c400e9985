// The arithmetic on a block's 32 hours, written for SIMD. These are inlined into `simd` functions.
import masks
import ./block { Tile, lanes }
import ./network { Microohms }

// One pole's drop in each of a block's hours, in nanovolts.
pub type Drops = [Int; lanes]

// Both are multiplied as unsigned 32-bit numbers, which takes one instruction.
pub inline fn product(microohms: Microohms, milliamps: u32) -> Int {
  Int(u64(u32(microohms)) * u64(milliamps))
}

// Adds a resistance times a current to each hour's drop.
pub inline fn add_product(edit drops: Drops, microohms: Microohms, currents: Tile) {
  // This never wraps, since the limits in network.stet keep every drop below 2^62.
  for k in 0..lanes { drops[k] = drops[k] +% product(microohms, currents[k]) }
}

// Takes away what a thicker cable saves.
pub inline fn subtract_product(edit drops: Drops, microohms: Microohms, currents: Tile) {
  for k in 0..lanes { drops[k] -= product(microohms, currents[k]) }
}

// Adds a customer's current to a wire's, in each hour.
pub inline fn add_currents(edit flow: Tile, currents: Tile) {
  for k in 0..lanes { flow[k] += currents[k] }
}

pub inline fn largest(drops: Drops) -> Int {
  var top = drops[0]
  for k in 0..lanes { top = max(top, drops[k]) }

  top
}

// Returns a bit for each hour whose drop is at least `floor`.
pub inline fn reaching(drops: Drops, floor: Int) -> u32 {
  early = masks.bitmask_x16(k => drops[k] >= floor)
  late = masks.bitmask_x16(k => drops[16 + k] >= floor)
  u32(early) | (u32(late) << 16)
}

// Returns a bit for each hour in which a current flows.
pub inline fn flowing(currents: Tile) -> u32 { masks.bitmask_x32(k => currents[k] > 0) }
