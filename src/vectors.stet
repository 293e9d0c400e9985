// The arithmetic on a block's 32 hours, written for SIMD. These are inlined into `simd` functions.
import masks
import ./block { Tile, lanes }
import ./network { Microohms }

// One pole's drop in each of a block's hours, in nanovolts.
pub type Drops = [Int; lanes]

// Both are multiplied as unsigned 32-bit numbers, which takes one instruction.
pub inline fn product(microohms: Microohms, milliamps: u32) -> Int {
  claim result == microohms * milliamps

  Int(u64(u32(microohms)) * u64(milliamps))
}

// Adds a resistance times a current to each hour's drop. A sum that doesn't fit panics.
pub inline fn add_product(edit drops: Drops, microohms: Microohms, currents: Tile) {
  claim every k in 0..lanes { drops[k] == (old drops)[k] + microohms * currents[k] }

  for k in 0..lanes { drops[k] += product(microohms, currents[k]) }
}

// Takes away what a thicker cable saves.
pub inline fn subtract_product(edit drops: Drops, microohms: Microohms, currents: Tile) {
  claim every k in 0..lanes { drops[k] == (old drops)[k] - microohms * currents[k] }

  for k in 0..lanes { drops[k] -= product(microohms, currents[k]) }
}

// Adds a customer's current to a wire's, in each hour.
pub inline fn add_currents(edit flow: Tile, currents: Tile) {
  claim every k in 0..lanes { flow[k] == (old flow)[k] + currents[k] }

  for k in 0..lanes { flow[k] += currents[k] }
}

pub inline fn largest(drops: Drops) -> Int {
  claim every k in 0..lanes { drops[k] <= result }
  claim any k in 0..lanes { drops[k] == result }

  var top = drops[0]
  for k in 0..lanes { top = max(top, drops[k]) }

  top
}

// Leaves the drops in the hours when a current flows, and puts the others below every drop.
pub inline fn keep_while_drawing(edit drops: Drops, currents: Tile) {
  claim every k in 0..lanes {
    drops[k] == if currents[k] > 0 { (old drops)[k] } else { -1 }
  }

  for k in 0..lanes {
    drops[k] = if currents[k] > 0 { drops[k] } else { -1 }
  }
}

// Returns a bit for each hour whose drop is at least `floor`.
pub inline fn reaching(drops: Drops, floor: Int) -> u32 {
  claim every k in 0..64 { has_bit(result, k) == (k < lanes and drops[k] >= floor) }

  early = masks.bitmask_x16(k => drops[k] >= floor)
  late = masks.bitmask_x16(k => drops[16 + k] >= floor)
  u32(early) | (u32(late) << 16)
}

// Returns a bit for each hour in which a current flows.
pub inline fn flowing(currents: Tile) -> u32 {
  claim every k in 0..64 { has_bit(result, k) == (k < lanes and currents[k] > 0) }

  masks.bitmask_x32(k => currents[k] > 0)
}
