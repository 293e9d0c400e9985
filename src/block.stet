// Every load in 32 hours, stored so that one load's hours can go straight into vector registers.
part rows, transpose

import lanes as vector
import masks
import cpu/simd512
import ./network { Milliamps, max_total_milliamps }
import ./scale { Factor, Scale, scaled, table_watts }
import ./supply { Supply }

pub const lanes = 32

pub type Lane = Int where 0 <= it < lanes

// One load's or one wire's milliamps in each of a block's hours. They're unsigned, since that's the
// quickest sum to check for overflow.
pub type Tile = [u32; lanes]

// Each load has `footprint` bytes of watts. That's a byte for each hour, or in a block of quiet
// hours, half a byte, with hours 16 to 31 in the high halves. A load that's too large for that has
// `wide_mark` as its first byte, and then its index in `wide`.
pub type Block { factor: Factor, footprint: Footprint, watts: List<u8>, wide: List<Tile> }
  claim every tile in @wide { is_within_limit(tile) }

type Footprint = Int where it == 16 or it == lanes

const wide_mark: u8 = 255
const most_in_half: u8 = 14  // Two halves of 15 would be the mark.

spec fn is_within_limit(tile: Tile) -> Bool {
  every k in 0..lanes { tile[k] <= max_total_milliamps }
}

// The current that a block has for a load in one of its hours, or 0 if it has no such load or hour.
pub spec fn Block.current(self, profile: Int, lane: Int) -> Milliamps {
  opaque

  at = profile * @footprint
  if profile < 0 or not 0 <= lane < lanes { return 0 }
  if byte_at(@watts, at) == wide_mark {
    if at + 8 > @watts.size { return 0 }
    tile = @wide.get(@watts.load_le32(at + 4)) else return 0
    return Milliamps.of(tile[lane]) else 0
  }

  scaled(watts_at(@watts, at, @footprint, lane), @factor)
}

// Says whether one lane of `peaks` has at least as much as every hour of this block, for each load.
pub spec fn Block.is_under(self, peaks: Block, lane: Int) -> Bool {
  every profile: Size {
    every k in 0..lanes { @current(profile, k) <= peaks.current(profile, lane) }
  }
}

spec fn byte_at(bytes: [u8], at: Int) -> u8 { bytes.get(at) else 0 }

// A small load's watts in one hour, if its bytes begin at `at`.
spec fn watts_at(bytes: [u8], at: Int, footprint: Int, lane: Int) -> u8 {
  if footprint == lanes { return byte_at(bytes, at + lane) }
  if lane < 16 { byte_at(bytes, at + lane) & 15 } else { byte_at(bytes, at + lane - 16) >> 4 }
}

pub inline fn Block.tile(self, profile: Size) -> Tile {
  claim every k in 0..lanes { result[k] == @current(profile, k) }

  at = profile * @footprint
  bytes = @watts[at..at + 16]
  if bytes[0] == wide_mark { return @wide[wide_index(bytes)] }

  var tile: Tile = [0; lanes]
  if @footprint == lanes {
    later = @watts[at + 16..at + lanes]
    for k in 0..16 { (tile[k], tile[16 + k]) = (bytes[k], later[k]) }
  } else {
    for k in 0..16 {
      (tile[k], tile[16 + k]) = (u32(bytes[k]) & 15, u32(bytes[k]) >> 4)
    }
  }

  for k in 0..lanes { tile[k] = u32(scaled(u8(tile[k]), @factor)) }

  tile
}

pub inline fn Block.milliamps(self, profile: Size, lane: Lane) -> Milliamps {
  claim result == @current(profile, lane)

  at = profile * @footprint
  if @watts[at] == wide_mark { return Milliamps(@wide[wide_index(@watts[at..])][lane]) }
  if @footprint == lanes { return scaled(@watts[at + lane], @factor) }
  scaled((@watts[at + lane % 16] >> (lane / 16 * 4)) & 15, @factor)
}

pub inline fn Block.prefetch(self, profile: Size) { @watts.prefetch(profile * @footprint) }

inline fn wide_index(bytes: [u8]) -> Size { bytes.load_le32(4) }
