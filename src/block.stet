// Every load in 32 hours, stored so that one load's hours can go straight into vector registers.
import lanes as vector
import masks
import cpu/simd512
import ./network { Milliamps, max_total_milliamps }
import ./scale { Factor, Scale, scaled, table_watts }

pub const lanes = 32

pub type Lane = Int where 0 <= it < lanes

// One load's or one wire's milliamps in each of a block's hours. They're unsigned, since that's the
// quickest sum to check for overflow.
pub type Tile = [u32; lanes]

// Each load has `step` bytes of watts. That's a byte for each hour, or in a block of quiet hours,
// half a byte, with hours 16 to 31 in the high halves. A load that's too large for that has
// `wide_mark` as its first byte, and then its index in `wide`.
pub type Block { factor: Factor, step: Step, watts: List<u8>, wide: List<Tile> }
  claim every tile in @wide { is_within_limit(tile) }

type Step = Int where it == 16 or it == lanes

const wide_mark: u8 = 255
const most_in_half: u8 = 14  // Two halves of 15 would be the mark.

spec fn is_within_limit(tile: Tile) -> Bool {
  every k in 0..lanes { tile[k] <= max_total_milliamps }
}

// The current that a block has for a load in one of its hours, or 0 if it has no such load or hour.
pub spec fn Block.current(self, profile: Int, lane: Int) -> Milliamps {
  opaque

  at = profile * @step
  if profile < 0 or not 0 <= lane < lanes { return 0 }
  if byte_at(@watts, at) == wide_mark {
    if at + 8 > @watts.size { return 0 }
    tile = @wide.get(@watts.load_le32(at + 4)) else return 0
    return Milliamps.of(tile[lane]) else 0
  }

  scaled(watts_at(@watts, at, @step, lane), @factor)
}

spec fn byte_at(bytes: [u8], at: Int) -> u8 { bytes.get(at) else 0 }

// A small load's watts in one hour, if its bytes begin at `at`.
spec fn watts_at(bytes: [u8], at: Int, step: Int, lane: Int) -> u8 {
  if step == lanes { return byte_at(bytes, at + lane) }
  if lane < 16 { byte_at(bytes, at + lane) & 15 } else { byte_at(bytes, at + lane - 16) >> 4 }
}

pub inline fn Block.tile(self, profile: Size) -> Tile {
  claim every k in 0..lanes { result[k] == @current(profile, k) }

  at = profile * @step
  bytes = @watts[at..at + 16]
  if bytes[0] == wide_mark { return @wide[wide_index(bytes)] }

  var tile: Tile = [0; lanes]
  if @step == lanes {
    later = @watts[at + 16..at + lanes]
    for k in 0..16 { (tile[k], tile[16 + k]) = (bytes[k], later[k]) }
  } else {
    for k in 0..16 {
      (tile[k], tile[16 + k]) = (u32(bytes[k]) & 15, u32(bytes[k]) >> 4)
    }
  }

  for k in 0..lanes { tile[k] = u32(scaled(u8(tile[k]), @factor)) }

  tile
}

pub inline fn Block.milliamps(self, profile: Size, lane: Lane) -> Milliamps {
  claim result == @current(profile, lane)

  at = profile * @step
  if @watts[at] == wide_mark { return Milliamps(@wide[wide_index(@watts[at..])][lane]) }
  if @step == lanes { return scaled(@watts[at + lane], @factor) }
  scaled((@watts[at + lane % 16] >> (lane / 16 * 4)) & 15, @factor)
}

pub inline fn Block.prefetch(self, profile: Size) { @watts.prefetch(profile * @step) }

inline fn wide_index(bytes: [u8]) -> Size { bytes.load_le32(4) }

// A block's loads as they're read, with a row for each hour. A load is `ones + 100 * hundreds`
// watts, unless it's in `large`. A row has room for a vector to be stored past its end.
pub type Rows {
  pub readonly width: Size,
  pub readonly stride: Size,
  pub ones: List<u8>,
  pub hundreds: List<u8>,
  large: List<Large> = [],
}

data Large { lane: Lane, column: Size, milliamps: Milliamps }

// Rows are turned into tiles this many loads at a time.
const strip = 64

pub fn Rows.new(width: Size) -> Rows {
  stride = width.round_up(strip) + strip
  zeros = List.filled(lanes * stride, u8(0))
  Rows { width, stride, ones: zeros, hundreds: zeros }
}

// Returns false if the load's current is too large to model.
pub fn Rows.set(edit self, scale: Scale, lane: Lane, column: Size, watts: u32) -> Bool {
  if watts < table_watts {
    @ones[lane * @stride + column] = u8(watts % 100)
    @hundreds[lane * @stride + column] = u8(watts / 100)
  } else {
    milliamps = scale.supply.current(watts) else return false
    @set_large(Large { lane, column, milliamps })
  }

  true
}

fn Rows.set_large(edit self, large: Large) {
  // These watts only make sure that the load gets a wide tile.
  @ones[large.lane * @stride + large.column] = 99
  @hundreds[large.lane * @stride + large.column] = 99
  @large.push(large)
}

// Each column's largest value in a block. Those that have wide tiles are in `wide`, and not
// `watts`.
pub type Peaks { watts: List<u8>, wide: List<(u32, Milliamps)> }

// Fills a row with another block's peaks.
pub fn Rows.set_peaks(edit self, lane: Lane, peaks: Peaks) {
  start = lane * @stride
  @ones[start..start + @width].copy_from(peaks.watts[..@width])
  @hundreds[start..start + @width].fill(0)
  for (column, milliamps) in peaks.wide { @set_large(Large { lane, column, milliamps }) }
}

// Returns the rows as a block, in which each column has the number that `profiles` gives it. The
// rows can then be set again.
pub fn Rows.pack(edit self, scale: Scale, profiles: [u32]) -> (Block, Peaks) {
  require profiles.size == @width

  var peaks = List.filled(@width.round_up(strip), u8(0))
  find_peaks(@ones, @hundreds, @stride, edit peaks)
  peaks[@width..].fill(0)

  // Half bytes save 16 bytes for each load, but each that no longer fits takes 128 more.
  most_halved = min(most_in_half, scale.most_watts)
  var wide_columns = columns_above(peaks, scale.most_watts), step: Step = lanes
  if 8 * (count_above(peaks, most_halved) - wide_columns.size) < @width {
    (wide_columns, step) = (columns_above(peaks, most_halved), 16)
  }

  var watts = List.filled(@width * step, u8(0))
  turn(@ones, @hundreds, @stride, profiles, step, edit watts)

  var wide = wide_columns.map(column => @wide_tile(scale, column))
  for index, column in wide_columns {
    edit bytes = watts[Int(profiles[column]) * step..]
    bytes[0] = wide_mark
    bytes.store_le32(4, u32(index))
  }

  for large in @large {
    wide[wide_index(watts[Int(profiles[large.column]) * step..])][large.lane] = u32(large.milliamps)
  }

  @large.clear()
  wide_peaks = List.filled_by(wide.size, index => (wide_columns[index], peak_of(wide[index])))
  (Block { factor: scale.factor, step, watts, wide }, Peaks { watts: peaks, wide: wide_peaks })
}

fn Rows.wide_tile(self, scale: Scale, column: Size) -> Tile {
  var tile: Tile = [0; lanes]
  for k in 0..lanes {
    at = k * @stride + column
    tile[k] = u32(scale.currents[Int(@ones[at]) + 100 * Int(@hundreds[at])])
  }

  tile
}

pub inline fn peak_of(tile: Tile) -> Milliamps {
  var peak: u32 = 0
  for k in 0..lanes { peak = max(peak, tile[k]) }

  Milliamps(peak)
}

simd fn count_above(peaks: [u8], most: u8) -> Int { peaks.count(peak => peak > most) }

simd fn columns_above(peaks: [u8], most: u8) -> List<u32> {
  var columns = List<u32>()
  for at in 0..peaks.size by strip {
    window = peaks[at..][..strip]
    var above = masks.bitmask_x64(k => window[k] > most)
    while above != 0 {
      columns.push(u32(at + masks.first_set_bit(above)))
      above = masks.clear_first_set_bit(above)
    }
  }

  columns
}

// Finds each column's peak, which is 255 for 255 watts or more.
simd fn find_peaks(ones: [u8], hundreds: [u8], stride: Size, edit peaks: [u8]) {
  simd512.enable()

  for lane in 0..lanes {
    for at in 0..peaks.size by strip {
      bytes = as_bytes(ones, hundreds, lane * stride + at)
      edit tops = peaks[at..][..strip]
      for k in 0..strip { tops[k] = max(tops[k], bytes[k]) }
    }
  }
}

// Transposes the rows, so that each load's hours are together. What a load that's too large gets
// here is never read.
simd fn turn(
  ones: [u8],
  hundreds: [u8],
  stride: Size,
  profiles: [u32],
  step: Step,
  edit watts: [u8],
) {
  simd512.enable()

  var tiles = [[u8(0); 16]; strip]
  for at in 0..profiles.size by strip {
    for half in 0..step / 16 {
      var rows = [[u8(0); strip]; 16]
      for row in 0..16 {
        rows[row] = as_bytes(ones, hundreds, (16 * half + row) * stride + at)
      }

      if step == 16 {
        for row in 0..16 {
          later = as_bytes(ones, hundreds, (16 + row) * stride + at)
          for k in 0..strip { rows[row][k] |= later[k] <<% 4 }
        }
      }

      // Four shuffles transpose each square of 16 rows by 16 loads.
      turned = shuffled(shuffled(shuffled(shuffled(rows))))
      for row in 0..16 {
        for square in 0..4 {
          for k in 0..16 { tiles[16 * square + row][k] = turned[row][16 * square + k] }
        }
      }

      for index, profile in profiles[at..].first_items(strip) {
        watts[Int(profile) * step + 16 * half..][..16].copy_from(tiles[index])
      }
    }
  }
}

inline fn as_bytes(ones: [u8], hundreds: [u8], start: Size) -> [u8; strip] {
  (low, high) = (ones[start..][..strip], hundreds[start..][..strip])
  worth: [u8; 4] = [0, 100, 200, 255]
  var bytes = [u8(0); strip]
  for k in 0..strip { bytes[k] = low[k].saturating_add(worth[min(high[k], 3)]) }

  bytes
}

inline fn shuffled(rows: [[u8; strip]; 16]) -> [[u8; strip]; 16] {
  var mixed = [[u8(0); strip]; 16]
  for row in 0..8 {
    (low, high) = vector.interleave_u8(rows[row], rows[row + 8], 1)
    mixed[2 * row] = low
    mixed[2 * row + 1] = high
  }

  mixed
}
