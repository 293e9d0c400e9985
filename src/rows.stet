// Collects a block's loads as they're read, and packs them.
part of block

// A block's loads as they're read, with a row for each hour. A load is `ones + 100 * hundreds`
// watts, unless it's in `large`. A row has room for a vector to be stored past its end.
pub type Rows {
  pub readonly width: Size,
  pub readonly stride: Size,
  pub ones: List<u8>,
  pub hundreds: List<u8>,
  large: List<Large> = [],
}

data Large { lane: Lane, column: Size, milliamps: Milliamps }

// Rows are turned into tiles this many loads at a time.
const strip = 64

pub fn Rows.new(width: Size) -> Rows {
  stride = width.round_up(strip) + strip
  zeros = List.filled(lanes * stride, u8(0))
  Rows { width, stride, ones: zeros, hundreds: zeros }
}

// Returns false if the load's current is too large to model.
pub fn Rows.set(edit self, scale: Scale, lane: Lane, column: Size, watts: u32) -> Bool {
  if watts < table_watts {
    @ones[lane * @stride + column] = u8(watts % 100)
    @hundreds[lane * @stride + column] = u8(watts / 100)
  } else {
    milliamps = scale.supply.current(watts) else return false
    @set_large(Large { lane, column, milliamps })
  }

  true
}

fn Rows.set_large(edit self, large: Large) {
  // These watts only make sure that the load gets a wide tile.
  @ones[large.lane * @stride + large.column] = 99
  @hundreds[large.lane * @stride + large.column] = 99
  @large.push(large)
}

// Each column's largest value in a block. Those that have wide tiles are in `wide`, and not
// `watts`.
pub type Peaks { watts: List<u8>, wide: List<(u32, Milliamps)> }

// Fills a row with another block's peaks.
pub fn Rows.set_peaks(edit self, lane: Lane, peaks: Peaks) {
  start = lane * @stride
  @ones[start..start + @width].copy_from(peaks.watts[..@width])
  @hundreds[start..start + @width].fill(0)
  for (column, milliamps) in peaks.wide { @set_large(Large { lane, column, milliamps }) }
}

// Returns the rows as a block, in which each column has the number that `profiles` gives it. The
// rows can then be set again.
pub fn Rows.pack(edit self, scale: Scale, profiles: [u32]) -> (Block, Peaks) {
  require profiles.size == @width

  var peaks = List.filled(@width.round_up(strip), u8(0))
  find_peaks(@ones, @hundreds, @stride, edit peaks)
  peaks[@width..].fill(0)

  // Half bytes save 16 bytes for each load, but each that no longer fits takes 128 more.
  most_halved = min(most_in_half, scale.most_watts)
  var wide_columns = columns_above(peaks, scale.most_watts), step: Step = lanes
  if 8 * (count_above(peaks, most_halved) - wide_columns.size) < @width {
    (wide_columns, step) = (columns_above(peaks, most_halved), 16)
  }

  var watts = List.filled(@width * step, u8(0))
  turn(@ones, @hundreds, @stride, profiles, step, edit watts)

  var wide = wide_columns.map(column => @wide_tile(scale, column))
  for index, column in wide_columns {
    edit bytes = watts[Int(profiles[column]) * step..]
    bytes[0] = wide_mark
    bytes.store_le32(4, u32(index))
  }

  for large in @large {
    wide[wide_index(watts[Int(profiles[large.column]) * step..])][large.lane] = u32(large.milliamps)
  }

  @large.clear()
  wide_peaks = List.filled_by(wide.size, index => (wide_columns[index], peak_of(wide[index])))
  (Block { factor: scale.factor, step, watts, wide }, Peaks { watts: peaks, wide: wide_peaks })
}

fn Rows.wide_tile(self, scale: Scale, column: Size) -> Tile {
  var tile: Tile = [0; lanes]
  for k in 0..lanes {
    at = k * @stride + column
    tile[k] = u32(scale.currents[Int(@ones[at]) + 100 * Int(@hundreds[at])])
  }

  tile
}

pub inline fn peak_of(tile: Tile) -> Milliamps {
  var peak: u32 = 0
  for k in 0..lanes { peak = max(peak, tile[k]) }

  Milliamps(peak)
}

simd fn count_above(peaks: [u8], most: u8) -> Int { peaks.count(peak => peak > most) }

simd fn columns_above(peaks: [u8], most: u8) -> List<u32> {
  var columns = List<u32>()
  for at in 0..peaks.size by strip {
    window = peaks[at..][..strip]
    var above = masks.bitmask_x64(k => window[k] > most)
    while above != 0 {
      columns.push(u32(at + masks.first_set_bit(above)))
      above = masks.clear_first_set_bit(above)
    }
  }

  columns
}

// Finds each column's peak, which is 255 for 255 watts or more.
simd fn find_peaks(ones: [u8], hundreds: [u8], stride: Size, edit peaks: [u8]) {
  simd512.enable()

  for lane in 0..lanes {
    for at in 0..peaks.size by strip {
      bytes = as_bytes(ones, hundreds, lane * stride + at)
      edit tops = peaks[at..][..strip]
      for k in 0..strip { tops[k] = max(tops[k], bytes[k]) }
    }
  }
}
