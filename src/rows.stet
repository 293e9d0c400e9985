// Collects a block's loads as they're read, and packs them.
part of block

// A block's loads as they're read, with a row for each hour. A load is `ones + 100 * hundreds`
// watts, unless it's in `large`. A row has space for a vector to be stored past its end.
pub type Rows {
  pub readonly width: Size,
  pub readonly stride: Size,
  pub ones: List<u8>,
  pub hundreds: List<u8>,
  large: List<Large> = [],
}
  claim @width <= @stride

data Large { lane: Lane, column: Size, milliamps: Milliamps }

// Rows are turned into tiles this many loads at a time.
const strip = 64

// The current of the load in one cell.
pub spec fn Rows.current(self, supply: Supply, lane: Int, column: Int) -> Int {
  large_at(@large, lane, column) else supply.milliamps_for(@watts(lane, column))
}

// Says whether a cell can be set. One that has a large load keeps it until the rows are packed.
pub spec fn Rows.is_free(self, lane: Int, column: Int) -> Bool {
  large_at(@large, lane, column) is none
}

spec fn Rows.watts(self, lane: Int, column: Int) -> Int {
  byte_at(@ones, lane * @stride + column) + 100 * byte_at(@hundreds, lane * @stride + column)
}

spec fn large_at(large: [Large], lane: Int, column: Int) -> Int? {
  claim if result is some(milliamps) {
    0 <= milliamps <= max_total_milliamps and any each in large { each.column == column }
  }

  last = try large.last()
  if last.lane == lane and last.column == column { return Int(last.milliamps) }
  large_at(large[..large.size - 1], lane, column)
}

// Says whether a cell is as it was in `earlier`.
pub spec fn Rows.keeps(self, earlier: Rows, lane: Int, column: Int) -> Bool {
  large_at(@large, lane, column) == large_at(earlier.large, lane, column)
    and @watts(lane, column) == earlier.watts(lane, column)
}

pub fn Rows.new(width: Size) -> Rows {
  claim result.width == width and every lane in 0..lanes {
    every column in 0..width { result.is_free(lane, column) }
  }

  stride = width.round_up(strip) + strip
  zeros = List.filled(lanes * stride, u8(0))
  Rows { width, stride, ones: zeros, hundreds: zeros }
}

// Returns false if the load's current is too large to model.
pub fn Rows.set(edit self, scale: Scale, lane: Lane, column: Size, watts: u32) -> Bool {
  require column < @width
  claim if result and (old self).is_free(lane, column) {
    @current(scale.supply, lane, column) == scale.supply.milliamps_for(watts)
  }

  claim every k in 0..lanes {
    every other in 0..@width {
      (k == lane and other == column) or @keeps(old self, k, other)
    }
  }

  if watts < table_watts {
    @ones[lane * @stride + column] = u8(watts % 100)
    @hundreds[lane * @stride + column] = u8(watts / 100)
  } else {
    milliamps = scale.supply.current(watts) else return false
    (@ones[lane * @stride + column], @hundreds[lane * @stride + column]) = (0, 0)
    @large.push(Large { lane, column, milliamps })
  }

  true
}

// Each column's largest value in a block. Those that have wide tiles are in `wide`, and not
// `watts`.
pub type Peaks { watts: List<u8>, wide: List<(u32, Milliamps)> }

pub spec fn Peaks.current(self, supply: Supply, column: Int) -> Int {
  wide_peak(@wide, column) else supply.milliamps_for(byte_at(@watts, column))
}

spec fn wide_peak(wide: [(u32, Milliamps)], column: Int) -> Int? {
  claim if result is some(peak) {
    any each in wide { each.0 == column and each.1 == peak }
  } else {
    every each in wide { each.0 != column }
  }

  last = try wide.last()
  if last.0 == column { Int(last.1) } else { wide_peak(wide[..wide.size - 1], column) }
}

// Fills a row with another block's peaks.
pub fn Rows.set_peaks(edit self, lane: Lane, peaks: Peaks) {
  proved require every column in 0..@width { @is_free(lane, column) }
  claim every supply: Supply {
    every column in 0..@width {
      @current(supply, lane, column) == peaks.current(supply, column)
    }
  }

  claim every k in 0..lanes {
    every column in 0..@width { k == lane or @keeps(old self, k, column) }
  }

  start = lane * @stride
  @ones[start..start + @width].copy_from(peaks.watts[..@width])
  @hundreds[start..start + @width].fill(0)
  for at, (column, milliamps) in peaks.wide {
    invariant every k in 0..lanes {
      every each in 0..@width {
        large_at(@large, k, each)
          == if k == lane {
            wide_peak(peaks.wide[..at], each)
          } else {
            large_at(old @large, k, each)
          }
      }
    }

    @large.push(Large { lane, column, milliamps })
  }
}

// Returns the rows as a block, in which each column has the number that `profiles` gives it. The
// rows can then be set again.
pub fn Rows.pack(edit self, scale: Scale, profiles: [u32]) -> (Block, Peaks) {
  require profiles.size == @width
  proved require is_numbering(profiles)

  // Each cell's current is stored exactly, and no peak is too low.
  claim every column in 0..@width {
    every lane in 0..lanes {
      result.0.current(profiles[column], lane) == (old self).current(scale.supply, lane, column)
    }
  }

  claim result.1.cover(scale.supply, profiles, result.0)

  peaks = @peak_watts()

  // Half bytes save 16 bytes for each load, but each that no longer fits takes 128 more.
  most_halved = min(most_in_half, scale.most_watts)
  is_quiet = 8 * (count_above(peaks, most_halved) - count_above(peaks, scale.most_watts)) < @width
  footprint: Footprint = if is_quiet { 16 } else { lanes }
  most = if is_quiet { most_halved } else { scale.most_watts }
  wide_columns = columns_above(peaks, most)

  var watts = List.filled(@width * footprint, u8(0))
  turn(@ones, @hundreds, @stride, profiles, footprint, edit watts)
  mark_wide(edit watts, profiles, footprint, wide_columns)
  wide = @wide_tiles(scale, wide_columns)
  wide_peaks = List.filled_by(wide.size, index => (wide_columns[index], peak_of(wide[index])))
  block = Block { factor: scale.factor, footprint, watts, wide }
  found = Peaks { watts: peaks, wide: wide_peaks }

  prove every column in 0..@width {
    every lane in 0..lanes {
      if found.watts[column] <= most {
        block.current(profiles[column], lane) == @current(scale.supply, lane, column)
          and @current(scale.supply, lane, column) <= found.current(scale.supply, column)
      }
    }
  } by {
    small_load_is_exact(self, scale, block, profiles[column], column, lane, most)
  }

  @large.clear()
  (block, found)
}

proof fn small_load_is_exact(
  rows: Rows,
  scale: Scale,
  block: Block,
  profile: Int,
  column: Int,
  lane: Int,
  most: u8,
) {
  require profile >= 0, 0 <= lane < lanes, block.factor == scale.factor
  require most <= scale.most_watts, block.footprint == lanes or most <= most_in_half
  require every k in 0..lanes { rows.watts(k, column) <= most }
  require every byte in 0..block.footprint {
    byte_at(block.watts, profile * block.footprint + byte)
      == stored_byte(rows.ones, rows.hundreds, rows.stride, block.footprint, column, byte)
  }

  claim block.current(profile, lane) == scale.supply.milliamps_for(rows.watts(lane, column))

  prove every byte in 0..block.footprint {
    byte_at(block.watts, profile * block.footprint + byte)
      == rows.watts(byte, column)
        + if block.footprint == lanes { 0 } else { 16 * rows.watts(16 + byte, column) }
  }
}

// Says whether no load in a block is above its peak, and the block has no others.
pub spec fn Peaks.cover(self, supply: Supply, profiles: [u32], block: Block) -> Bool {
  block.watts.size == profiles.size * block.footprint and every column in 0..profiles.size {
    every lane in 0..lanes {
      block.current(profiles[column], lane) <= @current(supply, column)
    }
  }
}

// Returns a block that has the peaks of each of these in one lane.
pub fn pack_peaks(scale: Scale, profiles: [u32], packed: [(Block, Peaks)]) -> Block {
  require packed.size <= lanes
  proved require is_numbering(profiles), are_covered(scale.supply, profiles, packed)
  claim every lane, each in packed { each.0.is_under(result, lane) }

  var rows = Rows.new(profiles.size)
  for lane, (_, peaks) in packed {
    invariant every k in 0..lanes {
      every column in 0..profiles.size {
        if k < lane {
          rows.current(scale.supply, k, column) == packed[k].1.current(scale.supply, column)
        } else {
          rows.is_free(k, column)
        }
      }
    }

    rows.set_peaks(lane, peaks)
  }

  (block, _) = rows.pack(scale, profiles)
  prove every lane, each in packed {
    every profile: Size {
      every k in 0..lanes { each.0.current(profile, k) <= block.current(profile, lane) }
    }
  } by {
    cases profile < profiles.size
  }

  block
}

pub spec fn are_covered(supply: Supply, profiles: [u32], packed: [(Block, Peaks)]) -> Bool {
  every each in packed { each.1.cover(supply, profiles, each.0) }
}

// Returns each column's peak, which is 255 for 255 watts or more. It's padded to whole strips.
fn Rows.peak_watts(self) -> List<u8> {
  claim result.size >= @width and every column in @width..result.size { result[column] == 0 }
  claim every column in 0..@width {
    every lane in 0..lanes {
      result[column] == 255 or (@is_free(lane, column) and @watts(lane, column) <= result[column])
    }
  }

  var peaks = List.filled(@width.round_up(strip), u8(0))
  for large in @large { peaks[large.column] = 255 }

  find_peaks(@ones, @hundreds, @stride, edit peaks)
  peaks[@width..].fill(0)
  peaks
}

// Gives each of these columns the mark and its index, in place of its watts.
fn mark_wide(edit watts: [u8], profiles: [u32], footprint: Footprint, columns: [u32]) {
  proved require is_numbering(profiles), is_rising(columns)
  claim is_marked(watts, old watts, profiles, footprint, columns)

  for index, column in columns {
    at = Int(profiles[column]) * footprint
    watts[at] = wide_mark
    watts.store_le32(at + 4, u32(index))
  }
}

spec fn is_marked(
  watts: [u8],
  earlier: [u8],
  profiles: [u32],
  footprint: Footprint,
  columns: [u32],
) -> Bool {
  (every index, column in columns {
    column < profiles.size and has_mark(watts, profiles[column] * footprint, index)
  })
    and every column in 0..profiles.size {
      (any wide in columns { wide == column }) or every byte in 0..footprint {
        byte_at(watts, profiles[column] * footprint + byte)
          == byte_at(earlier, profiles[column] * footprint + byte)
      }
    }
}

spec fn has_mark(watts: [u8], at: Int, index: Int) -> Bool {
  0 <= at <= watts.size - 8 and watts[at] == wide_mark and watts.load_le32(at + 4) == index
}

spec fn is_rising(columns: [u32]) -> Bool {
  every later in 0..columns.size {
    every earlier in 0..later { columns[earlier] < columns[later] }
  }
}

fn Rows.wide_tiles(self, scale: Scale, columns: [u32]) -> List<Tile> {
  proved require is_rising(columns)
  claim result.size == columns.size and every tile in result { is_within_limit(tile) }
  claim every index, column in columns {
    every lane in 0..lanes { result[index][lane] == @current(scale.supply, lane, column) }
  }

  var tiles = columns.map(column => @wide_tile(scale, column))
  for at, large in @large {
    invariant every each, column in columns {
      every lane in 0..lanes {
        tiles[each][lane]
          == (large_at(@large[..at], lane, column)
            else scale.supply.milliamps_for(@watts(lane, column)))
      }
    }

    index = columns.partition_point(column => column < large.column)
    if columns[index] != large.column { panic("a large load has a wide tile") }
    tiles[index][large.lane] = u32(large.milliamps)
  }

  tiles
}

// Leaves out the column's large loads.
fn Rows.wide_tile(self, scale: Scale, column: Size) -> Tile {
  claim is_within_limit(result)
  claim every lane in 0..lanes {
    result[lane] == scale.supply.milliamps_for(@watts(lane, column))
  }

  var tile: Tile = [0; lanes]
  for k in 0..lanes {
    at = k * @stride + column
    tile[k] = u32(scale.currents[Int(@ones[at]) + 100 * Int(@hundreds[at])])
  }

  tile
}

pub inline fn peak_of(tile: Tile) -> Milliamps {
  claim every k in 0..lanes { tile[k] <= result }

  var peak: u32 = 0
  for k in 0..lanes { peak = max(peak, tile[k]) }

  Milliamps(peak)
}

simd fn count_above(peaks: [u8], most: u8) -> Int { peaks.count(peak => peak > most) }

simd fn columns_above(peaks: [u8], most: u8) -> List<u32> {
  claim lists_those_above(result, peaks, most, peaks.size)

  var columns = List<u32>()
  for at in 0..peaks.size by strip {
    window = peaks[at..][..strip]
    var above = masks.bitmask_x64(k => window[k] > most)
    spec var from = 0
    while above != 0 {
      invariant 0 <= from <= strip and lists_those_above(columns, peaks, most, at + from)
      invariant every k in 0..strip { has_bit(above, k) == (k >= from and peaks[at + k] > most) }

      spec from = masks.first_set_bit(above) + 1
      columns.push(u32(at + masks.first_set_bit(above)))
      above = masks.clear_first_set_bit(above)
    }
  }

  columns
}

spec fn lists_those_above(columns: [u32], peaks: [u8], most: u8, end: Int) -> Bool {
  is_rising(columns)
    and (every column in columns { column < end and byte_at(peaks, column) > most })
    and every each in 0..end {
      byte_at(peaks, each) <= most or any column in columns { column == each }
    }
}

// Raises each column's peak to the watts in each of its cells.
simd fn find_peaks(ones: [u8], hundreds: [u8], stride: Size, edit peaks: [u8]) {
  claim every column, peak in peaks {
    peak >= (old peaks)[column]
      and every lane in 0..lanes { peak >= capped(ones, hundreds, lane * stride + column) }
  }

  simd512.enable()

  for lane in 0..lanes {
    spec before = peaks
    for at in 0..peaks.size by strip {
      invariant every column, peak in peaks {
        peak >= before[column]
          and (column >= at or peak >= capped(ones, hundreds, lane * stride + column))
      }

      bytes = as_bytes(ones, hundreds, lane * stride + at)
      edit tops = peaks[at..][..strip]
      for k in 0..strip { tops[k] = max(tops[k], bytes[k]) }
    }
  }
}

// Says whether each column has a number of its own, and no number is left out.
pub spec fn is_numbering(profiles: [u32]) -> Bool {
  every column in 0..profiles.size {
    profiles[column] < profiles.size
      and (every other in 0..profiles.size {
        other == column or profiles[other] != profiles[column]
      })
      and any profile in profiles { profile == column }
  }
}

pub fn check_numbering(profiles: [u32]) {
  claim is_numbering(profiles)

  var columns = List.filled(profiles.size, 0)
  for column, profile in profiles { columns[profile] = column }

  if not every at in 0..profiles.size {
    columns[profiles[at]] == at and profiles[columns[at]] == at
  } {
    panic("each column has a number of its own")
  }
}
