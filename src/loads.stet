// Every load's current in every hour. A column of loads.csv is called a profile, and any number of
// customers can share one.
import parallel
import ./block { Block, Lane, Peaks, Rows, are_covered, is_numbering, lanes, pack_peaks, peak_of }
import ./network { Milliamps }
import ./scale { Scale }

// Where an hour is stored.
pub data Slot { block: Size, lane: Lane }

// `peaks` are blocks too, in which a lane has each load's peak in one of `blocks`. So the code that
// works out drops can work out their ceilings as well, for 32 blocks at a time.
pub type Loads {
  pub readonly blocks: List<Block>,
  pub readonly peaks: List<Block>,
  pub readonly hours: List<[Size; lanes]>,  // in each block
  pub readonly slots: List<Slot>,           // of each hour
}
  // No peak is too low.
  claim @peaks.size == (@blocks.size + lanes - 1) / lanes
  claim every index, block in @blocks { block.is_under(@peaks[index / lanes], index % lanes) }
  // Each hour is where its slot says.
  claim @hours.size == @blocks.size
  claim every hour, slot in @slots {
    slot.block < @hours.size and @hours[slot.block][slot.lane] == hour
  }

// The current that's stored for a load in an hour.
pub spec fn Loads.current(self, profile: Int, hour: Int) -> Milliamps {
  slot = @slots.get(hour) else return 0
  @blocks[slot.block].current(profile, slot.lane)
}

// Returns the hours for each block, earliest first. A block gets the same time on 32 days, since
// loads follow the clock: most blocks are then far from anyone's worst hour, and can be passed
// over. Any grouping gives the same answers. The last block is filled by repeating an hour.
pub fn group_hours(hour_count: Size) -> List<[Size; lanes]> {
  var by_time = List<Size>()
  for time in 0..24 {
    for hour in time..hour_count by 24 { by_time.push(hour) }
  }

  by_time.chunks(lanes).map(chunk => {
    var hours: [Size; lanes] = [chunk[0]; lanes]
    hours[..chunk.size].copy_from(chunk)
    hours.sort()
    hours
  })
}

// Numbers each column's profile by its place in the file.
pub fn in_order(width: Size) -> List<u32> {
  claim result.size == width and every column, profile in result { profile == column }
  claim is_numbering(result)

  List.filled_by(width, column => u32(column))
}

// `packed` has a block for each item of `hours`, which is from `group_hours`. `profiles` is what
// they were packed with.
pub fn Loads.new(
  scale: Scale,
  profiles: [u32],
  take hours: List<[Size; lanes]>,
  take packed: List<(Block, Peaks)>,
) -> Loads {
  require packed.size == hours.size
  proved require is_numbering(profiles), are_covered(scale.supply, profiles, packed)
  claim result.hours == old hours
    and every index, block in result.blocks { block == (old packed)[index].0 }

  peaks = parallel.filled_by(packed.size.ceil_div(lanes), group => {
    pack_peaks(scale, profiles, packed[group * lanes..].first_items(lanes))
  })

  var slots = List<Slot>(), blocks = List<Block>()
  for block, in_block in hours {
    for lane, hour in in_block {
      slots.grow_to(hour + 1, Slot { block, lane })
      slots[hour] = Slot { block, lane }
    }
  }

  if not every hour, slot in slots { hours[slot.block][slot.lane] == hour } {
    panic("each hour is in a block")
  }

  for (block, _) in take packed { blocks.push(block) }

  Loads { blocks, peaks, hours, slots }
}

// `watts` has a row for each hour. No load's current may be too large to model.
pub fn Loads.of(scale: Scale, width: Size, watts: [List<u32>]) -> Loads {
  require every row in watts { row.size == width }

  // Each load's current is stored exactly, in every hour.
  claim result.slots.size == watts.size
  claim every hour, row in watts {
    every column, load in row {
      result.current(column, hour) == scale.supply.milliamps_for(load)
    }
  }

  (hours, profiles) = (group_hours(watts.size), in_order(width))
  packed = parallel.map(hours, in_block => pack_hours(scale, profiles, watts, in_block))
  loads = Loads.new(scale, profiles, hours, packed)
  if loads.slots.size != watts.size { panic("each hour is in a block") }
  loads
}

fn pack_hours(
  scale: Scale,
  profiles: [u32],
  watts: [List<u32>],
  hours: [Size; lanes],
) -> (Block, Peaks) {
  proved require is_numbering(profiles), every row in watts { row.size == profiles.size }
  claim result.1.cover(scale.supply, profiles, result.0)
  claim every lane, hour in hours {
    hour < watts.size and every column, load in watts[hour] {
      result.0.current(profiles[column], lane) == scale.supply.milliamps_for(load)
    }
  }

  var rows = Rows.new(profiles.size)
  for lane, hour in hours {
    for column, load in watts[hour] {
      invariant rows.width == profiles.size
        and is_set_up_to(rows, scale, watts, hours, lane, column)

      if not rows.set(scale, lane, column, load) { panic("the caller checked each current") }
    }
  }

  rows.pack(scale, profiles)
}

// Says whether the cells before this one have their loads, and the others are free.
spec fn is_set_up_to(
  rows: Rows,
  scale: Scale,
  watts: [List<u32>],
  hours: [Size; lanes],
  lane: Int,
  column: Int,
) -> Bool {
  every k in 0..lanes {
    every each in 0..rows.width {
      if k < lane or (k == lane and each < column) {
        hours[k] < watts.size
          and each < watts[hours[k]].size
          and rows.current(scale.supply, k, each)
            == scale.supply.milliamps_for(watts[hours[k]][each])
      } else {
        rows.is_free(k, each)
      }
    }
  }
}

pub fn Loads.milliamps(self, profile: Size, hour: Size) -> Milliamps {
  claim result == @current(profile, hour)

  Slot { block, lane } = @slots[hour]
  @blocks[block].milliamps(profile, lane)
}

// Returns a load's largest current in one block.
pub inline fn Loads.peak_in(self, profile: Size, block: Size) -> Milliamps {
  claim if block < @blocks.size {
    every k in 0..lanes { @blocks[block].current(profile, k) <= result }
  }

  @peaks[block / lanes].milliamps(profile, block % lanes)
}

// Returns a load's largest current in any hour.
pub simd fn Loads.peak(self, profile: Size) -> Milliamps {
  claim every hour in 0..@slots.size { @current(profile, hour) <= result }

  var peak: Milliamps = 0
  for at, group in @peaks {
    invariant every done in 0..at {
      every k in 0..lanes { @peaks[done].current(profile, k) <= peak }
    }

    peak = max(peak, peak_of(group.tile(profile)))
  }

  peak
}
