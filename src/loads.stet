// Every load's current in every hour. A column of loads.csv is called a profile, and any number of
// customers can share one.
import parallel
import ./block { Block, Lane, Peaks, Rows, lanes, peak_of }
import ./network { Milliamps }
import ./scale { Scale }

// Where an hour is stored.
pub data Slot { block: Size, lane: Lane }

// `peaks` are blocks too, in which a lane has each load's peak in one of `blocks`. So the code that
// works out drops can work out their ceilings as well, for 32 blocks at a time.
pub type Loads {
  pub readonly blocks: List<Block>,
  pub readonly peaks: List<Block>,
  pub readonly hours: List<[Size; lanes]>,  // in each block
  pub readonly slots: List<Slot>,           // of each hour
}

// Returns the hours for each block, earliest first. A block gets the same time on 32 days, since
// loads follow the clock: most blocks are then far from anyone's worst hour, and can be passed
// over. Any grouping gives the same answers. The last block is filled by repeating an hour.
pub fn group_hours(hour_count: Size) -> List<[Size; lanes]> {
  var by_time = List<Size>()
  for time in 0..24 {
    for hour in time..hour_count by 24 { by_time.push(hour) }
  }

  by_time.chunks(lanes).map(chunk => {
    var hours: [Size; lanes] = [chunk[0]; lanes]
    hours[..chunk.size].copy_from(chunk)
    hours.sort()
    hours
  })
}

// Numbers each column's profile by its place in the file.
pub fn in_order(width: Size) -> List<u32> { List.filled_by(width, column => u32(column)) }

// `packed` has a block for each item of `hours`, which is from `group_hours`. `profiles` is what
// they were packed with.
pub fn Loads.new(
  scale: Scale,
  profiles: [u32],
  take hours: List<[Size; lanes]>,
  take packed: List<(Block, Peaks)>,
) -> Loads {
  require packed.size == hours.size

  peaks = parallel.filled_by(packed.size.ceil_div(lanes), group => {
    var rows = Rows.new(profiles.size)
    for lane, (_, row) in packed[group * lanes..].first_items(lanes) { rows.set_peaks(lane, row) }
    rows.pack(scale, profiles).0
  })

  var slots = List<Slot>(), blocks = List<Block>()
  for block, in_block in hours {
    for lane, hour in in_block {
      slots.grow_to(hour + 1, Slot { block, lane })
      slots[hour] = Slot { block, lane }
    }
  }

  for (block, _) in take packed { blocks.push(block) }

  Loads { blocks, peaks, hours, slots }
}

// `watts` has a row for each hour. No load's current may be too large to model.
pub fn Loads.of(scale: Scale, width: Size, watts: [List<u32>]) -> Loads {
  (hours, profiles) = (group_hours(watts.size), in_order(width))
  packed = parallel.map(hours, in_block => {
    var rows = Rows.new(width)
    for lane, hour in in_block {
      for column, load in watts[hour] {
        if not rows.set(scale, lane, column, load) { panic("the caller checked each current") }
      }
    }

    rows.pack(scale, profiles)
  })

  Loads.new(scale, profiles, hours, packed)
}

pub fn Loads.milliamps(self, profile: Size, hour: Size) -> Milliamps {
  Slot { block, lane } = @slots[hour]
  @blocks[block].milliamps(profile, lane)
}

// Returns a load's largest current in one block.
pub inline fn Loads.peak_in(self, profile: Size, block: Size) -> Milliamps {
  @peaks[block / lanes].milliamps(profile, block % lanes)
}

// Returns a load's largest current in any hour.
pub simd fn Loads.peak(self, profile: Size) -> Milliamps {
  var peak: Milliamps = 0
  for group in @peaks { peak = max(peak, peak_of(group.tile(profile))) }

  peak
}
