import sim
import ./supply { Supply }

// Checks every way to read the loads against the supply's own conversion.
fn check_loads(supply: Supply, width: Size, watts: [List<u32>]) {
  loads = Loads.of(Scale.new(supply), width, watts)
  for profile in 0..width {
    currents = watts.map(row => supply.current(row[profile]) else panic("it's within the limit"))
    expect List.filled_by(watts.size, hour => loads.milliamps(profile, hour)) == currents
    expect loads.peak(profile) == currents.max()
    for block, hours in loads.hours {
      tile = loads.blocks[block].tile(profile)
      expect copy tile[..] == hours.map(hour => u32(currents[hour]))
      expect loads.peaks[block / lanes].milliamps(profile, block % lanes) == peak_of(tile)
      expect u32(peak_of(tile)) == tile.max()
    }
  }
}

// Draws loads on both sides of each size at which they're stored differently.
fn any_watts(width: Size, hour_count: Size) -> List<List<u32>> {
  is_quiet = Sim.below(2) == 0
  tops = List.filled_by(width, _ => {
    if is_quiet and Sim.below(8) != 0 { return 14 }
    sim.one_of([0, 14, 15, 16, 100, 254, 255, 256, 300, 9999, 10_001])
  })

  List.filled_by(hour_count, _ => {
    tops.map(top => u32(sim.one_of([top, Sim.below(top + 1), Sim.below(top + 1)])))
  })
}

test "loads are stored exactly" (size: u8) {
  supply = Supply { source: 240, minimum: sim.one_of([0.01, 7.81, 200, 216.2, 216.23]) }
  width = sim.one_of([0, 1, 5, 5, 64, 65])
  check_loads(supply, width, any_watts(width, 1 + size % 70))
}

test "more blocks than one block of peaks covers" {
  check_loads(Supply { source: 230, minimum: 216.2 }, 4, any_watts(4, 1100))
}

test "a block of quiet hours still has its few large loads" {
  quiet: List<u32> = List.filled(70, 14)
  check_loads(Supply { source: 230, minimum: 216.2 }, 73, List.filled_by(32, hour => {
    quiet + [15, u32(hour), u32(1000 * hour)]
  }))
}

test "the largest current is stored" {
  check_loads(Supply { source: 210, minimum: 200 }, 2, [[400_000_000, 1], [0, 2]])
}

test "a block has the same time of day, and the last is filled" {
  groups = group_hours(24 * 32)
  expect groups.size == 24 and groups[19][..3] == [19, 43, 67]
  expect group_hours(2)[0][lanes - 3..] == [0, 0, 1]
}
