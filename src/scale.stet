// Quick ways to turn small loads into the currents that `Supply.current` gives.
import ./network { Milliamps }
import ./supply { Supply, Volts }

// Loads below this many watts are looked up in a table.
pub const table_watts = 10_000

// Milliamps for each watt, in units of 2^-17. Times a byte, it fits in 32 bits.
pub type Factor = u32 where it < 1 << 24

// `factor` gives the exact current for every load up to `most_watts`.
pub type Scale {
  pub readonly supply: Supply,
  pub readonly currents: List<Milliamps>,
  pub readonly factor: Factor,
  pub readonly most_watts: u8,
}
  claim every watts, milliamps in @currents { milliamps == @supply.milliamps_for(watts) }
  claim @most_watts < 255 and is_exact(@supply, @factor, @most_watts)

spec fn is_exact(supply: Supply, factor: Factor, most_watts: u8) -> Bool {
  every watts: u8 {
    watts > most_watts or scaled(watts, factor) == supply.milliamps_for(watts)
  }
}

pub inline fn scaled(watts: u8, factor: Factor) -> Milliamps {
  Milliamps((u32(watts) * factor + ((1 << 17) - 1)) >> 17)
}

// From 8 V up, one of the two nearest factors is exact for all of the 254 watts that a block keeps
// in a byte. That's tried here and not assumed, so a lower voltage only costs time and memory.
pub fn Scale.new(supply: Supply) -> Scale {
  claim result.supply == supply

  currents: List<Milliamps> = List.filled_by(table_watts, watts => {
    supply.current(u32(watts)) else panic("even at 0.01 V, this is within the limit")
  })

  var factor: Factor = 0, most_watts: u8 = 0
  below = (100_000 << 17) / supply.minimum.units
  for nearest in [below, below + 1] {
    tried = Factor.of(nearest) else continue
    var exact: u8 = 0
    while exact < 254 and scaled(exact + 1, tried) == currents[exact + 1] { exact += 1 }

    if exact > most_watts { (factor, most_watts) = (tried, exact) }
  }

  Scale { supply, currents, factor, most_watts }
}

test "the factor gives the supply's currents" (hundredths: u32) {
  units = each(1, 781, 800, 21_620, 21_623, 100_000_000, 1 + hundredths % 50_000)
  volts = Volts.units(units)
  scale = Scale.new(Supply { source: volts, minimum: volts })
  expect scale.most_watts == 254 or units < 800
  for watts in 0..=scale.most_watts {
    expect scaled(u8(watts), scale.factor) == scale.supply.current(u32(watts))
  }
}
