// The plant's voltage and the lowest that a customer may get, and the conversions that use them.
import ./network { Milliamps }

pub type Volts = Decimal(2) where 0 < it <= 1_000_000, "has to be from 0.01 to 1,000,000"
pub type Level = Decimal(2)  // A modeled voltage, which an absurd load can take below zero.

pub data Supply { source: Volts, minimum: Volts } where minimum <= source

const nanovolts_per_hundredth = 10_000_000

// Returns the largest drop that's allowed, in nanovolts.
pub fn Supply.allowed_drop(self) -> Int {
  (@source.units - @minimum.units) * nanovolts_per_hundredth
}

// Returns the voltage after a drop in nanovolts, rounded down.
pub fn Supply.level(self, drop: Int) -> Level {
  require drop >= 0

  // The voltage that's shown is never more than the real one, and is within 0.01 V of it.
  claim 0 <= (@source.units - result.units) * 10_000_000 - drop < 10_000_000

  // It's shown below the minimum just when the drop is too large.
  claim (result.units < @minimum.units) == (drop > @allowed_drop())

  Level.units(@source.units - drop.ceil_div(nanovolts_per_hundredth))
}

// The current for a load, without a limit.
pub spec fn Supply.milliamps_for(self, watts: Int) -> Int {
  opaque

  (watts * 100_000 + @minimum.units - 1) / @minimum.units
}

// Returns the current for a load, or none if that's too large to model. It's worked out at the
// minimum voltage and rounded up, so it's the most that the load takes at any allowed voltage.
pub fn Supply.current(self, watts: u32) -> Milliamps? {
  // Hundredths of a volt times milliamps are hundred-thousandths of a watt.
  claim if result is some(milliamps) {
    0 <= Int(milliamps) * @minimum.units - Int(watts) * 100_000 < @minimum.units
  } else {
    Int(watts) * 100_000 > network.max_total_milliamps * @minimum.units
  }

  claim if result is some(milliamps) { milliamps == @milliamps_for(watts) }

  Milliamps.of((Int(watts) * 100_000).ceil_div(@minimum.units))
}

test "a current is rounded up, and a voltage down" {
  supply = Supply { source: 230, minimum: 216.2 }
  expect supply.allowed_drop() == 13_800_000_000
  expect supply.current(0) == 0
  expect supply.current(1081) == 5000
  expect supply.current(100) == 463
  expect supply.current(u32.max_value()) is none
  expect supply.level(13_800_000_000) == 216.2
  expect supply.level(13_800_000_001) == 216.19
}
