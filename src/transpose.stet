// Turns a row of bytes for each hour into a run of bytes for each load.
part of block

// Transposes the rows, so that each load's hours are together. What a load that's too large gets
// here is never read.
simd fn turn(
  ones: [u8],
  hundreds: [u8],
  stride: Size,
  profiles: [u32],
  step: Step,
  edit watts: [u8],
) {
  simd512.enable()

  var tiles = [[u8(0); 16]; strip]
  for at in 0..profiles.size by strip {
    for half in 0..step / 16 {
      var rows = [[u8(0); strip]; 16]
      for row in 0..16 {
        rows[row] = as_bytes(ones, hundreds, (16 * half + row) * stride + at)
      }

      if step == 16 {
        for row in 0..16 {
          later = as_bytes(ones, hundreds, (16 + row) * stride + at)
          for k in 0..strip { rows[row][k] |= later[k] <<% 4 }
        }
      }

      // Four shuffles transpose each square of 16 rows by 16 loads.
      turned = shuffled(shuffled(shuffled(shuffled(rows))))
      for row in 0..16 {
        for square in 0..4 {
          for k in 0..16 { tiles[16 * square + row][k] = turned[row][16 * square + k] }
        }
      }

      for index, profile in profiles[at..].first_items(strip) {
        watts[Int(profile) * step + 16 * half..][..16].copy_from(tiles[index])
      }
    }
  }
}

inline fn as_bytes(ones: [u8], hundreds: [u8], start: Size) -> [u8; strip] {
  (low, high) = (ones[start..][..strip], hundreds[start..][..strip])
  worth: [u8; 4] = [0, 100, 200, 255]
  var bytes = [u8(0); strip]
  for k in 0..strip { bytes[k] = low[k].saturating_add(worth[min(high[k], 3)]) }

  bytes
}

inline fn shuffled(rows: [[u8; strip]; 16]) -> [[u8; strip]; 16] {
  var mixed = [[u8(0); strip]; 16]
  for row in 0..8 {
    (low, high) = vector.interleave_u8(rows[row], rows[row + 8], 1)
    mixed[2 * row] = low
    mixed[2 * row + 1] = high
  }

  mixed
}
