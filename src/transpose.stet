// Turns a row of bytes for each hour into a run of bytes for each load.
part of block

// A cell's watts, or 255 if it has more.
spec fn capped(ones: [u8], hundreds: [u8], at: Int) -> u8 {
  u8(min(byte_at(ones, at) + 100 * byte_at(hundreds, at), 255))
}

// One of the `footprint` bytes that are stored for a column.
spec fn stored_byte(
  ones: [u8],
  hundreds: [u8],
  stride: Int,
  footprint: Int,
  column: Int,
  byte: Int,
) -> u8 {
  opaque

  early = capped(ones, hundreds, byte * stride + column)
  if footprint == lanes { return early }
  early | (capped(ones, hundreds, (16 + byte) * stride + column) <<% 4)
}

// Transposes the rows, so that each load's hours are together. What a load that's too large gets
// here is never read.
simd fn turn(
  ones: [u8],
  hundreds: [u8],
  stride: Size,
  profiles: [u32],
  footprint: Footprint,
  edit watts: [u8],
) {
  proved require is_numbering(profiles)
  claim every column in 0..profiles.size {
    every byte in 0..footprint {
      byte_at(watts, profiles[column] * footprint + byte)
        == stored_byte(ones, hundreds, stride, footprint, column, byte)
    }
  }

  simd512.enable()

  var tiles = [[u8(0); 16]; strip]
  for at in 0..profiles.size by strip {
    for half in 0..footprint / 16 {
      invariant every column in 0..min(at + strip, profiles.size) {
        every byte in 0..if column < at { footprint } else { 16 * half } {
          byte_at(watts, profiles[column] * footprint + byte)
            == stored_byte(ones, hundreds, stride, footprint, column, byte)
        }
      }

      transpose(strip_rows(ones, hundreds, stride, footprint, at, half), edit tiles)
      scatter(tiles, profiles, at, footprint, half, edit watts)
    }
  }
}

// Returns 16 of the bytes for each column of a strip, with a row for each byte.
inline fn strip_rows(
  ones: [u8],
  hundreds: [u8],
  stride: Size,
  footprint: Footprint,
  at: Size,
  half: Size,
) -> [[u8; strip]; 16] {
  proved require 16 * half < footprint
  claim every row in 0..16 {
    every k in 0..strip {
      result[row][k] == stored_byte(ones, hundreds, stride, footprint, at + k, 16 * half + row)
    }
  }

  var rows = [[u8(0); strip]; 16]
  for row in 0..16 {
    var bytes = as_bytes(ones, hundreds, (16 * half + row) * stride + at)
    if footprint == 16 {
      later = as_bytes(ones, hundreds, (16 + row) * stride + at)
      for k in 0..strip { bytes[k] |= later[k] <<% 4 }
    }

    rows[row] = bytes
  }

  rows
}

inline fn transpose(rows: [[u8; strip]; 16], edit tiles: [[u8; 16]; strip]) {
  claim every column in 0..strip {
    every row in 0..16 { tiles[column][row] == rows[row][column] }
  }

  // Four shuffles transpose each square of 16 rows by 16 loads.
  turned = shuffled(shuffled(shuffled(shuffled(rows))))
  prove every row in 0..16 {
    every k in 0..strip { turned[row][k] == rows[k % 16][k / 16 * 16 + row] }
  }

  for row in 0..16 {
    for square in 0..4 {
      invariant every column in 0..strip {
        if column % 16 < row or (column % 16 == row and column / 16 < square) {
          every k in 0..16 { tiles[column][k] == rows[k][column] }
        }
      }

      for k in 0..16 { tiles[16 * square + row][k] = turned[row][16 * square + k] }
    }
  }
}

// Puts 16 bytes for each column of a strip where its profile has them.
inline fn scatter(
  tiles: [[u8; 16]; strip],
  profiles: [u32],
  at: Size,
  footprint: Footprint,
  half: Size,
  edit watts: [u8],
) {
  proved require is_numbering(profiles), 16 * half < footprint
  claim every column in 0..profiles.size {
    every byte in 0..footprint {
      byte_at(watts, profiles[column] * footprint + byte)
        == if at <= column < at + strip and 0 <= byte - 16 * half < 16 {
          tiles[column - at][byte - 16 * half]
        } else {
          byte_at(old watts, profiles[column] * footprint + byte)
        }
    }
  }

  for index, profile in profiles[at..].first_items(strip) {
    invariant every column in 0..profiles.size {
      every byte in 0..footprint {
        byte_at(watts, profiles[column] * footprint + byte)
          == if at <= column < at + index and 0 <= byte - 16 * half < 16 {
            tiles[column - at][byte - 16 * half]
          } else {
            byte_at(old watts, profiles[column] * footprint + byte)
          }
      }
    }

    watts[Int(profile) * footprint + 16 * half..][..16].copy_from(tiles[index])
  }
}

inline fn as_bytes(ones: [u8], hundreds: [u8], start: Size) -> [u8; strip] {
  claim every k in 0..strip { result[k] == capped(ones, hundreds, start + k) }

  (low, high) = (ones[start..][..strip], hundreds[start..][..strip])
  worth: [u8; 4] = [0, 100, 200, 255]
  var bytes = [u8(0); strip]
  for k in 0..strip { bytes[k] = low[k].saturating_add(worth[min(high[k], 3)]) }

  bytes
}

inline fn shuffled(rows: [[u8; strip]; 16]) -> [[u8; strip]; 16] {
  claim every row in 0..16 {
    every k in 0..strip {
      result[row][k] == rows[row / 2 + 8 * (k % 2)][k / 16 * 16 + 8 * (row % 2) + k % 16 / 2]
    }
  }

  var mixed = [[u8(0); strip]; 16]
  for row in 0..8 {
    (low, high) = vector.interleave_u8(rows[row], rows[row + 8], 1)
    mixed[2 * row] = low
    mixed[2 * row + 1] = high
  }

  mixed
}
