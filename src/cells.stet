// Reads a row of loads.csv 64 bytes at a time, if its loads are only digits and commas.
import masks
import cpu/filters
import cpu/simd512
import ./block { Lane, Rows }
import ./scale { Scale }

// The bytes that a buffer needs before and after the cells, since whole vectors are read.
pub const margin = 72

// Puts the cells in `text[from..to]` in one of the rows, and overwrites the margin after them.
// There has to be a comma just before them. Returns false unless there's one plain number for each
// column, and each current is within the limit.
pub fn read_cells(
  edit rows: Rows,
  scale: Scale,
  lane: Lane,
  edit text: [u8],
  from: Size,
  to: Size,
) -> Bool {
  require margin <= from <= to, to + margin <= text.size, text[from - 1] == ','

  // Each cell now ends in a comma, and the digits after the last one belong to no cell.
  text[to] = ','
  text[to + 1..to + margin].fill('0')

  (start, end) = (lane * rows.stride, (lane + 1) * rows.stride)
  found = split(text, from, to, edit rows.ones[start..end], edit rows.hundreds[start..end])
    else return false
  found.count == rows.width
    and (not found.has_long or read_long_cells(edit rows, scale, lane, text, from, to))
}

// `has_long` is true if a cell has more than four digits.
data Found { count: Size, has_long: Bool }

// A byte's value as a digit, which is 10 or more if it isn't one.
inline fn digit(byte: u8) -> u8 { byte -% '0' }

inline fn as_tens(value: u8) -> u8 {
  tens: [u8; 11] = [0, 10, 20, 30, 40, 50, 60, 70, 80, 90, 0]
  tens[min(value, 10)]
}

// Stores the last four digits of each cell. Every byte is treated as if it were the comma that ends
// a cell, and then those that are commas are kept.
simd fn split(text: [u8], from: Size, to: Size, edit ones: [u8], edit hundreds: [u8]) -> Found? {
  require margin <= from, to + margin <= text.size, hundreds.size == ones.size

  simd512.enable()

  var count: Size = 0, at = from, wrong: u64 = 0, long: u64 = 0, earlier: u64 = 0
  while at <= to {
    if count + 64 > ones.size { return none }
    window = text[at - 4..at + 64]
    var low = [u8(0); 64], high = [u8(0); 64]
    for k in 0..64 {
      (fourth, third) = (digit(window[k]), digit(window[k + 1]))
      (second, first) = (digit(window[k + 2]), digit(window[k + 3]))

      // These only wrap where the last byte isn't a digit, and such a cell is refused.
      low[k] = first +% as_tens(second)
      high[k] = if max(second, third) < 10 { third +% as_tens(fourth) } else { 0 }
    }

    commas = masks.bitmask_x64(k => window[k + 4] == ',')
    digits = masks.bitmask_x64(k => digit(window[k + 4]) < 10)
    wrong |= ~(digits | (commas & back(digits, earlier, 1)))
    long |= commas & after_five(digits, earlier)
    _ = filters.append_selected_u8(high, commas, edit hundreds, count)
    count = filters.append_selected_u8(low, commas, edit ones, count)
    (at, earlier) = (at + 64, digits)
  }

  if wrong == 0 { Found { count, has_long: long != 0 } } else { none }
}

// Returns the mask for the bytes that are `distance` before these, given the last 64 bytes' mask.
inline fn back(mask: u64, earlier: u64, distance: Int) -> u64 {
  (mask <<% distance) | (earlier >> (64 - distance))
}

// Marks the bytes that have five digits before them, if they have one.
inline fn after_five(digits: u64, earlier: u64) -> u64 {
  back(digits, earlier, 2)
    & back(digits, earlier, 3)
    & back(digits, earlier, 4)
    & back(digits, earlier, 5)
}

// Reads the cells again that have more than four digits.
simd fn read_long_cells(
  edit rows: Rows,
  scale: Scale,
  lane: Lane,
  text: [u8],
  from: Size,
  to: Size,
) -> Bool {
  require to + margin <= text.size

  var count: Size = 0, earlier: u64 = 0
  for at in from..=to by 64 {
    window = text[at..at + 64]
    commas = masks.bitmask_x64(k => window[k] == ',')
    var long = commas & after_five(~commas, earlier)
    while long != 0 {
      bit = masks.first_set_bit(long)
      (_, some(cell)) = text[..at + bit].cut_last(',') else panic("a comma is before the cells")
      watts = u32.of(cell.parse_digits(10) else return false) else return false
      column = count + (commas & ((u64(1) << bit) - 1)).count_ones()
      if not rows.set(scale, lane, column, watts) { return false }
      long = masks.clear_first_set_bit(long)
    }

    (count, earlier) = (count + commas.count_ones(), ~commas)
  }

  true
}
