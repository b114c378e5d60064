// Reads a column of decimal numbers, eight at a time in vector lanes. Each lane has the last bytes
// of a cell, as one or two words.
part proofs/numerals

import cpu/simd
import cpu/simd512
import ./batch { Row, batch_size, lanes, rows_where }
import ./cells { Cells, word_before }
import ./layout { spells, spells_with }

const each_byte: u64 = 0x0101_0101_0101_0101

type Words = [u64; lanes]
pub type Units = [Int; batch_size]

// What a cell reads as if it isn't spelled in the usual way. It's outside every column's range.
pub const unusual = -1

pub spec fn is_read(text: [u8], column: Cells, row: Row, places: Int, units: Int) -> Bool {
  (start, end) = (column.starts[row], column.ends[row])
  units == unusual
    or (start <= end and (end > text.size or spells(text[start..end], places, units)))
}

// Sets `units` to each number in units of its last decimal place. The usual spelling is digits, and
// then perhaps a point and one to `places` more, in at most 14 bytes.
pub simd fn read(text: [u8], column: Cells, places: Int, edit units: Units) {
  require text.size >= 8, places is 2 | 4
  proved require column.is_loaded(text, column.count)
  claim every row in 0..column.count { is_read(text, column, row, places, units[row]) }

  simd512.enable()
  simd.enable_gathers()
  scales = scales_of(places)
  if rows_where(column.count, row => column.size(row) > 8) == 0 {
    read_groups(text, column, scales, false, edit units)
  } else {
    read_groups(text, column, scales, true, edit units)
  }
}

inline fn read_groups(text: [u8], column: Cells, scales: Scales, is_wide: Bool, edit units: Units) {
  require text.size >= 8

  spec places = if scales[4] == 0 { 2 } else { 4 }
  proved require column.is_loaded(text, column.count), scales == scales_of(places)
  proved require is_wide or every row in 0..column.count { column.size(row) <= 8 }
  claim every row in 0..column.count { is_read(text, column, row, places, units[row]) }

  for group in 0..column.count.ceil_div(lanes) {
    at = group * lanes
    var last = [u64(0); lanes], earlier = [u64(0); lanes], scale = [u64(0); lanes]
    var earlier_scale = [u64(0); lanes]
    for k in 0..lanes {
      invariant every j in 0..k {
        Numeral {
          last: last[j],
          earlier: earlier[j],
          earlier_scale: earlier_scale[j],
          scale: scale[j],
        } == Numeral.of(text, column, at + j, scales, is_wide)
      }

      numeral = Numeral.of(text, column, at + k, scales, is_wide)
      (last[k], earlier[k]) = (numeral.last, numeral.earlier)
      (earlier_scale[k], scale[k]) = (numeral.earlier_scale, numeral.scale)
    }

    low = values_of(last)
    high = if is_wide { values_of(earlier) } else { earlier }
    for k in 0..lanes {
      invariant every row in 0..min(at + k, column.count) {
        is_read(text, column, row, places, units[row])
      }

      // Only the lanes that are dropped can wrap.
      digits = if is_wide { high[k] *% earlier_scale[k] +% low[k] } else { low[k] }
      is_usual = ((non_digits(last[k]) | non_digits(earlier[k])) == 0) & (scale[k] != 0)
      proof if is_usual and at + k < column.count {
        numeral_is_read(text, column, at + k, places, is_wide)
        prove digits == word_value(earlier[k]) * earlier_scale[k] + word_value(last[k])
      }

      units[at + k] = if is_usual { Int.wrap(digits *% scale[k]) } else { unusual }
    }
  }
}

// A cell's digits, without its point. The scale is 0 if its size or its point isn't usual.
data Numeral { last: u64, earlier: u64, earlier_scale: u64, scale: u64 }

inline fn Numeral.of(
  text: [u8],
  column: Cells,
  row: Row,
  scales: Scales,
  is_wide: Bool,
) -> Numeral {
  require text.size >= 8

  size = column.size(row)
  word = last_digits(column.last_words[row], size)
  points = points_in(word)
  Numeral {
    last: without_point(word, points),
    earlier: if is_wide {
      last_digits(word_before(text, column.ends[row] - 8), size - 8)
    } else {
      0
    },
    earlier_scale: if points == 0 { 100_000_000 } else { 10_000_000 },
    scale: if 1 <= size <= 14 { scale_for(points, scales) } else { 0 },
  }
}

inline fn points_in(word: u64) -> u64 { zero_bytes(word ^ (each_byte * (u8('.') ^ '0'))) }

// The digits before the point move up to take its place.
inline fn without_point(word: u64, points: u64) -> u64 {
  up_to_point = if points == 0 { 0 } else { (points <<% 1) -% 1 }
  (word & ~up_to_point) | ((word <<% 8) & up_to_point)
}

// Turns the word's last `count` characters into digits' values, and clears the rest.
inline fn last_digits(word: u64, count: Int) -> u64 {
  claim every k in 0..8 {
    byte_of(result, k) == if 7 - k < count { byte_of(word, k) ^ '0' } else { 0 }
  }

  before = if count < 8 { u64.max_value() >> (8 * max(count, 0)) } else { 0 }
  (word ^ (each_byte * '0')) & ~before
}

// What the digits are multiplied by, for each size of fraction, or 0 if it has too many places.
type Scales = [u64; 5]

inline fn scales_of(places: Int) -> Scales {
  if places == 4 { [10_000, 1000, 100, 10, 1] } else { [100, 10, 1, 0, 0] }
}

// Returns 0 if there are two points.
inline fn scale_for(points: u64, scales: Scales) -> u64 {
  var scale: u64 = if points == 0 { scales[0] } else { 0 }
  for fraction_size in 1..=4 {
    if points == u64(0x80) << (56 - 8 * fraction_size) { scale = scales[fraction_size] }
  }

  scale
}

// Sets the top bit of each byte that's 0.
inline fn zero_bytes(word: u64) -> u64 {
  low_bits = each_byte * 0x7f
  ~(((word & low_bits) +% low_bits) | word | low_bits)
}

// Returns 0 if every byte is below 10.
inline fn non_digits(word: u64) -> u64 {
  claim (result == 0) == has_digits(word)

  ((word +% each_byte * 0x76) | word) & (each_byte * 0x80)
}

// Joins digits into pairs, pairs into fours, and fours into one number. A word's first byte is its
// highest digit.
inline fn values_of(digits: Words) -> Words {
  claim every k in 0..lanes {
    if has_digits(digits[k]) { result[k] == word_value(digits[k]) }
  }

  var bytes = [u8(0); 8 * lanes], pairs = [i16(0); 4 * lanes], values = [u64(0); lanes]
  for k in 0..lanes {
    invariant every j in 0..k { bytes.load_le64(8 * j) == digits[j] }

    bytes.store_le64(8 * k, digits[k])
  }

  spec singles = bytes
  for k in 0..4 * lanes {
    pairs[k] = i16((bytes.load_le16(2 * k) *% (1 + (10 << 8))) >> 8)
  }

  for k in 0..2 * lanes {
    invariant every j in 0..k {
      bytes.load_le32(4 * j) == u32.wrap(i32(pairs[2 * j]) * 100 + i32(pairs[2 * j + 1]))
    }

    bytes.store_le32(4 * k, u32.wrap(i32(pairs[2 * k]) * 100 + i32(pairs[2 * k + 1])))
  }

  for k in 0..lanes {
    fours = bytes.load_le64(8 * k)
    proof if has_digits(digits[k]) {
      loaded_word_has_bytes(singles, 8 * k)
      prove every j in 4 * k..4 * k + 4 {
        pairs[j] == 10 * Int(singles[2 * j]) + singles[2 * j + 1]
      }

      prove bytes.load_le32(4 * (2 * k)) == four_digits(digits[k], 0)
      prove bytes.load_le32(4 * (2 * k + 1)) == four_digits(digits[k], 4)
    }

    values[k] = (fours & 0xffff_ffff) * 10_000 + (fours >> 32)
  }

  values
}
