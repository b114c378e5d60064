// Reads a column of decimal numbers, eight at a time in vector lanes. Each lane has the last bytes
// of a cell, as one or two words.
import cpu/simd
import cpu/simd512
import ./batch { batch_size, lanes, rows_where }
import ./cells { Cells, word_before }

const each_byte: u64 = 0x0101_0101_0101_0101

type Words = [u64; lanes]
pub type Units = [Int; batch_size]

// What a cell reads as if it isn't spelled in the usual way. It's outside every column's range.
pub const unusual = -1

// Sets `units` to each number in units of its last decimal place. The usual spelling is digits, and
// then perhaps a point and one to `places` more, in at most 14 bytes.
pub simd fn read(text: [u8], column: Cells, places: Int, edit units: Units) {
  require text.size >= 8, places is 2 | 4

  simd512.enable()
  simd.enable_gathers()
  scales: Scales = if places == 4 { [10_000, 1000, 100, 10, 1] } else { [100, 10, 1, 0, 0] }
  if rows_where(column.count, row => column.size(row) > 8) == 0 {
    read_groups(text, column, scales, false, edit units)
  } else {
    read_groups(text, column, scales, true, edit units)
  }
}

inline fn read_groups(text: [u8], column: Cells, scales: Scales, is_wide: Bool, edit units: Units) {
  require text.size >= 8

  for group in 0..column.count.ceil_div(lanes) {
    at = group * lanes
    var last = [u64(0); lanes], earlier = [u64(0); lanes], scale = [u64(0); lanes]
    var earlier_scale = [u64(0); lanes], faults = [u64(0); lanes]
    for k in 0..lanes {
      size = column.size(at + k)
      word = last_digits(column.last_words[at + k], size)
      points = zero_bytes(word ^ (each_byte * (u8('.') ^ '0')))

      // The digits before the point move up to take its place.
      up_to_point = if points == 0 { 0 } else { (points <<% 1) -% 1 }
      last[k] = (word & ~up_to_point) | ((word <<% 8) & up_to_point)
      if is_wide {
        earlier[k] = last_digits(word_before(text, column.ends[at + k] - 8), size - 8)
      }

      earlier_scale[k] = if points == 0 { 100_000_000 } else { 10_000_000 }
      scale[k] = if 1 <= size <= 14 { scale_for(points, scales) } else { 0 }
      faults[k] = non_digits(last[k]) | non_digits(earlier[k])
    }

    low = values_of(last)
    high = if is_wide { values_of(earlier) } else { earlier }
    for k in 0..lanes {
      // Only the lanes that are dropped can wrap.
      digits = if is_wide { high[k] *% earlier_scale[k] +% low[k] } else { low[k] }
      is_usual = (faults[k] == 0) & (scale[k] != 0)
      units[at + k] = if is_usual { Int.wrap(digits *% scale[k]) } else { unusual }
    }
  }
}

// Turns the word's last `count` characters into digits' values, and clears the rest.
inline fn last_digits(word: u64, count: Int) -> u64 {
  before = if count < 8 { u64.max_value() >> (8 * max(count, 0)) } else { 0 }
  (word ^ (each_byte * '0')) & ~before
}

// What the digits are multiplied by, for each size of fraction, or 0 if it has too many places.
type Scales = [u64; 5]

// Returns 0 if there are two points.
inline fn scale_for(points: u64, scales: Scales) -> u64 {
  var scale: u64 = if points == 0 { scales[0] } else { 0 }
  for fraction_size in 1..=4 {
    if points == u64(0x80) << (56 - 8 * fraction_size) { scale = scales[fraction_size] }
  }

  scale
}

// Sets the top bit of each byte that's 0.
inline fn zero_bytes(word: u64) -> u64 {
  low_bits = each_byte * 0x7f
  ~(((word & low_bits) +% low_bits) | word | low_bits)
}

// Returns 0 if every byte is below 10.
inline fn non_digits(word: u64) -> u64 { ((word +% each_byte * 0x76) | word) & (each_byte * 0x80) }

// Joins digits into pairs, pairs into fours, and fours into one number. A word's first byte is its
// highest digit.
inline fn values_of(digits: Words) -> Words {
  var bytes = [u8(0); 8 * lanes], pairs = [i16(0); 4 * lanes], values = [u64(0); lanes]
  for k in 0..lanes { bytes.store_le64(8 * k, digits[k]) }
  for k in 0..4 * lanes {
    pairs[k] = i16((bytes.load_le16(2 * k) *% (1 + (10 << 8))) >> 8)
  }

  for k in 0..2 * lanes {
    bytes.store_le32(4 * k, u32.wrap(i32(pairs[2 * k]) * 100 + i32(pairs[2 * k + 1])))
  }

  for k in 0..lanes {
    fours = bytes.load_le64(8 * k)
    values[k] = (fours & 0xffff_ffff) * 10_000 + (fours >> 32)
  }

  values
}
