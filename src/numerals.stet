// Reads a column of decimal numbers, eight at a time in vector lanes. Each lane has the last bytes
// of a cell, as one or two words.
import ./batch { RowCount, batch_size }

const lanes = 8
const each_byte: u64 = 0x0101_0101_0101_0101

type Words = [u64; lanes]

// What a cell reads as if it isn't spelled in the usual way. It's outside every column's range.
pub const unusual = -1

pub data Column {
  sizes: [u64; batch_size] = [0; batch_size],
  last_words: [u64; batch_size] = [0; batch_size],
  earlier_words: [u64; batch_size] = [0; batch_size],
  units: [Int; batch_size] = [0; batch_size],
}

// A word that would start before the text is left as zeros, which aren't digits.
pub inline fn Column.set(edit self, row: Size, text: [u8], start: Size, end: Size, is_wide: Bool) {
  require row < batch_size

  @sizes[row] = u64.wrap(end - start)
  @last_words[row] = text.le64(end - 8) else 0
  if is_wide { @earlier_words[row] = text.le64(end - 16) else 0 }
}

// Sets `units` to each number in units of its last decimal place. The usual spelling is digits, and
// then perhaps a point and one to `places` more, in 8 bytes, or in 14 if the column `is_wide`.
pub inline fn Column.read(edit self, count: RowCount, places: Int, is_wide: Bool) {
  require 0 <= places <= 4

  for group in 0..count.ceil_div(lanes) {
    at = group * lanes
    var last = [u64(0); lanes], earlier = [u64(0); lanes], scale = [u64(0); lanes]
    var earlier_scale = [u64(0); lanes], faults = [u64(0); lanes]
    for k in 0..lanes {
      size = @sizes[at + k]
      word = last_digits(@last_words[at + k], size)
      points = zero_bytes(word ^ (each_byte * (u8('.') ^ '0')))

      // The digits before the point move up to take its place.
      up_to_point = if points == 0 { 0 } else { (points <<% 1) -% 1 }
      last[k] = (word & ~up_to_point) | ((word <<% 8) & up_to_point)
      earlier[k] = if is_wide and size > 8 {
        last_digits(@earlier_words[at + k], size - 8)
      } else {
        0
      }

      earlier_scale[k] = if points == 0 { 100_000_000 } else { 10_000_000 }
      scale[k] = if 1 <= size <= (if is_wide { 14 } else { 8 }) {
        scale_for(points, places)
      } else {
        0
      }

      faults[k] = non_digits(last[k]) | non_digits(earlier[k])
    }

    low = values_of(last)
    high = if is_wide { values_of(earlier) } else { earlier }
    for k in 0..lanes {
      // Only the lanes that are dropped can wrap.
      units = Int.wrap((high[k] *% earlier_scale[k] +% low[k]) *% scale[k])
      @units[at + k] = if (faults[k] == 0) & (scale[k] != 0) { units } else { unusual }
    }
  }
}

// Turns the word's last `count` characters into digits' values, and clears the rest.
inline fn last_digits(word: u64, count: u64) -> u64 {
  before = if count < 8 { u64.max_value() >> Int(8 * (count & 7)) } else { 0 }
  (word ^ (each_byte * '0')) & ~before
}

// What the digits are multiplied by, or 0 if there are two points or too many places.
inline fn scale_for(points: u64, places: Int) -> u64 {
  require 0 <= places <= 4

  var scale: u64 = if points == 0 { powers_of_ten[places] } else { 0 }
  for fraction_size in 1..=4 {
    if fraction_size <= places and points == u64(0x80) << (56 - 8 * fraction_size) {
      scale = powers_of_ten[places - fraction_size]
    }
  }

  scale
}

const powers_of_ten: [u64; 5] = [1, 10, 100, 1000, 10_000]

// Sets the top bit of each byte that's 0.
inline fn zero_bytes(word: u64) -> u64 {
  low_bits = each_byte * 0x7f
  ~(((word & low_bits) +% low_bits) | word | low_bits)
}

// Returns 0 if every byte is below 10.
inline fn non_digits(word: u64) -> u64 { ((word +% each_byte * 0x76) | word) & (each_byte * 0x80) }

// Joins digits into pairs, pairs into fours, and fours into one number. A word's first byte is its
// highest digit.
inline fn values_of(digits: Words) -> Words {
  var bytes = [u8(0); 8 * lanes], pairs = [i16(0); 4 * lanes], values = [u64(0); lanes]
  for k in 0..lanes { bytes.store_le64(8 * k, digits[k]) }
  for k in 0..4 * lanes {
    pairs[k] = i16((bytes.load_le16(2 * k) *% (1 + (10 << 8))) >> 8)
  }

  for k in 0..2 * lanes {
    bytes.store_le32(4 * k, u32.wrap(i32(pairs[2 * k]) * 100 + i32(pairs[2 * k + 1])))
  }

  for k in 0..lanes {
    fours = bytes.load_le64(8 * k)
    values[k] = (fours & 0xffff_ffff) * 10_000 + (fours >> 32)
  }

  values
}
