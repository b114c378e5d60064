// Reads and writes decimal numbers eight digits at a time, as the bytes of one word.
import ./pricing { Money }

const each_byte: u64 = 0x0101_0101_0101_0101
const powers_of_ten = [1, 10, 100, 1000, 10_000]

// Reads `text[start..end]` in units of its last decimal place. It only knows the usual spelling:
// one to eight digits, and then perhaps a point and up to `places` more. For anything else, or a
// number that ends in the first 16 bytes of `text`, it returns none.
pub inline fn read_units(text: [u8], start: Size, end: Size, places: Int) -> Int? {
  require start <= end <= text.size, 0 <= places <= 4

  if end < 16 { return none }
  tail = last_bytes(text.load_le64(end - 8) ^ (each_byte * '0'), min(end - start, 8))
  points = zero_bytes(tail ^ (each_byte * (u8('.') ^ '0')))
  fraction_size = (points.leading_zeros() / 8) % 8
  whole_end = end - fraction_size - Int(points != 0)
  whole_size = whole_end - start
  if fraction_size > places or not (1 <= whole_size <= 8) { return none }

  whole = last_bytes(text.load_le64(whole_end - 8) ^ (each_byte * '0'), whole_size)
  fraction = last_bytes(tail, fraction_size)
  if (non_digits(whole) | non_digits(fraction)) != 0 { return none }
  value_of(whole) * powers_of_ten[places]
    + value_of(fraction) * powers_of_ten[places - fraction_size]
}

// Clears all but the last `count` bytes. It shifts twice, since a shift can't be by 64.
inline fn last_bytes(word: u64, count: Int) -> u64 {
  require 0 <= count <= 8

  word & ~((u64.max_value() >> (4 * count)) >> (4 * count))
}

// Sets the top bit of each byte that's 0.
inline fn zero_bytes(word: u64) -> u64 {
  low_bits = each_byte * 0x7f
  ~(((word & low_bits) +% low_bits) | word | low_bits)
}

// Returns 0 if every byte is below 10.
inline fn non_digits(word: u64) -> u64 { ((word +% each_byte * 0x76) | word) & (each_byte * 0x80) }

// Joins digits into pairs, pairs into fours, and fours into one number. The first byte is the
// highest.
inline fn value_of(digits: u64) -> Int {
  pairs = ((digits *% (1 + (10 << 8))) >> 8) & 0x00ff_00ff_00ff_00ff
  fours = ((pairs *% (1 + (100 << 16))) >> 16) & 0x0000_ffff_0000_ffff
  Int((fours *% (1 + (10_000 << 32))) >> 32)
}

// The most that `write_cents` touches: a comma, an Int's sign and 19 digits, and a point.
pub const room_for_cents = 22

// Writes a comma and an amount such as 12.50 at `at`, and returns where they end. It may leave
// rubbish beyond that.
pub inline fn write_cents(edit out: [u8], at: Size, amount: Money) -> Size {
  require at + room_for_cents <= out.size

  if not (0 <= amount.units < 100_000_000) { return write_slowly(edit out, at, amount) }

  digits = digits_of(u64(amount.units))
  zeros = (digits | (1 << 40)).trailing_zeros() / 8  // The sixth digit stays, as in 0.05.
  text = digits | (each_byte * '0')
  point = at + 7 - zeros
  out.store_le64(at, ((text >> (8 * zeros)) <<% 8) | ',')
  out.store_le32(point, u32((text >> 48) << 8) | '.')
  point + 3
}

fn write_slowly(edit out: [u8], at: Size, amount: Money) -> Size {
  text = ",{amount}"
  out[at..at + text.size].copy_from(text)
  at + text.size
}

// The reverse of `value_of`. Each multiplication and shift divides all of the word's parts at once.
inline fn digits_of(n: u64) -> u64 {
  require n < 100_000_000

  fours = (n / 10_000) | ((n % 10_000) <<% 32)
  high_pairs = ((fours *% 10_486) >> 20) & 0x0000_007f_0000_007f
  pairs = high_pairs | ((fours -% high_pairs *% 100) <<% 16)
  tens = ((pairs *% 103) >> 10) & 0x000f_000f_000f_000f
  tens | ((pairs -% tens *% 10) <<% 8)
}
