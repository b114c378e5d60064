// Writes decimal numbers eight digits at a time, as the bytes of one word.
import ./pricing { Money }

const each_byte: u64 = 0x0101_0101_0101_0101

// The most that `write_cents` touches: a comma, an Int's sign and 19 digits, and a point.
pub const room_for_cents = 22

// Writes a comma and an amount such as 12.50 at `at`, and returns where they end. It may leave
// rubbish beyond that.
pub inline fn write_cents(edit out: [u8], at: Size, amount: Money) -> Size {
  require at + room_for_cents <= out.size

  if not (0 <= amount.units < 100_000_000) { return write_slowly(edit out, at, amount) }

  digits = digits_of(u64(amount.units))
  zeros = (digits | (1 << 40)).trailing_zeros() / 8  // The sixth digit stays, as in 0.05.
  text = digits | (each_byte * '0')
  point = at + 7 - zeros
  out.store_le64(at, ((text >> (8 * zeros)) <<% 8) | ',')
  out.store_le32(point, u32((text >> 48) << 8) | '.')
  point + 3
}

fn write_slowly(edit out: [u8], at: Size, amount: Money) -> Size {
  text = ",{amount}"
  out[at..at + text.size].copy_from(text)
  at + text.size
}

// The first byte is the highest digit. Each multiplication and shift divides all of the word's
// parts at once.
inline fn digits_of(n: u64) -> u64 {
  require n < 100_000_000

  fours = (n / 10_000) | ((n % 10_000) <<% 32)
  high_pairs = ((fours *% 10_486) >> 20) & 0x0000_007f_0000_007f
  pairs = high_pairs | ((fours -% high_pairs *% 100) <<% 16)
  tens = ((pairs *% 103) >> 10) & 0x000f_000f_000f_000f
  tens | ((pairs -% tens *% 10) <<% 8)
}
