// Spells a column of amounts, eight at a time in vector lanes.
import ./batch { Row, RowCount, batch_size, lanes }
import ./pricing { Money }

const each_byte: u64 = 0x0101_0101_0101_0101

// A short amount fits in one word with its comma, as in ",9999.99". A long one takes two more
// bytes.
pub table Length | limit: u64 {
  short          | 1_000_000
  long           | 100_000_000
}

pub const longest = 10

pub type AmountSize = Int where 5 <= it <= longest

pub data Amounts {
  words: [u64; batch_size] = [0; batch_size],
  cents: [u64; batch_size] = [0; batch_size],  // only for long amounts
  sizes: [AmountSize; batch_size] = [5; batch_size],
}

// An amount can be spelled if this is below the length's limit.
pub inline fn magnitude(amount: Money) -> u64 { u64.wrap(amount.units) }

pub inline fn Amounts.spell(
  edit self,
  count: RowCount,
  length: Length,
  amount_of: fn(Row) -> Money,
) {
  for group in 0..count.ceil_div(lanes) {
    at = group * lanes
    var numbers = [u64(0); lanes]
    for k in 0..lanes { numbers[k] = magnitude(amount_of(at + k)) }

    // Leading zeros are shifted out, but the one before the point stays, as in 0.05.
    digits = digits_of(numbers, length)
    for k in 0..lanes {
      if length is :short {
        whole = (digits[k] >> 8) & 0xff_ffff_ff00
        zero_bits = ((whole >> 8) | (1 << 24)).trailing_zeros() & 24
        text = whole | (digits[k] & (u64(0xffff) << 48)) | "00000.00".load_le64(0)
        @words[at + k] = (text >> zero_bits) ^ (u8('0') ^ ',')
        @sizes[at + k] = 8 - (zero_bits >> 3)
      } else {
        zero_bits = min(digits[k].trailing_zeros(), 40) & 56
        text = digits[k] | (each_byte * '0')
        whole = (text & 0xffff_ffff_ffff) | (u64('.') << 48)
        @words[at + k] = ((whole >> zero_bits) << 8) | ','
        @cents[at + k] = text >> 48
        @sizes[at + k] = longest - (zero_bits >> 3)
      }
    }
  }
}

// Writes a comma and an amount such as 12.50 at `at`, and returns where they end. It may leave
// rubbish beyond that.
pub inline fn Amounts.write(self, row: Row, length: Length, edit out: [u8], at: Size) -> Size {
  require at + longest <= out.size

  end = at + @sizes[row]
  out.store_le64(at, @words[row])
  if length is :long { out.store_le16(end - 2, u16.wrap(@cents[row])) }
  end
}

// Returns each number's eight digits, with the highest in its first byte.
inline fn digits_of(numbers: [u64; lanes], length: Length) -> [u64; lanes] {
  // Each multiplication and shift is a division. A word gets the low 16 bits of four quotients.
  var quotients = [u8(0); 8 * lanes], higher = [u8(0); 8 * lanes], digits = [u64(0); lanes]
  for k in 0..lanes {
    n = numbers[k] & 0xffff_ffff
    millions = if length is :long { (n * 140_737_489) >> 47 } else { 0 }
    ten_thousands = ((n * 109_951_163) >> 24) & 0xffff_0000
    hundreds = (n * 42_949_673) & 0xffff_0000_0000
    word = millions | ten_thousands | hundreds | (n <<% 48)
    quotients.store_le64(8 * k, word)
    higher.store_le64(8 * k, word <<% 16)
  }

  // Taking away the higher digits leaves a pair, which is split in two.
  var bytes = [u8(0); 8 * lanes]
  for k in 0..4 * lanes {
    pair = quotients.load_le16(2 * k) -% higher.load_le16(2 * k) *% 100
    tens = u16((u32(pair) * 6554) >> 16)
    bytes.store_le16(2 * k, (pair <<% 8) -% tens *% ((10 << 8) - 1))
  }

  for k in 0..lanes { digits[k] = bytes.load_le64(8 * k) }
  digits
}
