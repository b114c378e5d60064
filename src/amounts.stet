// Spells a column of amounts, eight at a time in vector lanes.
import ./batch { Row, RowCount, batch_size, lanes, rows_where }
import ./pricing { Money }

const each_byte: u64 = 0x0101_0101_0101_0101
const eight_digits = 100_000_000

// The size of ",999999.99".
pub const longest = 10

pub type AmountSize = Int where 5 <= it <= longest

pub data Amounts {
  heads: [u64; batch_size] = [0; batch_size],  // a comma, the whole units and a point
  cents: [u64; batch_size] = [0; batch_size],
  sizes: [AmountSize; batch_size] = [5; batch_size],
}

// Returns the rows that it can't spell, whose amounts are negative or a million or more.
pub inline fn Amounts.spell(edit self, count: RowCount, amount_of: fn(Row) -> Money) -> u64 {
  for group in 0..count.ceil_div(lanes) {
    at = group * lanes
    var numbers = [u64(0); lanes]
    for k in 0..lanes { numbers[k] = u64.wrap(amount_of(at + k).units) }

    digits = digits_of(numbers)
    for k in 0..lanes {
      // The sixth digit stays, as in 0.05.
      zero_bits = min(digits[k].trailing_zeros(), 40) & 56
      text = digits[k] | (each_byte * '0')
      whole = (text & 0xffff_ffff_ffff) | (u64('.') << 48)
      @heads[at + k] = ((whole >> zero_bits) << 8) | ','
      @cents[at + k] = text >> 48
      @sizes[at + k] = longest - (zero_bits >> 3)
    }
  }

  rows_where(count, row => u64.wrap(amount_of(row).units) >= eight_digits)
}

// Writes a comma and an amount such as 12.50 at `at`, and returns where they end. It may leave
// rubbish beyond that.
pub inline fn Amounts.write(self, row: Row, edit out: [u8], at: Size) -> Size {
  require at + longest <= out.size

  end = at + @sizes[row]
  out.store_le64(at, @heads[row])
  out.store_le16(end - 2, u16.wrap(@cents[row]))
  end
}

// Splits numbers of eight digits into fours, fours into pairs and pairs into digits. A word's first
// byte is its highest digit. Each multiplication and shift is a division.
inline fn digits_of(numbers: [u64; lanes]) -> [u64; lanes] {
  var bytes = [u8(0); 8 * lanes], digits = [u64(0); lanes]
  for k in 0..lanes {
    high = ((numbers[k] & 0xffff_ffff) * 109_951_163) >> 40
    bytes.store_le64(8 * k, high | ((numbers[k] -% high * 10_000) <<% 32))
  }

  var rests = [u8(0); 8 * lanes], highs = [u8(0); 8 * lanes]
  for k in 0..4 * lanes {
    four = bytes.load_le16(2 * k)
    high = u16((u32(four) * 5243) >> 16) >> 3
    highs.store_le16(2 * k, high)
    rests.store_le16(2 * k, four -% high *% 100)
  }

  for k in 0..lanes {
    bytes.store_le64(8 * k, highs.load_le64(8 * k) | (rests.load_le64(8 * k) <<% 16))
  }

  for k in 0..4 * lanes {
    pair = bytes.load_le16(2 * k)
    tens = u16((u32(pair) * 6554) >> 16)
    bytes.store_le16(2 * k, tens | ((pair -% tens *% 10) <<% 8))
  }

  for k in 0..lanes { digits[k] = bytes.load_le64(8 * k) }
  digits
}
