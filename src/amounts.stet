// Spells a column of amounts, eight at a time in vector lanes.
part proofs/amounts

import ./batch { Row, RowCount, batch_size, lanes }
import ./pricing { Money }

const each_byte: u64 = 0x0101_0101_0101_0101

// A short amount fits in one word with its comma, as in ",9999.99". A long one takes two more
// bytes.
pub table Length | limit: u64 {
  short          | 1_000_000
  long           | 100_000_000
}

pub const longest = 10

pub type AmountSize = Int where 5 <= it <= longest

pub data Amounts {
  words: [u64; batch_size] = [0; batch_size],
  cents: [u64; batch_size] = [0; batch_size],  // only for long amounts
  sizes: [AmountSize; batch_size] = [5; batch_size],
}

// An amount can be spelled if this is below the length's limit.
pub inline fn magnitude(amount: Money) -> u64 { u64.wrap(amount.units) }

// A comma, and then the amount as the library prints it.
pub spec fn cell_of(amount: Money) -> [u8] {
  opaque
  [','] + fixed_point_text(amount.units, 2)
}

pub spec fn Amounts.has(self, row: Row, length: Length, amount: Money) -> Bool {
  if magnitude(amount) < length.limit {
    Spelling { word: @words[row], cents: @cents[row], size: @sizes[row] }.is_of(amount, length)
  }
}

pub inline fn Amounts.spell(
  edit self,
  count: RowCount,
  length: Length,
  amount_of: fn(Row) -> Money,
) {
  claim every row in 0..count { @has(row, length, amount_of(row)) }

  for group in 0..count.ceil_div(lanes) {
    invariant every row in 0..group * lanes { @has(row, length, amount_of(row)) }

    at = group * lanes
    var numbers = [u64(0); lanes]
    for k in 0..lanes { numbers[k] = magnitude(amount_of(at + k)) }

    digits = digits_of(numbers, length)
    for k in 0..lanes {
      invariant every row in 0..at + k { @has(row, length, amount_of(row)) }

      spelling = Spelling.of(digits[k], length)
      proof if numbers[k] < length.limit {
        digits_are_spelled(amount_of(at + k), digits[k], length)
      }

      (@words[at + k], @sizes[at + k]) = (spelling.word, spelling.size)
      if length is :long { @cents[at + k] = spelling.cents }
    }
  }
}

data Spelling { word: u64, cents: u64, size: AmountSize }

// Leading zeros are shifted out, but the one before the point stays, as in 0.05.
inline fn Spelling.of(digits: u64, length: Length) -> Spelling {
  if length is :short {
    whole = (digits >> 8) & 0xff_ffff_ff00
    zero_bits = ((whole >> 8) | (1 << 24)).trailing_zeros() & 24
    text = whole | (digits & (u64(0xffff) << 48)) | "00000.00".load_le64(0)
    Spelling { word: (text >> zero_bits) ^ (u8('0') ^ ','), cents: 0, size: 8 - (zero_bits >> 3) }
  } else {
    zero_bits = min(digits.trailing_zeros(), 40) & 56
    text = digits | (each_byte * '0')
    whole = (text & 0xffff_ffff_ffff) | (u64('.') << 48)
    Spelling {
      word: ((whole >> zero_bits) << 8) | ',',
      cents: text >> 48,
      size: longest - (zero_bits >> 3),
    }
  }
}

// Writes a comma and an amount such as 12.50 at `at`, and returns where they end. It may leave
// rubbish beyond that.
pub inline fn Amounts.write(self, row: Row, length: Length, edit out: [u8], at: Size) -> Size {
  require at + longest <= out.size
  claim out[..at] == (old out)[..at] and result == at + @sizes[row]
  claim every amount: Money {
    if magnitude(amount) < length.limit and @has(row, length, amount) {
      out[at..result] == cell_of(amount)
    }
  }

  end = at + @sizes[row]
  out.store_le64(at, @words[row])
  proof loaded_word_has_bytes(out, at)
  if length is :long { out.store_le16(end - 2, u16.wrap(@cents[row])) }
  end
}

// Returns each number's eight digits, with the highest in its first byte.
inline fn digits_of(numbers: [u64; lanes], length: Length) -> [u64; lanes] {
  claim every k in 0..lanes {
    if numbers[k] < length.limit { has_digits_of(result[k], numbers[k]) }
  }

  var quotients = [u8(0); 8 * lanes], higher = [u8(0); 8 * lanes], digits = [u64(0); lanes]
  for k in 0..lanes {
    invariant every j in 0..k {
      quotients.load_le64(8 * j) == quotients_of(numbers[j], length)
    }

    invariant every j in 0..k {
      higher.load_le64(8 * j) == quotients_of(numbers[j], length) <<% 16
    }

    word = quotients_of(numbers[k], length)
    quotients.store_le64(8 * k, word)
    higher.store_le64(8 * k, word <<% 16)
  }

  var bytes = [u8(0); 8 * lanes]
  for k in 0..4 * lanes {
    invariant every j in 0..k {
      bytes.load_le16(2 * j) == pair_of(quotients.load_le16(2 * j), higher.load_le16(2 * j))
    }

    bytes.store_le16(2 * k, pair_of(quotients.load_le16(2 * k), higher.load_le16(2 * k)))
  }

  for k in 0..lanes {
    proof if numbers[k] < length.limit {
      pairs_are_digits(numbers[k], length, quotients, higher, bytes, k)
    }

    digits[k] = bytes.load_le64(8 * k)
  }

  digits
}

// Each multiplication and shift is a division. The word gets the low 16 bits of four quotients.
inline fn quotients_of(number: u64, length: Length) -> u64 {
  n = number & 0xffff_ffff
  millions = if length is :long { (n * 140_737_489) >> 47 } else { 0 }
  ten_thousands = ((n * 109_951_163) >> 24) & 0xffff_0000
  hundreds = (n * 42_949_673) & 0xffff_0000_0000
  millions | ten_thousands | hundreds | (n <<% 48)
}

// Taking away the higher digits leaves a pair, which is split in two.
inline fn pair_of(quotient: u16, higher: u16) -> u16 {
  pair = quotient -% higher *% 100
  tens = u16((u32(pair) * 6554) >> 16)
  (pair <<% 8) -% tens *% ((10 << 8) - 1)
}
