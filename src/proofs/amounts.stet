// Why the words that are spelled in lanes are the amounts as the library prints them.
part of amounts

spec fn has_digits_of(digits: u64, n: Int) -> Bool {
  has_pair(digits, 0, n / 1_000_000)
    and has_pair(digits, 1, n / 10_000)
    and has_pair(digits, 2, n / 100)
    and has_pair(digits, 3, n)
}

spec fn has_pair(digits: u64, at: Int, n: Int) -> Bool {
  require 0 <= at < 4

  byte_of(digits, 2 * at) == n % 100 / 10 and byte_of(digits, 2 * at + 1) == n % 10
}

spec fn quarter(word: u64, at: Int) -> u16 {
  require 0 <= at < 4

  u16.wrap(word >> (16 * at))
}

proof fn word_has_quarters(bytes: [u8], at: Int) {
  require 0 <= at, at + 8 <= bytes.size
  claim every j in 0..4 {
    bytes.load_le16(at + 2 * j) == quarter(bytes.load_le64(at), j)
  }
}

proof fn quarters_are_quotients(n: u64, length: Length) {
  require n < length.limit

  spec word = quotients_of(n, length)
  claim quarter(word, 0) == n / 1_000_000 and quarter(word, 1) == n / 10_000
  claim quarter(word, 2) == n / 100 % 65_536 and quarter(word, 3) == n % 65_536

  // Each multiplication and shift is exactly a division, for every number of eight digits.
  prove (n * 140_737_489) >> 47 == n / 1_000_000 and (n * 109_951_163) >> 40 == n / 10_000
  prove (n * 42_949_673) >> 32 == n / 100
  millions = if length is :long { (n * 140_737_489) >> 47 } else { 0 }
  prove n & 0xffff_ffff == n
  quarters_are_packed(u64(millions), u64(n * 109_951_163), u64(n * 42_949_673), n)
}

proof fn quarters_are_packed(a: u64, b: u64, c: u64, d: u64) {
  require a < 65_536

  spec word = a | ((b >> 24) & 0xffff_0000) | (c & 0xffff_0000_0000) | (d <<% 48)
  claim quarter(word, 0) == a and quarter(word, 1) == u16.wrap(b >> 40)
  claim quarter(word, 2) == u16.wrap(c >> 32) and quarter(word, 3) == u16.wrap(d)
}

proof fn pair_is_split(n: Int, digits: u64, at: Int, quotient: u16, higher: u16) {
  require 0 <= n, 0 <= at < 4, quotient == n % 65_536, higher == n / 100 % 65_536
  require quarter(digits, at) == pair_of(quotient, higher)
  claim has_pair(digits, at, n)

  pair = quotient -% higher *% 100
  prove pair == n % 100
}

proof fn pairs_are_digits(
  n: u64,
  length: Length,
  quotients: [u8],
  higher: [u8],
  bytes: [u8],
  k: Int,
) {
  require n < length.limit, 0 <= k < lanes, quotients.size == higher.size == bytes.size == 8 * lanes

  spec word = quotients_of(n, length)

  require quotients.load_le64(8 * k) == word, higher.load_le64(8 * k) == word <<% 16
  require every j in 0..4 * lanes {
    bytes.load_le16(2 * j) == pair_of(quotients.load_le16(2 * j), higher.load_le16(2 * j))
  }

  claim has_digits_of(bytes.load_le64(8 * k), n)

  digits = bytes.load_le64(8 * k)
  word_has_quarters(quotients, 8 * k)
  word_has_quarters(higher, 8 * k)
  word_has_quarters(bytes, 8 * k)
  prove every j in 0..4 {
    quarter(digits, j) == pair_of(quarter(word, j), quarter(word <<% 16, j))
  }

  prove quarter(word <<% 16, 0) == 0
    and every j in 1..4 { quarter(word <<% 16, j) == quarter(word, j - 1) }
  quarters_are_quotients(n, length)
  pair_is_split(n / 1_000_000, digits, 0, quarter(word, 0), 0)
  pair_is_split(n / 10_000, digits, 1, quarter(word, 1), quarter(word, 0))
  pair_is_split(n / 100, digits, 2, quarter(word, 2), quarter(word, 1))
  pair_is_split(n, digits, 3, quarter(word, 3), quarter(word, 2))
}

// The byte that `Amounts.write` leaves at this place.
spec fn Spelling.byte(self, at: Int, length: Length) -> u8 {
  if length is :long and @size - 2 <= at < @size {
    byte_of(@cents, at - (@size - 2))
  } else if 0 <= at < 8 {
    byte_of(@word, at)
  } else {
    0
  }
}

spec fn Spelling.is_of(self, amount: Money, length: Length) -> Bool {
  cell_of(amount).size == @size
    and (length is :long or @size <= 8)
    and every at in 0..@size { cell_of(amount)[at] == @byte(at, length) }
}

// How many of the first five digits are leading zeros.
spec fn zeros_in(digits: u64) -> Int {
  claim 0 <= result <= 5

  if byte_of(digits, 0) != 0 { return 0 }
  if byte_of(digits, 1) != 0 { return 1 }
  if byte_of(digits, 2) != 0 { return 2 }
  if byte_of(digits, 3) != 0 { return 3 }
  if byte_of(digits, 4) != 0 { 4 } else { 5 }
}

// The byte at this place of a comma and the digits, with a point before the last two.
spec fn printed_byte(digits: u64, at: Int) -> Int {
  place = zeros_in(digits) + at - 1
  if at <= 0 or place > 8 { return ',' }
  if place == 6 {
    '.'
  } else {
    48 + Int(byte_of(digits, if place < 6 { place } else { place - 1 }))
  }
}

proof fn digits_are_printed(amount: Money, digits: u64) {
  require 0 <= amount.units < 100_000_000, has_digits_of(digits, amount.units)
  claim cell_of(amount).size == longest - zeros_in(digits)
  claim every at in 0..longest - zeros_in(digits) {
    cell_of(amount)[at] == printed_byte(digits, at)
  }

  n = amount.units
  zeros = zeros_in(digits)
  all = range_list(0, 8).map(k => u8.wrap(48 + Int(byte_of(digits, k))))
  prove decimal(n / 100) == all[zeros..6] by {
    cases zeros
    unfold decimal(n / 100) 6
  }

  prove zero_padded(n % 100, 2) == all[6..] by { unfold decimal(n % 100) 2 }
  prove cell_of(amount) == [','] + all[zeros..6] + ['.'] + all[6..]
}

proof fn spelling_is_printed(digits: u64, length: Length) {
  require every k in 0..8 { byte_of(digits, k) < 10 }, length is :long or digits & 0xffff == 0

  spec spelling = Spelling.of(digits, length)
  claim spelling.size == longest - zeros_in(digits) and (length is :long or spelling.size <= 8)
  claim every at in 0..spelling.size { spelling.byte(at, length) == printed_byte(digits, at) }

  zeros = zeros_in(digits)
  prove spelling.size == longest - zeros
  prove byte_of(spelling.word, 0) == ','
  prove every k in 0..8 { byte_of(digits, k) | '0' == 48 + Int(byte_of(digits, k)) }
  prove every at in 1..8 {
    if at < spelling.size - 3 {
      byte_of(spelling.word, at) == byte_of(digits, 9 - spelling.size + at) | '0'
    }
  } by bits

  prove byte_of(spelling.word, spelling.size - 3) == '.' by bits
  prove spelling.byte(spelling.size - 2, length) == byte_of(digits, 6) | '0' by bits
  prove spelling.byte(spelling.size - 1, length) == byte_of(digits, 7) | '0' by bits
}

proof fn digits_are_spelled(amount: Money, digits: u64, length: Length) {
  require magnitude(amount) < length.limit, has_digits_of(digits, magnitude(amount))
  claim Spelling.of(digits, length).is_of(amount, length)

  digits_are_printed(amount, digits)
  spelling_is_printed(digits, length)
}
