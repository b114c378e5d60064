// Why the digits in two words are the number that a cell spells.
part of numerals

spec fn has_digits(word: u64) -> Bool {
  every k in 0..8 { byte_of(word, k) < 10 }
}

spec fn word_value(word: u64) -> Int { four_digits(word, 0) * 10_000 + four_digits(word, 4) }

spec fn four_digits(word: u64, at: Int) -> Int {
  require at is 0 | 4

  1000 * Int(byte_of(word, at))
    + 100 * Int(byte_of(word, at + 1))
    + 10 * Int(byte_of(word, at + 2))
    + byte_of(word, at + 3)
}

// The byte that's `back` from the end, as a digit's value. There are zeros before the start.
spec fn digit_back(text: [u8], back: Int) -> u8 {
  if 0 <= back < text.size { text[text.size - 1 - back] ^ '0' } else { 0 }
}

// The number that's left without the last `back` digits.
spec fn value_before(digits: [u8], back: Int) -> Int {
  value_of_digits(digits[..max(digits.size - max(back, 0), 0)], 10)
}

proof fn one_more_digit(digits: [u8], back: Int) {
  require 0 <= back, digit_back(digits, back) < 10
  claim value_before(digits, back) == 10 * value_before(digits, back + 1) + digit_back(digits, back)
}

// The word has the `count` digits that are from `back` on.
spec fn holds(word: u64, digits: [u8], back: Int, count: Int) -> Bool {
  every k in 0..8 {
    byte_of(word, k) == if 7 - k < count { digit_back(digits, back + 7 - k) } else { 0 }
  }
}

proof fn word_is_added(word: u64, digits: [u8], back: Int, count: Int) {
  require 0 <= back, count is 7 | 8, has_digits(word), holds(word, digits, back, count)
  claim value_before(digits, back)
    == value_before(digits, back + count) * (if count == 8 { 100_000_000 } else { 10_000_000 })
      + word_value(word)
  claim every i in back..back + count { digit_back(digits, i) < 10 }

  // Each of the word's digits is taken off in turn.
  one_more_digit(digits, back)
  one_more_digit(digits, back + 1)
  one_more_digit(digits, back + 2)
  one_more_digit(digits, back + 3)
  one_more_digit(digits, back + 4)
  one_more_digit(digits, back + 5)
  one_more_digit(digits, back + 6)
  if count == 8 { one_more_digit(digits, back + 7) }
}

spec fn fraction_size(points: u64) -> Int {
  claim 0 <= result <= 4

  match points {
    0x0080_0000_0000_0000 => 1
    0x0000_8000_0000_0000 => 2
    0x0000_0080_0000_0000 => 3
    0x0000_0000_8000_0000 => 4
    else => 0
  }
}

proof fn point_is_removed(word: u64) {
  spec points = points_in(word)
  spec fraction = fraction_size(points)
  claim if points == 0 { without_point(word, points) == word }
  claim if fraction > 0 { byte_of(word, 7 - fraction) == u8('.') ^ '0' }
  claim if fraction > 0 {
    every k in 0..8 {
      byte_of(without_point(word, points), k)
        == if k == 0 {
          0
        } else if 7 - k < fraction {
          byte_of(word, k)
        } else {
          byte_of(word, k - 1)
        }
    }
  }
}

proof fn words_spell(cell: [u8], word: u64, last: u64, earlier: u64, fraction: Int, places: Int) {
  require 1 <= cell.size <= 14, 0 <= fraction <= places
  require holds(word, cell, 0, 8), holds(earlier, cell, 8, 8), has_digits(last), has_digits(earlier)
  require fraction <= 4,
    fraction == fraction_size(points_in(word)),
    fraction > 0 or points_in(word) == 0
  require last == without_point(word, points_in(word))

  spec value =
    word_value(earlier) * (if fraction == 0 { 100_000_000 } else { 10_000_000 }) + word_value(last)
  claim spells_with(cell, fraction, places, value * 10.power(places - fraction))

  point_is_removed(word)
  point = cell.size - fraction - 1
  if fraction > 0 { prove digit_back(cell, fraction) == u8('.') ^ '0' }
  prove point >= 0 and (fraction == 0 or cell[point] == '.')
  digits = if fraction == 0 { cell } else { cell[..point] + cell[point + 1..] }
  count = if fraction == 0 { 8 } else { 7 }

  word_is_added(last, digits, 0, count)
  word_is_added(earlier, digits, count, 8)
  prove value_of_digits(digits, 10) == value
  prove every i, digit in digits {
    digit_back(digits, digits.size - 1 - i) < 10 and '0' <= digit <= '9'
  }
}

proof fn numeral_is_read(text: [u8], column: Cells, row: Row, places: Int, is_wide: Bool) {
  require column.is_loaded(text, column.count),
    row < column.count,
    places is 2 | 4,
    is_wide or column.size(row) <= 8

  spec numeral = Numeral.of(text, column, row, scales_of(places), is_wide)

  require numeral.scale != 0, has_digits(numeral.last), has_digits(numeral.earlier)

  spec value = word_value(numeral.earlier) * numeral.earlier_scale + word_value(numeral.last)
  claim is_read(text, column, row, places, value * numeral.scale)
  claim column.ends[row] > text.size or value * numeral.scale < 1 << 63

  (start, end) = (column.starts[row], column.ends[row])
  if end <= text.size {
    cell = text[start..end]
    word = last_digits(column.last_words[row], end - start)
    fraction = fraction_size(points_in(word))
    prove fraction <= places and (fraction > 0 or points_in(word) == 0)
    prove numeral.scale == 10.power(places - fraction)
    words_spell(cell, word, numeral.last, numeral.earlier, fraction, places)
  }
}
