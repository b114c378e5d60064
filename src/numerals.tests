import ./pricing { Money, SupplierMoney }

// The cell has digits and points on either side of it, and a neighbor that may be long.
fn units_in(cell: Str, places: Int, is_wide: Bool) -> Int {
  around = "9.9.9.9.9.9.9.9.9"
  text = around + cell + around
  var walk = cells.Walk { count: lanes + 1 }, column = Cells {}, units = [0; batch_size]
  walk.ends[0] = if is_wide { 12 } else { 2 }
  (walk.starts[lanes], walk.ends[lanes]) = (around.size, around.size + cell.size)
  column.load(text, walk)
  read(text, column, places, edit units)
  units[lanes]
}

type FourDigits = Int where 0 <= it <= 9999
type FiveDigits = Int where 0 <= it <= 99_999
type NineDigits = Int where 0 <= it <= 999_999_999

test "the usual spellings are all read" (
  small: FiveDigits,
  large: NineDigits,
  fraction: FourDigits,
) {
  expect units_in("{small}", 2, false) == small * 100
  expect units_in("{small}.{fraction % 10}", 2, false) == small * 100 + fraction % 10 * 10
  expect units_in("{small}.{(fraction % 100).zero_pad(2)}", 2, false)
    == small * 100 + fraction % 100
  expect units_in("{large}", 4, true) == large * 10_000
  expect units_in("{large}.{fraction.zero_pad(4)}", 4, true) == large * 10_000 + fraction
}

test "anything else is left to the library" {
  cell = each("", ".", "7.", "1.234", "1.2.3", "-1", " 1", "1e2", "1/", "1:", "1é", "1.00000000")
  expect units_in(cell, 2, each(false, true)) == unusual
  expect units_in("123456789012345", 2, true) == unusual
}

test "whatever is read is what the library reads" (picks: List<u8>, is_wide: Bool) {
  cell = picks.first_items(17).map(pick => "01234567890099../:-e"[Int(pick) % 20]).utf8_lossy()
  cents = units_in(cell, 2, is_wide)
  expect cents == unusual or Money.read(cell) == Money.units(cents)
  units = units_in(cell, 4, is_wide)
  expect units == unusual or SupplierMoney.read(cell) == SupplierMoney.units(units)
}

// `read` is proved against `spells`, so this ties that to the library, which the plain reader uses.
test "a number of each size, with its point anywhere, is read as the library reads it" {
  digits = each("12345678901234", "99999999999999", "00000000000000", "90807060504030")
  for size in 1..=13 {
    for fraction in 0..=min(size, 4) {
      point = size - fraction
      cell = if fraction == 0 {
        "{digits[..size]}"
      } else {
        "{digits[..point]}.{digits[point..size]}"
      }

      expect (cell, SupplierMoney.read(cell)?.units)
        == (cell, some(units_in(cell, 4, cell.size > 8)))
      if fraction <= 2 {
        expect (cell, Money.read(cell)?.units) == (cell, some(units_in(cell, 2, true)))
      }
    }
  }
}
