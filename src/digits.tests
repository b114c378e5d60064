import ./pricing { SupplierMoney }

const before = "9.9.9.9.9.9.9.9.9"

fn units_in(cell: Str, places: Int) -> Int? {
  read_units(before + cell, before.size, before.size + cell.size, places)
}

type EightDigits = Int where 0 <= it <= 99_999_999
type FourDigits = Int where 0 <= it <= 9999

test "the usual spellings are all read" (whole: EightDigits, fraction: FourDigits) {
  expect units_in("{whole}", 2) == whole * 100
  expect units_in("{whole}.{fraction % 10}", 2) == whole * 100 + fraction % 10 * 10
  expect units_in("{whole}.{fraction.zero_pad(4)}", 4) == whole * 10_000 + fraction
}

test "anything else is left to the library" {
  cell = each(
    "",
    ".",
    ".5",
    "1.234",
    "1.2.3",
    "-1",
    " 1",
    "1e2",
    "1/",
    "1:",
    "1é",
    "123456789",
    "1.00000000",
  )
  expect units_in(cell, 2) is none
}

test "whatever is read is what the library reads" (picks: List<u8>) {
  cell = picks.first_items(14).map(pick => "01234567890099../:-e"[Int(pick) % 20]).utf8_lossy()
  if units_in(cell, 2) is some(units) { expect Money.read(cell) == Money.units(units) }
  if units_in(cell, 4) is some(units) {
    expect SupplierMoney.read(cell) == SupplierMoney.units(units)
  }
}

fn expect_printed(cents: Int) {
  var out = [u8('x'); 1 + room_for_cents]
  end = write_cents(edit out, 1, Money.units(cents))
  expect out[..end].utf8_lossy() == "x,{Money.units(cents)}"
}

test "an amount is written as the library prints it" (small: EightDigits, any_size: Int) {
  expect_printed(small)
  expect_printed(any_size)
}

test "every group of four digits is written correctly, in either half" {
  for n in 0..=10_000 {
    expect_printed(n)
    expect_printed(n * 10_000)
    expect_printed(n * 10_000 - 1)
  }
}
