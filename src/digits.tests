type EightDigits = Int where 0 <= it <= 99_999_999

fn expect_printed(cents: Int) {
  var out = [u8('x'); 1 + room_for_cents]
  end = write_cents(edit out, 1, Money.units(cents))
  expect out[..end].utf8_lossy() == "x,{Money.units(cents)}"
}

test "an amount is written as the library prints it" (small: EightDigits, any_size: Int) {
  expect_printed(small)
  expect_printed(any_size)
}

test "every group of four digits is written correctly, in either half" {
  for n in 0..=10_000 {
    expect_printed(n)
    expect_printed(n * 10_000)
    expect_printed(n * 10_000 - 1)
  }
}
