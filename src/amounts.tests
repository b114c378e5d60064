type EightDigits = Int where 0 <= it <= 99_999_999

fn expect_printed(all_cents: [Int]) {
  var column: [Money; batch_size] = [0; batch_size], spelled = Amounts {}
  for row, cents in all_cents { column[row] = Money.units(cents) }
  too_long = spelled.spell(all_cents.size, row => column[row])
  for row, cents in all_cents {
    expect ((too_long >> row) & 1 == 0) == (0 <= cents <= 99_999_999)
    if (too_long >> row) & 1 == 1 { continue }

    var out = [u8('x'); 1 + longest]
    end = spelled.write(row, edit out, 1)
    expect out[..end].utf8_lossy() == "x,{Money.units(cents)}"
  }
}

test "an amount is written as the library prints it" (small: EightDigits, any_size: Int) {
  expect_printed([small, any_size])
}

test "every group of four digits is written correctly, in either half" {
  for n in 0..=10_000 { expect_printed([n, n * 10_000, n * 10_000 - 1]) }
}
