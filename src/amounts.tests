type EightDigits = Int where 0 <= it <= 99_999_999

fn expect_printed(all_cents: [Int], length: Length) {
  var column: [Money; batch_size] = [0; batch_size], spelled = Amounts {}
  for row, cents in all_cents { column[row] = Money.units(cents) }
  spelled.spell(all_cents.size, length, row => column[row])
  for row, cents in all_cents {
    fits = magnitude(column[row]) < length.limit
    expect fits == (0 <= cents <= (if length is :short { 999_999 } else { 99_999_999 }))
    if not fits { continue }

    var out = [u8('x'); 1 + longest]
    end = spelled.write(row, length, edit out, 1)
    expect out[..end].utf8_lossy() == "x,{Money.units(cents)}"
  }
}

test "an amount is written as the library prints it" (
  small: EightDigits,
  any_size: Int,
  length: Length,
) {
  expect_printed([small, small / 100, any_size], length)
}

test "every group of four digits is written correctly, wherever it is" {
  length = each(Length.all)
  for n in 0..=10_000 {
    expect_printed([n, n * 100, n * 100 - 1, n * 10_000, n * 10_000 - 1], length)
  }
}
