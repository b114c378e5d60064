import ./pricing { Money }

test "a band has its start, and not its top" {
  var letters = Bands.of('a')
  letters.set(Band { from: 5, below: 10 }, 'b')
  letters.set(Band { from: 10 }, 'c')
  expect [0, 499, 500, 999, 1000, Int.max_value()].map(price => letters.values[letters.find(price)])
    == ['a', 'a', 'b', 'b', 'c', 'c']
}

test "each price has the last value that was set for it" (changes: List<(u8, u8?)>) {
  var found = Bands.of(-1), expected = List.filled(600, -1)
  for number, (from, size) in changes {
    top = size.map(cents => Int(from) + cents + 1)
    found.set(Band { from: Money.units(from), below: top.map(cents => Money.units(cents)) }, number)
    expected[from..top else expected.size].fill(number)
  }

  expect List.filled_by(600, price => found.values[found.find(price)]) == expected
}
