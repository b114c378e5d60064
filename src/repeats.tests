import ./pricing { Item }

fn hashes_of(numbers: [Int]) -> Hashes {
  var rows = Rows.new()
  for n in numbers {
    rows.add("SKU-{n}", Item { cost: 1, rate: 1, price: 1, target_margin: 0 })
  }

  Hashes.of(rows)
}

test "a repeat is noticed, within a piece or across two" (pieces: List<List<u8>>) {
  all = pieces.flatten()
  expect are_possible(pieces.map(piece => hashes_of(piece.map(n => Int(n)))))
    == (Set.of(all).size < all.size)
}

test "one repeat is noticed among thousands" {
  many = hashes_of(List.filled_by(5000, n => n))
  expect not are_possible([many, hashes_of([5000])])
  expect are_possible([many, hashes_of([each(0, 2500, 4999)])])
}
