fn hashes_of(numbers: [Int]) -> Hashes {
  var hashes = Hashes.new(0)
  for some_numbers in numbers.chunks(batch.batch_size) {
    var items = Batch { count: some_numbers.size }, text = ""
    for row, n in some_numbers {
      items.sku_starts[row] = text.size
      text.add("SKU-{n}")
      items.sku_ends[row] = text.size
    }

    hashes.add(text, items)
  }

  hashes
}

test "a repeat is noticed, within a piece or across two" (pieces: List<List<u8>>) {
  all = pieces.flatten()
  expect are_possible(pieces.map(piece => hashes_of(piece.map(n => Int(n)))))
    == (Set.of(all).size < all.size)
}

test "one repeat is noticed among thousands" {
  many = hashes_of(List.filled_by(5000, n => n))
  expect not are_possible([many, hashes_of([5000])])
  expect are_possible([many, hashes_of([each(0, 2500, 4999)])])
}
