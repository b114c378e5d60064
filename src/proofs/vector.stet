// Why the vector code gives the plain version's answers.
part of vector

// Rounding the cost up to whole steps first doesn't change a price that's rounded up.
proof fn rounds_up_twice(item: Item, margin: Margin, parts: Int, steps: Int, price: Int) {
  require 1 <= parts <= 2, is_rounded_up(steps, item.cost.units * item.rate.units, step)
  require is_rounded_up(price, steps, (if parts == 1 { 2 } else { 1 }) * (whole - margin.units))
  claim price == plain.price_for_margin(item, margin, parts)
}

spec fn are_around(endings: EndingBands, halves: Int, below: Int, above: Int) -> Bool {
  is_last(endings, max(halves / 2, 1), below) and is_first(endings, max(halves / 2, 1), above)
}

spec fn nearer_of(halves: Int, below: Int, above: Int) -> Int {
  if below > 0 and halves <= below + above { below } else { above }
}

// The nearest approved price of all is one of the two around the target.
proof fn nearest_is_ideal(endings: EndingBands, halves: Bound, below: Found, above: Found) {
  require are_around(endings, halves, below, above)
  claim plain.nearest(endings, halves, 1, plain.beyond_any_price) == nearer_of(halves, below, above)
}

// The nearest approved price in a range is the nearest of all, moved to the first or last in it.
proof fn nearest_is_clamped(
  endings: EndingBands,
  halves: Bound,
  below: Found,
  above: Found,
  low: Bound,
  first: Found,
  high: Bound,
  last: Found,
) {
  require are_around(endings, halves, below, above)
  require low >= 1, is_first(endings, low, first), is_last(endings, high, last)
  claim (plain.nearest(endings, halves, low, high) is none) == (first > last)
  claim if plain.nearest(endings, halves, low, high) is some(price) {
    price == min(max(nearer_of(halves, below, above), first), last)
  }
}
