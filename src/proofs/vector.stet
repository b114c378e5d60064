// Why the vector code gives the plain version's answers.
part of vector

// Rounding the cost up to whole steps first doesn't change a price that's rounded up.
proof fn rounds_up_twice(item: Item, margin: Margin, parts: Int, steps: Int, price: Int) {
  require 1 <= parts <= 2, is_rounded_up(steps, item.cost.units * item.rate.units, step)
  require is_rounded_up(price, steps, (if parts == 1 { 2 } else { 1 }) * (whole - margin.units))
  claim price == plain.price_for_margin(item, margin, parts)
}

// No approved price lies within a gap.
proof fn gaps_are_empty(price: Int, endings: [Ending], bound: Int, gap: Int) {
  require is_approved(price, endings)
  claim if is_gap_above(gap, bound, endings) and price >= bound { price >= bound + gap }
  claim if is_gap_below(gap, bound, endings) and price <= bound { price <= bound - gap }
}

// The nearest approved price in a range is the nearest of all, moved to the first or last in it.
proof fn nearest_is_clamped(
  endings: Endings,
  halves: Bound,
  below: Int,
  above: Int,
  low: Int,
  first: Int,
  high: Int,
  last: Int,
) {
  require 1 <= low <= plain.beyond_any_price, 0 <= high <= plain.beyond_any_price
  require below <= halves / 2 <= above, low <= first, last <= high
  require is_gap_below(halves / 2 - below, halves / 2, endings),
    is_gap_above(above - halves / 2, halves / 2, endings)
  require is_gap_above(first - low, low, endings)
  require is_gap_below(high - last, high, endings) or last == high == plain.beyond_any_price

  spec ideal = if halves <= below + above { below } else { above }
  claim (plain.nearest(endings, halves, low, high) is none) == (first > last)
  claim if plain.nearest(endings, halves, low, high) is some(price) {
    price == min(max(ideal, first), last)
  }

  // The plain version's price is in no gap, and it's no worse than the clamped one.
  if plain.nearest(endings, halves, low, high) is some(price) {
    clamped = min(max(ideal, first), last)
    gaps_are_empty(price, endings, low, first - low)
    gaps_are_empty(price, endings, high, high - last)
    gaps_are_empty(price, endings, halves / 2, halves / 2 - below)
    gaps_are_empty(price, endings, halves / 2, above - halves / 2)
    prove first <= price <= last
    prove price <= below or price >= above
    prove is_approved(clamped, endings)
    prove any ending in endings { clamped % 100 == ending }
    prove price == clamped or (price < clamped) == (halves <= price + clamped)
    gaps_are_empty(first, endings, halves / 2, above - halves / 2)
    gaps_are_empty(first, endings, halves / 2, halves / 2 - below)
    if last != plain.beyond_any_price {
      gaps_are_empty(last, endings, halves / 2, above - halves / 2)
      gaps_are_empty(last, endings, halves / 2, halves / 2 - below)
    }
  }
}
