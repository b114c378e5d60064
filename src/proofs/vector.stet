// Why the vector code gives the plain version's answers.
part of vector

// Rounding the cost up to whole steps first doesn't change a price that's rounded up.
proof fn rounds_up_twice(item: Item, margin: Margin, parts: Int, steps: Int, price: Int) {
  require 1 <= parts <= 2, is_rounded_up(steps, item.cost.units * item.rate.units, step)
  require is_rounded_up(price, steps, (if parts == 1 { 2 } else { 1 }) * (whole - margin.units))
  claim price == plain.price_for_margin(item, margin, parts)
}

// No other approved price, from a cent up, is nearer the target, or as near and lower.
spec fn is_ideal(endings: EndingTiers, halves: Int, ideal: Int) -> Bool {
  ideal >= 1 and approved.is_approved(endings, ideal) and every other: Int {
    if other >= 1 and approved.is_approved(endings, other) {
      plain.is_no_worse(halves, ideal, other)
    }
  }
}

// The first approved price that's reached on the way from the ideal one into the range.
spec fn is_moved_in(endings: EndingTiers, ideal: Int, low: Int, high: Int, price: Int) -> Bool {
  if ideal < low { return is_first(endings, low, price) }
  if ideal > high { is_last(endings, high, price) } else { price == ideal }
}

// If the endings are the same at every price, a gap leads to the next approved one.
proof fn gaps_lead_on(tiers: EndingTiers, endings: Endings, price: Bound, gap: Cents) {
  require every other: Int { tiers.at(other).cents == endings }
  claim if is_gap_above(gap, price % 100, endings) { is_first(tiers, price, price + gap) }
  claim if is_gap_below(gap, price % 100, endings) { is_last(tiers, price, price - gap) }
}

// The nearest approved price in a range is the nearest of all, moved to the first or last in it.
proof fn picks_are_nearest(
  endings: EndingTiers,
  halves: Bound,
  low: Bound,
  high: Bound,
  ideal: Found,
  nearest: Found,
) {
  require low >= 1,
    is_ideal(endings, halves, ideal),
    is_moved_in(endings, ideal, low, high, nearest)
  claim plain.nearest(endings, halves, 1, plain.beyond_any_price) == ideal
  claim (plain.nearest(endings, halves, low, high) is not none) == (low <= nearest <= high)
  claim if plain.nearest(endings, halves, low, high) is some(price) { price == nearest }
}
