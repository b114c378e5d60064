// The plain version: it prices one item at a time, in whole numbers.
import ./approved { EndingTiers, is_approved }
import ./pricing { Decision, Ending, Item, Money, Policy, Reason, parts_per_cent, whole }
import ./rules

// Above every target and every allowed price, in cents.
pub const beyond_any_price = 2_000_000_000_000_000

// cost / (1 - margin), in 1/`steps` of a cent, rounded up.
pub fn price_for_margin(item: Item, margin: pricing.Margin, steps: Int) -> Int {
  require 1 <= steps <= 2
  claim 0 <= result <= beyond_any_price
  claim (result - 1) * (10_000 - margin.units) * 10_000_000 < rules.converted_cost(item) * steps
  claim result * (10_000 - margin.units) * 10_000_000 >= rules.converted_cost(item) * steps

  cost = i128(item.cost.units) * i128(item.rate.units) * steps
  divisor = i128((whole - margin.units) * (parts_per_cent / whole))
  Int((cost + divisor - 1) / divisor)
}

pub spec fn is_no_worse(target_halves: Int, price: Int, other: Int) -> Bool {
  price == other or (price < other) == (target_halves <= price + other)
}

spec fn is_nearest(best: Int?, endings: [Ending], target_halves: Int, low: Int, high: Int) -> Bool {
  (if best is some(price) {
    low <= price <= high and any ending in endings { price % 100 == ending }
  })
    and every other in low..=high {
      if any ending in endings { other % 100 == ending } {
        best is some(price) and is_no_worse(target_halves, price, other)
      }
    }
}

// Returns the price from `low` to `high`, with one of these endings, that's nearest the target.
fn nearest_ending(endings: [Ending], target_halves: Int, low: Int, high: Int) -> Int? {
  require 0 <= target_halves <= beyond_any_price,
    1 <= low <= beyond_any_price,
    0 <= high <= beyond_any_price
  claim is_nearest(result, endings, target_halves, low, high)
  claim if endings.size > 0 and high - low >= 99 { result is not none }

  var best: Int? = none
  for at, ending in endings {
    invariant is_nearest(best, endings[..at], target_halves, low, high)

    first = low + (ending - low).floor_mod(100)
    last = high - (high - ending).floor_mod(100)
    if first > last { continue }

    // The nearest price with this ending, were there no limits.
    unlimited = ending + 100 * (target_halves - 2 * ending + 99).floor_div(200)
    price = unlimited.clamp(first, last)
    if best is some(other) and (price < other) != (target_halves <= price + other) { continue }
    best = price
  }

  best
}

spec fn is_nearest_approved(
  best: Int?,
  endings: EndingTiers,
  target_halves: Int,
  low: Int,
  high: Int,
) -> Bool {
  (if best is some(price) { low <= price <= high and is_approved(endings, price) })
    and every other in low..=high {
      if is_approved(endings, other) {
        best is some(price) and is_no_worse(target_halves, price, other)
      }
    }
}

// Returns the approved price from `low` to `high`, in any band, that's nearest the target.
pub fn nearest(endings: EndingTiers, target_halves: Int, low: Int, high: Int) -> Int? {
  require 0 <= target_halves <= beyond_any_price,
    1 <= low <= beyond_any_price,
    0 <= high <= beyond_any_price
  claim is_nearest_approved(result, endings, target_halves, low, high)
  claim if low == 1 and high == beyond_any_price { result is not none }

  // Each step takes the prices as far as the next start of a band, of either tier.
  var best: Int? = none, from = low
  while from <= high {
    invariant low <= from
    invariant is_nearest_approved(best, endings, target_halves, low, min(from - 1, high))
    decreases high + 1 - from

    to = min(endings.own.top_of(from, high), endings.general.top_of(from, high))
    if nearest_ending(endings.get(from).cents, target_halves, from, to) is some(price)
        and not (best is some(lower) and target_halves <= lower + price) {
      best = price
    }

    from = to + 1
  }

  // Beyond the last start, every ending is somewhere in each hundred prices.
  spec far = beyond_any_price - 100
  spec witness = far + endings.at(far).cents[0]
  prove identical(endings.at(witness), endings.at(far))

  best
}

pub fn decide(item: Item, policy: Policy) -> Decision {
  claim never panics
  claim if result.reason.needs_review {
    result.price == item.price
  } else {
    rules.is_acceptable(item, policy, result.price.units)
  }

  claim every other: Int {
    if item.cost > 0 and rules.is_acceptable(item, policy, other) {
      not result.reason.needs_review and not rules.is_better(item, other, result.price.units)
    }
  }

  claim rules.is_explained(item, policy, result)
  claim (result.reason is :no_cost) == (item.cost == 0)
  claim every other: Int {
    if item.cost > 0 {
      rules.is_within_limits(item, policy, other)
        == (result.lowest.units <= other <= result.highest.units)
    }
  }

  // If both limits hold a price up, the one that allows less is named, or else the margin.
  claim if result.reason is :min_margin | :max_drop {
    (result.reason is :max_drop) == rules.keeps_margin(item, policy, result.lowest.units - 1)
  }

  claim every other: Int {
    if item.cost > 0 { not rules.is_better(item, other, result.target.units) }
  }

  // A rival's price under the target takes its place, and is matched just if it's acceptable.
  claim if rules.is_undercut(item) { result.target == item.rival_price }
  claim (result.reason is :rival)
    == (rules.is_undercut(item) and rules.is_acceptable(item, policy, item.rival_price.units))
  claim if result.reason is :rival { result.price == item.rival_price }

  // The harm: no new price is a loss or a gift.
  claim if not result.reason.needs_review {
    result.price > 0 and result.price.units * 100_000_000_000 >= item.cost.units * item.rate.units
  }

  // Nor does any price rest on a cost that nobody entered.
  claim if item.cost == 0 { result.price == item.price }

  if item.cost == 0 {
    return Decision { price: item.price, reason: :no_cost, target: 0, lowest: 0, highest: 0 }
  }

  current = item.price.units
  move = current * policy.max_moves.get(item.price.units).units / whole
  margin_floor = max(price_for_margin(item, policy.min_margin, 1), 1)
  lowest = max(margin_floor, current - move)
  highest = current + move

  // A whole number of half cents is under the exact target just if it's under the rounded-up one.
  own_halves = price_for_margin(item, item.target_margin, 2)
  rival = item.rival_price.units
  is_undercut = 0 < 2 * rival < own_halves
  target_halves = if is_undercut { 2 * rival } else { own_halves }

  endings = policy.approved.endings
  chosen = nearest(endings, target_halves, lowest, highest)
  ideal = nearest(endings, target_halves, 1, beyond_any_price) else panic("there's an ending")

  // Two prices are equally near only at a multiple of half a cent, and there the lower wins. So a
  // target that's rounded up to half cents ranks prices just as the exact one does.
  prove every a: Int {
    every b: Int {
      rules.is_better(item, a, b) == (a != b and is_no_worse(target_halves, a, b))
    }
  }

  prove if chosen is some(price) and price != ideal {
    rules.is_preferred(item, policy, ideal, price)
  }

  prove if lowest <= highest { rules.is_within_limits(item, policy, lowest) }

  reason: Reason = match chosen {
    none => if lowest > highest { :margin_out_of_reach } else { :no_ending_in_range }
    some(price) if is_undercut and price == rival => :rival
    some(price) if price == ideal => :target
    some(price) if price < ideal => :max_rise
    some(_) => if lowest == margin_floor { :min_margin } else { :max_drop }
  }

  Decision {
    price: Money.units(chosen else current),
    reason,
    target: Money.units(target_halves / 2),
    lowest: Money.units(lowest),
    highest: Money.units(highest),
  }
}

// What a rival's price may do to the answer that an item gets without one.
pub proof fn rival_only_undercuts(item: Item, policy: Policy) {
  spec rivaled = decide(item, policy)
  spec alone = decide(Item { ..item, rival_price: 0 }, policy)
  claim if not rules.is_undercut(item) { rivaled == alone }

  // The harm: a rival never makes an item dearer, loosens its limits or gets it out of review.
  claim rivaled.price <= alone.price
  claim rivaled.lowest == alone.lowest and rivaled.highest == alone.highest
  claim rivaled.reason.needs_review == alone.reason.needs_review
}
