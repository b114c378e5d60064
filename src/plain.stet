// The plain version: it prices one item at a time, in whole numbers.
import ./pricing { Decision, Ending, Item, Money, Policy, Reason, parts_per_cent, whole }

// Above every target and every allowed price, in cents.
const beyond_any_price = 2_000_000_000_000_000

// cost / (1 - margin), in 1/`steps` of a cent, rounded up.
fn price_for_margin(item: Item, margin: pricing.Margin, steps: Int) -> Int {
  cost = i128(item.cost.units) * i128(item.rate.units) * steps
  divisor = i128((whole - margin.units) * (parts_per_cent / whole))
  Int((cost + divisor - 1) / divisor)
}

// Returns the price from `low` to `high`, with one of these endings, that's nearest the target.
// Two prices are equally near at a multiple of half a cent, and there the lower wins. So a target
// that's rounded up to half cents picks the same price as the exact one does.
fn nearest(endings: [Ending], target_halves: Int, low: Int, high: Int) -> Int? {
  var best: Int? = none
  for ending in endings {
    first = low + (ending - low).floor_mod(100)
    last = high - (high - ending).floor_mod(100)
    if first > last { continue }

    unlimited = ending + 100 * (target_halves - 2 * ending + 99).floor_div(200)
    price = unlimited.clamp(first, last)
    if best is some(other) and (price < other) != (target_halves <= price + other) { continue }
    best = price
  }

  best
}

pub fn decide(item: Item, policy: Policy) -> Decision {
  current = item.price.units
  move = current * policy.max_move.units / whole
  margin_floor = max(price_for_margin(item, policy.min_margin, 1), 1)
  lowest = max(margin_floor, current - move)
  highest = current + move
  target_halves = price_for_margin(item, item.target_margin, 2)

  chosen = nearest(policy.endings, target_halves, lowest, highest)
  ideal =
    nearest(policy.endings, target_halves, 1, beyond_any_price) else panic("there's an ending")
  reason: Reason = match chosen {
    none => if lowest > highest { :margin_out_of_reach } else { :no_ending_in_range }
    some(price) if price == ideal => :target
    some(price) if price < ideal => :max_rise
    some(_) => if lowest == margin_floor { :min_margin } else { :max_drop }
  }

  Decision {
    price: Money.units(chosen else current),
    reason,
    target: Money.units(target_halves / 2),
    lowest: Money.units(lowest),
    highest: Money.units(highest),
  }
}
