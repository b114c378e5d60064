// The vector code proposes prices, and a proved check stands between it and the reports.
import ./batch { Batch, Decisions }
import ./pricing { Item, Money, Policy, parts_per_cent, whole }
import ./rules
import ./vector

// Panics rather than leave a new price that breaks a rule, which only a bug could cause.
pub fn decide(items: Batch, policy: Policy, edit decisions: Decisions) {
  claim every row in 0..items.count {
    decisions.needs_review(row)
      or (items.item(row) is some(item)
        and rules.is_acceptable(item, policy, decisions.prices[row].units))
  }

  vector.decide(items, policy, edit decisions)
  for row in 0..items.count {
    if decisions.needs_review(row) { continue }
    if not (items.item(row) is some(item) and is_safe(item, policy, decisions.prices[row])) {
      panic("a new price should keep to the endings, the minimum margin and the movement limit")
    }
  }
}

// The largest price, once it has risen as far as any policy allows.
const largest_new_price: Money = 101_000_000_000

fn is_safe(item: Item, policy: Policy, price: Money) -> Bool {
  claim result == rules.is_acceptable(item, policy, price.units)

  if not (0 < price <= largest_new_price) { return false }

  var has_ending = false
  for ending in policy.endings { has_ending |= price.units % 100 == ending }

  cost = i128(item.cost.units) * item.rate.units
  largest_cost = i128(price.units * (whole - policy.min_margin.units)) * (parts_per_cent / whole)
  move = (price.units - item.price.units).abs()
  has_ending and cost <= largest_cost and move * whole <= item.price.units * policy.max_move.units
}
