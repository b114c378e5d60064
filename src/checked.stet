// The vector code proposes prices, and a proved check stands between it and the reports.
import ./pricing { Decision, Item, Money, Policy, parts_per_cent, whole }
import ./rules
import ./vector

// Panics rather than return a new price that breaks a rule, which only a bug could cause.
pub fn decide_all(items: [Item], policy: Policy) -> List<Decision> {
  claim result.size == items.size
  claim every at in 0..items.size {
    result[at].reason.needs_review or rules.is_acceptable(items[at], policy, result[at].price.units)
  }

  decisions = vector.decide_all(items, policy)
  if decisions.size != items.size { panic("each item should have one decision") }
  for at, decision in decisions {
    if not decision.reason.needs_review and not is_safe(items[at], policy, decision.price) {
      panic("a new price should keep to the endings, the minimum margin and the movement limit")
    }
  }

  decisions
}

// The largest price, once it has risen as far as any policy allows.
const largest_new_price: Money = 101_000_000_000

fn is_safe(item: Item, policy: Policy, price: Money) -> Bool {
  claim result == rules.is_acceptable(item, policy, price.units)

  if not (0 < price <= largest_new_price) { return false }

  var has_ending = false
  for ending in policy.endings { has_ending |= price.units % 100 == ending }

  cost = i128(item.cost.units) * item.rate.units
  largest_cost = i128(price.units * (whole - policy.min_margin.units)) * (parts_per_cent / whole)
  move = (price.units - item.price.units).abs()
  has_ending and cost <= largest_cost and move * whole <= item.price.units * policy.max_move.units
}
