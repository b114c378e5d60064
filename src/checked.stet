// The vector code proposes prices, and a proved check stands between it and the reports.
import ./batch { Batch, Decisions, Row, batch_size, rows_where }
import ./pricing { Item, Money, Policy, parts_per_cent, whole }
import ./rules
import ./vector

// Panics rather than leave a new price that breaks a rule, which only a bug could cause.
pub fn decide(items: Batch, policy: Policy, edit decisions: Decisions) {
  claim every row in 0..items.count {
    decisions.needs_review(row)
      or (items.item(row) is some(item)
        and rules.is_acceptable(item, policy, decisions.prices[row].units))
  }

  vector.decide(items, policy, edit decisions)
  if are_plainly_safe(items, policy, decisions) { return }

  for row in 0..items.count {
    if decisions.needs_review(row) { continue }
    if not (items.item(row) is some(item) and is_safe(item, policy, decisions.prices[row])) {
      panic("a new price should keep to the endings, the minimum margin and the movement limit")
    }
  }
}

// Below this many cents, no product in `is_plainly_within_limits` overflows.
const small = 1 << 26

// The same test in vector lanes, which only passes a batch whose new prices are all small.
simd fn are_plainly_safe(items: Batch, policy: Policy, decisions: Decisions) -> Bool {
  var cents = [u32(0); batch_size], has_ending = [u32(0); batch_size]
  for row in 0..batch_size { cents[row] = u32.wrap(decisions.prices[row].units) % 100 }
  for ending in policy.endings {
    for row in 0..batch_size {
      has_ending[row] = if cents[row] == u32(ending) { 1 } else { has_ending[row] }
    }
  }

  rows_where(items.count, row => {
    is_acceptable =
      (has_ending[row] == 1) & is_plainly_within_limits(items, row, policy, decisions.prices[row])
    not (is_acceptable | decisions.needs_review(row))
  }) == 0
}

inline fn is_plainly_within_limits(items: Batch, row: Row, policy: Policy, price: Money) -> Bool {
  cents = price.units & (small - 1)
  (cost, rate) = (items.costs[row].units, items.rates[row].units)

  // This is the converted cost, if the smaller number fits in 31 bits and `high` in 30.
  (less, more) = (min(cost, rate) & ((1 << 31) - 1), max(cost, rate))
  high = (more >> 32) * less
  converted = (u64(high & ((1 << 30) - 1)) << 32) + u64((more & 0xffff_ffff) * less)
  fits = (cents == price.units) & (less == min(cost, rate)) & (high < 1 << 30)

  largest_cost = cents * ((whole - policy.min_margin.units) * (parts_per_cent / whole))
  old_price = items.prices[row].units
  keeps_move = (cents - old_price).abs() * whole <= old_price * policy.max_move.units
  fits & (cents > 0) & (converted <= u64(largest_cost)) & keeps_move
}

// The largest price, once it has risen as far as any policy allows.
const largest_new_price: Money = 101_000_000_000

fn is_safe(item: Item, policy: Policy, price: Money) -> Bool {
  claim result == rules.is_acceptable(item, policy, price.units)

  if not (0 < price <= largest_new_price) { return false }

  var has_ending = false
  for ending in policy.endings { has_ending |= price.units % 100 == ending }

  cost = i128(item.cost.units) * item.rate.units
  largest_cost = i128(price.units * (whole - policy.min_margin.units)) * (parts_per_cent / whole)
  move = (price.units - item.price.units).abs()
  has_ending and cost <= largest_cost and move * whole <= item.price.units * policy.max_move.units
}
