// A second look at each new price on its way to the reports. The vector code is proved, so this is
// for what a proof of the source can't see, such as a fault in the compiler's vector instructions.
import cpu/simd512
import ./batch { Batch, Decisions, Row, batch_size }
import ./policies { Policies }
import ./pricing { Ending, Item, Money, Policy, parts_per_cent, whole }
import ./rules
import ./terms { Terms }
import ./vector

spec fn keeps_rules(items: Batch, row: Row, policy: Policy, price: Money) -> Bool {
  items.item(row) is some(item) and item.cost > 0 and rules.is_acceptable(item, policy, price.units)
}

pub fn decide(items: Batch, policies: Policies, terms: Terms, edit decisions: Decisions) {
  proved require terms.are_right(items, policies)
  claim every row in 0..items.count {
    decisions.needs_review(row)
      or keeps_rules(items, row, terms.policy(policies, row), decisions.prices[row])
  }

  claim every row in 0..items.count {
    vector.is_as_plain(items, row, terms.policy(policies, row), decisions.get(row))
  }

  claim panic_if_unsafe(items, policies, terms, decisions) returned _

  vector.decide(items, policies, terms, edit decisions)
  panic_if_unsafe(items, policies, terms, decisions)
}

// This is proved for any decisions, so it doesn't lean on the vector code's proof.
fn panic_if_unsafe(items: Batch, policies: Policies, terms: Terms, decisions: Decisions) {
  proved require terms.are_right(items, policies)
  claim every row in 0..items.count {
    decisions.needs_review(row)
      or keeps_rules(items, row, terms.policy(policies, row), decisions.prices[row])
  }

  if are_plainly_safe(items, policies, terms, decisions) { return }

  for row in 0..items.count {
    if decisions.needs_review(row) { continue }
    policy = terms.policy(policies, row)
    if not (items.item(row) is some(item) and is_safe(item, policy, decisions.prices[row])) {
      panic("a new price should have a cost, and keep to the endings and both limits")
    }
  }
}

// Below this many cents, no product in `is_plainly_within_limits` overflows.
const small = 1 << 26

// The same test in vector lanes, which only passes a batch whose new prices are all small.
simd fn are_plainly_safe(
  items: Batch,
  policies: Policies,
  terms: Terms,
  decisions: Decisions,
) -> Bool {
  proved require terms.are_right(items, policies)
  claim if result {
    every row in 0..items.count {
      decisions.needs_review(row)
        or keeps_rules(items, row, terms.policy(policies, row), decisions.prices[row])
    }
  }

  simd512.enable()
  has_ending = if policies.only_endings() is some(endings) {
    find_endings(decisions.prices, endings)
  } else {
    look_up_endings(decisions.prices, items, policies, terms)
  }

  var failures = 0
  for row in 0..items.count {
    is_within_limits = is_plainly_within_limits(
      items,
      row,
      terms,
      proof_only(terms.policy(policies, row)),
      decisions.prices[row],
    )
    passes = decisions.needs_review(row) | ((has_ending[row] == 1) & is_within_limits)
    failures += if passes { 0 } else { 1 }
  }

  failures == 0
}

spec fn ends_in_one_of(price: Money, endings: [Ending]) -> Bool {
  any ending in endings { Int(u32.wrap(price.units) % 100) == ending }
}

// Returns 1 for each price whose low 32 bits have one of the endings.
inline fn find_endings(prices: [Money; batch_size], endings: [Ending]) -> [u32; batch_size] {
  claim every row in 0..batch_size {
    if result[row] == 1 { ends_in_one_of(prices[row], endings) }
  }

  var cents = [u32(0); batch_size], found = [u32(0); batch_size]
  for row in 0..batch_size { cents[row] = u32.wrap(prices[row].units) % 100 }

  for ending in endings {
    for row in 0..batch_size {
      found[row] = if cents[row] == u32(ending) { 1 } else { found[row] }
    }
  }

  found
}

// Returns 1 for each price that has one of its band's endings.
fn look_up_endings(
  prices: [Money; batch_size],
  items: Batch,
  policies: Policies,
  terms: Terms,
) -> [u32; batch_size] {
  proved require terms.are_right(items, policies)
  claim every row in 0..items.count {
    if result[row] == 1 {
      rules.has_approved_ending(terms.policy(policies, row), prices[row].units)
    }
  }

  var found = [u32(0); batch_size]
  for row in 0..items.count {
    found[row] = if has_approved_ending(terms.policy(policies, row), prices[row]) { 1 } else { 0 }
  }

  found
}

inline fn has_approved_ending(policy: Policy, price: Money) -> Bool {
  claim result == rules.has_approved_ending(policy, price.units)

  price > 0 and policy.approved.endings.get(price.units).has(price.units % 100)
}

inline fn is_plainly_within_limits(
  items: Batch,
  row: Row,
  terms: Terms,
  policy: ProofOnly<Policy>,
  price: Money,
) -> Bool {
  proved require terms.are_from(policy, items, row)
  claim if result {
    0 < price.units < small
      and items.item(row) is some(item)
      and item.cost > 0
      and rules.is_within_limits(item, policy, price.units)
  }

  cents = price.units & (small - 1)
  (cost, rate) = (items.costs[row].units, items.rates[row].units)

  // This is the converted cost, if the smaller number fits in 31 bits and `high` in 30.
  (less, more) = (min(cost, rate) & ((1 << 31) - 1), max(cost, rate))
  high = (more >> 32) * less
  converted = (u64(high & ((1 << 30) - 1)) << 32) + u64((more & 0xffff_ffff) * less)
  fits = (cents == price.units) & (less == min(cost, rate)) & (high < 1 << 30)

  largest_cost = cents * ((whole - terms.min_margins[row].units) * (parts_per_cent / whole))
  old_price = items.prices[row].units
  keeps_move = (cents - old_price).abs() * whole <= old_price * terms.max_moves[row].units
  fits & (cost > 0) & (cents > 0) & (converted <= u64(largest_cost)) & keeps_move
}

// The largest price, once it has risen as far as any policy allows.
const largest_new_price: Money = 101_000_000_000

fn is_safe(item: Item, policy: Policy, price: Money) -> Bool {
  claim result == (item.cost > 0 and rules.is_acceptable(item, policy, price.units))

  if item.cost == 0 or not (0 < price <= largest_new_price) { return false }

  cost = i128(item.cost.units) * item.rate.units
  largest_cost = i128(price.units * (whole - policy.min_margin.units)) * (parts_per_cent / whole)
  move = (price.units - item.price.units).abs()
  has_approved_ending(policy, price)
    and cost <= largest_cost
    and move * whole <= item.price.units * policy.max_moves.get(item.price.units).units
}
