// The fast version: it prices a batch of items side by side, one in each lane of a vector.
//
// Vectors can't divide integers, so floats estimate each quotient. Its remainder, in whole numbers,
// then corrects it and shows that it's exact. So no answer rests on how a float was rounded.
part proofs/vector

import cpu/simd512
import ./approved {
  Around, Cents, EndingTiers, Found, is_first, is_gap_above, is_gap_below, is_last,
}
import ./batch { Batch, Decisions, Row, batch_size }
import ./plain
import ./policies { Policies }
import ./pricing {
  Cost, Decision, Endings, Item, Margin, Money, Policy, Rate, Reason, parts_per_cent, whole,
}
import ./terms { Terms }

pub simd fn decide(items: Batch, policies: Policies, terms: Terms, edit decisions: Decisions) {
  proved require terms.are_right(items, policies)
  claim never panics
  claim every row in 0..items.count {
    is_as_plain(items, row, terms.policy(policies, row), decisions.get(row))
  }

  simd512.enable()
  limits = Limits.of(items, terms)
  if limits.doubts != 0 {
    return decide_plainly(items, policies, terms, edit decisions)
  }

  picks = if policies.only_endings() is some(endings) {
    Picks.in_lanes(limits, endings, proof_only(policies.at(0).approved.endings))
  } else {
    Picks.look_up(limits, items, policies, terms)
  }

  for row in 0..items.count {
    choice =
      choose(items, row, limits, picks, proof_only(terms), proof_only(terms.policy(policies, row)))
    (decisions.prices[row], decisions.reasons[row]) = (choice.price, choice.reason)

    has_cost = items.costs[row] > 0
    decisions.targets[row] = Money.units(if has_cost { limits.target_halves[row] >> 1 } else { 0 })
    decisions.lowest[row] = Money.units(if has_cost { limits.lowest[row] } else { 0 })
    decisions.highest[row] = Money.units(if has_cost { limits.highest[row] } else { 0 })
  }
}

pub spec fn is_as_plain(items: Batch, row: Row, policy: Policy, decision: Decision) -> Bool {
  if items.item(row) is some(item) { decision == plain.decide(item, policy) }
}

// Only a batch with a cost that gives a target or a margin floor of over 10^12 comes to this.
fn decide_plainly(items: Batch, policies: Policies, terms: Terms, edit decisions: Decisions) {
  proved require terms.are_right(items, policies)
  claim every row in 0..items.count {
    is_as_plain(items, row, terms.policy(policies, row), decisions.get(row))
  }

  for row in 0..items.count {
    if items.item(row) is some(item) {
      decisions.set(row, plain.decide(item, terms.policy(policies, row)))
    }
  }
}

// One of a row's limits or its target, in cents or half cents.
type Bound = Int where 0 <= it <= 1 << 49
type Bounds = [Bound; batch_size]

// Each item's allowed range and target, in cents. They only count if there are no doubts.
data Limits {
  margin_floor: Bounds = [0; batch_size],
  lowest: Bounds = [0; batch_size],
  highest: Bounds = [0; batch_size],
  target_halves: Bounds = [0; batch_size],  // in half cents, rounded up
  rival: Bounds = [0; batch_size],          // the rival's price if that's the target, or else 0
  doubts: Int = 0,
}

spec fn Limits.are_right(self, items: Batch, row: Row, terms: Terms) -> Bool {
  if items.item(row) is some(item) {
    move = item.price.units * terms.max_moves[row].units / whole
    own_halves = plain.price_for_margin(item, item.target_margin, 2)
    @margin_floor[row] == max(plain.price_for_margin(item, terms.min_margins[row], 1), 1)
      and @lowest[row] == max(@margin_floor[row], item.price.units - move)
      and @highest[row] == item.price.units + move
      and @rival[row]
        == (if 2 * item.rival_price.units < own_halves { item.rival_price.units } else { 0 })
      and @target_halves[row] == (if @rival[row] > 0 { 2 * @rival[row] } else { own_halves })
  }
}

// The target and the margin floor both divide the converted cost by a multiple of this.
const step = parts_per_cent / (2 * whole)

inline fn Limits.of(items: Batch, terms: Terms) -> Limits {
  claim if result.doubts == 0 {
    every row in 0..items.count { result.are_right(items, row, terms) }
  }

  var limits = Limits {}, doubts = 0
  for row in 0..items.count {
    (cost, rate) = (items.costs[row], items.rates[row])
    current = items.prices[row].units
    divisor = whole - items.target_margins[row].units
    floor_divisor = 2 * (whole - terms.min_margins[row].units)
    max_move = terms.max_moves[row].units

    product = to_float(cost.units) * to_float(rate.units)
    steps = convert(cost, rate, product * (1.0 / F64(step)))
    halves = round_up(steps.value, divisor, product / (to_float(divisor) * F64(step)))
    floor = round_up(steps.value, floor_divisor, product / (to_float(floor_divisor) * F64(step)))

    // This is the least move that goes too far.
    barred = round_up(
      current * max_move + 1,
      whole,
      to_float(current) * (to_float(max_move) * (1.0 / F64(whole))),
    )
    move = max(barred.value - 1, 0)
    is_exact = steps.is_exact & halves.is_exact & floor.is_exact & barred.is_exact
    proof if is_exact and items.item(row) is some(item) {
      rounds_up_twice(item, item.target_margin, 2, steps.value, halves.value)
      rounds_up_twice(item, terms.min_margins[row], 1, steps.value, floor.value)
    }

    limits.margin_floor[row] = max(floor.value, 1)
    limits.lowest[row] = max(limits.margin_floor[row], current - move)
    limits.highest[row] = current + move
    rival = items.rival_prices[row].units
    limits.rival[row] = if 2 * rival < halves.value { rival } else { 0 }
    limits.target_halves[row] = if limits.rival[row] > 0 { 2 * rival } else { halves.value }
    doubts |= if is_exact { 0 } else { 1 }
  }

  limits.doubts = doubts
  limits
}

spec fn is_rounded_up(quotient: Int, n: Int, divisor: Int) -> Bool {
  (quotient - 1) * divisor < n <= quotient * divisor
}

data Quotient { value: Int, is_exact: Bool }

// The converted cost in steps, rounded up.
inline fn convert(cost: Cost, rate: Rate, estimate: F64) -> Quotient {
  claim if result.is_exact { is_rounded_up(result.value, cost.units * rate.units, step) }

  guess = to_whole(estimate) & ((1 << 51) - 1)
  remainder = cost.units *% rate.units -% guess *% step

  // The product may need 74 bits. If its high ones nearly agree, the remainder hasn't wrapped.
  (less, more) = (min(cost.units, rate.units), max(cost.units, rate.units))
  rough = (more >> 24) * (less & ((1 << 37) - 1)) - (guess >> 24) * step
  is_near = (less < 1 << 37) & (rough.abs() < 1 << 38)
  prove if is_near {
    -(1 << 63) < cost.units * rate.units - guess * step < 1 << 63
  }

  Quotient {
    value: if remainder > 0 { guess + 1 } else { guess },
    is_exact: is_near & (-step < remainder) & (remainder <= step),
  }
}

// It's exact if the estimate is off by less than a half, and is below 2^48.
inline fn round_up(n: Int, divisor: Int, estimate: F64) -> Quotient {
  require 0 <= n <= 1 << 60, 1 <= divisor <= 2 * whole
  claim if result.is_exact { is_rounded_up(result.value, n, divisor) }

  guess = to_whole(estimate) & ((1 << 48) - 1)
  remainder = n - guess * divisor
  Quotient {
    value: if remainder > 0 { guess + 1 } else { guess },
    is_exact: (-divisor < remainder) & (remainder <= divisor),
  }
}

// AVX2 can't convert between floats and 64-bit integers, but the float 2^52 + n ends in n's bits.
const two_to_52 = 4_503_599_627_370_496.0

inline fn to_float(n: Int) -> F64 { F64.from_bits(u64.wrap(n) | two_to_52.bits()) - two_to_52 }

// The low 52 bits are the nearest whole number.
inline fn to_whole(x: F64) -> Int { Int.wrap((x + two_to_52).bits()) }

// The target in whole cents, but no less than the least price.
inline fn Limits.middle(self, row: Row) -> Bound { max(@target_halves[row] >> 1, 1) }

// For each row, the approved price that's nearest its target, and the one that's nearest within its
// range. If the range has none, the second is outside it.
data Picks {
  ideal: [Found; batch_size] = [0; batch_size],
  nearest: [Found; batch_size] = [0; batch_size],
}

spec fn Picks.are_right(self, limits: Limits, row: Row, endings: EndingTiers) -> Bool {
  is_ideal(endings, limits.target_halves[row], @ideal[row])
    and is_moved_in(endings, @ideal[row], limits.lowest[row], limits.highest[row], @nearest[row])
}

inline fn nearer_of(around: Around, target_halves: Bound) -> Found {
  is_lower = (around.below > 0) & (target_halves <= around.below + around.above)
  if is_lower { around.below } else { around.above }
}

fn Picks.look_up(limits: Limits, items: Batch, policies: Policies, terms: Terms) -> Picks {
  proved require terms.are_right(items, policies)
  claim never panics
  claim every row in 0..items.count {
    result.are_right(limits, row, terms.policy(policies, row).approved.endings)
  }

  var picks = Picks {}
  for row in 0..items.count {
    approved = terms.policy(policies, row).approved
    (lowest, highest) = (limits.lowest[row], limits.highest[row])
    around = approved.around(limits.middle(row))
    ideal = nearer_of(around, limits.target_halves[row])
    picks.ideal[row] = ideal
    picks.nearest[row] = if ideal < lowest {
      approved.around(lowest).above
    } else if ideal > highest {
      approved.around(highest).below
    } else {
      ideal
    }
  }

  picks
}

type AllCents = [Cents; batch_size]

// For when every price of every row has the same endings.
inline fn Picks.in_lanes(limits: Limits, endings: Endings, tiers: ProofOnly<EndingTiers>) -> Picks {
  proved require every price: Int { tiers.at(price).cents == endings }
  claim every row in 0..batch_size { result.are_right(limits, row, tiers) }

  var lowest: AllCents = [0; batch_size], highest = copy lowest, middle = copy lowest
  for row in 0..batch_size {
    lowest[row] = cents_of(limits.lowest[row])
    highest[row] = cents_of(limits.highest[row])
    middle[row] = cents_of(limits.middle(row))
  }

  (above_lowest, below_highest) = (gaps_above(lowest, endings), gaps_below(highest, endings))
  (above_middle, below_middle) = (gaps_above(middle, endings), gaps_below(middle, endings))
  var picks = Picks {}
  for row in 0..batch_size {
    invariant every done in 0..row { picks.are_right(limits, done, tiers) }

    (low, high, target) = (limits.lowest[row], limits.highest[row], limits.middle(row))
    around = Around { below: target - below_middle[row], above: target + above_middle[row] }
    ideal = nearer_of(around, limits.target_halves[row])
    proof {
      prove is_gap_above(above_lowest[row], low % 100, endings)
      prove is_gap_below(below_highest[row], high % 100, endings)
      prove is_gap_below(below_middle[row], target % 100, endings)
      prove is_gap_above(above_middle[row], target % 100, endings)
      gaps_lead_on(tiers, endings, low, above_lowest[row])
      gaps_lead_on(tiers, endings, high, below_highest[row])
      gaps_lead_on(tiers, endings, target, below_middle[row])
      gaps_lead_on(tiers, endings, target, above_middle[row])
    }

    if_not_low = if ideal > high { high - below_highest[row] } else { ideal }
    picks.ideal[row] = ideal
    picks.nearest[row] = if ideal < low { low + above_lowest[row] } else { if_not_low }
  }

  picks
}

inline fn gaps_above(cents: AllCents, endings: Endings) -> AllCents {
  claim every row in 0..batch_size { is_gap_above(result[row], cents[row], endings) }

  var gaps: AllCents = [99; batch_size]
  for at, ending in endings {
    invariant every row in 0..batch_size {
      if at == 0 { gaps[row] == 99 } else { is_gap_above(gaps[row], cents[row], endings[..at]) }
    }

    for row in 0..batch_size { gaps[row] = min(gaps[row], gap(cents[row], Cents(ending))) }
  }

  gaps
}

inline fn gaps_below(cents: AllCents, endings: Endings) -> AllCents {
  claim every row in 0..batch_size { is_gap_below(result[row], cents[row], endings) }

  var gaps: AllCents = [99; batch_size]
  for at, ending in endings {
    invariant every row in 0..batch_size {
      if at == 0 { gaps[row] == 99 } else { is_gap_below(gaps[row], cents[row], endings[..at]) }
    }

    for row in 0..batch_size { gaps[row] = min(gaps[row], gap(Cents(ending), cents[row])) }
  }

  gaps
}

inline fn gap(from: Cents, to: Cents) -> Cents {
  if to < from { to - from + 100 } else { to - from }
}

// Vectors can only take the remainder of 32 bits, so the high ones are folded in. 2^26 ends in 64.
inline fn cents_of(price: Bound) -> Cents {
  claim result == price % 100

  Cents(u32(((price >> 26) << 6) + (price & ((1 << 26) - 1))) % 100)
}

data Choice { price: Money, reason: batch.ReasonCode }

inline fn choose(
  items: Batch,
  row: Row,
  limits: Limits,
  picks: Picks,
  terms: ProofOnly<Terms>,
  policy: ProofOnly<Policy>,
) -> Choice {
  proved require terms.are_from(policy, items, row), limits.are_right(items, row, terms)
  proved require picks.are_right(limits, row, policy.approved.endings)
  claim if items.item(row) is some(item) {
    decision = plain.decide(item, policy)
    result.price == decision.price and result.reason == Int(decision.reason)
  }

  (lowest, highest) = (limits.lowest[row], limits.highest[row])
  (ideal, nearest) = (picks.ideal[row], picks.nearest[row])
  proof if items.item(row) is not none {
    picks_are_nearest(
      policy.approved.endings,
      limits.target_halves[row],
      lowest,
      highest,
      ideal,
      nearest,
    )
  }

  is_margin_tighter = lowest == limits.margin_floor[row]
  if_too_low = if is_margin_tighter { Int(Reason.min_margin) } else { Int(Reason.max_drop) }
  if_in_range = if ideal == limits.rival[row] { Int(Reason.rival) } else { Int(Reason.target) }
  if_not_low = if ideal > highest { Int(Reason.max_rise) } else { if_in_range }
  if_priced = if ideal < lowest { if_too_low } else { if_not_low }
  conflict = if lowest <= highest {
    Int(Reason.no_ending_in_range)
  } else {
    Int(Reason.margin_out_of_reach)
  }

  has_cost = items.costs[row] > 0
  if_unpriced = if has_cost { conflict } else { Int(Reason.no_cost) }
  is_priced = has_cost & (lowest <= nearest) & (nearest <= highest)
  Choice {
    price: Money.units(if is_priced { nearest } else { items.prices[row].units }),
    reason: if is_priced { if_priced } else { if_unpriced },
  }
}
