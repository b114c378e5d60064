// The fast version: it prices a block of items side by side, one in each lane of a vector.
//
// Lanes are 64-bit floats, since vectors can't divide integers. But each price is a whole number of
// cents below 2^52, which a float holds exactly, and each division is corrected by its remainder.
import ./batch { Batch, Decisions, batch_size, lanes }
import ./plain
import ./pricing { Ending, Money, Policy, Reason, parts_per_cent, whole }

const zeros = [0.0; lanes]

type Row = [F64; lanes]

// Where a block starts in its batch.
type Start = Int where 0 <= it <= batch_size - lanes

pub simd fn decide(items: Batch, policy: Policy, edit decisions: Decisions) {
  tested claim every row in 0..items.count {
    if items.item(row) is some(item) { decisions.get(row) == plain.decide(item, policy) }
  }

  var smallest_price = F64.max_value()
  for ending in policy.endings {
    smallest_price = smaller(smallest_price, if ending == 0 { 100.0 } else { F64(ending) })
  }

  for block in 0..items.count.ceil_div(lanes) {
    limits = Limits.of(items, block * lanes, policy)
    candidates = Candidates.of(limits, policy.endings)
    choose(limits, candidates, smallest_price, block * lanes, edit decisions)
  }
}

// Each item's allowed range and target, in cents.
data Limits {
  current: Row = zeros,
  margin_floor: Row = zeros,
  lowest: Row = zeros,
  highest: Row = zeros,
  target_halves: Row = zeros,  // in half cents, rounded up
  target: Row = zeros,
}

inline fn Limits.of(items: Batch, at: Start, policy: Policy) -> Limits {
  var limits = Limits {}, cost = zeros, rate = zeros, margin = zeros
  for k in 0..lanes {
    cost[k] = to_float(items.costs[at + k].units)
    rate[k] = to_float(items.rates[at + k].units)
    margin[k] = to_float(items.target_margins[at + k].units)
    limits.current[k] = to_float(items.prices[at + k].units)
  }

  scale = F64(parts_per_cent / whole)
  floor_divisor = F64(whole - policy.min_margin.units) * scale
  max_move = F64(policy.max_move.units)
  for k in 0..lanes {
    // A division is off by two roundings, and a reciprocal by three, each of a part in 2^53. A
    // target is at most 2 * 10^15 half cents and the others 10^15 cents, so that's under a half.
    converted = cost[k] * rate[k]
    half_divisor = (F64(whole) - margin[k]) * (scale / 2.0)
    halves = round_up(cost[k], rate[k], half_divisor, converted / half_divisor)
    floor = round_up(cost[k], rate[k], floor_divisor, converted * (1.0 / floor_divisor))

    // Rounding a drop up rounds the move down.
    current = limits.current[k]
    drop = round_up(current, -max_move, F64(whole), current * -max_move * (1.0 / F64(whole)))

    limits.margin_floor[k] = larger(floor, 1.0)
    limits.lowest[k] = larger(limits.margin_floor[k], current + drop)
    limits.highest[k] = current - drop
    limits.target_halves[k] = halves
    limits.target[k] = (halves * 0.5).floor()
  }

  limits
}

// Returns exactly a * b / divisor, rounded up, given an estimate that's off by less than a half.
// A fused multiply-add recovers what rounding the product lost, so the remainder's sign is right.
inline fn round_up(a: F64, b: F64, divisor: F64, estimate: F64) -> F64 {
  quotient = estimate.round_half_even()
  product = a * b
  remainder = (-quotient).mul_add(divisor, product) + a.mul_add(b, -product)
  if remainder > 0.0 { quotient + 1.0 } else { quotient }
}

// The approved prices that are next to each end of the range, and to the target.
data Candidates {
  first: Row = [F64.max_value(); lanes],  // at or above the lowest
  last: Row = [-100.0; lanes],            // at or below the highest
  above: Row = [F64.max_value(); lanes],  // at or above the target
  below: Row = [-100.0; lanes],           // at or below the target
}

inline fn Candidates.of(limits: Limits, endings: [Ending]) -> Candidates {
  var found = Candidates {}, low_base = zeros, high_base = zeros, target_base = zeros
  for k in 0..lanes {
    low_base[k] = without_cents(limits.lowest[k])
    high_base[k] = without_cents(limits.highest[k])
    target_base[k] = without_cents(limits.target[k])
  }

  for ending in endings {
    cents = F64(ending)
    for k in 0..lanes {
      near_target = target_base[k] + cents
      found.first[k] = smaller(found.first[k], at_least(limits.lowest[k], low_base[k] + cents))
      found.last[k] = larger(found.last[k], at_most(limits.highest[k], high_base[k] + cents))
      found.above[k] = smaller(found.above[k], at_least(limits.target[k], near_target))
      found.below[k] = larger(found.below[k], at_most(limits.target[k], near_target))
    }
  }

  found
}

// The float 0.01 is just above a hundredth, so a multiple of 100 never falls short.
inline fn without_cents(price: F64) -> F64 { (price * 0.01).floor() * 100.0 }

inline fn at_least(bound: F64, price: F64) -> F64 {
  if price < bound { price + 100.0 } else { price }
}

inline fn at_most(bound: F64, price: F64) -> F64 {
  if price > bound { price - 100.0 } else { price }
}

inline fn choose(
  limits: Limits,
  candidates: Candidates,
  smallest_price: F64,
  at: Start,
  edit decisions: Decisions,
) {
  for k in 0..lanes {
    (first, last) = (candidates.first[k], candidates.last[k])
    (below, above) = (candidates.below[k], candidates.above[k])
    ideal =
      larger(if limits.target_halves[k] <= below + above { below } else { above }, smallest_price)

    is_margin_tighter = limits.lowest[k] == limits.margin_floor[k]
    if_too_low = if is_margin_tighter { Int(Reason.min_margin) } else { Int(Reason.max_drop) }
    if_not_low = if ideal > last { Int(Reason.max_rise) } else { Int(Reason.target) }
    has_range = limits.lowest[k] <= limits.highest[k]
    conflict = if has_range {
      Int(Reason.no_ending_in_range)
    } else {
      Int(Reason.margin_out_of_reach)
    }

    decisions.reasons[at + k] = if first > last {
      conflict
    } else if ideal < first {
      if_too_low
    } else {
      if_not_low
    }

    price = if first > last { limits.current[k] } else { smaller(larger(ideal, first), last) }
    decisions.prices[at + k] = to_money(price)
    decisions.targets[at + k] = to_money(limits.target[k])
    decisions.lowest[at + k] = to_money(limits.lowest[k])
    decisions.highest[at + k] = to_money(limits.highest[k])
  }
}

inline fn larger(a: F64, b: F64) -> F64 {
  if a > b { a } else { b }
}

inline fn smaller(a: F64, b: F64) -> F64 {
  if a < b { a } else { b }
}

// AVX2 can't convert between floats and 64-bit integers, but the float 2^52 + n ends in n's bits.
const two_to_52 = 4_503_599_627_370_496.0

inline fn to_float(n: Int) -> F64 { F64.from_bits(u64.wrap(n) | two_to_52.bits()) - two_to_52 }

inline fn to_money(cents: F64) -> Money {
  Money.units(Int.wrap((cents + two_to_52).bits() ^ two_to_52.bits()))
}
