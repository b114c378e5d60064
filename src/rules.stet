// The spec's rules, in exact arithmetic, for claims to refer to. Every price here is in cents.
import ./approved
import ./policy_rows { Entry, Layer, PolicyRows }
import ./pricing { Decision, Item, Policy, Settings }

// Whether each setting is the one that wins for this category, at every price. A minimum margin's
// row covers all prices, so any one of them will do for it.
pub spec fn follows_rows(
  policy: Policy,
  options: Settings,
  rows: PolicyRows,
  category: [u8],
) -> Bool {
  (own, for_all) = (rows_of(rows, category), rows.for_all)
  wins(
    policy.min_margin,
    own.min_margins.entries,
    for_all.min_margins.entries,
    options.min_margin,
    0,
  )
    and every price: Int {
      if price >= 0 {
        wins(
          policy.max_moves.at(price),
          own.max_moves.entries,
          for_all.max_moves.entries,
          options.max_move,
          price,
        )
          and wins(
            policy.approved.endings.at(price),
            own.endings.entries,
            for_all.endings.entries,
            approved.EndingSet.of(options.endings),
            price,
          )
      }
    }
}

// Whether two names differ at most in the case of A to Z, and in spaces at their ends.
pub spec fn are_nearly_same(a: [u8], b: [u8]) -> Bool {
  a.trim_chars(" ").lower_ascii() == b.trim_chars(" ").lower_ascii()
}

pub spec fn rows_of(rows: PolicyRows, category: [u8]) -> Layer {
  rows.by_category.get(category) else Layer {}
}

// A covering row for the category comes first, then one for all, and then the option.
pub spec fn wins<T: Copy + Owned>(
  value: T,
  own: [Entry<T>],
  for_all: [Entry<T>],
  option: T,
  price: Int,
) -> Bool {
  if covers(own, price) { return gives(own, price, value) }
  if covers(for_all, price) { gives(for_all, price, value) } else { identical(value, option) }
}

pub spec fn covers<T: Copy + Owned>(entries: [Entry<T>], price: Int) -> Bool {
  any entry in entries { entry.band.has(price) }
}

pub spec fn gives<T: Copy + Owned>(entries: [Entry<T>], price: Int, value: T) -> Bool {
  every entry in entries {
    if entry.band.has(price) { identical(entry.value, value) }
  }
}

// The endings go by the band that this price is in, wherever the item started.
pub spec fn has_approved_ending(policy: Policy, price: Int) -> Bool {
  price > 0 and any ending in policy.approved.endings.at(price).cents { price % 100 == ending }
}

// The item's cost in the store's currency, in units of 10^-11 of a cent.
pub spec fn converted_cost(item: Item) -> Int { item.cost.units * item.rate.units }

// (price - cost) / price >= the minimum margin. A price of nothing has no margin.
pub spec fn keeps_margin(item: Item, policy: Policy, price: Int) -> Bool {
  revenue = price * 100_000_000_000
  price > 0 and (revenue - converted_cost(item)) * 10_000 >= policy.min_margin.units * revenue
}

// The movement limit goes by the current price.
pub spec fn max_move(item: Item, policy: Policy) -> Int {
  policy.max_moves.at(item.price.units).units
}

pub spec fn rises_too_far(item: Item, policy: Policy, price: Int) -> Bool {
  (price - item.price.units) * 10_000 > item.price.units * max_move(item, policy)
}

pub spec fn drops_too_far(item: Item, policy: Policy, price: Int) -> Bool {
  (item.price.units - price) * 10_000 > item.price.units * max_move(item, policy)
}

pub spec fn is_within_limits(item: Item, policy: Policy, price: Int) -> Bool {
  keeps_margin(item, policy, price)
    and not rises_too_far(item, policy, price)
    and not drops_too_far(item, policy, price)
}

pub spec fn is_acceptable(item: Item, policy: Policy, price: Int) -> Bool {
  has_approved_ending(policy, price) and is_within_limits(item, policy, price)
}

// How far a price is above the item's own target, cost / (1 - target margin), times a factor that's
// the same for every price of this item.
spec fn above_own_target(item: Item, price: Int) -> Int {
  price * (10_000 - item.target_margin.units) * 10_000_000 - converted_cost(item)
}

// Whether a rival's price is under the item's own exact target, and so takes its place.
pub spec fn is_undercut(item: Item) -> Bool {
  item.rival_price > 0 and above_own_target(item, item.rival_price.units) < 0
}

pub spec fn matches_rival(item: Item, price: Int) -> Bool {
  is_undercut(item) and price == item.rival_price.units
}

// The distance from the target, in a unit that's the same for every price of this item.
pub spec fn distance(item: Item, price: Int) -> Int {
  gap = if is_undercut(item) {
    price - item.rival_price.units
  } else {
    above_own_target(item, price)
  }

  max(gap, -gap)
}

// Whether `price` is nearer the target than `other`, or as near and lower.
pub spec fn is_better(item: Item, price: Int, other: Int) -> Bool {
  distance(item, price) < distance(item, other)
    or (distance(item, price) == distance(item, other) and price < other)
}

// Whether this approved price would have been chosen over `price`, had there been no limits.
pub spec fn is_preferred(item: Item, policy: Policy, other: Int, price: Int) -> Bool {
  has_approved_ending(policy, other) and is_better(item, other, price)
}

// Whether the current price is the approved one that's nearest the target, whatever the limits.
pub spec fn is_at_best_price(item: Item, policy: Policy) -> Bool {
  item.cost > 0
    and has_approved_ending(policy, item.price.units)
    and not any other: Int { is_preferred(item, policy, other, item.price.units) }
}

// A limit is named only if there's a better approved price, and that limit forbids every one.
pub spec fn is_explained(item: Item, policy: Policy, decision: Decision) -> Bool {
  price = decision.price.units
  has_better = any other: Int { is_preferred(item, policy, other, price) }
  has_range = any other: Int { is_within_limits(item, policy, other) }
  match decision.reason {
    :target => not has_better and not matches_rival(item, price)
    :rival => matches_rival(item, price)
    :min_margin => has_better and every other: Int {
      if is_preferred(item, policy, other, price) { not keeps_margin(item, policy, other) }
    }
    :max_drop => has_better and every other: Int {
      if is_preferred(item, policy, other, price) { drops_too_far(item, policy, other) }
    }
    :max_rise => has_better and every other: Int {
      if is_preferred(item, policy, other, price) { rises_too_far(item, policy, other) }
    }
    :margin_out_of_reach => not has_range
    :no_ending_in_range => has_range
    :no_cost => item.cost == 0
  }
}
