import random
import ./bands { Band }
import ./helpers { flat_policy, for_all, with_endings }
import ./batch { lanes }
import ./pricing { Endings, Move, Percent, Ratio, SupplierMoney }

fn terms_of(items: Batch, policies: Policies) -> Terms {
  var terms = Terms {}
  terms.look_up("", items, policies)
  terms
}

fn decide_all(items: [Item], policy: Policy) -> List<Decision> {
  var found = List<Decision>(), rows = Batch {}, decisions = Decisions {}
  policies = for_all(policy)
  for some_items in items.chunks(batch_size) {
    rows.count = some_items.size
    for row, item in some_items { rows.set_item(row, item) }
    decide(rows, policies, terms_of(rows, policies), edit decisions)
    for row in 0..rows.count { found.push(decisions.get(row)) }
  }

  found
}

test "agrees with the plain version on any items" (
  items: List<Item>,
  min_margin: Margin,
  max_move: Move,
  endings: Endings,
) {
  policy = flat_policy(min_margin, max_move, endings)
  expect decide_all(items, policy) == items.map(item => plain.decide(item, policy))
}

// A number up to `limit`, with any number of digits, and often at either end or round.
fn any_up_to(edit rng: random.Rng, limit: Int) -> Int {
  scaled = rng.below(limit / 10.pow(rng.below("{limit}".size)) + 1)
  match rng.below(8) {
    0 => min(rng.below(3), limit)
    1 => max(limit - rng.below(3), 0)
    2 => scaled - scaled % 10.pow(rng.below("{scaled}".size))
    3 => limit - scaled
    else => scaled
  }
}

// An item whose cost puts its target, or the least price for its minimum margin, on a whole or a
// half cent near the current price, or as little to either side of that as its rate allows.
fn item_on_an_edge(edit rng: random.Rng, policy: Policy) -> Item {
  endings = policy.approved.endings
  starts = policy.max_moves.own.starts + endings.own.starts + endings.general.starts
  price = if starts.size > 3 and rng.below(2) == 0 {
    (starts[rng.below(starts.size)] + rng.below(5) - 2).clamp(0, 100_000_000_000)
  } else {
    any_up_to(edit rng, 100_000_000_000)
  }

  target_margin = Percent.units(any_up_to(edit rng, 9999))
  margin = if rng.below(2) == 0 { target_margin } else { policy.min_margin }
  halves = max(
    if rng.below(4) == 0 {
      any_up_to(edit rng, 2_000_000_000_000_000)
    } else {
      2 * price + rng.below(400) - 200
    },
    0,
  )
  rate = if rng.below(2) == 0 {
    10.pow(rng.below(16))
  } else {
    1 + any_up_to(edit rng, 999_999_999_999_999)
  }

  wanted = i128(halves) * (whole - margin.units) * 5_000_000 / rate + rng.below(3) - 1
  largest = min(i128(100_000_000_000) * parts_per_cent / rate, 1_000_000_000_000_000)
  cost = SupplierMoney.units(Int(wanted.clamp(0, largest)))
  Item { cost, rate: Ratio.units(rate), price: Money.units(price), target_margin }
}

// The same item, with a rival's price at or beside one of the amounts that it has without one.
fn with_rival(edit rng: random.Rng, item: Item, policy: Policy) -> Item {
  Decision { price, target, lowest, highest, .. } = plain.decide(item, policy)
  near = [item.price, price, target, lowest, highest][rng.below(5)].units
  rival = near + [0, 0, 1, -1, -100, rng.below(400) - 200][rng.below(6)]
  Item { ..item, rival_price: Money.units(rival.clamp(0, 100_000_000_000)) }
}

fn any_endings(edit rng: random.Rng) -> Endings {
  List.filled_by(1 + rng.below(4), _ => any_up_to(edit rng, 99))
}

// Many of its bands are too narrow to have an approved price.
fn any_policy(edit rng: random.Rng, band_count: Int) -> Policy {
  var policy = flat_policy(
    Percent.units(any_up_to(edit rng, 9999)),
    Percent.units(any_up_to(edit rng, 1_000_000)),
    any_endings(edit rng),
  )
  var from = 0
  for _ in 0..band_count {
    if rng.below(3) == 0 { from = any_up_to(edit rng, 99_999_000_000) }
    below = from + 1 + any_up_to(edit rng, 500)
    band = Band {
      from: Money.units(from),
      below: if rng.below(8) > 0 { Money.units(below) } else { none },
    }

    if rng.below(2) == 0 {
      policy.max_moves.own.set(band, Percent.units(any_up_to(edit rng, 1_000_000)))
    }

    policy = with_endings(policy, band, any_endings(edit rng), is_own: rng.below(2) == 0)
    if rng.below(3) > 0 { from = below }
  }

  policy
}

fn expect_agreement(seed: u64, count: Size, band_count: Int = 0) {
  var rng = random.new(seed)
  policy = any_policy(edit rng, band_count)
  items = List.filled_by(count, _ => item_on_an_edge(edit rng, policy))
  policies = for_all(policy)
  in_lanes = items.filter(item => is_priced_in_lanes(item, policies))
  rivaled = items.map(item => with_rival(edit rng, item, policy))
  rivaled_in_lanes = rivaled.filter(item => is_priced_in_lanes(item, policies))
  expect rivaled_in_lanes.size == in_lanes.size
  for some_items in [items, in_lanes, rivaled, rivaled_in_lanes] {
    for at, decision in decide_all(some_items, policy) {
      item = some_items[at]
      expect (item, policy, decision) == (item, policy, plain.decide(item, policy))
    }
  }

  // Code that left everything to the plain version would agree with it too, but slowly.
  for item in items {
    decision = plain.decide(item, policy)
    if max(decision.target, decision.lowest) <= 1_000_000_000_000 { expect in_lanes.has(item) }
  }
}

fn is_priced_in_lanes(item: Item, policies: Policies) -> Bool {
  var rows = Batch { count: 1 }
  rows.set_item(0, item)
  Limits.of(rows, terms_of(rows, policies)).doubts == 0
}

test "a target of trillions is left to the plain version" {
  item = Item { cost: 1_000_000_000, rate: 1, price: 5, target_margin: 99.99 }
  policy = flat_policy(min_margin: 0, max_move: 10, endings: [99])
  expect not is_priced_in_lanes(item, for_all(policy))
  expect decide_all([item], policy)[0].target == 10_000_000_000_000
}

test "agrees with the plain version at the edges of rounding" (seed: u64, count: u8) {
  expect_agreement(seed, count)
}

test "agrees with the plain version on 50,000 such items" {
  for seed in 0..500 { expect_agreement(u64(seed), 100) }
}

test "agrees with the plain version at the edges of bands" {
  for seed in 0..200 { expect_agreement(u64(seed), 100, band_count: 1 + seed % 12) }
}

test "each item gets one decision, however the last block is filled" {
  count = each(0..=2 * lanes + 1)
  policy = flat_policy(min_margin: 20, max_move: 10, endings: List.filled_by(100, cents => cents))
  items = List.filled_by(count, n => Item { cost: 6, rate: 1, price: Money(n), target_margin: 40 })
  expect decide_all(items, policy) == items.map(item => plain.decide(item, policy))
}

test "a sliver of a cent that's too small for a float still counts" {
  // The cost is 1,929,005.99 and 10^-13.
  item = Item { cost: 1_779_196.9437, rate: 1.084200373, price: 1_929_005, target_margin: 0 }
  policy = flat_policy(min_margin: 0, max_move: 10, endings: [99])
  expect decide_all([item], policy)[0].price == 1_929_006.99
}
