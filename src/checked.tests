import ./bands { Band }
import ./helpers { flat_policy, for_all, with_endings }

test "a price that breaks any one rule isn't safe" {
  policy = flat_policy(min_margin: 20, max_move: 10, endings: [49, 99])
  cheap = Item { cost: 1, rate: 1, price: 10.49, target_margin: 40 }
  expect is_safe(cheap, policy, each(9.49, 9.99, 11.49))
  expect not is_safe(cheap, policy, each(10, 8.99, 11.99, -0.01))
  expect not is_safe(Item { ..cheap, cost: each(8, 0) }, policy, 9.99)
}

fn passes_in_lanes(item: Item, policy: Policy, price: Money) -> Bool {
  var items = Batch { count: 1 }, terms = Terms {}, decisions = Decisions {}
  items.set_item(0, item)
  decisions.prices[0] = price
  policies = for_all(policy)
  terms.look_up("", items, policies)
  are_plainly_safe(items, policies, terms, decisions)
}

test "the vector test agrees on small prices, and passes no large one" {
  policy = flat_policy(min_margin: 20, max_move: 10, endings: [49, 99])
  (cost, rate): (pricing.Cost, pricing.Rate) = each(
    (7.992, 1.0),
    (7.9921, 1.0),
    (0.0, 1.0),
    (7_992_000.0, 0.000001),
    (0.0008, 9990.0),
    (1_000_000_000, 1.0),
  )
  item = Item { cost, rate, price: 10.49, target_margin: 40 }
  price: Money = each(-0.01, 0, 8.99, 9.49, 9.99, 10, 11.49, 11.99)
  expect passes_in_lanes(item, policy, price) == is_safe(item, policy, price)
  expect not passes_in_lanes(item, policy, price + Money.units(each(1 << 26, 1 << 32)))
}

test "both tests take the endings of the new price's band, and the limit of the old one's" {
  usual = flat_policy(min_margin: 20, max_move: 10, endings: [49, 99])
  var policy = with_endings(usual, Band { from: 5 }, [95], is_own: each(false, true))
  policy.max_moves.own.set(Band { below: 5 }, 25)
  (old_price, price, is_allowed): (pricing.Price, Money, Bool) = each(
    (4.99, 5.95, true),
    (4.99, 5.49, false),
    (4.99, 4.95, false),
    (4.99, 3.99, true),
    (5.00, 5.95, false),
    (5.00, 3.99, false),
    (5.00, 4.99, true),
  )
  item = Item { cost: 1, rate: 1, price: old_price, target_margin: 40 }
  expect is_safe(item, policy, price) == is_allowed
    and passes_in_lanes(item, policy, price) == is_allowed
}
