import ./bands { Band }
import ./helpers { flat_policy, with_endings }
import ./pricing { Cost, Endings, Margin, Price, Rate }

fn usual(max_move: pricing.Move = 10) -> Policy { flat_policy(20, max_move, [49, 99]) }

fn outcome(cost: Cost, price: Price, target_margin: Margin, policy: Policy = usual()) -> Text {
  decision = decide(Item { cost, rate: 1, price, target_margin }, policy)
  "{decision.price} {decision.reason.name}"
}

test "each limit is named when it decides" {
  expect outcome(6, 10.49, 40) == "9.99 target"
  expect outcome(8, 10.49, 20) == "10.49 min_margin"
  expect outcome(3, 10.49, 40) == "9.49 max_drop"
  expect outcome(8, 10.49, 40) == "11.49 max_rise"
}

test "an item with no acceptable price keeps its own" {
  expect outcome(10, 10.49, 40) == "10.49 margin_out_of_reach"
  expect outcome(1, 2.25, 40) == "2.25 no_ending_in_range"
  expect outcome(0.0001, 0, 40) == "0.00 margin_out_of_reach"
}

test "an item with no cost keeps its price, whatever that and the limits are" {
  price: Price = each(0, 0.49, 20.99, 21, 1_000_000_000)
  policy = usual(max_move: each(0, 10, 10_000))
  expect outcome(0, price, 40, policy) == "{price} no_cost"
}

test "the smallest cost is priced as usual, even at the smallest rate" {
  item = Item { cost: 0.0001, rate: each(1, 0.000000001), price: 20.99, target_margin: 40 }
  expect decide(item, usual())
    == Decision { price: 18.99, reason: :max_drop, target: 0, lowest: 18.90, highest: 23.08 }
}

test "a price exactly on a limit is allowed, and a hair beyond it isn't" {
  expect outcome(7.992, 10.49, 0) == "9.99 min_margin"
  expect outcome(7.9921, 10.49, 0) == "10.49 min_margin"
  expect outcome(1, 11.10, 0) == "9.99 max_drop"
  expect outcome(1, 11.11, 0) == "10.49 max_drop"
  expect outcome(8, 10, 90, usual(max_move: 9.9)) == "10.99 max_rise"
  expect outcome(8, 10, 90, usual(max_move: 9.89)) == "10.49 max_rise"
}

test "a tie goes to the lower price" {
  expect outcome(5.12, 10.49, 50) == "9.99 target"
  expect outcome(5.1201, 10.49, 50) == "10.49 target"
}

test "nothing is given away" {
  policy = flat_policy(min_margin: 0, max_move: 100, endings: [0])
  expect outcome(0.0001, 5, 0, policy) == "1.00 target"
  expect outcome(0, 5, 0, policy) == "5.00 no_cost"
}

test "a cost is converted without rounding" {
  item = Item { cost: 250_000, rate: 0.000039345, price: 16, target_margin: 40 }
  expect decide(item, usual())
    == Decision { price: 16.49, reason: :target, target: 16.39, lowest: 14.40, highest: 17.60 }
}

test "endings go by the price that's considered, wherever the item started" {
  policy = with_endings(usual(), Band { from: 100 }, [99])
  price: Price = each(95.99, 105.99)
  expect outcome(59.70, price, 40, policy) == "99.49 target"
  expect outcome(60.24, price, 40, policy) == "99.99 target"
  expect outcome(60.294, price, 40, policy) == "99.99 target"
  expect outcome(60.2941, price, 40, policy) == "100.99 target"
}

test "the movement limit goes by the current price, wherever the item lands" {
  var policy = usual()
  policy.max_moves.own.set(Band { below: 5 }, 25)
  expect outcome(4.50, 4.99, 25, policy) == "5.99 target"
  expect outcome(4.50, 5, 25, policy) == "5.00 margin_out_of_reach"
  expect outcome(1, 5, 25, policy) == "4.99 max_drop"
}

// Its own target is 20.00, and 15.00 is the least that earns the minimum.
fn against_rival(price: Price, rival_price: Price, policy: Policy = usual()) -> Text {
  decision = decide(Item { cost: 12, rate: 1, price, target_margin: 40, rival_price }, policy)
  "{decision.price} {decision.reason.name}, for {decision.target}"
}

test "a rival's price under the target is matched, from above or below" {
  expect against_rival(each(19.99, 17.99, 18.99), 18.99) == "18.99 rival, for 18.99"
}

test "a rival's price at or above the target changes nothing, even if the item ends up at it" {
  expect against_rival(18.99, each(0, 20, 20.49, 1_000_000_000)) == "19.99 target, for 20.00"
  expect against_rival(18.99, 20, flat_policy(20, 10, [0])) == "20.00 target, for 20.00"
  expect against_rival(22.49, 20.49) == "20.49 max_drop, for 20.00"
}

test "a rival's price is compared with the exact target" {
  (rate, reason): (Rate, Reason) =
    each((0.999999999, Reason.target), (1.0, Reason.target), (1.000000001, Reason.rival))
  item = Item { cost: 11.994, rate, price: 18.99, target_margin: 40, rival_price: 19.99 }
  expect decide(item, usual())
    == Decision { price: 19.99, reason, target: 19.99, lowest: 17.10, highest: 20.88 }
}

test "a rival's price that breaks a rule is only the target" {
  expect against_rival(19.99, 18.95) == "18.99 target, for 18.95"
  expect against_rival(19.99, 18.74) == "18.49 target, for 18.74"
  expect against_rival(15.99, 14.99) == "15.49 min_margin, for 14.99"
  expect against_rival(19.99, 17.99) == "18.49 max_drop, for 17.99"
  expect against_rival(19.99, 0.01) == "18.49 max_drop, for 0.01"
  expect against_rival(15.99, 18.99) == "17.49 max_rise, for 18.99"
}

test "an item doesn't stay at a rival's price that breaks a rule" {
  expect against_rival(18.95, 18.95) == "18.99 target, for 18.95"
  expect against_rival(14.99, 14.99) == "15.49 min_margin, for 14.99"
  expect against_rival(9.99, 9.99) == "9.99 margin_out_of_reach, for 9.99"
  expect against_rival(18.95, 18.95, usual(max_move: 0)) == "18.95 no_ending_in_range, for 18.95"
}

test "a rival's price needs an ending of its own band" {
  policy = with_endings(usual(), Band { below: 19 }, [95])
  expect against_rival(19.99, 18.95, policy) == "18.95 rival, for 18.95"
  expect against_rival(19.99, 18.99, policy) == "18.95 target, for 18.99"
}

test "a rival's price doesn't price an item with no cost" {
  item = Item { cost: 0, rate: 1, price: 19.99, target_margin: 40, rival_price: each(18.99, 19.99) }
  expect decide(item, usual())
    == Decision { price: 19.99, reason: :no_cost, target: 0, lowest: 0, highest: 0 }
}

// The model is written from the spec's words. It tries every price up to 16.00, which is beyond
// all that these small items can reach.
type SmallCost = Cost where it <= 2
type SmallRate = Rate where it <= 2
type SmallPrice = Price where it <= 6
type SmallMargin = Margin where it <= 70
type SmallMove = pricing.Move where it <= 150

// One item's settings. Endings in a later band replace those in an earlier one.
data Settings { min_margin: Margin, max_move: pricing.Move, endings: List<(Band, Endings)> }

fn Settings.approves(self, price: Int) -> Bool {
  amount = Money.units(price)
  (_, endings) = @endings.last_where(
    ((band, _)) => band.from <= amount and amount < (band.below else 99)
  ) else panic("the first band has every price")
  endings.has(price % 100)
}

fn model(item: Item, policy: Settings) -> (Int, Reason) {
  if item.cost == 0 { return (item.price.units, :no_cost) }

  cost = item.cost.units * item.rate.units
  current = item.price.units
  prices = List.filled_by(1600, i => i + 1)
  (rival, scale) = (item.rival_price.units, (10_000 - item.target_margin.units) * 10_000_000)
  follows_rival = rival != 0 and rival * scale < cost
  target = if follows_rival { rival * scale } else { cost }
  by_distance = prices.sorted_by(p => (p * scale - target).abs())
  approved = by_distance.filter(p => policy.approves(p))
  earning = prices.filter(
    p => (p * 100_000_000_000 - cost) * 10_000 >= p * 100_000_000_000 * policy.min_margin.units
  )
  near = prices.filter(p => (p - current).abs() * 10_000 <= current * policy.max_move.units)
  allowed = Set.of(earning).intersection(Set.of(near))

  price = approved.first_where(p => allowed.has(p))
    else return (
      current,
      if allowed.is_empty() { :margin_out_of_reach } else { :no_ending_in_range },
    )

  if follows_rival and price == rival { return (price, :rival) }
  if price == approved[0] { return (price, :target) }
  if price < approved[0] { return (price, :max_rise) }
  (price, if earning[0] >= near[0] { :min_margin } else { :max_drop })
}

test "agrees with trying every price" (
  cost: SmallCost,
  rate: SmallRate,
  price: SmallPrice,
  margins: (SmallMargin, SmallMargin),
  max_move: SmallMove,
  endings: Endings,
  banded: List<(SmallPrice, u8, Endings, Bool)>,
  any_rival: SmallPrice,
) {
  item = Item { cost, rate, price, target_margin: margins.0 }
  var policy = flat_policy(margins.1, max_move, endings)
  var settings = Settings { min_margin: margins.1, max_move, endings: [(Band {}, endings)] }
  for (from, size, others, is_own) in banded.sorted_by(row => row.3) {
    band = Band { from, below: from + Money.units(Int(size) + 1) }
    policy = with_endings(policy, band, others, is_own)
    settings.endings.push((band, others))
  }

  // The price that the item gets with no rival is one that a rival could be matched at.
  for rival_price in [0, any_rival, Price(decide(item, policy).price)] {
    rivaled = Item { ..item, rival_price }
    decision = decide(rivaled, policy)
    expect (decision.price.units, decision.reason) == model(rivaled, settings)
  }
}
