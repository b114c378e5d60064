// What a repricing run is given, and what it decides for each item.
import ./approved { Approved, EndingBands }
import ./bands { Bands, Tiers }

// An amount in the store's currency.
pub type Money = Decimal(2)
pub type Percent = Decimal(2)
pub type SupplierMoney = Decimal(4)
pub type Ratio = Decimal(9)

// The upper limits keep every number, counted in its smallest unit, exact in a 64-bit float, which
// the vector code estimates with.
pub type Price = Money where 0 <= it <= 1_000_000_000
pub type Cost = SupplierMoney where 0 <= it <= 100_000_000_000  // 0 if nobody has entered it

// What one unit of a supplier's currency costs in the store's.
pub type Rate = Ratio where 0 < it <= 1_000_000

// The share of a price that's left once the cost is paid.
pub type Margin = Percent where 0 <= it < 100, "must be from 0 to 99.99"
pub type Move = Percent where 0 <= it <= 10_000, "must be from 0 to 10000"

// The cents of a price.
pub type Ending = Int where 0 <= it <= 99
pub type Endings = List<Ending> where it.size > 0

// A cost times a rate has 13 decimal places, so a cent is this many of that product's units.
pub const parts_per_cent = 100_000_000_000

// 100%, in a Percent's units.
pub const whole = 10_000

// What the options give, which holds wherever no policy row does.
pub data Settings { min_margin: Margin, max_move: Move, endings: Endings }

// The settings for one category of items.
pub data Policy {
  min_margin: Margin,
  max_moves: Tiers<Move>,  // by the item's current price
  approved: Approved,      // by the price that's being considered
}

// The policy for items whose category has no rows.
pub fn Policy.new(
  min_margin: Margin,
  take max_moves: Bands<Move>,
  take endings: EndingBands,
) -> Policy {
  Policy { min_margin, max_moves: Tiers.of(max_moves), approved: Approved.of(endings) }
}

pub data Item {
  cost: Cost,
  rate: Rate,
  price: Price,
  target_margin: Margin,
  rival_price: Price = 0,  // 0 if it has none
} where is_priceable(cost, rate)

// Whether the cost, in the store's currency, is no more than the largest Price.
pub fn is_priceable(cost: Cost, rate: Rate) -> Bool {
  i128(cost.units) * i128(rate.units) <= i128(100_000_000_000) * parts_per_cent
}

// What decided an item's price, or why it has none.
//
// The order matters, since the vector code compares positions. First come the reasons where no
// limit got in the way, then the limits from `min_margin` on, and then the reasons for review from
// `margin_out_of_reach` to `no_cost`. `ReasonCode` and `Decisions.needs_review` in batch.stet rely
// on that, and so does `held_rows` in report.stet.
pub table Reason      | needs_review: Bool {
  target              | false
  rival               | false
  min_margin          | false
  max_drop            | false
  max_rise            | false
  margin_out_of_reach | true
  no_ending_in_range  | true
  no_cost             | true
}

// An item with no cost has no target or range. Those amounts are then 0, and aren't reported.
pub data Decision {
  price: Money,  // the current price, if the item needs review
  reason: Reason,
  target: Money,   // to the nearest cent, though the choice is made from the exact target
  lowest: Money,   // the least that the minimum margin and the movement limit both allow
  highest: Money,  // the most that the movement limit allows
}
