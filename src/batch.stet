// The fast code works on a few rows at a time, so that each step finds the last one's results in
// the nearest cache, and a set of rows is one mask.
import masks
import ./pricing { Cost, Decision, Item, Margin, Money, Price, Rate, Reason }

pub const batch_size = 64
pub const lanes = 8

pub type Row = Int where 0 <= it < batch_size
pub type RowCount = Int where 0 <= it <= batch_size

// A place in a text, or just past its end.
pub type Offset = Int where 0 <= it <= (1 << 56) + 1

// The places from `count` on hold leftovers, which are worked on along with the rest and ignored.
pub data Batch {
  count: RowCount = 0,
  costs: [Cost; batch_size] = [0; batch_size],
  rates: [Rate; batch_size] = [1; batch_size],
  prices: [Price; batch_size] = [0; batch_size],
  target_margins: [Margin; batch_size] = [0; batch_size],
  rival_prices: [Price; batch_size] = [0; batch_size],
  sku_starts: [Offset; batch_size] = [0; batch_size],
  sku_ends: [Offset; batch_size] = [0; batch_size],
  category_starts: [Offset; batch_size] = [0; batch_size],
  category_ends: [Offset; batch_size] = [0; batch_size],
}

// It's none if the cost is too large once it's converted, which the reader never lets through.
pub inline fn Batch.item(self, row: Row) -> Item? {
  (cost, rate) = (@costs[row], @rates[row])
  if not pricing.is_priceable(cost, rate) { return none }
  Item {
    cost,
    rate,
    price: @prices[row],
    target_margin: @target_margins[row],
    rival_price: @rival_prices[row],
  }
}

pub fn Batch.set_item(edit self, row: Row, item: Item) {
  (@costs[row], @rates[row]) = (item.cost, item.rate)
  (@prices[row], @target_margins[row]) = (item.price, item.target_margin)
  @rival_prices[row] = item.rival_price
}

// A target margin above 0 and under 1 may have been meant as a fraction.
pub simd fn Batch.count_small_margins(self) -> Int {
  @target_margins[..@count].count(margin => 0 < margin < 1)
}

// The SKU as a report spells it, which is in quotes only if it needs them.
pub inline fn Batch.sku(self, text: [u8], row: Row) -> [u8] {
  text[@sku_starts[row]..@sku_ends[row]]
}

// Where the SKU is without its outer quotes, or the spaces at its ends. Two rows have the same SKU
// if they have the same bytes there.
pub inline fn Batch.bare_sku_span(self, text: [u8], row: Row) -> (Offset, Offset) {
  var start = @sku_starts[row], end = @sku_ends[row]
  if text[start] == '"' { (start, end) = (start + 1, end - 1) }
  while start < end and text[start] == ' ' { start += 1 }
  while start < end and text[end - 1] == ' ' { end -= 1 }
  (start, end)
}

// The contents of the category's cell, in which any quote is still doubled.
pub inline fn Batch.category(self, text: [u8], row: Row) -> [u8] {
  text[@category_starts[row]..@category_ends[row]]
}

pub spec fn Batch.has_row(self, row: Row, other: Batch, from: Row) -> Bool {
  @costs[row] == other.costs[from]
    and @rates[row] == other.rates[from]
    and @prices[row] == other.prices[from]
    and @target_margins[row] == other.target_margins[from]
    and @rival_prices[row] == other.rival_prices[from]
    and @sku_starts[row] == other.sku_starts[from]
    and @sku_ends[row] == other.sku_ends[from]
    and @category_starts[row] == other.category_starts[from]
    and @category_ends[row] == other.category_ends[from]
}

pub fn Batch.keep(edit self, rows: u64) {
  claim every row in 0..@count {
    any from in 0..batch_size { has_bit(rows, from) and @has_row(row, old self, from) }
  }

  @count = 0
  var left = rows
  while left != 0 {
    invariant every later in 0..batch_size {
      if has_bit(left, later) { later >= @count and has_bit(rows, later) }
    }

    invariant every later in @count..batch_size { @has_row(later, old self, later) }

    row = masks.first_set_bit(left)
    (@costs[@count], @rates[@count]) = (@costs[row], @rates[row])
    (@prices[@count], @target_margins[@count]) = (@prices[row], @target_margins[row])
    @rival_prices[@count] = @rival_prices[row]
    (@sku_starts[@count], @sku_ends[@count]) = (@sku_starts[row], @sku_ends[row])
    (@category_starts[@count], @category_ends[@count]) =
      (@category_starts[row], @category_ends[row])
    prove @has_row(@count, old self, row)
    @count += 1
    left = masks.clear_first_set_bit(left)
  }
}

// A lane holds a reason as its position here.
const reasons = Reason.all
pub type ReasonCode = Int where 0 <= it <= Int(Reason.no_cost)

// A Decision for each row of a batch.
pub data Decisions {
  prices: [Money; batch_size] = [0; batch_size],
  reasons: [ReasonCode; batch_size] = [0; batch_size],
  targets: [Money; batch_size] = [0; batch_size],
  lowest: [Money; batch_size] = [0; batch_size],
  highest: [Money; batch_size] = [0; batch_size],
}

pub inline fn Decisions.needs_review(self, row: Row) -> Bool {
  claim result == @get(row).reason.needs_review

  @reasons[row] >= Int(Reason.margin_out_of_reach)  // The reasons for review come last.
}

pub fn Decisions.get(self, row: Row) -> Decision {
  Decision {
    price: @prices[row],
    reason: reasons[@reasons[row]],
    target: @targets[row],
    lowest: @lowest[row],
    highest: @highest[row],
  }
}

pub fn Decisions.set(edit self, row: Row, decision: Decision) {
  (@prices[row], @reasons[row]) = (decision.price, Int(decision.reason))
  (@lowest[row], @highest[row]) = (decision.lowest, decision.highest)
  @targets[row] = decision.target
}

// The mask of the first `count` rows.
pub inline fn first_rows(count: RowCount) -> u64 {
  claim every row in 0..64 { has_bit(result, row) == (row < count) }

  if count == batch_size { u64.max_value() } else { (u64(1) << count) - 1 }
}

// Each lane collects its own rows' bits, which is cheaper than making a mask from each group.
pub inline fn rows_where(count: RowCount, is_wanted: fn(Row) -> Bool) -> u64 {
  claim every row in 0..batch_size { has_bit(result, row) == (row < count and is_wanted(row)) }

  var found = [u64(0); lanes], rows: u64 = 0
  for group in 0..batch_size / lanes {
    invariant every lane in 0..lanes {
      every done in 0..batch_size {
        has_bit(found[lane], done)
          == (done < group * lanes and done % lanes == lane and is_wanted(done))
      }
    }

    for k in 0..lanes {
      invariant every lane in 0..lanes {
        every done in 0..batch_size {
          has_bit(found[lane], done)
            == (done < group * lanes + k and done % lanes == lane and is_wanted(done))
        }
      }

      row = group * lanes + k
      proof set_bit_if(found[k], row, is_wanted(row))
      found[k] |= if is_wanted(row) { u64(1) << row } else { 0 }
    }
  }

  for k in 0..lanes {
    invariant every row in 0..batch_size {
      has_bit(rows, row) == (row % lanes < k and is_wanted(row))
    }

    rows |= found[k]
  }

  rows & first_rows(count)
}

pub inline fn each_row<E>(rows: u64, visit: fn(Row) fails E) {
  var left = rows
  while left != 0 {
    visit(masks.first_set_bit(left))
    left = masks.clear_first_set_bit(left)
  }
}

pub inline fn any_row(rows: u64, is_wanted: fn(Row) -> Bool) -> Bool {
  var left = rows
  while left != 0 {
    if is_wanted(masks.first_set_bit(left)) { return true }
    left = masks.clear_first_set_bit(left)
  }

  false
}
