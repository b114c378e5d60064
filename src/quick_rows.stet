// The fast way to read the catalog's rows. It leaves blank rows and mistakes to the plain reader,
// which also words every message.
part proofs/quick_rows

import masks
import cpu/simd512
import ./batch { Batch, Offset, Row, any_row, batch_size, first_rows, lanes, rows_where }
import ./catalog { Columns }
import ./cells { Cells, Walk }
import ./layout { Contents, end_of_cells }
import ./numerals { Units }
import ./pricing { Cost, Item, Margin, Money, Percent, Price, Rate, Ratio, SupplierMoney }
import ./rates { Rates }
import ./separators { Separators }
import ./sheet { separators_and_returns, with_unescaped }

// Visits the rows that `catalog.read_rows` returns, or fails as it does, perhaps after some visits.
pub fn each_batch<E>(text: [u8], columns: Columns, rates: Rates, visit: fn(Batch) fails E) {
  require text.is_empty() or text[0] == '\n'

  if not visit_rows(text, columns, rates, visit) {
    rows = catalog.read_rows(text, columns, rates)
    if not rows.items.is_empty() {
      panic("the fast reader should accept what the plain one does")
    }
  }
}

// Returns false if the text has a mistake, or is too short to have a row.
fn visit_rows<E>(text: [u8], columns: Columns, rates: Rates, visit: fn(Batch) fails E) -> Bool {
  if text.size < 8 or text.size < columns.width { return false }
  found = separators.find(text) else return false
  if found.has_quoted_line_feed and has_merged_items(text, found.line_feeds, columns, rates) {
    return false
  }

  var reader = Reader {}, batch = Batch {}
  for first in 0..found.line_feeds.size - 1 by batch_size {
    if not reader.read_batch(text, found, first, columns, rates, edit batch) { return false }
    if batch.count > 0 { visit_lines(batch, text, columns, rates, visit) }
  }

  true
}

// This makes the prover check that each batch that's handed to a caller is lines of the text. A
// claim can't speak of the calls of `visit` itself, so they go through here.
inline fn visit_lines<E>(
  batch: Batch,
  _text: [u8],
  _columns: Columns,
  _rates: Rates,
  visit: fn(Batch) fails E,
) {
  proved require layout.are_lines(batch, _text, _columns, _rates)

  visit(batch)
}

// Whether any row spans lines, of which the first and the last look like items.
fn has_merged_items(text: [u8], line_feeds: [Offset], columns: Columns, rates: Rates) -> Bool {
  for at in 1..line_feeds.size {
    (first, some(rest)) = text[line_feeds[at - 1] + 1..line_feeds[at]].cut('\n') else continue
    if catalog.looks_like_item(first, columns, rates)
        and catalog.looks_like_item(rest.cut_last('\n').1 else rest, columns, rates) {
      return true
    }
  }

  false
}

// Reads the lines after line feed number `first`, but for blank ones. Returns false for a mistake.
inline fn Reader.read_batch(
  edit self,
  text: [u8],
  found: Separators,
  first: Size,
  columns: Columns,
  rates: Rates,
  edit batch: Batch,
) -> Bool {
  require text.size >= 8, first < found.line_feeds.size
  proved require separators.marks_cells(found.bits, text, text.size + 1),
    found.line_feeds == layout.line_ends_before(text, text.size + 1)
  claim if result and batch.count > 0 { layout.are_lines(batch, text, columns, rates) }

  count = min(found.line_feeds.size - 1 - first, batch_size)
  line_feeds = found.line_feeds[first..first + count + 1]
  filled = @find_filled_rows(text, found.bits, line_feeds, columns, rates) else return false
  if filled == 0 {
    batch.count = 0
    return true
  }

  batch.count = count
  if not @read_items(text, columns, rates, filled, edit batch) { return false }
  @read_skus(text, filled, edit batch)
  @read_categories(columns, edit batch)

  proof kept_rows_are_lines(self, batch, filled, text, first, columns, rates)
  spec before = batch
  if filled != first_rows(count) { batch.keep(filled) }
  proof only_lines_are_left(before, batch, filled, text, columns, rates)
  true
}

// Finds the cells, and returns the rows that aren't blank. It returns none if one of those has no
// SKU, or the wrong number of cells.
inline fn Reader.find_filled_rows(
  edit self,
  text: [u8],
  bits: [u8],
  line_feeds: [Offset],
  columns: Columns,
  rates: Rates,
) -> u64? {
  count = line_feeds.size - 1
  if is_plainly_blank(text[line_feeds[0]..line_feeds[count]]) { return 0 }

  misshapen = @find_cells(text, bits, line_feeds, columns)
  if any_row(misshapen, row => not is_blank(text, line_feeds[row..], columns, rates)) {
    return none
  }

  filled = first_rows(count) & ~misshapen
  if @has_sku_of_spaces(text, filled) { none } else { filled }
}

// Whether the line between the first two line feeds is one that the plain reader skips.
fn is_blank(text: [u8], line_feeds: [Offset], columns: Columns, rates: Rates) -> Bool {
  line = text[line_feeds[0]..min(line_feeds[1] + 1, text.size)]
  is_plainly_blank(line)
    or (catalog.read_rows(line, columns, rates).items.is_empty() catch _ { false })
}

// A quick test, which misses blank rows that have quotes.
fn is_plainly_blank(lines: [u8]) -> Bool { lines.skip(0, separators_and_returns) == lines.size }

// Scratch space for one batch.
data Reader {
  walk: Walk = Walk {},
  skus: Cells = Cells {},
  costs: Cells = Cells {},
  currencies: Cells = Cells {},
  prices: Cells = Cells {},
  margins: Cells = Cells {},
  categories: Cells = Cells {},
  rivals: Cells = Cells {},
  cost_units: Units = [0; batch_size],
  rate_units: Units = [0; batch_size],
  price_units: Units = [0; batch_size],
  margin_units: Units = [0; batch_size],
  rival_units: Units = [0; batch_size],
}

// Returns the rows that have no SKU, or the wrong number of cells.
simd fn Reader.find_cells(
  edit self,
  text: [u8],
  bits: [u8],
  line_feeds: [Offset],
  columns: Columns,
) -> u64 {
  require text.size >= 8, 1 <= line_feeds.size <= batch_size + 1
  proved require separators.marks_cells(bits, text, text.size + 1),
    every at in line_feeds { at <= text.size }
  claim result == first_rows(line_feeds.size - 1) or @is_loaded(text, columns, line_feeds.size - 1)
  claim every row in 0..line_feeds.size - 1 {
    has_bit(result, row) or @has_line(text, row, line_feeds[row], line_feeds[row + 1], columns)
  }

  count = line_feeds.size - 1
  if line_feeds[count] - line_feeds[0] < columns.width { return first_rows(count) }

  var row_ends: [Offset; batch_size] = [0; batch_size]
  row_ends[..count].copy_from(line_feeds[1..])
  @walk.begin(line_feeds[..count])
  for column in 0..columns.width {
    // Each row is at the end of the same column of its own line.
    invariant has_passed(@walk, text, line_feeds, column)
    invariant @has_columns_before(column, text, line_feeds, columns)

    spec before = @walk
    @walk.advance(bits, text.size)
    proof one_cell_is_passed(before, @walk, bits, text, line_feeds, column)
    if column == columns.sku { @skus.load(text, @walk) }
    if column == columns.cost { @costs.load(text, @walk) }
    if column == columns.currency { @currencies.load(text, @walk) }
    if column == columns.price { @prices.load(text, @walk) }
    if column == columns.target_margin { @margins.load(text, @walk) }
    if columns.category == column { @categories.load(text, @walk) }
    if columns.rival_price == column { @rivals.load(text, @walk) }
  }

  rows_where(count, row => (@walk.ends[row] != row_ends[row]) | (@skus.size(row) == 0))
}

// Whether any of these rows has nothing but spaces in its SKU.
simd fn Reader.has_sku_of_spaces(self, text: [u8], rows: u64) -> Bool {
  any_row(
    rows & rows_where(batch_size, row => @skus.ends_in(row, ' ')),
    row => @skus.bytes(text, row).all(byte => byte == ' '),
  )
}

// Returns false if any of these rows has a mistake.
fn Reader.read_items(
  edit self,
  text: [u8],
  columns: Columns,
  rates: Rates,
  rows: u64,
  edit batch: Batch,
) -> Bool {
  require text.size >= 8
  proved require @is_loaded(text, columns, batch.count)
  claim if result {
    every row in 0..batch.count {
      not has_bit(rows, row) or @is_read(text, row, columns, rates, batch)
    }
  }

  var left = @read_usual_items(text, columns, rates, edit batch) & rows
  while left != 0 {
    invariant every row in batch.count..batch_size { not has_bit(left, row) }
    invariant every row in 0..batch.count {
      has_bit(left, row) or not has_bit(rows, row) or @is_read(text, row, columns, rates, batch)
    }

    row = masks.first_set_bit(left)
    batch.set_item(row, @read_item(text, row, columns, rates) else return false)
    left = masks.clear_first_set_bit(left)
  }

  true
}

// Returns the rows that are left for `read_item`.
simd fn Reader.read_usual_items(
  edit self,
  text: [u8],
  columns: Columns,
  rates: Rates,
  edit batch: Batch,
) -> u64 {
  require text.size >= 8
  proved require @is_loaded(text, columns, batch.count)
  claim every row in 0..batch.count { @has_units(text, row, columns, rates) }
  claim every row in 0..batch.count {
    has_bit(result, row) or @is_read(text, row, columns, rates, batch)
  }

  claim every row in batch.count..batch_size { not has_bit(result, row) }

  simd512.enable()
  numerals.read(text, @costs, 4, edit @cost_units)
  rates.look_up(text, @currencies, edit @rate_units)
  numerals.read(text, @prices, 2, edit @price_units)
  numerals.read(text, @margins, 2, edit @margin_units)
  @read_rival_units(text, columns)

  var faults = [0; batch_size]
  for group in 0..batch.count.ceil_div(lanes) {
    for k in 0..lanes {
      invariant every row in 0..group * lanes + k { faults[row] != 0 or @is_copied(row, batch) }

      row = group * lanes + k
      cost: Cost = Cost.of(SupplierMoney.units(@cost_units[row])) else 0
      rate: Rate = Rate.of(Ratio.units(@rate_units[row])) else 1
      price: Price = Price.of(Money.units(@price_units[row])) else 0
      margin: Margin = Margin.of(Percent.units(@margin_units[row])) else 0
      rival_price: Price = Price.of(Money.units(@rival_units[row])) else 0
      (batch.costs[row], batch.rates[row]) = (cost, rate)
      (batch.prices[row], batch.target_margins[row]) = (price, margin)
      batch.rival_prices[row] = rival_price

      // A number that was out of range has been replaced.
      is_in_range = (cost.units == @cost_units[row])
        & (rate.units == @rate_units[row])
        & (price.units == @price_units[row])
        & (margin.units == @margin_units[row])
        & (rival_price.units == @rival_units[row])
      faults[row] = if is_in_range & is_surely_priceable(cost, rate) { 0 } else { 1 }
    }
  }

  rows_where(batch.count, row => faults[row] != 0)
}

// An item has no rival's price, which is written 0, if its cell is empty or there's no such column.
inline fn Reader.read_rival_units(edit self, text: [u8], columns: Columns) {
  if columns.rival_price is none { return @rival_units.fill(0) }

  numerals.read(text, @rivals, 2, edit @rival_units)
  for row in 0..batch_size {
    @rival_units[row] = if @rivals.size(row) == 0 { 0 } else { @rival_units[row] }
  }
}

// Each number is rounded up to 30 bits, so that their product fits in a lane.
inline fn is_surely_priceable(cost: Cost, rate: Rate) -> Bool {
  claim if result { pricing.is_priceable(cost, rate) }

  ((cost.units >> 20) + 1) * ((rate.units >> 20) + 1) <= 9_000_000_000
}

// Keeps what the vector code made of a row, and reads the cells that it didn't know.
fn Reader.read_item(self, text: [u8], row: Row, columns: Columns, rates: Rates) -> Item? {
  proved require @has_units(text, row, columns, rates)
  claim if result is some(item) { @spells(text, row, columns, rates, item) }

  cost = try (Cost.of(SupplierMoney.units(@cost_units[row]))
    else catalog.read_cost(try @costs.bytes(text, row).utf8()))
  price = try (Price.of(Money.units(@price_units[row]))
    else catalog.read_price(try @prices.bytes(text, row).utf8()))
  target_margin = try (Margin.of(Percent.units(@margin_units[row]))
    else catalog.read_margin(try @margins.bytes(text, row).utf8()))
  rival_price = try (Price.of(Money.units(@rival_units[row]))
    else catalog.read_rival_price(try @rivals.bytes(text, row).utf8()))
  rate = try (Rate.of(Ratio.units(@rate_units[row]))
    else with_unescaped(@currencies.bytes(text, row), name => rates.get(name)))

  if not pricing.is_priceable(cost, rate) { return none }
  Item { cost, rate, price, target_margin, rival_price }
}

// A SKU keeps its quotes if a report will need them.
simd fn Reader.read_skus(self, text: [u8], rows: u64, edit batch: Batch) {
  claim every row in 0..batch.count { not has_bit(rows, row) or @has_sku(text, row, batch) }

  (batch.sku_starts, batch.sku_ends) = (@skus.starts, @skus.ends)
  var left = @skus.quoted & first_rows(batch.count) & rows
  while left != 0 {
    invariant every row in 0..batch.count {
      if has_bit(left, row) {
        has_bit(@skus.quoted, row)
          and batch.sku_starts[row] == @skus.starts[row]
          and batch.sku_ends[row] == @skus.ends[row]
      } else {
        not has_bit(rows, row) or @has_sku(text, row, batch)
      }
    }

    row = masks.first_set_bit(left)
    if @skus.bytes(text, row).find_in(sheet.needs_quotes) is not none {
      batch.sku_starts[row] -= 1
      batch.sku_ends[row] += 1
    }

    left = masks.clear_first_set_bit(left)
  }
}

inline fn Reader.read_categories(self, columns: Columns, edit batch: Batch) {
  if columns.category is not none {
    (batch.category_starts, batch.category_ends) = (@categories.starts, @categories.ends)
  }
}
