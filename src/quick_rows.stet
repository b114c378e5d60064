// The fast way to read the catalog's rows. It leaves text that has a mistake or a blank row to the
// plain reader, which also words every message.
import ./batch { Batch, Cell, RowCount, batch_size }
import ./catalog { Columns, Rows }
import ./digits
import ./numerals { Column }
import ./pricing { Cost, Item, Margin, Money, Percent, Price, Rate, Ratio, SupplierMoney }
import ./rates { Rates }
import ./separators

pub fn read(text: [u8], columns: Columns, rates: Rates) -> Rows {
  tested claim same as catalog.read_rows

  read_regular(text, columns, rates) else catalog.read_rows(text, columns, rates)
}

fn read_regular(text: [u8], columns: Columns, rates: Rates) -> Rows? {
  var rows = Rows.new()
  is_regular = each_batch(
    text,
    columns,
    rates,
    batch => for row in 0..batch.count {
      sku = batch.skus[row]
      if sku.is_quoted {
        rows.add(sku.unescaped(text), batch.items[row])
      } else {
        rows.add(sku.bytes(text), batch.items[row])
      }
    },
  )

  if is_regular { rows } else { none }
}

// Returns false, perhaps after some visits, if the text needs the plain reader.
pub fn each_batch(text: [u8], columns: Columns, rates: Rates, visit: fn(Batch)) -> Bool {
  if not text.starts_with("\n") or text.utf8() is none { return false }
  found = separators.find(text) else return false

  // If every row ends in a line feed, and there are no others, every row has the right width.
  row_count = found.line_feeds - 1
  if row_count.checked_mul(columns.width) != found.positions.size - 1 { return false }

  var batch = Batch {}, cells = Cells {}
  for first in 0..row_count by batch_size {
    batch.count = min(row_count - first, batch_size)
    bounds = found.positions[first * columns.width..]
    if not read_batch(text, bounds, columns, rates, edit cells, edit batch) { return false }
    visit(batch)
  }

  true
}

// A rate of 0 means that the currency has to be looked up the slow way.
data Cells {
  costs: Column = Column {},
  prices: Column = Column {},
  margins: Column = Column {},
  rates: [Int; batch_size] = [0; batch_size],
}

simd fn read_batch(
  text: [u8],
  bounds: [u32],
  columns: Columns,
  rates: Rates,
  edit cells: Cells,
  edit batch: Batch,
) -> Bool {
  // The first row shows whether trimming is worth its time. Any row that needs it and doesn't get
  // it is read by itself below.
  needs_trimming = [columns.cost, columns.currency, columns.price, columns.target_margin].any(
    column => cell_at(text, bounds, column, true).end != bounds[column + 1]
  )
  is_regular = if needs_trimming {
    cells.gather(text, bounds, columns, rates, edit batch, true)
  } else {
    cells.gather(text, bounds, columns, rates, edit batch, false)
  }

  if not is_regular { return false }

  cells.costs.read(batch.count, 4, true)
  cells.prices.read(batch.count, 2, false)
  cells.margins.read(batch.count, 2, false)
  for row in 0..batch.count {
    if cells.item(row) is some(item) {
      batch.items[row] = item
    } else {
      batch.items[row] =
        read_item(text, bounds[row * columns.width..], columns, rates) else return false
    }
  }

  true
}

inline fn Cells.gather(
  edit self,
  text: [u8],
  bounds: [u32],
  columns: Columns,
  rates: Rates,
  edit batch: Batch,
  trims: Bool,
) -> Bool {
  for row in 0..batch.count {
    row_bounds = bounds[row * columns.width..][..columns.width + 1]
    sku = cell_at(text, row_bounds, columns.sku, true)
    if sku.start == sku.end or text.get(row_bounds[columns.width]) == ',' { return false }
    batch.skus[row] = sku

    cost = cell_at(text, row_bounds, columns.cost, trims)
    @costs.set(row, text, cost.start, cost.end, true)
    price = cell_at(text, row_bounds, columns.price, trims)
    @prices.set(row, text, price.start, price.end, false)
    margin = cell_at(text, row_bounds, columns.target_margin, trims)
    @margins.set(row, text, margin.start, margin.end, false)
    currency = cell_at(text, row_bounds, columns.currency, trims)
    @rates[row] = rates.quick_units(text, currency.start, currency.end)
  }

  true
}

inline fn Cells.item(self, row: Size) -> Item? {
  require row < batch_size

  cost = try Cost.of(SupplierMoney.units(@costs.units[row]))
  rate = try Rate.of(Ratio.units(@rates[row]))
  price = try Price.of(Money.units(@prices.units[row]))
  target_margin = try Margin.of(Percent.units(@margins.units[row]))
  if pricing.is_priceable(cost, rate) { Item { cost, rate, price, target_margin } } else { none }
}

inline fn cell_at(text: [u8], bounds: [u32], column: Size, trims: Bool) -> Cell {
  start = bounds[column] + 1
  separator = bounds[column + 1]
  if not trims { return Cell { start, end: separator, is_quoted: false } }

  end = separator - u32(text[separator - 1] == '\r')
  if start < end and text[start] == '"' {
    return Cell { start: start + 1, end: end - 1, is_quoted: true }
  }

  Cell { start, end, is_quoted: false }
}

// Reads a row whose numbers or currency the batch's code doesn't know.
fn read_item(text: [u8], bounds: [u32], columns: Columns, rates: Rates) -> Item? {
  cost = try read_cost(text, cell_at(text, bounds, columns.cost, true))
  price = try read_price(text, cell_at(text, bounds, columns.price, true))
  target_margin = try read_margin(text, cell_at(text, bounds, columns.target_margin, true))
  currency = cell_at(text, bounds, columns.currency, true)
  rate = try (if currency.is_quoted {
    rates.get(currency.unescaped(text))
  } else {
    rates.get(currency.bytes(text))
  })

  if pricing.is_priceable(cost, rate) { Item { cost, rate, price, target_margin } } else { none }
}

inline fn read_cost(text: [u8], cell: Cell) -> Cost? {
  units = digits.read_units(text, cell.start, cell.end, 4)
    else return catalog.read_cost(try cell.bytes(text).utf8())
  Cost.of(SupplierMoney.units(units))
}

inline fn read_price(text: [u8], cell: Cell) -> Price? {
  units = digits.read_units(text, cell.start, cell.end, 2)
    else return catalog.read_price(try cell.bytes(text).utf8())
  Price.of(Money.units(units))
}

inline fn read_margin(text: [u8], cell: Cell) -> Margin? {
  units = digits.read_units(text, cell.start, cell.end, 2)
    else return catalog.read_margin(try cell.bytes(text).utf8())
  Margin.of(Percent.units(units))
}
