// The fast way to read the catalog's rows. It leaves text that has a mistake or a blank row to the
// plain reader, which also words every message.
import ./catalog { Columns, Rows }
import ./digits
import ./pricing { Cost, Item, Margin, Money, Percent, Price, SupplierMoney }
import ./rates { Rates }
import ./separators

pub fn read(text: [u8], columns: Columns, rates: Rates) -> Rows {
  tested claim same as catalog.read_rows

  read_regular(text, columns, rates) else catalog.read_rows(text, columns, rates)
}

fn read_regular(text: [u8], columns: Columns, rates: Rates) -> Rows? {
  if not text.starts_with("\n") or text.utf8() is none { return none }
  found = try separators.find(text)

  // If every row ends in a line feed, and there are no others, every row has the right width.
  row_count = found.line_feeds - 1
  if row_count.checked_mul(columns.width) != found.positions.size - 1 { return none }

  var rows = Rows.new(row_count)
  for row in 0..row_count {
    bounds = found.positions[row * columns.width..(row + 1) * columns.width + 1]
    if text.get(bounds[columns.width]) == ',' { return none }

    cost = try read_cost(text, Cell.at(text, bounds, columns.cost))
    price = try read_price(text, Cell.at(text, bounds, columns.price))
    target_margin = try read_margin(text, Cell.at(text, bounds, columns.target_margin))
    currency = Cell.at(text, bounds, columns.currency)
    rate = try (if currency.is_quoted {
      rates.get(currency.unescaped(text))
    } else {
      rates.get(currency.bytes(text))
    })

    sku = Cell.at(text, bounds, columns.sku)
    if sku.start == sku.end or not pricing.is_priceable(cost, rate) { return none }

    item = Item { cost, rate, price, target_margin }
    if sku.is_quoted {
      rows.add(sku.unescaped(text), item)
    } else {
      rows.add(sku.bytes(text), item)
    }
  }

  rows
}

// Where a cell's contents are, without its outer quotes or its row's carriage return.
data Cell { start: Size, end: Size, is_quoted: Bool }

inline fn Cell.at(text: [u8], bounds: [u32], column: Size) -> Cell {
  start = Int(bounds[column]) + 1
  separator = Int(bounds[column + 1])
  end = separator - Int(text[separator - 1] == '\r')
  if start < end and text[start] == '"' {
    return Cell { start: start + 1, end: end - 1, is_quoted: true }
  }

  Cell { start, end, is_quoted: false }
}

inline fn Cell.bytes(self, text: [u8]) -> [u8] { text[@start..@end] }

fn Cell.unescaped(self, text: [u8]) -> List<u8> { @bytes(text).replace("\"\"", "\"") }

inline fn read_cost(text: [u8], cell: Cell) -> Cost? {
  units = digits.read_units(text, cell.start, cell.end, 4)
    else return catalog.read_cost(try cell.bytes(text).utf8())
  Cost.of(SupplierMoney.units(units))
}

inline fn read_price(text: [u8], cell: Cell) -> Price? {
  units = digits.read_units(text, cell.start, cell.end, 2)
    else return catalog.read_price(try cell.bytes(text).utf8())
  Price.of(Money.units(units))
}

inline fn read_margin(text: [u8], cell: Cell) -> Margin? {
  units = digits.read_units(text, cell.start, cell.end, 2)
    else return catalog.read_margin(try cell.bytes(text).utf8())
  Margin.of(Percent.units(units))
}
