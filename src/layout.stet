// What a catalog's text means, for the fast reader's claims to refer to.
import ./batch { Batch, Row }
import ./catalog { Columns }
import ./pricing { Cost, Item, Margin, Price, Rate }
import ./rates { Rates }
import ./sheet

// Each row of the batch has the SKU, the item and any category of one line of the text.
pub spec fn are_lines(batch: Batch, text: [u8], columns: Columns, rates: Rates) -> Bool {
  opaque
  every row in 0..batch.count {
    is_some_line(
      batch.sku_starts[row],
      batch.sku_ends[row],
      batch.category_starts[row],
      batch.category_ends[row],
      batch.item(row),
      text,
      columns,
      rates,
    )
  }
}

pub spec fn is_some_line(
  sku_start: Int,
  sku_end: Int,
  category_start: Int,
  category_end: Int,
  item: Item?,
  text: [u8],
  columns: Columns,
  rates: Rates,
) -> Bool {
  opaque
  ends = line_ends_before(text, text.size + 1)
  any line in 1..ends.size {
    from = ends[line - 1]
    end_of_cells(text, from, columns.width) == ends[line]
      and (sku_start, sku_end) == sku_span(text, Contents.in_column(text, from, columns.sku))
      and is_category(category_start, category_end, text, from, columns)
      and item is some(found)
      and is_item(found, text, from, columns, rates)
      and has_rival_price(found.rival_price, text, from, columns)
  }
}

pub spec fn is_category(start: Int, end: Int, text: [u8], from: Int, columns: Columns) -> Bool {
  if columns.category is some(column) {
    cell = Contents.in_column(text, from, column)
    start == cell.start and end == cell.end
  }
}

// The name that a row's category cell spells.
pub spec fn category(batch: Batch, text: [u8], row: Row) -> [u8] {
  (start, end) = (batch.category_starts[row], batch.category_ends[row])
  cell = if start <= end <= text.size { text[start..end] } else { [] }
  if cell.has('"') { cell.replace("\"\"", "\"") } else { cell }
}

pub spec fn is_item(item: Item, text: [u8], from: Int, columns: Columns, rates: Rates) -> Bool {
  is_cost(Contents.in_column(text, from, columns.cost).bytes(text), item.cost)
    and is_rate(Contents.in_column(text, from, columns.currency).bytes(text), rates, item.rate)
    and is_price(Contents.in_column(text, from, columns.price).bytes(text), item.price)
    and is_margin(
      Contents.in_column(text, from, columns.target_margin).bytes(text),
      item.target_margin,
    )
}

pub spec fn has_rival_price(price: Price, text: [u8], from: Int, columns: Columns) -> Bool {
  if columns.rival_price is some(column) {
    is_rival_price(Contents.in_column(text, from, column).bytes(text), price)
  } else {
    price == 0
  }
}

// A SKU keeps its quotes only if it needs them.
pub spec fn sku_span(text: [u8], sku: Contents) -> (Int, Int) {
  if sku.is_quoted and sku.bytes(text).find_in(sheet.needs_quotes) is not none {
    (sku.start - 1, sku.end + 1)
  } else {
    (sku.start, sku.end)
  }
}

// Whether an odd number of quotes come before this place.
pub spec fn is_quoted(text: [u8], at: Int) -> Bool {
  at > 0 and is_quoted(text, at - 1) != (text.get(at - 1) == '"')
}

// The last line needn't have a line feed.
pub spec fn ends_line(text: [u8], at: Int) -> Bool {
  not is_quoted(text, at) and (text.get(at) == '\n' or (at == text.size and text.last() != '\n'))
}

pub spec fn ends_cell(text: [u8], at: Int) -> Bool {
  not is_quoted(text, at) and (at >= text.size or text.get(at) is some(',' | '\n'))
}

pub spec fn line_ends_before(text: [u8], at: Int) -> [Int] {
  claim every end in result { 0 <= end < at }

  if at <= 0 { return [] }
  earlier = line_ends_before(text, at - 1)
  if ends_line(text, at - 1) { earlier + [at - 1] } else { earlier }
}

pub spec fn cell_end_from(text: [u8], at: Int) -> Int {
  decreases text.size - at

  if at >= text.size or ends_cell(text, at) { at } else { cell_end_from(text, at + 1) }
}

// Where the first `count` cells end, of the line that follows the line end at `from`.
pub spec fn end_of_cells(text: [u8], from: Int, count: Int) -> Int {
  if count <= 0 { from } else { cell_end_from(text, end_of_cells(text, from, count - 1) + 1) }
}

// Where a cell's contents are, without its outer quotes or its line's carriage return.
pub spec data Contents { start: Int, end: Int, is_quoted: Bool }

pub spec fn Contents.of(text: [u8], start: Int, cell_end: Int) -> Contents {
  end = if start < cell_end and text.get(cell_end - 1) == '\r' { cell_end - 1 } else { cell_end }
  if start < end and text.get(end - 1) == '"' {
    Contents { start: start + 1, end: end - 1, is_quoted: true }
  } else {
    Contents { start, end, is_quoted: false }
  }
}

pub spec fn Contents.bytes(self, text: [u8]) -> [u8] {
  if 0 <= @start <= @end <= text.size { text[@start..@end] } else { [] }
}

pub spec fn Contents.in_column(text: [u8], from: Int, column: Int) -> Contents {
  Contents.of(text, end_of_cells(text, from, column) + 1, end_of_cells(text, from, column + 1))
}

// Whether the cell spells this many units of the last of `places` decimal places.
pub spec fn spells(cell: [u8], places: Int, units: Int) -> Bool {
  any fraction in 0..=places { spells_with(cell, fraction, places, units) }
}

// The cell is all digits, but for a point before the last `fraction` of them.
pub spec fn spells_with(cell: [u8], fraction: Int, places: Int, units: Int) -> Bool {
  point = cell.size - fraction - 1
  if not (0 <= fraction <= places and point >= 0) { return false }
  digits = if fraction == 0 { cell } else { cell[..point] + cell[point + 1..] }
  (fraction == 0 or cell[point] == '.')
    and (every digit in digits { '0' <= digit <= '9' })
    and units == value_of_digits(digits, 10) * 10.power(places - fraction)
}

// A number that's spelled in any other way is whatever the plain reader makes of it.
pub spec fn is_cost(cell: [u8], cost: Cost) -> Bool {
  spells(cell, 4, cost.units) or (cell.utf8() is some(text) and catalog.read_cost(text) == cost)
}

pub spec fn is_price(cell: [u8], price: Price) -> Bool {
  spells(cell, 2, price.units) or (cell.utf8() is some(text) and catalog.read_price(text) == price)
}

pub spec fn is_rival_price(cell: [u8], price: Price) -> Bool {
  if cell.is_empty() { price == 0 } else { is_price(cell, price) }
}

pub spec fn is_margin(cell: [u8], margin: Margin) -> Bool {
  spells(cell, 2, margin.units)
    or (cell.utf8() is some(text) and catalog.read_margin(text) == margin)
}

pub spec fn is_rate(cell: [u8], rates: Rates, rate: Rate) -> Bool {
  rates.get(if cell.has('"') { cell.replace("\"\"", "\"") } else { cell }) == rate
}
