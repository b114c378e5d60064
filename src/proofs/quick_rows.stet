// What each stage of the fast reader knows about a row.
part of quick_rows

spec fn Reader.is_loaded(self, text: [u8], columns: Columns, count: Int) -> Bool {
  @costs.is_loaded(text, count)
    and @currencies.is_loaded(text, count)
    and @prices.is_loaded(text, count)
    and @margins.is_loaded(text, count)
    and (columns.rival_price is none or @rivals.is_loaded(text, count))
}

// Each row that's still within the text has passed this many of its line's cells.
spec fn has_passed(walk: Walk, text: [u8], line_feeds: [Offset], count: Int) -> Bool {
  walk.count < line_feeds.size and every row in 0..walk.count {
    if walk.ends[row] <= text.size { walk.ends[row] == end_of_cells(text, line_feeds[row], count) }
  }
}

proof fn one_cell_is_passed(
  before: Walk,
  walk: Walk,
  bits: [u8],
  text: [u8],
  line_feeds: [Offset],
  column: Size,
) {
  require separators.marks_cells(bits, text, text.size + 1),
    has_passed(before, text, line_feeds, column)
  require walk.count == before.count,
    every row in 0..walk.count { walk.has_moved(bits, text.size, row, before.ends[row]) }
  claim every row in 0..walk.count {
    if walk.ends[row] <= text.size {
      before.ends[row] <= text.size
        and walk.starts[row] == end_of_cells(text, line_feeds[row], column) + 1
        and walk.ends[row] == end_of_cells(text, line_feeds[row], column + 1)
    }
  } by {
    cells.next_is_cell_end(bits, text, before.ends[row], walk.ends[row])
  }
}

spec fn Reader.has_columns_before(
  self,
  end: Int,
  text: [u8],
  line_feeds: [Offset],
  columns: Columns,
) -> Bool {
  (end <= columns.sku or has_column(@skus, @walk, text, line_feeds, columns.sku))
    and (end <= columns.cost or has_column(@costs, @walk, text, line_feeds, columns.cost))
    and (end <= columns.currency
      or has_column(@currencies, @walk, text, line_feeds, columns.currency))
    and (end <= columns.price or has_column(@prices, @walk, text, line_feeds, columns.price))
    and (end <= columns.target_margin
      or has_column(@margins, @walk, text, line_feeds, columns.target_margin))
    and (if columns.rival_price is some(column) {
      end <= column or has_column(@rivals, @walk, text, line_feeds, column)
    })
    and if columns.category is some(column) {
      end <= column or has_column(@categories, @walk, text, line_feeds, column)
    }
}

// Each row that's still within the text has this column's cell.
spec fn has_column(
  found: Cells,
  walk: Walk,
  text: [u8],
  line_feeds: [Offset],
  column: Int,
) -> Bool {
  walk.count < line_feeds.size
    and found.is_loaded(text, walk.count)
    and every row in 0..walk.count {
      if walk.ends[row] <= text.size { has_cell(found, text, row, line_feeds[row], column) }
    }
}

spec fn has_cell(found: Cells, text: [u8], row: Row, from: Int, column: Int) -> Bool {
  found.ends[row] <= text.size and found.contents(row) == Contents.in_column(text, from, column)
}

// The line between two line ends has the header's number of cells, and they're in this row.
spec fn Reader.has_line(self, text: [u8], row: Row, from: Int, to: Int, columns: Columns) -> Bool {
  end_of_cells(text, from, columns.width) == to
    and has_cell(@skus, text, row, from, columns.sku)
    and has_cell(@costs, text, row, from, columns.cost)
    and has_cell(@currencies, text, row, from, columns.currency)
    and has_cell(@prices, text, row, from, columns.price)
    and has_cell(@margins, text, row, from, columns.target_margin)
    and (if columns.rival_price is some(column) { has_cell(@rivals, text, row, from, column) })
    and if columns.category is some(column) { has_cell(@categories, text, row, from, column) }
}

// The batch has the item that this row's cells spell.
spec fn Reader.is_read(
  self,
  text: [u8],
  row: Row,
  columns: Columns,
  rates: Rates,
  batch: Batch,
) -> Bool {
  batch.item(row) is some(item) and @spells(text, row, columns, rates, item)
}

spec fn Reader.spells(
  self,
  text: [u8],
  row: Row,
  columns: Columns,
  rates: Rates,
  item: Item,
) -> Bool {
  last_end =
    max(max(@costs.ends[row], @currencies.ends[row]), max(@prices.ends[row], @margins.ends[row]))
  @spells_rival(text, row, columns, item.rival_price)
    and if last_end <= text.size {
      @costs.size(row) >= 0
        and @currencies.size(row) >= 0
        and @prices.size(row) >= 0
        and @margins.size(row) >= 0
        and layout.is_cost(text[@costs.starts[row]..@costs.ends[row]], item.cost)
        and layout.is_rate(text[@currencies.starts[row]..@currencies.ends[row]], rates, item.rate)
        and layout.is_price(text[@prices.starts[row]..@prices.ends[row]], item.price)
        and layout.is_margin(text[@margins.starts[row]..@margins.ends[row]], item.target_margin)
    }
}

spec fn Reader.has_units(self, text: [u8], row: Row, columns: Columns, rates: Rates) -> Bool {
  numerals.is_read(text, @costs, row, 4, @cost_units[row])
    and rates.is_found(text, @currencies, row, @rate_units[row])
    and numerals.is_read(text, @prices, row, 2, @price_units[row])
    and numerals.is_read(text, @margins, row, 2, @margin_units[row])
    and if columns.rival_price is none or @rivals.size(row) == 0 {
      @rival_units[row] == 0
    } else {
      numerals.is_read(text, @rivals, row, 2, @rival_units[row])
    }
}

spec fn Reader.is_copied(self, row: Row, batch: Batch) -> Bool {
  batch.costs[row].units == @cost_units[row]
    and batch.rates[row].units == @rate_units[row]
    and batch.prices[row].units == @price_units[row]
    and batch.target_margins[row].units == @margin_units[row]
    and batch.rival_prices[row].units == @rival_units[row]
    and pricing.is_priceable(batch.costs[row], batch.rates[row])
}

spec fn Reader.spells_rival(self, text: [u8], row: Row, columns: Columns, price: Price) -> Bool {
  if columns.rival_price is none { return price == 0 }
  if @rivals.ends[row] <= text.size {
    @rivals.size(row) >= 0
      and layout.is_rival_price(text[@rivals.starts[row]..@rivals.ends[row]], price)
  }
}

spec fn Reader.has_sku(self, text: [u8], row: Row, batch: Batch) -> Bool {
  (batch.sku_starts[row], batch.sku_ends[row]) == layout.sku_span(text, @skus.contents(row))
}

spec fn Reader.has_category(self, row: Row, columns: Columns, batch: Batch) -> Bool {
  if columns.category is not none {
    batch.category_starts[row] == @categories.starts[row]
      and batch.category_ends[row] == @categories.ends[row]
  }
}

// The batch's first row is the line after line end number `first`.
proof fn kept_rows_are_lines(
  reader: Reader,
  batch: Batch,
  kept: u64,
  text: [u8],
  first: Size,
  columns: Columns,
  rates: Rates,
) {
  spec ends = layout.line_ends_before(text, text.size + 1)

  require first + batch.count < ends.size
  require every row in 0..batch_size {
    if has_bit(kept, row) {
      row < batch.count
        and reader.has_line(text, row, ends[first + row], ends[first + row + 1], columns)
        and reader.is_read(text, row, columns, rates, batch)
        and reader.has_sku(text, row, batch)
        and reader.has_category(row, columns, batch)
    }
  }

  claim every row in 0..batch_size {
    if has_bit(kept, row) { is_line(batch, row, text, columns, rates) }
  } by {
    row_is_line(reader, batch, row, text, first + row + 1, columns, rates)
  }
}

spec fn is_line(batch: Batch, row: Row, text: [u8], columns: Columns, rates: Rates) -> Bool {
  layout.is_some_line(
    batch.sku_starts[row],
    batch.sku_ends[row],
    batch.category_starts[row],
    batch.category_ends[row],
    batch.item(row),
    text,
    columns,
    rates,
  )
}

proof fn only_lines_are_left(
  before: Batch,
  batch: Batch,
  kept: u64,
  text: [u8],
  columns: Columns,
  rates: Rates,
) {
  require text.size <= Size.max_items()
  require every row in 0..batch_size {
    if has_bit(kept, row) { is_line(before, row, text, columns, rates) }
  }

  require every row in 0..batch.count {
    (has_bit(kept, row) and batch.has_row(row, before, row))
      or any from in 0..batch_size { has_bit(kept, from) and batch.has_row(row, before, from) }
  }

  claim layout.are_lines(batch, text, columns, rates)

  // Each row has the item of the one that it came from.
  prove every row in 0..batch.count { is_line(batch, row, text, columns, rates) } by {
    from = range_list(0, batch_size)
        .first_where(each => has_bit(kept, each) and batch.has_row(row, before, each))
      else row
    prove has_bit(kept, from) and batch.has_row(row, before, from)
    prove batch.item(row) == before.item(from)
  }

  unfold layout.are_lines(batch, text, columns, rates)
}

proof fn row_is_line(
  reader: Reader,
  batch: Batch,
  row: Row,
  text: [u8],
  line: Int,
  columns: Columns,
  rates: Rates,
) {
  spec ends = layout.line_ends_before(text, text.size + 1)

  require 1 <= line < ends.size, reader.has_line(text, row, ends[line - 1], ends[line], columns)
  require reader.is_read(text, row, columns, rates, batch), reader.has_sku(text, row, batch)
  require reader.has_category(row, columns, batch)

  claim is_line(batch, row, text, columns, rates)
}
