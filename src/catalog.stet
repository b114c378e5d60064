// The catalog: a CSV file with the columns sku, cost, currency, price and target_margin, and
// perhaps category and rival_price.
import ./names
import ./policies { Policies }
import ./pricing { Cost, Item, Margin, Money, Percent, Price, SupplierMoney }
import ./rates { Rates }
import ./rules
import ./sheet { Header, Mistake }

// Where each column is, and how many there are in all.
pub data Columns {
  sku: Size,
  cost: Size,
  currency: Size,
  price: Size,
  target_margin: Size,
  category: Size? = none,  // only if it's needed
  rival_price: Size? = none,
  width: Size,
}
  where sku < width,
    cost < width,
    currency < width,
    price < width,
    target_margin < width,
    (category else 0) < width,
    (rival_price else 0) < width

pub fn Columns.find(header: Header, needs_category: Bool = false) -> Columns {
  claim if succeeds { (result.category is not none) == needs_category }
  claim if succeeds {
    (result.rival_price is not none) == header.names.has("rival_price")
  }

  // A column of rivals' prices is never passed over for a slip in its name.
  claim if succeeds {
    every name in header.names {
      name == "rival_price" or not rules.are_nearly_same(name.bytes, "rival_price".bytes)
    }
  }

  for name in header.names {
    if name != "rival_price" and names.are_alike(name, "rival_price") {
      fail Mistake {
        line: header.line,
        message: "the column \"{name}\" should be spelled \"rival_price\"",
      }
    }
  }

  Columns {
    sku: header.column("sku"),
    cost: header.column("cost"),
    currency: header.column("currency"),
    price: header.column("price"),
    target_margin: header.column("target_margin"),
    category: if needs_category { header.column("category") } else { none },
    rival_price: if header.names.has("rival_price") { header.column("rival_price") } else { none },
    width: header.names.size,
  }
}

// Some of the catalog's rows. They have no categories unless that column is needed.
pub data Rows { skus: List<Text> = [], categories: List<Text> = [], items: List<Item> = [] }

// Reads rows that begin with a line feed, and counts the lines of a mistake from there.
pub fn read_rows(text: [u8], columns: Columns, rates: Rates) -> Rows {
  var rows = Rows {}
  lines = text.split('\n').list()
  sheet.each_row(text, columns.width, (cells, line) => {
    last_line = line + cells.sum(cell => cell.count("\n"))
    if last_line > line
        and looks_like_item(lines[line - 1], columns, rates)
        and looks_like_item(lines[last_line - 1], columns, rates) {
      fail Mistake { line, message: Problem.merged.message }
    }

    item = read_item(cells, columns, rates) catch problem {
      fail Mistake { line, message: problem.message }
    }

    rows.skus.push(cells[columns.sku])
    if columns.category is some(at) { rows.categories.push(cells[at]) }
    rows.items.push(item)
  })

  rows
}

// Two stray quotes make one valid row of all the lines from one to the other. Its first and last
// lines then look like items, once their quotes are taken for ordinary characters.
pub fn looks_like_item(line: [u8], columns: Columns, rates: Rates) -> Bool {
  if line.count(byte => byte == ',') != columns.width - 1 { return false }
  currency = (line.strip_suffix("\r") else line).split(',').get(columns.currency)
    else panic("each column has a cell")
  rates.get(currency) is not none
}

table Problem | message: Str {
  merged      | "the row spans lines that look like separate items, so a quote may be out of place"
  no_sku      | "the sku is empty"
  bad_cost    | "cost must be from 0 to 100000000000, with at most 4 decimal places"
  bad_price   | "price must be from 0 to 1000000000, with at most 2 decimal places"
  bad_margin  | "target_margin must be from 0 to 99.99, with at most 2 decimal places"
  bad_rival   | "rival_price must be empty, or from 0 to 1000000000, with at most 2 decimal places"
  no_rate     | "the currency has no exchange rate"
  too_costly  | "the cost is over 1000000000 in the store's currency"
}

fn read_item(cells: [Text], columns: Columns, rates: Rates) -> Item {
  if cells[columns.sku].trim_chars(" ").is_empty() { fail Problem.no_sku }
  cost = read_cost(cells[columns.cost]) else fail Problem.bad_cost
  rate = rates.get(cells[columns.currency]) else fail Problem.no_rate
  price = read_price(cells[columns.price]) else fail Problem.bad_price
  target_margin = read_margin(cells[columns.target_margin]) else fail Problem.bad_margin
  rival_price: Price = if columns.rival_price is some(at) {
    read_rival_price(cells[at]) else fail Problem.bad_rival
  } else {
    0
  }

  if not pricing.is_priceable(cost, rate) { fail Problem.too_costly }
  Item { cost, rate, price, target_margin, rival_price }
}

pub fn read_cost(cell: Str) -> Cost? { Cost.of(try SupplierMoney.read(cell.trim())) }
pub fn read_price(cell: Str) -> Price? { Price.of(try Money.read(cell.trim())) }
pub fn read_margin(cell: Str) -> Margin? { Margin.of(try Percent.read(cell.trim())) }

pub fn read_rival_price(cell: Str) -> Price? {
  if cell.is_empty() { 0 } else { read_price(cell) }
}

// Words the mistake of a row, counted from 0, whose SKU has come before.
pub fn repeated_sku(text: [u8], columns: Columns, row: Size) -> Mistake {
  mistake_in_row(
    text,
    columns,
    row,
    cells => "the sku {cells[columns.sku].trim_chars(" ")} is on an earlier line too",
  )
}

// The same for a row whose category is only nearly one that the policies name.
pub fn misspelled_category(text: [u8], columns: Columns, row: Size, policies: Policies) -> Mistake {
  mistake_in_row(text, columns, row, cells => {
    category = cells[columns.category else panic("the policies name categories")]
    expected = policies.names_like(category).map(name => "\"{name}\"").join(" or ")
    "the category \"{category}\" should be spelled {expected}, or have a policy row"
  })
}

fn mistake_in_row(text: [u8], columns: Columns, row: Size, word: fn([Text]) -> Text) -> Mistake {
  var passed = 0
  sheet.each_row(text, columns.width, (cells, line) => {
    if passed == row { fail Mistake { line, message: word(cells) } }
    passed += 1
  }) catch mistake {
    return mistake
  }

  Mistake { line: 1, message: "the catalog changed while it was read" }
}
