const usual = Columns { sku: 0, cost: 1, currency: 2, price: 3, target_margin: 4, width: 5 }

fn some_rates() -> Rates { Rates.read("currency,rate\nUSD,1\nEUR,1.08\n") }

test "columns come in any order, among others" {
  header = Header.read("name,price,target_margin,sku,currency,cost\n")
  rows = read_rows(
    "\n\"Pen, red\",1.99,42.5,\"P,1\",EUR, .8125\n,3,0,P2,USD,2\n",
    Columns.find(header),
    some_rates(),
  )
  expect rows.items == [
    Item { cost: 0.8125, rate: 1.08, price: 1.99, target_margin: 42.5 },
    Item { cost: 2, rate: 1, price: 3, target_margin: 0 },
  ]
  expect rows.skus == ["P,1", "P2"]
}

test "the category's column only matters if it's needed" {
  others = "sku,cost,currency,price,target_margin"
  (added, message) = each(
    ("", "there's no column named category"),
    (",category,category", "more than one column is named category"),
  )
  header = Header.read(others + added)
  expect Columns.find(header).category is none
  expect Columns.find(header, needs_category: true) fails Mistake { line: 1, message }

  columns = Columns.find(Header.read("{others},category"), needs_category: true)
  expect read_rows("\nA,1,USD,2,40, Tools\nB,1,USD,2,40,", columns, some_rates()).categories
    == [" Tools", ""]
}

fn rival_prices(cell: Str) -> List<Price> {
  columns = Columns.find(Header.read("sku,cost,currency,price,target_margin,rival_price"))
  read_rows("\nA,0,USD,2,40,{cell}\n", columns, some_rates()).items.map(item => item.rival_price)
}

test "a rival's price is spelled like a price, and an empty cell or any zero is none" {
  expect rival_prices(each("18.90", "18.9", " 18.90 ", "\"18.900\"", "189e-1")) == [18.90]
  expect rival_prices("1000000000") == [1_000_000_000]
  expect rival_prices(each("", "\"\"", "0", "0.00", "0.000", ".0", "-0", "0E-10", " 0 ")) == [0]
}

test "any other rival's price is a mistake, even for an item with no cost" {
  cell = each("n/a", "24.999", "-18.99", " ", "-", ".", "$5", "\"1,200\"", "1000000000.01")
  expect rival_prices(cell) fails Mistake { line: 2, message: Problem.bad_rival.message }
}

test "the rival's column may be missing, but not repeated" {
  others = "sku,cost,currency,price,target_margin"
  expect Columns.find(
    Header.read(others + each("", ",rival price", ",rival_prices", ",\trival_price"))
  ).rival_price is none
  expect Columns.find(Header.read("{others},rival_price,rival_price")) fails Mistake {
    line: 1,
    message: "more than one column is named rival_price",
  }
}

test "a column that's nearly the rival's is a mistake, even beside the right one" {
  name = each("Rival_Price", "RIVAL_PRICE", " rival_price", "rival_price  ", " rival_pricE ")
  header = Header.read("\nsku,cost,currency,price,target_margin{each("", ",rival_price")},{name}")
  expect Columns.find(header) fails Mistake {
    line: 2,
    message: "the column \"{name}\" should be spelled \"rival_price\"",
  }
}

test "the largest numbers are read" {
  expect read_rows("\nA,1000000000,USD,1000000000,99.99", usual, some_rates()).items.size == 1
}

test "a cell that doesn't fit is a mistake on its line" {
  (row, problem) = each(
    (",1,USD,2,40", Problem.no_sku),
    ("A,,USD,2,40", Problem.bad_cost),
    ("A,-1,USD,2,40", Problem.bad_cost),
    ("A,1.00001,USD,2,40", Problem.bad_cost),
    ("A,1,GBP,2,40", Problem.no_rate),
    ("A,1,USD,2.999,40", Problem.bad_price),
    ("A,1,USD,\"1,200\",40", Problem.bad_price),
    ("A,1,USD,1000000000.01,40", Problem.bad_price),
    ("A,1,USD,2,100", Problem.bad_margin),
    ("A,1,USD,2,-5", Problem.bad_margin),
    ("A,0,USD,2.999,40", Problem.bad_price),
    ("A,0,USD,2,100", Problem.bad_margin),
    ("A,1000000000.0001,USD,2,40", Problem.too_costly),
  )
  expect read_rows("\nB,1,USD,2,40\n{row}\n", usual, some_rates()) fails Mistake {
    line: 3,
    message: problem.message,
  }
}

test "a repeated SKU is named without its quotes, with its line" {
  expect repeated_sku("\nA,1,USD,2,40\n\n\"A\",1,EUR,3,40\n", usual, 1)
    == Mistake { line: 4, message: "the sku A is on an earlier line too" }
}
