import csv
import random
import ./catalog { Rows }
import ./sheet { Header, Mistake }

fn contents_of(cell: Str) -> Text {
  rows = csv.rows("x,{cell}", ',') catch e { panic("the cell isn't CSV: {e}") }
  rows[0][1]
}

// All that `each_batch` visits. The claim covers what the proofs don't: no row is left out, and the
// same mistakes are refused.
fn read_rows(text: [u8], columns: Columns, rates: Rates) -> Rows {
  tested claim same as catalog.read_rows

  var rows = Rows {}
  each_batch(
    text,
    columns,
    rates,
    batch => for row in 0..batch.count {
      spelled = batch.sku(text, row).utf8_lossy()
      sku = contents_of(spelled)
      expect spelled.starts_with("\"") == (sku.find_in(sheet.needs_quotes) is not none)
      rows.skus.push(sku)
      if columns.category is not none {
        rows.categories.push(contents_of("\"{batch.category(text, row).utf8_lossy()}\""))
      }

      rows.items.push(batch.item(row) else panic("it was checked"))
    },
  )

  rows
}

fn some_rates() -> Rates {
  Rates.read("currency,rate\nUSD,1\nEUR,1.08\n\"a \"\"long\"\" name\",0.5\n")
}

const spellings: List<(Text, List<Text>)> = [
  ("sku", ["A", " A  ", "SKU-0000001", "größe 12", "\"B\"", "\"1,\"\"\r\n2\"", "\"\"\"\"\"\""]),
  ("cost", ["0", "5.55", "1234.5678", "\"7.5\"", " 3 ", "123456789.01", "1e2", "7.", ".5"]),
  ("currency", ["USD", "EUR", "\"EUR\"", "\"a \"\"long\"\" name\""]),
  ("price", ["0.00", "10.49", "99999999.99", "1000000000", "\"2\"", "4.990"]),
  ("target_margin", ["0", "40", "42.5", "99.99", "\"07\""]),
  ("category", ["", "\"\"", "tools", " Décor ", "\"toys\"", "\"12\"\", a\r\nb\r\"", "\"\"\"\""]),
  ("rival_price", ["", "\"\"", "0", "-0.0", "9.99", "\"18.5\"", " 3 ", "1000000000.00", "4.990"]),
  ("name", ["", "\"\"", "Mug", "\"Sencha, 100 g\"", "\"two\nlines\""]),
]

// Valid rows, with their columns in any order. Their categories are needed half of the time, and a
// third of the time the header has another name for their rivals' prices.
fn any_rows(seed: u64, count: Int) -> (List<u8>, Columns) {
  var rng = random.new(seed), order = copy spellings
  rng.shuffle(edit order)
  var text = "\n"
  for row in 0..count {
    for at, (_, cells) in order {
      if at > 0 { text.push(',') }
      text.add(cells[rng.below(cells.size)])
    }

    if row < count - 1 or rng.below(2) == 0 {
      text.add(if rng.below(2) == 0 { "\n" } else { "\r\n" })
    }
  }

  names = order.map(column => column.0).join(",")
  header = Header.read(if seed % 3 == 0 { names.replace("rival_price", "other") } else { names })
  (text.into_bytes(), Columns.find(header, needs_category: seed % 2 == 0))
}

fn expect_as_plain(text: [u8], columns: Columns, rates: Rates) {
  expected = catalog.read_rows(text, columns, rates) catch mistake {
    expect read_rows(text, columns, rates) fails Mistake {
      line: mistake.line,
      message: mistake.message,
    }

    return
  }

  expect read_rows(text, columns, rates) == expected
}

fn any_number(edit rng: random.Rng, most_digits: Int, most_places: Int) -> Text {
  var number = ""
  for _ in 0..=rng.below(most_digits) { number.add("{rng.below(10)}") }
  for place in 0..rng.below(most_places + 1) {
    number.add("{if place == 0 { "." } else { "" }}{rng.below(10)}")
  }

  if rng.below(10) == 0 { "\"{number}\"" } else { number }
}

// Valid rows with numbers of every size, among runs of blank ones.
fn rows_of_any_numbers(edit rng: random.Rng, count: Int) -> List<u8> {
  var text = "\n"
  most_digits = 1 + rng.below(8)
  for row in 0..count {
    (cost, price) = (any_number(edit rng, most_digits, 4), any_number(edit rng, most_digits, 2))
    (currency, margin) = (["USD", "EUR"][rng.below(2)], any_number(edit rng, 2, 2))
    text.add("{cost},S{row},{"x".repeat(rng.below(70))},{currency},{margin},{price}\n")
    if rng.below(20) == 0 {
      text.add(["\n", ",,,,,\r\n", "\"\",\n"][rng.below(3)].repeat(rng.below(80)))
    }
  }

  text.into_bytes()
}

test "many batches of any numbers, whole or damaged, are read as the plain reader does" (
  seed: u64,
  count: u8,
  damage: List<u8>,
) {
  var rng = random.new(seed)
  var text = rows_of_any_numbers(edit rng, count)
  columns = Columns.find(Header.read("cost,sku,name,currency,target_margin,price"))
  expect read_rows(text, columns, some_rates()).items.size == count
  expect_as_plain(text, columns, some_rates())
  if text.size == 1 { return }

  for byte in damage.first_items(3) {
    text[1 + rng.below(text.size - 1)] = if byte % 2 == 0 {
      ",\n\r\".9 "[rng.below(7)]
    } else {
      byte
    }

    expect_as_plain(text, columns, some_rates())
  }
}

test "a mistake in any row of a batch is found, and so is one that's alone among blank rows" {
  columns = Columns.find(Header.read("sku,cost,currency,price,target_margin"))
  (other, wrong) =
    (each("A,1,USD,2,40\n", "\n"), each("B,1,USD,2\n", "B,1,USD,2,100\n", ",1,USD,2,40\n"))
  for place in 0..130 {
    text = "\n{other.repeat(place)}{wrong}{other.repeat(130 - place)}"
    expect read_rows(text, columns, some_rates()) fails Mistake { line: place + 2, .. }
  }
}

test "a rival's price is read or refused in any row of a batch, and is never another row's" {
  columns = Columns.find(Header.read("sku,cost,currency,price,target_margin,rival_price"))
  other = each("A,1,USD,2,40,\n", "A,1,USD,2,40,1.5\r\n", "\n")
  cell = each("", "1.49", " 1.49", "123456789.01", " ", "1.499", "-1", "1000000000.01")
  for place in [0, 1, 7, 8, 62, 63, 64, 65, 128, 130] {
    text = "\n{other.repeat(place)}B,1,USD,2,40,{cell}\n{other.repeat(130 - place)}"
    expect_as_plain(text.bytes[..text.size - 1], columns, some_rates())
  }
}

test "a cost is refused just past the largest, however the rate makes it up" {
  columns = Columns.find(Header.read("sku,cost,currency,price,target_margin"))
  (rate, largest) =
    each(("1", "1000000000"), ("1000000", "1000"), ("0.01", "100000000000"), ("8", "125000000"))
  known_rates = Rates.read("currency,rate\nX,{rate}")
  expect read_rows("\nA,{largest},X,2,40", columns, known_rates).items.size == 1
  expect read_rows("\nA,{largest}.0001,X,2,40", columns, known_rates) fails Mistake { line: 2, .. }
}

test "rows of every spelling are read as the plain reader does" (seed: u64, count: u8) {
  (text, columns) = any_rows(seed, count % 140)
  expect read_rows(text, columns, some_rates()) == catalog.read_rows(text, columns, some_rates())
}

test "a cell may have any size, and blank rows may be anywhere" {
  header = Header.read("category,sku,cost,currency,price,target_margin")
  columns = Columns.find(header, needs_category: each(false, true))
  blank = each("", "\n", ",,,,,\r\n", "\"\",,\n\n")
  rows = List.filled_by(
    180,
    n => "{"x".repeat(n)},S{n},{n},USD,2,40\n{if n % 3 == 0 { blank } else { "" }}",
  )
  expect_as_plain("\n" + blank.repeat(70) + rows.join(""), columns, some_rates())
}

test "the shortest row is read" {
  columns = Columns.find(Header.read("cost,price,target_margin,currency,sku"))
  text = each("\n1,2,3,U,A", "\n\"1\",2,3,U,A\r\n", "\n1,2,3,U,", "\n,,,,", "\n1,2", "\n", "")
  expect_as_plain(text, columns, Rates.read("currency,rate\nU,1"))
}

test "damaged rows are read or refused just as by the plain reader" {
  known_rates = some_rates()
  for seed in 0..12 {
    (text, columns) = any_rows(u64(seed), 3)
    for at in 1..text.size {
      for replacement in [
        [],
        copy ",".bytes,
        copy "\n".bytes,
        copy "\r".bytes,
        copy "\"".bytes,
        copy "9".bytes,
        copy ".".bytes,
        [0xff],
      ] {
        damaged = concat([text[..at], replacement, text[at + 1..]])
        expect_as_plain(damaged, columns, known_rates)
      }
    }
  }
}

test "lines that look like items are refused by both readers, wherever their line feed falls" {
  columns = Columns.find(Header.read("sku,name,cost,price,target_margin,currency"))
  line_end = each("\n", "\r\n")
  for size in List.filled_by(600, n => n) + List.filled_by(50, n => 4060 + n) {
    text = "\nA,\"{"x".repeat(size)},1,2,40,USD{line_end}B,y\",1,2,40,EUR{line_end}"
    expect read_rows(text, columns, some_rates()) fails Mistake { line: 2, .. }
  }
}

test "a short row isn't made up for by a long one" {
  columns = Columns.find(Header.read("sku,cost,currency,price,target_margin,name"))
  expect read_rows("\nA,1,USD,2,40\nx,B,1,USD,2,40,y\n", columns, some_rates()) fails Mistake {
    line: 2,
    message: "the row has 5 cells, but the header has 6",
  }
}

test "a row that the plain reader skips or refuses is treated the same" {
  columns = Columns.find(Header.read("sku,cost,currency,price,target_margin"))
  row = each(
    "",
    ",,,,",
    "\"\",1,USD,2,40",
    "  ,1,USD,2,40",
    "\" \",1,USD,2,40",
    " ,,,,",
    "B,-1,USD,2,40",
    "B,x,USD,2,40",
    "B,1,GBP,2,40",
    "B,1,\"GBP\",2,40",
    "B,1,USD,2.999,40",
    "B,1,USD,1000000000.01,40",
    "B,1,USD,2,100",
    "B,1,USD,2,1e2",
    "B,1000000000.0001,USD,2,40",
    "B,1,USD,2,40\r\r",
    "B,1,USD,2",
  )
  text = "\nFIRST-ROW,1,USD,2,40\n{row}\n"
  expect_as_plain(text, columns, some_rates())
  expect (read_rows(text, columns, some_rates()).items.size catch e { -e.line })
    == if row is "" | ",,,," { 1 } else { -3 }
}

test "every spelling is tried in each run of the tests" {
  for seed in 0..50 {
    (text, columns) = any_rows(u64(seed), 10)
    expect read_rows(text, columns, some_rates()).items.size == 10
    expect_as_plain(text, columns, some_rates())
  }
}

test "blank rows under a very wide header don't overflow the count of cells" {
  columns = Columns {
    sku: 0,
    cost: 0,
    currency: 0,
    price: 0,
    target_margin: 0,
    width: 71_499_008_037_633_921,
  }

  expect read_rows("\n".repeat(130), columns, some_rates()).items.is_empty()
}
