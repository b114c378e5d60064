import csv
import random
import ./helpers { catalog_header, policies_of }
import ./plain
import ./pricing { Settings }
import ./tally { Counts }

table Line    | text: Str {
  changed     | "#,1,USD,1.80,40\n"
  at_best     | "#,3,USD,4.99,40\r\n"
  held        | "#,1.50,USD,2.99,60\n"
  for_review  | "#,9,USD,1.99,40\n"
  no_cost     | "#,0,USD,20.99,40\n"
  two_lines   | "\"#,\n\"\"\",1,USD,1.80,40\n"
  misleading  | "\"#,\n,\n\",1,USD,1.80,40\n"
  after_mark  | "\u{feff}#,1,USD,1.80,40\n"
  blank       | "\n"
  padded      | " #  ,1,USD,1.80,40\n"
  same_sku    | "same,1,USD,1.80,40\n"
  same_padded | "same ,1,USD,1.80,40\n"
  no_rate     | "#,1,EUR,1.80,40\n"
  stray_quote | "#\",1,USD,1.80,40\n"
}

// The lines before this one have no mistake.
const valid_lines = Int(Line.same_sku)

const options = Settings { min_margin: 20, max_move: 20, endings: [99] }

fn reprice_in_memory(
  file: [u8],
  piece_size: Size,
  policies: Policies = policies_of(options),
) -> Text {
  known_rates = Rates.read("currency,rate\nUSD,1")
  (reports, tally) = reprice(
    Source.of(copy file),
    known_rates,
    policies,
    none,
    List<Report>(),
    (edit all, piece) => all.push(piece),
    piece_size,
  )
  changes = reports.flat_map(each => each.changes).utf8_lossy()
  held = reports.flat_map(each => each.held).utf8_lossy()
  review = reports.flat_map(each => each.review).utf8_lossy()
  "{changes}held:\n{held}review:\n{review}{tally.counts.summary()}"
}

fn outcome(file: Str, piece_size: Size) -> Text {
  reprice_in_memory(file, piece_size) catch Mistake(e) { "line {e.line}: {e.message}" }
}

test "where the catalog is cut makes no difference" (
  lines: List<Line>,
  size: u8,
  is_cut_short: Bool,
) {
  var file = "{catalog_header}"
  for at, line in lines { file.add(line.text.replace("#", "{at}")) }
  if is_cut_short { file.truncate(file.size - 1) }
  expect outcome(file, Int(size) + 1) == outcome(file, file.size)
}

// The plain reader and the plain version, with no pieces, batches or fingerprints.
fn plain_outcome(
  rows: Str,
  header: Str = catalog_header,
  policies: Policies = policies_of(options),
) -> Text {
  columns = Columns.find(sheet.Header.read(header), policies.has_categories())
  found = catalog.read_rows("\n{rows}", columns, Rates.read("currency,rate\nUSD,1"))
  var changes = "", held = "", review = "", counts = Counts {}
  for at, item in found.items {
    sku = found.skus[at]
    if found.skus[..at].any(earlier => earlier.trim_chars(" ") == sku.trim_chars(" ")) {
      fail Mistake { line: 0, message: "a repeat" }
    }

    spelled = if sku.find_in(sheet.needs_quotes) is none {
      sku
    } else {
      "\"{sku.replace("\"", "\"\"")}\""
    }

    category = if policies.has_categories() { found.categories[at] } else { "" }
    decision = plain.decide(item, policies.at(policies.number_of(category)))
    why = "{decision.target},{decision.lowest},{decision.highest},{decision.reason.name}\n"
    if item.cost == 0 {
      review.add("{spelled},{item.price},,,,no_cost\n")
      counts.for_review += 1
    } else if decision.reason.needs_review {
      review.add("{spelled},{item.price},{why}")
      counts.for_review += 1
    } else if decision.price != item.price {
      changes.add("{spelled},{item.price},{decision.price},{why}")
      counts.changed += 1
    } else if decision.reason is :min_margin | :max_drop | :max_rise {
      held.add("{spelled},{item.price},{why}")
      counts.held += 1
    } else {
      counts.at_best += 1
    }
  }

  "{changes}held:\n{held}review:\n{review}{counts.summary()}"
}

test "a run reports each row once, or refuses the catalog, as a plain one does" (
  picks: List<u8>,
  extra: List<Line>,
  size: u8,
) {
  // Most of the lines are valid, so that long catalogs aren't all refused.
  lines = picks.map(pick => Line.all[Int(pick) % valid_lines]) + extra.first_items(2)
  var rows = ""
  for at, line in lines { rows.add(line.text.replace("#", "{at}")) }
  file = "{catalog_header}{rows}"
  expected = plain_outcome(rows) catch Mistake(_) {
    expect reprice_in_memory(file, Int(size) + 1) fails Mistake { .. }
    return
  }

  expect reprice_in_memory(file, Int(size) + 1) == expected
}

const some_rows = [
  `,,5.00,,60,`,
  `,,3.30,,,"29,79"`,
  `,3.30,4.10,,,15`,
  `tools,,,35,,`,
  `tools,4,9,,5,00`,
  `Tools,,,,,`,
  `"12"" pipes",,,0,90,97`,
  `"12"""" pipes",,,50,,`,
].join("\n")

test "each item of a batch gets its own category's policy, however that's spelled" (
  picks: List<(u8, u8, u8)>,
  size: u8,
  has_huge_target: Bool,
) {
  categories = ["", "tools", `"tools"`, "Tools", "tool", `"12"" pipes"`, `"12"""" pipes"`]
  header = "sku,cost,currency,price,target_margin,category\n"

  // A huge target leaves its whole batch to the plain version.
  var rows = if has_huge_target { "H,1000000000,USD,5,99.99,tools\n" } else { "" }
  for at, (category, cost, price) in picks {
    amounts = "{pricing.Money.units(2 * Int(cost))},USD,{pricing.Money.units(200 + 2 * Int(price))}"
    rows.add("{at},{amounts},30,{categories[Int(category) % categories.size]}\r\n")
    if at % 5 == 0 { rows.add(",,,,,\n") }
  }

  policies = policies_of(options, some_rows)
  expect reprice_in_memory(header + rows, 16 * Int(size) + 1, policies)
    == plain_outcome(rows, header, policies)
}

// Each is a cell, and the number of the names that it's nearly the same as.
const spelled_categories: List<(Text, Int)> = [
  ("tools", 0),
  ("Tools", 0),
  ("\" TOOLS  \"", 0),
  ("too ls", 1),
  ("tools\t", 2),
  ("Décor", 3),
  ("dÉcor", 4),
  ("déCOR ", 3),
  (`"12"" pipes"`, 5),
  (`"12"" Pipes "`, 5),
  (" ", 6),
  ("  ", 6),
]

test "a category is refused just if no row names it, and one names another that's nearly it" (
  named: List<u8>,
  pick: u8,
  earlier: u8,
  size: u8,
) {
  all = spelled_categories
  rows = named.first_items(4).map(each => all[Int(each) % all.size])
  (cell, group) = all[Int(pick) % all.size]
  policies = policies_of(options, rows.map(row => "{row.0},,,,,\n").join(""))
  file = "sku,cost,currency,price,target_margin,category\n"
    + List.filled_by(earlier, n => "{n},1,USD,2,40,\n\n").join("")
    + "A,{Int(pick) / 128},USD,2,40,{cell}\n"
  if rows.any(row => row.1 == group) and not rows.any(row => row.0 == cell) {
    expect reprice_in_memory(file, 16 * Int(size) + 1, policies) fails Mistake {
      line: 2 + 2 * Int(earlier),
      ..,
    }
  } else {
    expect reprice_in_memory(file, 16 * Int(size) + 1, policies) succeeds
  }
}

test "a nearly right category is told each spelling that the policies have" {
  file = "sku,cost,currency,price,target_margin,category\nA,1,USD,2,40,TOOLS\n"
  expect reprice_in_memory(file, 100, policies_of(options, some_rows)) fails Mistake {
    line: 2,
    message: `the category "TOOLS" should be spelled "tools" or "Tools", or have a policy row`,
  }
}

// Items with their columns in any order, from an export that writes each name as it is.
fn careless_export(seed: u64, names: [Str]) -> Text {
  var rng = random.new(seed), order = [0, 1, 2, 3, 4, 5]
  rng.shuffle(edit order)
  line_end = ["\n", "\r\n"][rng.below(2)]
  header = ["sku", "name", "cost", "currency", "price", "target_margin"]
  var file = order.map(at => header[at]).join(",")
  for row, name in names {
    cells: List<Text> = ["{row}", name, "{1 + row % 7}", "USD", "{2 + row % 9}.99", "40"]
    file.add(line_end + order.map(at => cells[at]).join(","))
  }

  if rng.below(2) == 0 { file + line_end } else { file }
}

test "whatever quotes the names have, each item gets its own price or the catalog is refused" (
  seed: u64,
  count: u8,
  quoted: List<(u8, u8)>,
  size: u8,
) {
  odd_names = [`"Best mug`, `Nail 2"`, `"`, `""`, `"Pan"`, `12"" pipe`]
  var names = List.filled(Int(count) + 1, "Mug"[..])
  expected = reprice_in_memory(careless_export(seed, names), 1000)
  for (row, pick) in quoted.first_items(4) {
    names[Int(row) % (Int(count) + 1)] = odd_names[Int(pick) % odd_names.size]
  }

  found = reprice_in_memory(careless_export(seed, names), 16 * Int(size) + 1) catch Mistake(_) {
    return
  }

  expect found == expected
}

test "a row that spans lines is refused just if its first and last lines both look like items" {
  // Each has the header's six cells only if it's `true`, with a known currency in the fourth.
  (first, is_first_alike) = each(
    (`A,"x,1,USD,2,40`, true),
    (`A,",,USD,,`, true),
    (`A,"x,1,EUR,2,40`, false),
    (`A,"x,1, USD,2,40`, false),
    (`A,"x,1,USD,2`, false),
    (`A,"x,1,USD,2,40,`, false),
    (`A,"x,USD,1,2,40`, false),
  )
  (last, is_last_alike) = each(
    (`C,y",1,USD,2,40`, true),
    (`y",1,USD,2,40`, false),
    (`C,D,y",1,USD,2,40`, false),
    (`C,y",1,"USD",2,40`, false),
  )
  between = each("", "\n", "B,z,1,USD,2,40\r\n")
  earlier = each(0, 63, 64)
  rows = List.filled_by(earlier, n => "{n},\"a\nb\rc\",1,USD,2,40\n").join("")
  file = "sku,name,cost,currency,price,target_margin\n{rows}{first}\n{between}{last}"
  if is_first_alike and is_last_alike {
    expect reprice_in_memory(file, each(7, 5000)) fails Mistake { line: 2 + 2 * earlier, .. }
  } else {
    expect reprice_in_memory(file, each(7, 5000)) succeeds
  }
}

test "a category is used if an item in any piece has it" {
  rows = "A,1,USD,2,40,first\nB,0,USD,2,40,free\n,,,,,\nC,1,USD,2,40,other\nD,1,USD,2,40,last"
  named = ["last", "typo", "free", "First", "first", "typo"]
  policies = policies_of(options, named.map(name => "{name},,,,,\n").join(""))
  (_, tally) = reprice(
    Source.of(concat(["sku,cost,currency,price,target_margin,category\n", rows])),
    Rates.read("currency,rate\nUSD,1"),
    policies,
    none,
    0,
    (_, _) => {},
    each(1, 20, 1000),
  )
  expect tally.unused_categories(policies) == ["typo", "First"]
}

test "any spelling of zero is no cost" {
  zero = each("0", "00", "0.", ".0", "0.0000", "0.00000", "-0.00", "+0", "0E-10", " 0 ", "\"0\"")
  expect outcome("{catalog_header}Z,{zero},USD,20.99,40\n", 100)
    .starts_with("held:\nreview:\nZ,20.99,,,,no_cost\n1 item")
}

test "a mistake in a later piece has its line in the whole file" {
  rows = "\"A\nB\",1,USD,2,40\n\nC,1,USD,2,40\n"
  piece_size = each(1, 20, 1000)
  expect outcome("{catalog_header}{rows}D,1,EUR,2,40\n", piece_size)
    == "line 6: the currency has no exchange rate"
  expect outcome("{catalog_header}{rows}C,1,USD,2,40\n", piece_size)
    == "line 6: the sku C is on an earlier line too"
}

test "a damaged catalog is repriced or refused, and never causes a panic" (
  position: u16,
  new_byte: u8?,
) {
  var file = concat([
    catalog_header,
    Line.all[..valid_lines].map(line => line.text.replace("#", line.name)).join(""),
  ])
  at = Int(position) % file.size
  if new_byte is some(byte) { file[at] = byte } else { file.truncate(at) }
  _ = reprice_in_memory(file, 40) catch Mistake(e) {
    expect 1 <= e.line <= 15
    return
  }
}

test "lines inside a very long cell aren't taken for rows" {
  line = each("A,1,USD,1.80,40\n", "no line feed")
  file = "{catalog_header}\"Was:\n{line.repeat(1500)}\",1,USD,1.80,40\nB,9,USD,1.99,40\n"
  expect outcome(file, 3000) == outcome(file, file.size)
  expect outcome(file, 3000)
    .ends_with("2 items: 1 changed, 0 already at the best price, 0 held by a limit, 1 for review")
}

test "any SKU reads back as it was, and has quotes only if it needs them" (sku: Text) {
  quoted = "\"{sku.replace("\"", "\"\"")}\""
  reports = outcome("{catalog_header}{quoted},1,USD,1.80,40\n", 100)
  if sku.bytes.all(byte => byte == ' ') {
    expect reports == "line 2: the sku is empty"
    return
  }

  lines = sku.split('\n').map(line => line.split(',').list())
  if lines.size > 1 and lines[0] is [_, _, "USD", _, _] and lines[lines.size - 1].size == 1 {
    expect reports.starts_with("line 2: the row spans lines")
    return
  }

  spelled = if sku.find_in(sheet.needs_quotes) is none { sku } else { quoted }
  expect reports.starts_with("{spelled},1.80,1.99,1.67,1.44,2.16,target\nheld:\nreview:\n1 item")
  expect csv.rows("x,{reports}", ',')[0][1] == sku
}

test "a SKU of any size is known again, wherever it is and however it's quoted" {
  sku = "0123456789".repeat(30).first_bytes(each(1, 7, 8, 9, 16, 17, 33, 64, 65, 300))
  rows = "{sku},1,USD,2,40\n{sku}x,1,USD,2,40\nx{sku},1,USD,2,40\n\"{sku}\",1,USD,2,40"
  expect outcome(catalog_header + rows, each(1, 2000))
    == "line 5: the sku {sku} is on an earlier line too"
}

test "an importer that trims SKUs finds each one once, and nothing else is refused" (
  picks: List<(u8, u8, u8)>,
  earlier: u8,
  size: u8,
) {
  long = "0123456789".repeat(7)
  names = ["", "A", "a", "A\t", "A B", "A  B", "A,B", "\"", "\" A\"", "1234567", long[..60], long]
  var file = "{catalog_header}", changes = "", refused_at: Int? = none, seen = Set<Text>()
  for row in 0..Int(earlier) { file.add("{row}x,3,USD,4.99,40\n") }
  for row, (pick, before, after) in picks.first_items(4) {
    name = names[Int(pick) % names.size]
    sku = " ".repeat(Int(before) % 3) + name + " ".repeat([0, 0, 1, 9, 70][Int(after) % 5])
    quoted = "\"{sku.replace("\"", "\"\"")}\""
    spelled = if sku.find_in(sheet.needs_quotes) is none { sku } else { quoted }
    file.add("{if pick >= 128 { quoted } else { spelled }},1,USD,1.80,40\n")
    changes.add("{spelled},1.80,1.99,1.67,1.44,2.16,target\n")
    if name == "" or seen.has(name) {
      refused_at = 2 + Int(earlier) + row
      break
    }

    seen.add(name)
  }

  if refused_at is some(line) {
    expect reprice_in_memory(file, 16 * Int(size) + 1) fails Mistake { line, .. }
  } else {
    expect reprice_in_memory(file, 16 * Int(size) + 1).starts_with("{changes}held:")
  }
}
