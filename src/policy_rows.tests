import ./helpers { policies_header }

test "columns come in any order, among others, and each cell is spelled as it is elsewhere" {
  rows = PolicyRows.read("""
    endings,note,max_move,min_margin,below_price,from_price,category
    ".29, 99",cheap, 2.5e1 ,,5,,

    ,,,35,,0.00, Tools
    ,sets nothing,,,,1,garden
    """)
  band = Band { below: 5 }
  expect rows.for_all.max_moves.entries == [Entry { band, value: 25, line: 2 }]
  expect rows.for_all.endings.entries.map(entry => (entry.band, entry.value.cents))
    == [(band, [29, 99])]
  expect rows.by_category.keys().map(name => name.utf8_lossy()) == [" Tools", "garden"]
  expect rows.by_category.get(" Tools".bytes)?.min_margins.entries
    == [Entry { band: Band {}, value: 35, line: 4 }]
}

test "all six columns are needed" {
  name = each("category", "from_price", "below_price", "min_margin", "max_move", "endings")
  expect PolicyRows.read(policies_header.replace(name, "other")) fails Mistake {
    line: 1,
    message: "there's no column named {name}",
  }
}

test "a cell that doesn't fit is a mistake on its line" {
  (row, problem) = each(
    ("a,-1,,,,", Problem.bad_from),
    ("a,1.001,,,,", Problem.bad_from),
    ("a,,1000000000.01,,,", Problem.bad_below),
    ("a,, ,,,", Problem.bad_below),
    (",5.00,5.00,,25,", Problem.no_prices),
    ("a,6,5,,,", Problem.no_prices),
    ("a,,0,,,", Problem.no_prices),
    ("a,,,100,,", Problem.bad_margin),
    ("a,,,35%,,", Problem.bad_margin),
    ("a,0.01,,35,,", Problem.margin_in_band),
    (",,1000000000,0,,", Problem.margin_in_band),
    ("a,,,,10000.01,", Problem.bad_move),
    ("a,,,,-1,", Problem.bad_move),
    ("a,,,,,9", Problem.bad_endings),
    ("a,,,,,\"49,\"", Problem.bad_endings),
  )
  expect PolicyRows.read("\n{policies_header}b,,,,5,\n{row}\n") fails Mistake {
    line: 4,
    message: problem.message,
  }
}

test "two rows can't give the same category and price one setting, even with the same value" {
  (a, b, name) = each(
    ("tools,,20.00,,5,", "tools,19.99,,,5,", "max_move"),
    (",,,20,,", ",0,,20,5,", "min_margin"),
    (",1,10,,,99", ",5,5.01,,5,49", "endings"),
    (",1,,,,99", ",1000000000,,,,99", "endings"),
  )
  expect PolicyRows.read(
    policies_header + each("{a}\n\n{b}", "{b}\nother,,,1,1,99\n{a}")
  ) fails Mistake {
    line: 4,
    message: "an earlier row sets {name} for some of the same items and prices",
  }
}

test "bands may touch, and overlap for another setting or category" {
  other = each("tools,20,,,5,", "tools,,10,,5,", "tools,,,35,,99", "Tools,,,,5,", ",,,,5,")
  expect PolicyRows.read("{policies_header}tools,10,20,,5,\n{other}") succeeds
}
