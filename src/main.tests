// These tests run the real main on a simulated machine.
import file_details
import sim
import tasks
import server/scenarios { CommandResult, check_concurrent, read_file, run_command, write_file }
import ./helpers { catalog_header, policies_header, report_names }

const catalog_file: [u8] = embed "../example/catalog.csv"
const rates_file: [u8] = embed "../example/rates.csv"
const policies_file: [u8] = embed "../example/policies.csv"
const by_category_file: [u8] = embed "../example/by_category.csv"

const example_catalog = catalog_file.utf8_lossy()
const example_rates = rates_file.utf8_lossy()
const example_policies = policies_file.utf8_lossy()
const example_by_category = by_category_file.utf8_lossy()

const inputs = "catalog.csv --rates rates.csv"
const usual = "{inputs} --min-margin 20 --max-move 10 --endings 49,99 --out reports"
const with_policies = "{usual} --policies policies.csv"

// The machine starts with the example's catalog and rates.
fn with_tool(scene: fn()) {
  files = [("catalog.csv", catalog_file), ("rates.csv", rates_file)]
  scenarios.run(main, autostart: false, files: files, scene)
}

fn run_on(catalog: Str, command: Str = usual) -> CommandResult {
  write_file("catalog.csv", catalog)
  run_command(command)
}

fn run_with_policies(catalog: Str, policies: Str) -> CommandResult {
  write_file("policies.csv", policies)
  run_on(catalog, with_policies)
}

// Each is none if its file is missing.
data Reports { changes: Text? = none, held: Text? = none, review: Text? = none }

// The reports that have these lines after their headers.
fn reports_with(changes: Str = "", held: Str = "", review: Str = "") -> Reports {
  Reports {
    changes: report.changes_header + changes,
    held: report.review_header + held,
    review: report.review_header + review,
  }
}

fn saved_reports() -> Reports {
  Reports {
    changes: read_file("reports/changes.csv"),
    held: read_file("reports/held.csv"),
    review: read_file("reports/review.csv"),
  }
}

// Runs the command, which has to succeed, and returns what it saved.
fn reports_for(catalog: Str, command: Str = usual) -> Reports {
  expect run_on(catalog, command).exit_code == 0
  saved_reports()
}

// The run names a mistake in one of its inputs, and the earlier reports stay.
fn expect_refused(catalog: Str, message: Str, command: Str = usual) {
  earlier = reports_for(example_catalog)
  expect run_on(catalog, command) == CommandResult { exit_code: 1, stderr: "reprice: {message}\n" }
  expect saved_reports() == earlier
}

fn set_free_bytes(room: Int) {
  scenarios.main_host().edit_disk(disk => disk.free_bytes = room)
}

// Counts a run's file operations from 1, for as long as `test_at` says that its run got that far.
fn each_file_operation(test_at: fn(Int) -> Bool) {
  for operation in 1..1000 {
    if not test_at(operation) { return }
  }

  panic("a run has fewer file operations than that")
}

// Pauses the usual run for `meanwhile`, just before one of its file operations. The second result
// is none if the run ended sooner.
fn run_with_pause<T: Owned>(
  operation: Int,
  meanwhile: concurrent fn() -> T,
) -> (CommandResult, T?) {
  sim.pause_at_file_operation(operation, 1m, () => run_command(usual), _ => meanwhile())
}

fn fail_next_disk_call() {
  scenarios.main_host().edit_disk(disk => disk.failing_calls = [0])
}

fn mend_disk() {
  scenarios.main_host().edit_disk(disk => disk.failing_calls = [])
}

test "the README's example" with scenarios {
  with_tool(() => {
    expect run_command(usual) == CommandResult {
      stdout: "7 items: 4 changed, 1 already at the best price, 0 held by a limit, 2 for review\n",
    }

    expect read_file("reports/changes.csv") == """
      sku,old_price,new_price,target_price,lowest_allowed,highest_allowed,reason
      MUG-1,10.49,9.99,10.03,9.45,11.53,target
      TEA-2,10.99,10.49,9.58,10.18,12.08,min_margin
      POT-3,44.99,48.99,55.48,40.50,49.48,max_rise
      TIN-4,7.99,7.49,4.20,7.20,8.78,max_drop

      """
    expect read_file("reports/held.csv") == report.review_header
    expect read_file("reports/review.csv") == """
      sku,price,target_price,lowest_allowed,highest_allowed,reason
      KET-6,64.99,96.74,78.61,71.48,margin_out_of_reach
      BAG-7,2.25,2.25,2.03,2.47,no_ending_in_range

      """
  })
}

test "the README's policies, in either order, on its example and on more items" with scenarios {
  rows = example_policies.lines()[1..].map(row => "{row}\n") + ["Tools,,,,,\n"]
  policies = policies_header + each(rows, rows.reversed()).join("")
  more = """
    E,kitchen,1.50,USD,3.79,60
    F,,60.24,USD,99.99,40
    G,tools,7.00,USD,10.99,30
    H,clearance,110.00,USD,110.97,0
    I,tools,1.50,USD,3.79,60
    J,Tools,7.00,USD,9.99,30
    K,tools,8.00,USD,9.99,30
    L,clearance,0,USD,9.99,30
    """
  with_tool(() => {
    write_file("policies.csv", example_policies)
    expect_refused(
      example_by_category + more,
      `catalog.csv, line 11: the category "Tools" should be spelled "tools", or have a policy row`,
      with_policies,
    )

    expect run_with_policies(example_by_category + more, policies) == CommandResult {
      stdout: "12 items: 4 changed, 4 already at the best price, 2 held by a limit, 2 for review\n",
    }

    expect read_file("reports/changes.csv") == report.changes_header + """
      A,2.99,3.49,3.75,2.25,3.73,max_rise
      B,95.99,99.99,100.40,86.40,105.58,target
      C,10.49,10.99,10.00,10.77,11.53,min_margin
      D,149.99,110.97,110.00,110.00,224.98,min_margin

      """
    expect read_file("reports/held.csv") == report.review_header + """
      G,10.99,10.00,10.77,12.08,min_margin
      H,110.97,110.00,110.00,166.45,min_margin

      """
    expect read_file("reports/review.csv") == report.review_header + """
      K,9.99,11.43,12.31,10.98,margin_out_of_reach
      L,9.99,,,,no_cost

      """
  })
}

test "rows for all need no category column, and a price may land in another band" with scenarios {
  catalog = """
    sku,cost,currency,price,target_margin
    A,60.00,USD,100.00,40
    B,59.70,USD,99.49,40
    C,120.00,USD,199.00,40
    D,4.50,USD,5.00,25
    E,4.50,USD,4.99,25
    F,30.18,USD,49.99,40
    """
  rows = ",100.00,200.00,,,00\n,200.00,,,,95\n,,5.00,,25,\n,50.00,50.90,,,95\n"
  with_tool(() => {
    expect run_with_policies(catalog, policies_header + rows) == CommandResult {
      stdout: "6 items: 2 changed, 3 already at the best price, 0 held by a limit, 1 for review\n",
    }

    expect saved_reports() == reports_with(
      changes: "C,199.00,200.95,200.00,179.10,218.90,target\n"
        + "E,4.99,5.99,6.00,5.63,6.23,target\n",
      review: "D,5.00,6.00,5.63,5.50,margin_out_of_reach\n",
    )
  })
}

test "a category that no item has is named once, and only by a run that succeeds" with scenarios {
  catalog = "sku,category,cost,currency,price,target_margin\nC,tools,7.00,USD,9.99,30\n"
  policies = "{policies_header}tolls,0,,35,,\ntools,,,,,\ntools ,,,,5,\ntolls,,,,5,\n"
  with_tool(() => {
    expect run_with_policies(catalog, policies) == CommandResult {
      stdout: "1 item: 0 changed, 1 already at the best price, 0 held by a limit, 0 for review\n",
      stderr: """
        reprice: the policies name the category tolls, but no item has it
        reprice: the policies name the category "tools ", but no item has it

        """,
    }

    set_free_bytes(0)
    result = run_command(with_policies)
    expect result.exit_code == 3 and not result.stderr.contains("tolls")
  })
}

test "policies with only a header change nothing" with scenarios {
  with_tool(() => {
    expected = (run_command(usual), saved_reports())
    expect (run_with_policies(example_catalog, policies_header), saved_reports()) == expected
  })
}

test "a mistake in the policies is named even if no item uses its row, and costs no report"
    with scenarios {
  (policies, message) = each(
    (
      "{example_policies}tools,,20.00,,5,\ntools,19.99,,,5,\n",
      "line 7: an earlier row sets max_move for some of the same items and prices",
    ),
    (
      "{policies_header}tools,,,,15,\ngarden,10.00,,35,,\n",
      "line 3: min_margin can only be set on a row that covers all prices",
    ),
    ("{policies_header},5.00,5.00,,25,\n", "line 2: from_price must be under below_price"),
    ("", "line 1: there's no header"),
  )
  with_tool(() => {
    write_file("policies.csv", policies)
    expect_refused(example_by_category, "policies.csv, {message}", with_policies)
  })
}

test "a row that names a category needs that column in the catalog" with scenarios {
  catalog = catalog_header + each("", "A,1.50,USD,2.99,60\n")
  with_tool(() => {
    write_file("policies.csv", each(example_policies, "{policies_header}tools,,,,,"))
    expect_refused(catalog, "catalog.csv, line 1: there's no column named category", with_policies)
  })
}

const rivals_header = "sku,cost,currency,price,target_margin,rival_price\n"

test "a rival's price under the target is matched" with scenarios {
  rows = """
    A,12.00,USD,19.99,40,18.99
    B,12.00,USD,17.99,40,18.49
    C,12.00,USD,18.99,40,24.99
    D,12.00,USD,18.99,40,
    E,12.00,USD,18.99,40,18.99
    F,12.00,USD,19.99,40,19.49
    """
  changes = """
    A,19.99,18.99,18.99,18.00,21.98,rival
    B,17.99,18.49,18.49,16.20,19.78,rival
    C,18.99,19.99,20.00,17.10,20.88,target
    D,18.99,19.99,20.00,17.10,20.88,target
    F,19.99,19.49,19.49,18.00,21.98,rival

    """
  with_tool(() => {
    expect run_on(rivals_header + rows) == CommandResult {
      stdout: "6 items: 5 changed, 1 already at the best price, 0 held by a limit, 0 for review\n",
    }

    expect saved_reports() == reports_with(changes)
  })
}

test "with no rival's price under their targets, items get the reports that they would without the column"
    with scenarios {
  rows = """
    A,12.00,USD,19.99,40,
    B,12.00,USD,19.99,40,0
    C,12.00,USD,19.99,40,0.00
    D,12.00,USD,19.99,40,20.00
    E,12.00,USD,19.99,40,20.49
    F,12.00,USD,20.49,40,20.49
    G,1.50,USD,2.99,60,3.99
    """
  with_tool(() => {
    without = reports_for(rivals_header.replace("rival_price", "other") + rows)
    expect run_on(rivals_header + rows) == CommandResult {
      stdout: "7 items: 1 changed, 5 already at the best price, 1 held by a limit, 0 for review\n",
    }

    expect saved_reports() == without
  })
}

test "a rival's price is in the store's currency, and its column may come first" with scenarios {
  rows = """
    20.99,A,12.00,EUR,20.99,40
    "20.49",B,12.00,EUR,20.49,40
     19.99 ,C,12.00,EUR,19.99,40
    21.99,D,12.00,EUR,21.49,40
    20.99,E,12.00,EUR,21.49,40
    """
  with_tool(() => {
    expect run_on("rival_price,sku,cost,currency,price,target_margin\n" + rows) == CommandResult {
      stdout: "5 items: 1 changed, 4 already at the best price, 0 held by a limit, 0 for review\n",
    }

    expect read_file("reports/changes.csv")
      == report.changes_header + "E,21.49,20.99,20.99,19.35,23.63,rival\n"
  })
}

test "a rival's price is matched under its item's own policy" with scenarios {
  catalog = """
    sku,category,cost,currency,price,target_margin,rival_price
    A,kitchen,1.50,USD,3.79,60,3.29
    B,kitchen,66.00,USD,109.99,40,99.49
    C,tools,6.00,USD,11.99,50,10.99
    D,clearance,10.00,USD,19.97,50,11.97
    E,clearance,10.00,USD,12.97,50,12.97
    """
  with_tool(() => {
    expect run_with_policies(catalog, example_policies) == CommandResult {
      stdout: "5 items: 4 changed, 1 already at the best price, 0 held by a limit, 0 for review\n",
    }

    expect read_file("reports/changes.csv") == report.changes_header + """
      A,3.79,3.29,3.29,2.85,4.73,rival
      B,109.99,99.49,99.49,99.00,120.98,rival
      C,11.99,10.99,10.99,10.80,13.18,rival
      D,19.97,11.97,11.97,10.00,29.95,rival

      """
  })
}

test "the endings and limits outrank a rival's price, and the reports say which did"
    with scenarios {
  rows = """
    F,12.00,USD,19.99,40,18.95
    G,12.00,USD,15.99,40,13.99
    H,12.00,USD,19.99,40,16.99
    I,12.00,USD,15.99,40,18.99
    J,12.00,USD,18.95,40,18.95
    K,12.00,USD,18.99,40,18.95
    L,12.00,USD,15.49,40,13.99
    M,12.00,USD,12.99,40,12.99
    N,0,USD,19.99,40,18.99
    """
  changes = """
    F,19.99,18.99,18.95,18.00,21.98,target
    G,15.99,15.49,13.99,15.00,17.58,min_margin
    H,19.99,18.49,16.99,18.00,21.98,max_drop
    I,15.99,17.49,18.99,15.00,17.58,max_rise
    J,18.95,18.99,18.95,17.06,20.84,target

    """
  with_tool(() => {
    expect run_on(rivals_header + rows) == CommandResult {
      stdout: "9 items: 5 changed, 1 already at the best price, 1 held by a limit, 2 for review\n",
    }

    expect saved_reports() == reports_with(
      changes,
      held: "L,15.49,13.99,15.00,17.03,min_margin\n",
      review: "M,12.99,12.99,15.00,14.28,margin_out_of_reach\nN,19.99,,,,no_cost\n",
    )
  })
}

test "a rival's price that isn't valid is named with its line, and costs no report" with scenarios {
  (rows, line) = each(
    ("A,12.00,USD,19.99,40,18.99\nB,12.00,USD,19.99,40,n/a\n", 3),
    ("A,12.00,USD,19.99,40,24.999\n", 2),
    ("A,12.00,USD,19.99,40,\nB,12.00,USD,19.99,40,\nC,12.00,USD,19.99,40,-18.99\n", 4),
  )
  message = "rival_price must be empty, or from 0 to 1000000000, with at most 2 decimal places"
  with_tool(() => expect_refused(rivals_header + rows, "catalog.csv, line {line}: {message}"))
}

test "stray quotes that make one row of several items are refused" with scenarios {
  catalog = """
    sku,name,cost,currency,price,target_margin
    A,"Best mug,12.00,USD,19.99,40
    B,Pan,30.00,USD,44.99,40
    C,Nail 2",2.10,USD,3.79,40

    """
  message = "the row spans lines that look like separate items, so a quote may be out of place"
  with_tool(() => expect_refused(catalog, "catalog.csv, line 2: {message}"))
}

test "other cells with line breaks are welcome" with scenarios {
  catalog = """
    sku,name,cost,currency,price,target_margin
    A,"Mug in red, green, blue, black, white
    Sizes S, M",12.00,USD,18.99,40
    a,"Was:
    B,Pan,30.00,USD,44.99,40
    Now cheaper",12.00,USD,19.99,40
    B  ,"Pan,30.00,USD,44.99,40
    with a lid",1.50,USD,2.99,60
    B 1,Tin,0,EUR,7.99,40

    """
  with_tool(() => {
    expect run_on(catalog) == CommandResult {
      stdout: "4 items: 1 changed, 1 already at the best price, 1 held by a limit, 1 for review\n",
    }

    expect saved_reports() == reports_with(
      changes: "A,18.99,19.99,20.00,17.10,20.88,target\n",
      held: "B  ,2.99,3.75,2.70,3.28,max_rise\n",
      review: "B 1,7.99,,,,no_cost\n",
    )
  })
}

test "a column that's nearly rival_price is refused" with scenarios {
  with_tool(
    () => expect_refused(
      "sku,cost,currency,price,target_margin,Rival_Price\nA,12.00,USD,19.99,40,18.99\n",
      `catalog.csv, line 1: the column "Rival_Price" should be spelled "rival_price"`,
    )
  )
}

test "a category that's only nearly one of the policies' is refused" with scenarios {
  category = each("Tools", "tools ")
  catalog = """
    sku,category,cost,currency,price,target_margin
    A,tools,7.00,USD,10.49,30
    B,Kitchen,7.00,USD,10.49,30
    C,kitchen,7.00,USD,10.49,30
    D,{category},7.00,USD,10.49,30
    """
  message = "the category \"{category}\" should be spelled \"tools\", or have a policy row"
  with_tool(() => {
    write_file("policies.csv", example_policies)
    expect_refused(catalog, "catalog.csv, line 5: {message}", with_policies)
  })
}

test "margins that look like fractions are read as they're written, with a warning" with scenarios {
  catalog = """
    sku,cost,currency,price,target_margin
    A,12.00,USD,19.99,0.4
    B,12.00,USD,19.99,40
    C,12.00,USD,14.99,0
    D,12.00,USD,15.49,1
    E,0,USD,9.99,0.99
    """
  with_tool(() => {
    expect run_on(catalog) == CommandResult {
      stdout: "5 items: 2 changed, 1 already at the best price, 1 held by a limit, 1 for review\n",
      stderr: "reprice: 2 items have a target margin under 1%; 40% is written 40\n",
    }

    expect read_file("reports/changes.csv") == report.changes_header + """
      A,19.99,18.49,12.05,18.00,21.98,max_drop
      C,14.99,15.49,12.00,15.00,16.48,min_margin

      """
  })
}

// Each is a cell, and whether it's above 0 and under 1.
const margin_cells: List<(Text, Bool)> = [
  ("0", false),
  ("0.00", false),
  ("0.01", true),
  ("0.4", true),
  (" .4 ", true),
  ("\"4e-1\"", true),
  ("0.99", true),
  ("1", false),
  ("1.01", false),
  ("40", false),
]

test "the warning counts each item whose margin is above 0 and under 1, once the reports are saved" (
  picks: List<u8>,
  copies: u8,
) with scenarios {
  var catalog = "{catalog_header}", count = 0
  for again in 0..=Int(copies) % 20 {
    for at, pick in picks {
      (cell, is_small) = margin_cells[Int(pick) % margin_cells.size]
      catalog.add(
        "{again}-{at},{pick % 3},USD,2.99,{cell}\n{if pick % 7 == 0 { "\n" } else { "" }}"
      )
      count += Int(is_small)
    }
  }

  warning = match count {
    0 => ""
    1 => "reprice: 1 item has a target margin under 1%; 40% is written 40\n"
    else =>
      "reprice: {count.with_commas()} items have a target margin under 1%; 40% is written 40\n"
  }

  with_tool(() => {
    saved = run_on(catalog)
    expect (saved.exit_code, saved.stderr) == (0, warning)

    set_free_bytes(0)
    unsaved = run_command(usual)
    expect unsaved.exit_code == 3 and not unsaved.stderr.contains("margin")
  })
}

test "a space doesn't hide a repeated or an empty SKU" with scenarios {
  (rows, message) = each(
    ("B,12.00,USD,18.99,40\nA ,2.10,USD,3.79,40\n", "line 4: the sku A is on an earlier line too"),
    (" ,2.10,USD,3.79,40\n", "line 3: the sku is empty"),
  )
  catalog = "{catalog_header}A,12.00,USD,18.99,40\n{rows}"
  with_tool(() => expect_refused(catalog, "catalog.csv, {message}"))
}

test "an empty catalog gets empty reports" with scenarios {
  with_tool(() => {
    expect run_on("sku,cost,currency,price,target_margin") == CommandResult {
      stdout: "0 items: 0 changed, 0 already at the best price, 0 held by a limit, 0 for review\n",
    }

    expect saved_reports() == reports_with()
  })
}

test "any report may be the only one with lines" with scenarios {
  (row, changes, held, review) = each(
    ("A,6,USD,10.49,40", "A,10.49,9.99,10.00,9.45,11.53,target\n", "", ""),
    ("A,1.50,USD,2.99,60", "", "A,2.99,3.75,2.70,3.28,max_rise\n", ""),
    ("A,1,USD,2.25,40", "", "", "A,2.25,1.67,2.03,2.47,no_ending_in_range\n"),
  )
  with_tool(() => {
    expect reports_for(catalog_header + row) == reports_with(changes, held, review)
  })
}

test "each limit may hold a price, and only the one nearest its target is the best" with scenarios {
  catalog = """
    sku,cost,currency,price,target_margin
    A,1.50,USD,2.99,60
    B,1.00,USD,3.99,50
    C,8.00,USD,10.49,10
    D,3.00,USD,4.99,40
    """
  with_tool(() => {
    expect run_on(catalog) == CommandResult {
      stdout: "4 items: 0 changed, 1 already at the best price, 3 held by a limit, 0 for review\n",
    }

    expect read_file("reports/held.csv") == """
      sku,price,target_price,lowest_allowed,highest_allowed,reason
      A,2.99,3.75,2.70,3.28,max_rise
      B,3.99,2.00,3.60,4.38,max_drop
      C,10.49,8.89,10.00,11.53,min_margin

      """
  })
}

test "an item with no cost goes to review, and the smallest cost is priced" with scenarios {
  catalog = """
    sku,cost,currency,price,target_margin
    Z,0,USD,20.99,40
    Y,0.0000,EUR,0.49,40
    X,0.00,JPY,0.00,40
    W,0.0001,USD,20.99,40
    """
  with_tool(() => {
    expect run_on(catalog) == CommandResult {
      stdout: "4 items: 1 changed, 0 already at the best price, 0 held by a limit, 3 for review\n",
    }

    expect saved_reports() == reports_with(
      changes: "W,20.99,18.99,0.00,18.90,23.08,max_drop\n",
      review: "Z,20.99,,,,no_cost\nY,0.49,,,,no_cost\nX,0.00,,,,no_cost\n",
    )
  })
}

test "when no price may move, each item is still told apart" with scenarios {
  catalog = """
    sku,cost,currency,price,target_margin
    A,30.00,USD,44.99,45
    B,30.00,USD,45.00,45
    C,3.00,USD,4.99,40
    D,0,USD,4.99,40
    """
  with_tool(() => {
    expect run_on(catalog, usual.replace("--max-move 10", "--max-move 0")) == CommandResult {
      stdout: "4 items: 0 changed, 1 already at the best price, 1 held by a limit, 2 for review\n",
    }

    expect saved_reports() == reports_with(
      held: "A,44.99,54.55,44.99,44.99,max_rise\n",
      review: "B,45.00,54.55,45.00,45.00,no_ending_in_range\nD,4.99,,,,no_cost\n",
    )
  })
}

test "a mistake in any input stops the run before anything is written" with scenarios {
  (file, added, message) = each(
    ("catalog.csv", "X,x,1,CHF,2,40", "line 9: the currency has no exchange rate"),
    ("catalog.csv", "TIN-4,x,1,USD,2,40", "line 9: the sku TIN-4 is on an earlier line too"),
    ("catalog.csv", "Z,z,0,XXX,20.99,40", "line 9: the currency has no exchange rate"),
    ("catalog.csv", "TIN-4,x,0,USD,2,40", "line 9: the sku TIN-4 is on an earlier line too"),
    ("rates.csv", "EUR,1.1", "line 6: EUR has a rate already"),
    ("policies.csv", ",5.00,5.00,,25,", "line 2: from_price must be under below_price"),
  )
  with_tool(() => {
    write_file("policies.csv", policies_header)
    write_file(file, "{read_file(file) else panic("it's there")}{added}\n")
    expect run_command(if file == "policies.csv" { with_policies } else { usual })
      == CommandResult { exit_code: 1, stderr: "reprice: {file}, {message}\n" }
    expect saved_reports() == Reports {}
  })
}

test "endings have two digits each" {
  expect EndingList.read(".99, 00,05,99") == EndingList { cents: [99, 0, 5] }
  expect EndingList.read(each("", "9", ".5", "100", "49,", "-1", "9.99")) is none
}

test "an option that's out of range is refused" with scenarios {
  (options, message) = each(
    ("--min-margin 100 --max-move 10 --endings 99", "--min-margin: must be from 0 to 99.99"),
    ("--min-margin 20 --max-move -1 --endings 99", "--max-move: must be from 0 to 10000"),
    ("--min-margin 20 --max-move 10 --endings 9", "--endings must be two-digit endings"),
  )
  with_tool(() => {
    result = run_command("{inputs} {options} --out reports")
    expect result.exit_code == 2 and result.stderr.contains(message)
  })
}

fn names_in(folder: Path) -> List<Text> {
  scenarios.main_host().run_function(() => io.list_names(folder))
}

test "an option that's given twice is refused, even with the same value" with scenarios {
  (again, name) = each(
    ("--endings 99", "--endings"),
    ("--endings=49,99", "--endings"),
    ("--max-move 10", "--max-move"),
    ("--min-margin 30", "--min-margin"),
    ("--rates rates.csv", "--rates"),
    ("--policies rates.csv --policies rates.csv", "--policies"),
    ("--out reports", "--out"),
    ("-o other", "--out"),
  )
  with_tool(() => {
    before = names_in(".")
    result = run_command("{usual} {again}")
    expect result.exit_code == 2 and result.stdout == ""
    expect result.stderr.contains("{name} was given twice")
    expect names_in(".") == before
  })
}

test "a missing input is reported" with scenarios {
  with_tool(() => {
    command = each(
      usual.replace("catalog.csv", "reports/review.csv"),
      "{usual} --policies reports/review.csv",
    )
    expect run_command(command) == CommandResult {
      exit_code: 2,
      stderr: "reprice: \"reports/review.csv\": no such file or folder\n",
    }
  })
}

test "no report replaces any input, however its path is spelled" with scenarios {
  (input, contents, command) = each(
    ("catalog.csv", example_catalog, usual),
    ("rates.csv", example_rates, usual),
    ("policies.csv", example_policies, with_policies),
  )
  report_path = "reports/{each(report_names)}"
  spelled = each("", "./reports/../") + report_path
  with_tool(() => {
    write_file(report_path, contents)
    expect run_on(example_by_category, command.replace(input, spelled)) == CommandResult {
      exit_code: 2,
      stderr: "reprice: a report would overwrite an input, so choose another folder for --out\n",
    }

    expect read_file(report_path) == contents
  })
}

test "a folder that can't be made is reported" with scenarios {
  with_tool(() => {
    write_file("reports", "a file")
    result = run_command(usual)
    expect result.exit_code == 3 and result.stdout == ""
  })
}

test "a run that saved its reports succeeds, even if nobody reads its counts" with scenarios {
  with_tool(() => {
    run = scenarios.start_command(usual)
    run.close_output()
    expect run.wait_for_exit(1m) == 0
    expect run.stderr()
      .starts_with("reprice: the reports were saved, but the counts weren't printed")
    expect saved_reports() == reports_for(example_catalog)
  })
}

const with_larger_moves = usual.replace("--max-move 10", "--max-move 30")

test "two runs at once leave the reports of one of them" with scenarios {
  set_time_limit(120s)
  with_tool(() => {
    // Only the first run holds this price, so the two differ in every report.
    write_file("catalog.csv", "{example_catalog}A,a,1.50,USD,2.99,60\n")
    check_concurrent(usual, with_larger_moves)
  })
}

fn rewrite_catalog(contents: Str, keeps_time: Bool) {
  host = scenarios.main_host()
  modified = host.run_function(() => io.open("catalog.csv").stat().modified)
  write_file("catalog.csv", contents)
  if keeps_time {
    host.run_function(() => file_details.set_times("catalog.csv", modified, modified))
  }
}

// The two are the same size. The first one's header would give the second one's row a wrong price,
// or a currency with no rate.
test "a catalog that's rewritten during a run is repriced as one version or the other"
    with scenarios {
  first = "{catalog_header}A,6.00,USD,10.49,40\n"
  second = each(
    "sku,price,currency,cost,target_margin\nB,12.49,USD,7.00,40\n",
    "sku,currency,cost,price,target_margin\nB,USD,7.00,12.49,40\n",
  )
  keeps_time = each(false, true)
  with_tool(() => {
    expected = [reports_for(second), reports_for(first)]
    each_file_operation(operation => {
      write_file("catalog.csv", first)
      (result, rewritten) = run_with_pause(operation, () => rewrite_catalog(second, keeps_time))

      expect (operation, result.stderr, result.exit_code) == (operation, "", 0)
      expect expected.has(saved_reports())
      rewritten is not none
    })
  })
}

// From the run's file operation number `start` on, an export adds a row before each of them.
fn run_during_export(start: Int) -> CommandResult {
  run = scenarios.start_command(usual)
  var exported = "{catalog_header}", operation = 1
  for _ in 0..1000 {
    (_, paused) = sim.pause_at_file_operation(
      1,
      1m,
      () => tasks.sleep(1ms),
      _ => if operation >= start { write_file("catalog.csv", exported) },
    )

    if paused is not none {
      exported.add("N{operation},6,USD,10.49,40\n")
      operation += 1
    }

    if run.exit_code() is some(exit_code) {
      return CommandResult { exit_code, stdout: run.stdout(), stderr: run.stderr() }
    }
  }

  panic("a run has fewer file operations than that")
}

const still_changing = CommandResult {
  exit_code: 2,
  stderr: "reprice: \"catalog.csv\": it has changed since it was read\n",
}

test "a catalog that's still being exported is refused, and the earlier reports stay"
    with scenarios {
  with_tool(() => {
    earlier = reports_for(example_catalog)
    expect run_during_export(1) == still_changing
    expect saved_reports() == earlier
  })
}

test "an export that begins at any point of a run, from an empty file, is never repriced"
    with scenarios {
  still_empty = CommandResult {
    exit_code: 1,
    stderr: "reprice: catalog.csv, line 1: there's no header\n",
  }

  with_tool(() => {
    earlier = reports_for(example_catalog)
    each_file_operation(start => {
      write_file("catalog.csv", "")
      result = run_during_export(start)
      expect (start, [still_changing, still_empty].has(result)) == (start, true)
      expect saved_reports() == earlier
      read_file("catalog.csv") != ""
    })
  })
}

test "on a full disk, a catalog with a mistake leaves the earlier reports" with scenarios {
  (added, message) = each(
    ("X,x,1,CHF,2,40", "the currency has no exchange rate"),
    ("TIN-4,x,1,USD,2,40", "the sku TIN-4 is on an earlier line too"),
  )
  with_tool(() => {
    earlier = reports_for(example_catalog)
    write_file("catalog.csv", "{example_catalog}{added}\n")
    set_free_bytes(0)
    expect run_command(usual)
      == CommandResult { exit_code: 1, stderr: "reprice: catalog.csv, line 9: {message}\n" }
    expect saved_reports() == earlier
  })
}

test "however little room there is, a run saves its reports or leaves the earlier ones"
    with scenarios {
  with_tool(() => {
    wanted = reports_for(example_catalog)
    var exit_codes = Set<Int>()
    for room in 0..600 by 25 {
      set_free_bytes(1_000_000)
      earlier = reports_for(example_catalog, with_larger_moves)
      set_free_bytes(room)
      result = run_command(usual)
      exit_codes.add(result.exit_code)
      if result.exit_code == 0 {
        expect saved_reports() == wanted
      } else {
        expect result.stdout == "" and saved_reports() == earlier
      }
    }

    expect exit_codes == Set.of([0, 3])
  })
}

test "a failed write is tried again, and a failed read leaves the earlier reports" with scenarios {
  set_time_limit(120s)
  with_tool(() => {
    wanted = reports_for(example_catalog)
    each_file_operation(operation => {
      earlier = reports_for(example_catalog, with_larger_moves)
      (result, failed) = run_with_pause(operation, () => fail_next_disk_call())

      mend_disk()
      expect [(0, wanted), (2, earlier)].has((result.exit_code, saved_reports()))
      failed is not none
    })
  })
}

fn set_report_modes(mode: Int) {
  scenarios.main_host().run_function(
    () => for name in report_names {
      file_details.chmod("reports/{name}", mode) catch io.Error { reason: :missing, .. } {}
    }
  )
}

// The mode of each file in the reports' folder, hidden or not.
fn modes() -> List<Int> {
  scenarios.main_host().run_function(
    () => io.list_names("reports")
      .filter_map(name => file_details.metadata("reports/{name}", false)?.mode)
  )
}

fn report_modes() -> List<Int?> {
  scenarios.main_host().run_function(
    () => report_names.map(name => file_details.metadata("reports/{name}", false)?.mode)
  )
}

test "private reports and their drafts stay private, whatever happens at any point of a run"
    with scenarios {
  set_time_limit(240s)
  (starts_another, has_failure, rewrites_catalog) =
    each((true, false, false), (false, true, false), (true, true, false), (false, true, true))
  with_tool(() => {
    expect run_command(usual).exit_code == 0
    set_report_modes(0o600)
    each_file_operation(operation => {
      (_, paused) = run_with_pause(operation, () => {
        other = if starts_another { some(scenarios.start_command(usual)) } else { none }
        _ = tasks.sleep(100ms)
        expect (operation, modes().filter(mode => mode != 0o600)) == (operation, [])
        if rewrites_catalog { write_file("catalog.csv", example_catalog) }
        if has_failure { fail_next_disk_call() }

        other
      })

      if (paused else return false) is some(other) { _ = other.wait_for_exit(1m) }
      mend_disk()
      expect (operation, report_modes()) == (operation, [0o600, 0o600, 0o600])
      true
    })
  })
}

test "a change to the reports' permissions is kept, at whatever point of a run it's made"
    with scenarios {
  set_time_limit(120s)
  (before, after) = each((0o644, 0o600), (0o600, 0o664))
  with_tool(() => {
    expect run_command(usual).exit_code == 0
    each_file_operation(operation => {
      set_report_modes(before)
      (result, paused) = run_with_pause(operation, () => {
        set_report_modes(after)
        report_modes()
      })

      // A changes.csv that had been removed by then couldn't be changed.
      expected = (paused else return false).map(mode => some(mode else before))
      expect (operation, result.exit_code, report_modes()) == (operation, 0, expected)
      true
    })
  })
}
