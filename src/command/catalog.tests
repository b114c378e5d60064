// What the command accepts and refuses in its inputs, and what it only warns of.
import server/scenarios { CommandResult, read_file, run_command, write_file }
import ../helpers { catalog_header, policies_header }
import ../main {
  Reports, expect_refused, reports_with, run_on, saved_reports, set_free_bytes, usual,
  with_policies, with_tool,
}
import ../report

test "a spreadsheet's export is read, with its mark, blank rows, quotes and exponents"
    with scenarios {
  catalog = "\u{feff},,,,\r\nprice,target_margin,sku,currency,cost\r\n"
    + "18.99,40,\"P,\"\"1\",USD,12.00\r\n\r\n,,,,\r\n16.49,40,Q,VND,250000"
  with_tool(() => {
    write_file("rates.csv", "rate,currency\r\n1,USD\r\n3.9345E-05,VND")
    expect run_on(catalog) == CommandResult {
      stdout: "2 items: 1 changed, 1 already at the best price, 0 held by a limit, 0 for review\n",
    }

    expect saved_reports() == reports_with("\"P,\"\"1\",18.99,19.99,20.00,17.10,20.88,target\n")
  })
}

test "a currency can't have two rates, even if no item is in it" with scenarios {
  with_tool(() => {
    write_file("rates.csv", "currency,rate\nUSD,1\nEUR,1.08\nEUR,1.10\n")
    expect run_on("{catalog_header}A,12.00,USD,19.99,40\n") == CommandResult {
      exit_code: 1,
      stderr: "reprice: rates.csv, line 4: EUR has a rate already\n",
    }
  })
}

test "a mistake in any input stops the run before anything is written" with scenarios {
  (file, added, message) = each(
    ("catalog.csv", "X,x,1,CHF,2,40", "line 9: the currency has no exchange rate"),
    ("catalog.csv", "TIN-4,x,1,USD,2,40", "line 9: the sku TIN-4 is on an earlier line too"),
    ("catalog.csv", "Z,z,0,XXX,20.99,40", "line 9: the currency has no exchange rate"),
    ("catalog.csv", "TIN-4,x,0,USD,2,40", "line 9: the sku TIN-4 is on an earlier line too"),
    ("rates.csv", "EUR,1.1", "line 6: EUR has a rate already"),
    ("policies.csv", ",5.00,5.00,,25,", "line 2: from_price must be under below_price"),
  )
  with_tool(() => {
    write_file("policies.csv", policies_header)
    write_file(file, "{read_file(file) else panic("it's there")}{added}\n")
    expect run_command(if file == "policies.csv" { with_policies } else { usual })
      == CommandResult { exit_code: 1, stderr: "reprice: {file}, {message}\n" }
    expect saved_reports() == Reports {}
  })
}

test "stray quotes that make one row of several items are refused" with scenarios {
  catalog = """
    sku,name,cost,currency,price,target_margin
    A,"Best mug,12.00,USD,19.99,40
    B,Pan,30.00,USD,44.99,40
    C,Nail 2",2.10,USD,3.79,40

    """
  message = "the row spans lines that look like separate items, so a quote may be out of place"
  with_tool(() => expect_refused(catalog, "catalog.csv, line 2: {message}"))
}

test "other cells with line breaks are welcome" with scenarios {
  catalog = """
    sku,name,cost,currency,price,target_margin
    A,"Mug in red, green, blue, black, white
    Sizes S, M",12.00,USD,18.99,40
    a,"Was:
    B,Pan,30.00,USD,44.99,40
    Now cheaper",12.00,USD,19.99,40
    B  ,"Pan,30.00,USD,44.99,40
    with a lid",1.50,USD,2.99,60
    B 1,Tin,0,EUR,7.99,40

    """
  with_tool(() => {
    expect run_on(catalog) == CommandResult {
      stdout: "4 items: 1 changed, 1 already at the best price, 1 held by a limit, 1 for review\n",
    }

    expect saved_reports() == reports_with(
      changes: "A,18.99,19.99,20.00,17.10,20.88,target\n",
      held: "B  ,2.99,3.75,2.70,3.28,max_rise\n",
      review: "B 1,7.99,,,,no_cost\n",
    )
  })
}

test "a space doesn't hide a repeated or an empty SKU" with scenarios {
  (rows, message) = each(
    ("B,12.00,USD,18.99,40\nA ,2.10,USD,3.79,40\n", "line 4: the sku A is on an earlier line too"),
    (" ,2.10,USD,3.79,40\n", "line 3: the sku is empty"),
  )
  catalog = "{catalog_header}A,12.00,USD,18.99,40\n{rows}"
  with_tool(() => expect_refused(catalog, "catalog.csv, {message}"))
}

test "margins that look like fractions are read as they're written, with a warning" with scenarios {
  catalog = """
    sku,cost,currency,price,target_margin
    A,12.00,USD,19.99,0.4
    B,12.00,USD,19.99,40
    C,12.00,USD,14.99,0
    D,12.00,USD,15.49,1
    E,0,USD,9.99,0.99
    """
  with_tool(() => {
    expect run_on(catalog) == CommandResult {
      stdout: "5 items: 2 changed, 1 already at the best price, 1 held by a limit, 1 for review\n",
      stderr: "reprice: 2 items have a target margin under 1%; 40% is written 40\n",
    }

    expect read_file("reports/changes.csv") == report.changes_header + """
      A,19.99,18.49,12.05,18.00,21.98,max_drop
      C,14.99,15.49,12.00,15.00,16.48,min_margin

      """
  })
}

test "one small margin is enough for the warning" with scenarios {
  with_tool(() => {
    expect run_on("{catalog_header}A,12.00,USD,19.99,0.4\n") == CommandResult {
      stdout: "1 item: 1 changed, 0 already at the best price, 0 held by a limit, 0 for review\n",
      stderr: "reprice: 1 item has a target margin under 1%; 40% is written 40\n",
    }
  })
}

// Each is a cell, and whether it's above 0 and under 1.
const margin_cells: List<(Text, Bool)> = [
  ("0", false),
  ("0.00", false),
  ("0.01", true),
  ("0.4", true),
  (" .4 ", true),
  ("\"4e-1\"", true),
  ("0.99", true),
  ("1", false),
  ("1.01", false),
  ("40", false),
]

test "the warning counts each item whose margin is above 0 and under 1, once the reports are saved" (
  picks: List<u8>,
  copies: u8,
) with scenarios {
  var catalog = "{catalog_header}", count = 0
  for again in 0..=Int(copies) % 20 {
    for at, pick in picks {
      (cell, is_small) = margin_cells[Int(pick) % margin_cells.size]
      catalog.add(
        "{again}-{at},{pick % 3},USD,2.99,{cell}\n{if pick % 7 == 0 { "\n" } else { "" }}"
      )
      count += Int(is_small)
    }
  }

  warning = match count {
    0 => ""
    1 => "reprice: 1 item has a target margin under 1%; 40% is written 40\n"
    else =>
      "reprice: {count.with_commas()} items have a target margin under 1%; 40% is written 40\n"
  }

  with_tool(() => {
    saved = run_on(catalog)
    expect (saved.exit_code, saved.stderr) == (0, warning)

    set_free_bytes(0)
    unsaved = run_command(usual)
    expect unsaved.exit_code == 3 and not unsaved.stderr.contains("margin")
  })
}
