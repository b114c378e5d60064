// The command on a catalog that has rivals' prices.
import server/scenarios { CommandResult, read_file }
import ../main {
  example_policies, expect_refused, reports_for, reports_with, run_on, run_with_policies,
  saved_reports, with_tool,
}
import ../report

const rivals_header = "sku,cost,currency,price,target_margin,rival_price\n"
const rivals_file: [u8] = embed "../../example/rivals.csv"

test "the README's rivals" with scenarios {
  changes = """
    A,19.99,18.99,18.99,18.00,21.98,rival
    B,18.99,19.99,20.00,17.10,20.88,target
    C,19.99,18.99,18.95,18.00,21.98,target
    D,15.99,15.49,13.99,15.00,17.58,min_margin

    """
  with_tool(() => {
    expect reports_for(rivals_file.utf8_lossy()) == reports_with(changes)
  })
}

test "a rival's price under the target is matched" with scenarios {
  rows = """
    A,12.00,USD,19.99,40,18.99
    B,12.00,USD,17.99,40,18.49
    C,12.00,USD,18.99,40,24.99
    D,12.00,USD,18.99,40,
    E,12.00,USD,18.99,40,18.99
    F,12.00,USD,19.99,40,19.49
    """
  changes = """
    A,19.99,18.99,18.99,18.00,21.98,rival
    B,17.99,18.49,18.49,16.20,19.78,rival
    C,18.99,19.99,20.00,17.10,20.88,target
    D,18.99,19.99,20.00,17.10,20.88,target
    F,19.99,19.49,19.49,18.00,21.98,rival

    """
  with_tool(() => {
    expect run_on(rivals_header + rows) == CommandResult {
      stdout: "6 items: 5 changed, 1 already at the best price, 0 held by a limit, 0 for review\n",
    }

    expect saved_reports() == reports_with(changes)
  })
}

test "with no rival's price under their targets, items get the reports that they would without the column"
    with scenarios {
  rows = """
    A,12.00,USD,19.99,40,
    B,12.00,USD,19.99,40,0
    C,12.00,USD,19.99,40,0.00
    D,12.00,USD,19.99,40,20.00
    E,12.00,USD,19.99,40,20.49
    F,12.00,USD,20.49,40,20.49
    G,1.50,USD,2.99,60,3.99
    """
  with_tool(() => {
    without = reports_for(rivals_header.replace("rival_price", "other") + rows)
    expect run_on(rivals_header + rows) == CommandResult {
      stdout: "7 items: 1 changed, 5 already at the best price, 1 held by a limit, 0 for review\n",
    }

    expect saved_reports() == without
  })
}

test "a rival's price is in the store's currency, and its column may come first" with scenarios {
  rows = """
    20.99,A,12.00,EUR,20.99,40
    "20.49",B,12.00,EUR,20.49,40
     19.99 ,C,12.00,EUR,19.99,40
    21.99,D,12.00,EUR,21.49,40
    20.99,E,12.00,EUR,21.49,40
    """
  with_tool(() => {
    expect run_on("rival_price,sku,cost,currency,price,target_margin\n" + rows) == CommandResult {
      stdout: "5 items: 1 changed, 4 already at the best price, 0 held by a limit, 0 for review\n",
    }

    expect read_file("reports/changes.csv")
      == report.changes_header + "E,21.49,20.99,20.99,19.35,23.63,rival\n"
  })
}

test "a rival's price is matched under its item's own policy" with scenarios {
  catalog = """
    sku,category,cost,currency,price,target_margin,rival_price
    A,kitchen,1.50,USD,3.79,60,3.29
    B,kitchen,66.00,USD,109.99,40,99.49
    C,tools,6.00,USD,11.99,50,10.99
    D,clearance,10.00,USD,19.97,50,11.97
    E,clearance,10.00,USD,12.97,50,12.97
    """
  with_tool(() => {
    expect run_with_policies(catalog, example_policies) == CommandResult {
      stdout: "5 items: 4 changed, 1 already at the best price, 0 held by a limit, 0 for review\n",
    }

    expect read_file("reports/changes.csv") == report.changes_header + """
      A,3.79,3.29,3.29,2.85,4.73,rival
      B,109.99,99.49,99.49,99.00,120.98,rival
      C,11.99,10.99,10.99,10.80,13.18,rival
      D,19.97,11.97,11.97,10.00,29.95,rival

      """
  })
}

test "the endings and limits outrank a rival's price, and the reports say which did"
    with scenarios {
  rows = """
    F,12.00,USD,19.99,40,18.95
    G,12.00,USD,15.99,40,13.99
    H,12.00,USD,19.99,40,16.99
    I,12.00,USD,15.99,40,18.99
    J,12.00,USD,18.95,40,18.95
    K,12.00,USD,18.99,40,18.95
    L,12.00,USD,15.49,40,13.99
    M,12.00,USD,12.99,40,12.99
    N,0,USD,19.99,40,18.99
    """
  changes = """
    F,19.99,18.99,18.95,18.00,21.98,target
    G,15.99,15.49,13.99,15.00,17.58,min_margin
    H,19.99,18.49,16.99,18.00,21.98,max_drop
    I,15.99,17.49,18.99,15.00,17.58,max_rise
    J,18.95,18.99,18.95,17.06,20.84,target

    """
  with_tool(() => {
    expect run_on(rivals_header + rows) == CommandResult {
      stdout: "9 items: 5 changed, 1 already at the best price, 1 held by a limit, 2 for review\n",
    }

    expect saved_reports() == reports_with(
      changes,
      held: "L,15.49,13.99,15.00,17.03,min_margin\n",
      review: "M,12.99,12.99,15.00,14.28,margin_out_of_reach\nN,19.99,,,,no_cost\n",
    )
  })
}

test "an item keeps its rival's price when its cost is spelled in an unusual way" with scenarios {
  rows = """
    A, 1.2e1 ,USD,19.99,40,18.99
    B,12.00,USD,18.99,40,18.95
    C,12.00,USD,15.49,40,13.99
    D,12.00,USD,12.99,40,12.99
    E,0,USD,19.99,40,18.99

    """
  with_tool(() => {
    expect run_on(rivals_header + rows) == CommandResult {
      stdout: "5 items: 1 changed, 1 already at the best price, 1 held by a limit, 2 for review\n",
    }

    expect saved_reports() == reports_with(
      changes: "A,19.99,18.99,18.99,18.00,21.98,rival\n",
      held: "C,15.49,13.99,15.00,17.03,min_margin\n",
      review: "D,12.99,12.99,15.00,14.28,margin_out_of_reach\nE,19.99,,,,no_cost\n",
    )
  })
}

test "a rival's price that isn't valid is named with its line, and costs no report" with scenarios {
  (rows, line) = each(
    ("A,12.00,USD,19.99,40,18.99\nB,12.00,USD,19.99,40,n/a\n", 3),
    ("A,12.00,USD,19.99,40,24.999\n", 2),
    ("A,12.00,USD,19.99,40,\nB,12.00,USD,19.99,40,\nC,12.00,USD,19.99,40,-18.99\n", 4),
  )
  message = "rival_price must be empty, or from 0 to 1000000000, with at most 2 decimal places"
  with_tool(() => expect_refused(rivals_header + rows, "catalog.csv, line {line}: {message}"))
}

test "a column that's nearly rival_price is refused" with scenarios {
  with_tool(
    () => expect_refused(
      "sku,cost,currency,price,target_margin,Rival_Price\nA,12.00,USD,19.99,40,18.99\n",
      `catalog.csv, line 1: the column "Rival_Price" should be spelled "rival_price"`,
    )
  )
}
