// Which report each item goes to, and the counts that are printed.
import server/scenarios { CommandResult, read_file }
import ../helpers { catalog_header }
import ../main {
  example_catalog, reports_for, reports_with, run_on, saved_reports, usual, with_tool,
}

test "an empty catalog gets empty reports" with scenarios {
  catalog = "sku,cost,currency,price,target_margin" + each("", "\n")
  with_tool(() => {
    expect run_on(catalog) == CommandResult {
      stdout: "0 items: 0 changed, 0 already at the best price, 0 held by a limit, 0 for review\n",
    }

    expect saved_reports() == reports_with()
  })
}

test "any report may be the only one with lines" with scenarios {
  (row, changes, held, review) = each(
    ("A,6,USD,10.49,40", "A,10.49,9.99,10.00,9.45,11.53,target\n", "", ""),
    ("A,1.50,USD,2.99,60", "", "A,2.99,3.75,2.70,3.28,max_rise\n", ""),
    ("A,1,USD,2.25,40", "", "", "A,2.25,1.67,2.03,2.47,no_ending_in_range\n"),
  )
  with_tool(() => {
    expect reports_for(catalog_header + row) == reports_with(changes, held, review)
  })
}

test "each limit may hold a price, and only the one nearest its target is the best" with scenarios {
  catalog = """
    sku,cost,currency,price,target_margin
    A,1.50,USD,2.99,60
    B,1.00,USD,3.99,50
    C,8.00,USD,10.49,10
    D,3.00,USD,4.99,40
    """
  with_tool(() => {
    expect run_on(catalog) == CommandResult {
      stdout: "4 items: 0 changed, 1 already at the best price, 3 held by a limit, 0 for review\n",
    }

    expect read_file("reports/held.csv") == """
      sku,price,target_price,lowest_allowed,highest_allowed,reason
      A,2.99,3.75,2.70,3.28,max_rise
      B,3.99,2.00,3.60,4.38,max_drop
      C,10.49,8.89,10.00,11.53,min_margin

      """
  })
}

test "an item with no cost goes to review, and the smallest cost is priced" with scenarios {
  catalog = """
    sku,cost,currency,price,target_margin
    Z,0,USD,20.99,40
    Y,0.0000,EUR,0.49,40
    X,0.00,JPY,0.00,40
    W,0.0001,USD,20.99,40
    """
  with_tool(() => {
    expect run_on(catalog) == CommandResult {
      stdout: "4 items: 1 changed, 0 already at the best price, 0 held by a limit, 3 for review\n",
    }

    expect saved_reports() == reports_with(
      changes: "W,20.99,18.99,0.00,18.90,23.08,max_drop\n",
      review: "Z,20.99,,,,no_cost\nY,0.49,,,,no_cost\nX,0.00,,,,no_cost\n",
    )
  })
}

test "when no price may move, each item is still told apart" with scenarios {
  catalog = """
    sku,cost,currency,price,target_margin
    A,30.00,USD,44.99,45
    B,30.00,USD,45.00,45
    C,3.00,USD,4.99,40
    D,0,USD,4.99,40
    """
  with_tool(() => {
    expect run_on(catalog, usual.replace("--max-move 10", "--max-move 0")) == CommandResult {
      stdout: "4 items: 0 changed, 1 already at the best price, 1 held by a limit, 2 for review\n",
    }

    expect saved_reports() == reports_with(
      held: "A,44.99,54.55,44.99,44.99,max_rise\n",
      review: "B,45.00,54.55,45.00,45.00,no_ending_in_range\nD,4.99,,,,no_cost\n",
    )
  })
}

test "a run that saved its reports succeeds, even if nobody reads its counts" with scenarios {
  with_tool(() => {
    run = scenarios.start_command(usual)
    run.close_output()
    expect run.wait_for_exit(1m) == 0
    expect run.stderr()
      .starts_with("reprice: the reports were saved, but the counts weren't printed")
    expect saved_reports() == reports_for(example_catalog)
  })
}

test "a ten-thousandth in a cost can decide a price, and a price of 0 can't move" with scenarios {
  rows = """
    A,5.12,USD,9.99,50
    B,5.1201,USD,9.99,50
    C,7.992,USD,9.99,0
    D,7.9921,USD,9.99,0
    E,1.00,USD,0.00,40

    """
  with_tool(() => {
    expect run_on(catalog_header + rows) == CommandResult {
      stdout: "5 items: 2 changed, 1 already at the best price, 1 held by a limit, 1 for review\n",
    }

    expect saved_reports() == reports_with(
      changes: "B,9.99,10.49,10.24,9.00,10.98,target\nD,9.99,10.49,7.99,10.00,10.98,min_margin\n",
      held: "C,9.99,7.99,9.99,10.98,min_margin\n",
      review: "E,0.00,1.67,1.25,0.00,margin_out_of_reach\n",
    )
  })
}
