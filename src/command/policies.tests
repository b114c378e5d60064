// The command with --policies.
import server/scenarios { CommandResult, read_file, run_command, write_file }
import ../helpers { catalog_header, policies_header }
import ../main {
  example_by_category, example_catalog, example_policies, expect_refused, reports_with,
  run_with_policies, saved_reports, set_free_bytes, usual, with_policies, with_tool,
}
import ../report

test "the README's policies, in either order, on its example and on more items" with scenarios {
  rows = example_policies.lines()[1..].map(row => "{row}\n") + ["Tools,,,,,\n"]
  policies = policies_header + each(rows, rows.reversed()).join("")
  more = """
    E,kitchen,1.50,USD,3.79,60
    F,,60.24,USD,99.99,40
    G,tools,7.00,USD,10.99,30
    H,clearance,110.00,USD,110.97,0
    I,tools,1.50,USD,3.79,60
    J,Tools,7.00,USD,9.99,30
    K,tools,8.00,USD,9.99,30
    L,clearance,0,USD,9.99,30
    """
  with_tool(() => {
    write_file("policies.csv", example_policies)
    expect_refused(
      example_by_category + more,
      `catalog.csv, line 11: the category "Tools" should be spelled "tools", or have a policy row`,
      with_policies,
    )

    expect run_with_policies(example_by_category + more, policies) == CommandResult {
      stdout: "12 items: 4 changed, 4 already at the best price, 2 held by a limit, 2 for review\n",
    }

    expect read_file("reports/changes.csv") == report.changes_header + """
      A,2.99,3.49,3.75,2.25,3.73,max_rise
      B,95.99,99.99,100.40,86.40,105.58,target
      C,10.49,10.99,10.00,10.77,11.53,min_margin
      D,149.99,110.97,110.00,110.00,224.98,min_margin

      """
    expect read_file("reports/held.csv") == report.unchanged_header + """
      G,10.99,10.00,10.77,12.08,min_margin
      H,110.97,110.00,110.00,166.45,min_margin

      """
    expect read_file("reports/review.csv") == report.unchanged_header + """
      K,9.99,11.43,12.31,10.98,margin_out_of_reach
      L,9.99,,,,no_cost

      """
  })
}

test "rows for all need no category column, and a price may land in another band" with scenarios {
  catalog = """
    sku,cost,currency,price,target_margin
    A,60.00,USD,100.00,40
    B,59.70,USD,99.49,40
    C,120.00,USD,199.00,40
    D,4.50,USD,5.00,25
    E,4.50,USD,4.99,25
    F,30.18,USD,49.99,40
    """
  rows = ",100.00,200.00,,,00\n,200.00,,,,95\n,,5.00,,25,\n,50.00,50.90,,,95\n"
  with_tool(() => {
    expect run_with_policies(catalog, policies_header + rows) == CommandResult {
      stdout: "6 items: 2 changed, 3 already at the best price, 0 held by a limit, 1 for review\n",
    }

    expect saved_reports() == reports_with(
      changes: "C,199.00,200.95,200.00,179.10,218.90,target\n"
        + "E,4.99,5.99,6.00,5.63,6.23,target\n",
      review: "D,5.00,6.00,5.63,5.50,margin_out_of_reach\n",
    )
  })
}

test "a category and a currency may have quotes in their names" with scenarios {
  catalog = [
    `sku,category,cost,currency,price,target_margin`,
    `A,"12"" pipes",14.00,"half ""$""",10.99,30`,
    `B,pipes,14.00,"half ""$""",9.99,30`,
  ].join("\n")
  with_tool(() => {
    write_file("rates.csv", "currency,rate\n" + `"half ""$""",0.5`)
    expect run_with_policies(catalog, policies_header + `"12"" pipes",,,35,,`) == CommandResult {
      stdout: "2 items: 0 changed, 1 already at the best price, 1 held by a limit, 0 for review\n",
    }

    expect saved_reports() == reports_with(held: "A,10.99,10.00,10.77,12.08,min_margin\n")
  })
}

test "a category that no item has is named once, and only by a run that succeeds" with scenarios {
  catalog = "sku,category,cost,currency,price,target_margin\nC,tools,7.00,USD,9.99,30\n"
  policies = "{policies_header}tolls,0,,35,,\ntools,,,,,\ntools ,,,,5,\ntolls,,,,5,\n"
  with_tool(() => {
    expect run_with_policies(catalog, policies) == CommandResult {
      stdout: "1 item: 0 changed, 1 already at the best price, 0 held by a limit, 0 for review\n",
      stderr: """
        reprice: the policies name the category tolls, but no item has it
        reprice: the policies name the category "tools ", but no item has it

        """,
    }

    set_free_bytes(0)
    result = run_command(with_policies)
    expect result.exit_code == 3 and not result.stderr.contains("tolls")
  })
}

test "policies with only a header change nothing" with scenarios {
  with_tool(() => {
    expected = (run_command(usual), saved_reports())
    expect (run_with_policies(example_catalog, policies_header), saved_reports()) == expected
  })
}

test "a mistake in the policies is named even if no item uses its row, and costs no report"
    with scenarios {
  (policies, message) = each(
    (
      "{example_policies}tools,,20.00,,5,\ntools,19.99,,,5,\n",
      "line 7: an earlier row sets max_move for some of the same items and prices",
    ),
    (
      "{policies_header}tools,,,,15,\ngarden,10.00,,35,,\n",
      "line 3: min_margin can only be set on a row that covers all prices",
    ),
    ("{policies_header},5.00,5.00,,25,\n", "line 2: from_price must be under below_price"),
    ("", "line 1: there's no header"),
  )
  with_tool(() => {
    write_file("policies.csv", policies)
    expect_refused(example_by_category, "policies.csv, {message}", with_policies)
  })
}

test "a row that names a category needs that column in the catalog" with scenarios {
  catalog = catalog_header + each("", "A,1.50,USD,2.99,60\n")
  with_tool(() => {
    write_file("policies.csv", each(example_policies, "{policies_header}tools,,,,,"))
    expect_refused(catalog, "catalog.csv, line 1: there's no column named category", with_policies)
  })
}

test "a category that's only nearly one of the policies' is refused" with scenarios {
  category = each("Tools", "tools ")
  catalog = """
    sku,category,cost,currency,price,target_margin
    A,tools,7.00,USD,10.49,30
    B,Kitchen,7.00,USD,10.49,30
    C,kitchen,7.00,USD,10.49,30
    D,{category},7.00,USD,10.49,30
    """
  message = "the category \"{category}\" should be spelled \"tools\", or have a policy row"
  with_tool(() => {
    write_file("policies.csv", example_policies)
    expect_refused(catalog, "catalog.csv, line 5: {message}", with_policies)
  })
}
