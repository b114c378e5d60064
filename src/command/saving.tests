// The command on a disk that's full or failing, or that another run is using.
import server/scenarios { CommandResult, check_concurrent, run_command, write_file }
import ../main {
  each_file_operation, example_catalog, fail_next_disk_call, mend_disk, reports_for, run_with_pause,
  saved_reports, set_free_bytes, usual, with_tool,
}

const with_larger_moves = usual.replace("--max-move 10", "--max-move 30")

test "a folder that can't be made is reported" with scenarios {
  with_tool(() => {
    write_file("reports", "a file")
    expect run_command(usual) == CommandResult {
      exit_code: 3,
      stderr: "reprice: the reports weren't saved: \"reports\": it isn't a folder\n",
    }
  })
}

test "two runs at once leave the reports of one of them" with scenarios {
  set_time_limit(120s)
  with_tool(() => {
    // Only the first run holds this price, so the two differ in every report.
    write_file("catalog.csv", "{example_catalog}A,a,1.50,USD,2.99,60\n")
    check_concurrent(usual, with_larger_moves)
  })
}

test "on a full disk, a catalog with a mistake leaves the earlier reports" with scenarios {
  (added, message) = each(
    ("X,x,1,CHF,2,40", "the currency has no exchange rate"),
    ("TIN-4,x,1,USD,2,40", "the sku TIN-4 is on an earlier line too"),
  )
  with_tool(() => {
    earlier = reports_for(example_catalog)
    write_file("catalog.csv", "{example_catalog}{added}\n")
    set_free_bytes(0)
    expect run_command(usual)
      == CommandResult { exit_code: 1, stderr: "reprice: catalog.csv, line 9: {message}\n" }
    expect saved_reports() == earlier
  })
}

test "however little room there is, a run saves its reports or leaves the earlier ones"
    with scenarios {
  with_tool(() => {
    wanted = reports_for(example_catalog)
    var exit_codes = Set<Int>()
    for room in 0..600 by 25 {
      set_free_bytes(1_000_000)
      earlier = reports_for(example_catalog, with_larger_moves)
      set_free_bytes(room)
      result = run_command(usual)
      exit_codes.add(result.exit_code)
      if result.exit_code == 0 {
        expect saved_reports() == wanted
      } else {
        expect result.stdout == "" and saved_reports() == earlier
      }
    }

    expect exit_codes == Set.of([0, 3])
  })
}

test "a failed write is tried again, and a failed read leaves the earlier reports" with scenarios {
  set_time_limit(120s)
  with_tool(() => {
    wanted = reports_for(example_catalog)
    each_file_operation(operation => {
      earlier = reports_for(example_catalog, with_larger_moves)
      (result, failed) = run_with_pause(operation, () => fail_next_disk_call())

      mend_disk()
      expect [(0, wanted), (2, earlier)].has((result.exit_code, saved_reports()))
      failed is not none
    })
  })
}
