// The command on a catalog that changes while it's being read.
import file_details
import io
import sim
import tasks
import server/scenarios { CommandResult, read_file, write_file }
import ../helpers { catalog_header }
import ../main {
  each_file_operation, example_catalog, reports_for, run_with_pause, saved_reports, usual,
  with_tool,
}

fn rewrite_catalog(contents: Str, keeps_time: Bool) {
  host = scenarios.main_host()
  modified = host.run_function(() => io.open("catalog.csv").stat().modified)
  write_file("catalog.csv", contents)
  if keeps_time {
    host.run_function(() => file_details.set_times("catalog.csv", modified, modified))
  }
}

// The two are the same size. The first one's header would give the second one's row a wrong price,
// or a currency with no rate.
test "a catalog that's rewritten during a run is repriced as one version or the other"
    with scenarios {
  first = "{catalog_header}A,6.00,USD,10.49,40\n"
  second = each(
    "sku,price,currency,cost,target_margin\nB,12.49,USD,7.00,40\n",
    "sku,currency,cost,price,target_margin\nB,USD,7.00,12.49,40\n",
  )
  keeps_time = each(false, true)
  with_tool(() => {
    expected = [reports_for(second), reports_for(first)]
    each_file_operation(operation => {
      write_file("catalog.csv", first)
      (result, rewritten) = run_with_pause(operation, () => rewrite_catalog(second, keeps_time))

      expect (operation, result.stderr, result.exit_code) == (operation, "", 0)
      expect expected.has(saved_reports())
      rewritten is not none
    })
  })
}

// From the run's file operation number `start` on, an export adds a row before each of them.
fn run_during_export(start: Int) -> CommandResult {
  run = scenarios.start_command(usual)
  var exported = "{catalog_header}", operation = 1
  for _ in 0..1000 {
    (_, paused) = sim.pause_at_file_operation(
      1,
      1m,
      () => tasks.sleep(1ms),
      _ => if operation >= start { write_file("catalog.csv", exported) },
    )

    if paused is not none {
      exported.add("N{operation},6,USD,10.49,40\n")
      operation += 1
    }

    if run.exit_code() is some(exit_code) {
      return CommandResult { exit_code, stdout: run.stdout(), stderr: run.stderr() }
    }
  }

  panic("a run has fewer file operations than that")
}

const still_changing = CommandResult {
  exit_code: 2,
  stderr: "reprice: \"catalog.csv\": it has changed since it was read\n",
}

test "a catalog that's still being exported is refused, and the earlier reports stay"
    with scenarios {
  with_tool(() => {
    earlier = reports_for(example_catalog)
    expect run_during_export(1) == still_changing
    expect saved_reports() == earlier
  })
}

test "an export that begins at any point of a run, from an empty file, is never repriced"
    with scenarios {
  still_empty = CommandResult {
    exit_code: 1,
    stderr: "reprice: catalog.csv, line 1: there's no header\n",
  }

  with_tool(() => {
    earlier = reports_for(example_catalog)
    each_file_operation(start => {
      write_file("catalog.csv", "")
      result = run_during_export(start)
      expect (start, [still_changing, still_empty].has(result)) == (start, true)
      expect saved_reports() == earlier
      read_file("catalog.csv") != ""
    })
  })
}
