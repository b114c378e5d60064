// Runs the real main on a simulated machine. The tests in command/ use these helpers too, and have
// a file for each subject.
import sim
import server/scenarios { CommandResult, read_file, run_command, write_file }

const catalog_file: [u8] = embed "../example/catalog.csv"
const rates_file: [u8] = embed "../example/rates.csv"
const policies_file: [u8] = embed "../example/policies.csv"
const by_category_file: [u8] = embed "../example/by_category.csv"

pub const example_catalog = catalog_file.utf8_lossy()
pub const example_rates = rates_file.utf8_lossy()
pub const example_policies = policies_file.utf8_lossy()
pub const example_by_category = by_category_file.utf8_lossy()

pub const inputs = "catalog.csv --rates rates.csv"
pub const usual = "{inputs} --min-margin 20 --max-move 10 --endings 49,99 --out reports"
pub const with_policies = "{usual} --policies policies.csv"

// The machine starts with the example's catalog and rates.
pub fn with_tool(scene: fn()) {
  files = [("catalog.csv", catalog_file), ("rates.csv", rates_file)]
  scenarios.run(main, autostart: false, files: files, scene)
}

pub fn run_on(catalog: Str, command: Str = usual) -> CommandResult {
  write_file("catalog.csv", catalog)
  run_command(command)
}

pub fn run_with_policies(catalog: Str, policies: Str) -> CommandResult {
  write_file("policies.csv", policies)
  run_on(catalog, with_policies)
}

// Each is none if its file is missing.
pub data Reports { changes: Text? = none, held: Text? = none, review: Text? = none }

// The reports that have these lines after their headers.
pub fn reports_with(changes: Str = "", held: Str = "", review: Str = "") -> Reports {
  Reports {
    changes: report.changes_header + changes,
    held: report.unchanged_header + held,
    review: report.unchanged_header + review,
  }
}

pub fn saved_reports() -> Reports {
  Reports {
    changes: read_file("reports/changes.csv"),
    held: read_file("reports/held.csv"),
    review: read_file("reports/review.csv"),
  }
}

// Runs the command, which has to succeed, and returns what it saved.
pub fn reports_for(catalog: Str, command: Str = usual) -> Reports {
  expect run_on(catalog, command).exit_code == 0
  saved_reports()
}

// The run names a mistake in one of its inputs, and the earlier reports stay.
pub fn expect_refused(catalog: Str, message: Str, command: Str = usual) {
  earlier = reports_for(example_catalog)
  expect run_on(catalog, command) == CommandResult { exit_code: 1, stderr: "reprice: {message}\n" }
  expect saved_reports() == earlier
}

pub fn set_free_bytes(room: Int) {
  scenarios.main_host().edit_disk(disk => disk.free_bytes = room)
}

// Counts a run's file operations from 1, for as long as `test_at` says that its run got that far.
pub fn each_file_operation(test_at: fn(Int) -> Bool) {
  for operation in 1..1000 {
    if not test_at(operation) { return }
  }

  panic("a run has fewer file operations than that")
}

// Pauses the usual run for `meanwhile`, just before one of its file operations. The second result
// is none if the run ended sooner.
pub fn run_with_pause<T: Owned>(
  operation: Int,
  meanwhile: concurrent fn() -> T,
) -> (CommandResult, T?) {
  sim.pause_at_file_operation(operation, 1m, () => run_command(usual), _ => meanwhile())
}

pub fn fail_next_disk_call() {
  scenarios.main_host().edit_disk(disk => disk.failing_calls = [0])
}

pub fn mend_disk() {
  scenarios.main_host().edit_disk(disk => disk.failing_calls = [])
}

test "the README's example" with scenarios {
  with_tool(() => {
    expect run_command(usual) == CommandResult {
      stdout: "7 items: 4 changed, 1 already at the best price, 0 held by a limit, 2 for review\n",
    }

    expect read_file("reports/changes.csv") == """
      sku,old_price,new_price,target_price,lowest_allowed,highest_allowed,reason
      MUG-1,10.49,9.99,10.03,9.45,11.53,target
      TEA-2,10.99,10.49,9.58,10.18,12.08,min_margin
      POT-3,44.99,48.99,55.48,40.50,49.48,max_rise
      TIN-4,7.99,7.49,4.20,7.20,8.78,max_drop

      """
    expect read_file("reports/held.csv") == report.unchanged_header
    expect read_file("reports/review.csv") == """
      sku,price,target_price,lowest_allowed,highest_allowed,reason
      KET-6,64.99,96.74,78.61,71.48,margin_out_of_reach
      BAG-7,2.25,2.25,2.03,2.47,no_ending_in_range

      """
  })
}

test "endings have two digits each" {
  expect EndingList.read(".99, 00,05,99") == EndingList { cents: [99, 0, 5] }
  expect EndingList.read(each("", "9", ".5", "100", "49,", "-1", "9.99")) is none
}
