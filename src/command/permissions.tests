// The reports' permissions, when something disturbs a run.
import file_details
import io
import tasks
import server/scenarios { run_command, write_file }
import ../helpers { report_names }
import ../main {
  each_file_operation, example_catalog, fail_next_disk_call, mend_disk, run_with_pause, usual,
  with_tool,
}

fn set_report_modes(mode: Int) {
  scenarios.main_host().run_function(
    () => for name in report_names {
      file_details.chmod("reports/{name}", mode) catch io.Error { reason: :missing, .. } {}
    }
  )
}

// The mode of each file in the reports' folder, hidden or not.
fn modes() -> List<Int> {
  scenarios.main_host().run_function(
    () => io.list_names("reports")
      .filter_map(name => file_details.metadata("reports/{name}", false)?.mode)
  )
}

fn report_modes() -> List<Int?> {
  scenarios.main_host().run_function(
    () => report_names.map(name => file_details.metadata("reports/{name}", false)?.mode)
  )
}

test "private reports and their drafts stay private, whatever happens at any point of a run"
    with scenarios {
  set_time_limit(240s)
  (starts_another, has_failure, rewrites_catalog) =
    each((true, false, false), (false, true, false), (true, true, false), (false, true, true))
  with_tool(() => {
    expect run_command(usual).exit_code == 0
    set_report_modes(0o600)
    each_file_operation(operation => {
      (_, paused) = run_with_pause(operation, () => {
        other = if starts_another { some(scenarios.start_command(usual)) } else { none }
        _ = tasks.sleep(100ms)
        expect (operation, modes().filter(mode => mode != 0o600)) == (operation, [])
        if rewrites_catalog { write_file("catalog.csv", example_catalog) }
        if has_failure { fail_next_disk_call() }

        other
      })

      if (paused else return false) is some(other) { _ = other.wait_for_exit(1m) }
      mend_disk()
      expect (operation, report_modes()) == (operation, [0o600, 0o600, 0o600])
      true
    })
  })
}

test "a change to the reports' permissions is kept, at whatever point of a run it's made"
    with scenarios {
  set_time_limit(120s)
  (before, after) = each((0o644, 0o600), (0o600, 0o664))
  with_tool(() => {
    expect run_command(usual).exit_code == 0
    each_file_operation(operation => {
      set_report_modes(before)
      (result, paused) = run_with_pause(operation, () => {
        set_report_modes(after)
        report_modes()
      })

      // A changes.csv that had been removed by then couldn't be changed.
      expected = (paused else return false).map(mode => some(mode else before))
      expect (operation, result.exit_code, report_modes()) == (operation, 0, expected)
      true
    })
  })
}
