// What the command refuses in its options, and in the paths that they give.
import io
import server/scenarios { CommandResult, read_file, run_command, write_file }
import ../helpers { report_names }
import ../main {
  example_by_category, example_catalog, example_policies, example_rates, inputs, run_on, usual,
  with_policies, with_tool,
}

test "an option that's out of range is refused" with scenarios {
  (options, message) = each(
    ("--min-margin 100 --max-move 10 --endings 99", "--min-margin: must be from 0 to 99.99"),
    ("--min-margin 20 --max-move -1 --endings 99", "--max-move: must be from 0 to 10000"),
    ("--min-margin 20 --max-move 10 --endings 9", "--endings must be two-digit endings"),
  )
  with_tool(() => {
    result = run_command("{inputs} {options} --out reports")
    expect result.exit_code == 2 and result.stderr.contains(message)
  })
}

fn names_in(folder: Path) -> List<Text> {
  scenarios.main_host().run_function(() => io.list_names(folder))
}

test "an option that's given twice is refused, even with the same value" with scenarios {
  (again, name) = each(
    ("--endings 99", "--endings"),
    ("--endings=49,99", "--endings"),
    ("--max-move 10", "--max-move"),
    ("--min-margin 30", "--min-margin"),
    ("--rates rates.csv", "--rates"),
    ("--policies rates.csv --policies rates.csv", "--policies"),
    ("--out reports", "--out"),
    ("-o other", "--out"),
  )
  with_tool(() => {
    before = names_in(".")
    result = run_command("{usual} {again}")
    expect result.exit_code == 2 and result.stdout == ""
    expect result.stderr.contains("{name} was given twice")
    expect names_in(".") == before
  })
}

test "a missing input is reported" with scenarios {
  with_tool(() => {
    command = each(
      usual.replace("catalog.csv", "reports/review.csv"),
      "{usual} --policies reports/review.csv",
    )
    expect run_command(command) == CommandResult {
      exit_code: 2,
      stderr: "reprice: \"reports/review.csv\": no such file or folder\n",
    }
  })
}

test "no report replaces any input, however its path is spelled" with scenarios {
  (input, contents, command) = each(
    ("catalog.csv", example_catalog, usual),
    ("rates.csv", example_rates, usual),
    ("policies.csv", example_policies, with_policies),
  )
  report_path = "reports/{each(report_names)}"
  spelled = each("", "./reports/../") + report_path
  with_tool(() => {
    write_file(report_path, contents)
    expect run_on(example_by_category, command.replace(input, spelled)) == CommandResult {
      exit_code: 2,
      stderr: "reprice: a report would overwrite an input, so choose another folder for --out\n",
    }

    expect read_file(report_path) == contents
  })
}
