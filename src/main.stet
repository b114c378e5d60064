// The command: it reads the input files, and saves the three reports.
import cli
import io
import system
import ./checked
import ./policies { Policies }
import ./policy_rows { PolicyRows }
import ./pricing { Endings, Margin, Move, Settings }
import ./rates { Rates }
import ./repeats
import ./report
import ./rules
import ./run
import ./saving { Drafts, Turn, changes_path, held_path, review_path }
import ./sheet { Mistake }
import ./source { Source, Unreadable }
import ./tally { Tally }
import ./vector

// Only these write: the reports, their drafts and the scratch file.
claim never uses files except [files.read, saving.save, Drafts.add, repeats.Seen.add]

// A copy in memory can't be seen to change, so only `Source.open` decides when one will do.
claim never uses Source.of except [Source.open]

// Every report's lines are made by a run, from prices that have been checked.
claim never uses report.Writer.add except [run.reprice]
claim never uses vector.decide except [checked.decide]

// Reprices a catalog, a CSV file with the columns sku, cost, currency, price and target_margin,
// and perhaps rival_price.
data Options {
  catalog: cli.File,
  rates: cli.File,      // a CSV file with the columns currency and rate
  min_margin: Margin,   // the least margin of a new price, as a percentage of that price
  max_move: Move,       // how far a price may rise or drop, as a percentage of the current price
  endings: EndingList,  // the cents that a new price may end in, such as 49,99
  policies: cli.File?,  // a CSV file of other limits and endings, by category and price band
  out: cli.File,        // the folder for changes.csv, held.csv and review.csv
}

Options is cli.Cli {
  catalog as "CATALOG",
  rates as "--rates FILE",
  min_margin as "--min-margin PERCENT",
  max_move as "--max-move PERCENT",
  endings as "--endings LIST",
  policies as "--policies FILE",
  out as "-o --out FOLDER"
}

fn Options.settings(self) -> Settings {
  claim result.min_margin == @min_margin
    and result.max_move == @max_move
    and result.endings == @endings.cents

  Settings { min_margin: @min_margin, max_move: @max_move, endings: @endings.cents }
}

type EndingList { cents: Endings }

EndingList is Shown {
  fn text(self) -> Text { @cents.map(ending => ending.zero_pad(2)).join(",") }
}

EndingList is FromText {
  misfit = "must be two-digit endings with commas between them, as in 49,99"

  fn read(text: Str) -> EndingList? { EndingList { cents: try policy_rows.read_endings(text) } }
}

data Failure { exit_code: u8, message: Text }

fn bad_input(file: cli.File, mistake: Mistake) -> Failure {
  Failure { exit_code: 1, message: "{file.text()}, line {mistake.line}: {mistake.message}" }
}

fn cant_start(message: Str) -> Failure { Failure { exit_code: 2, message } }

fn not_saved(cause: io.Error) -> Failure {
  Failure { exit_code: 3, message: "the reports weren't saved: {cause}" }
}

fn refuse_overwriting(path: Path, folder: Path) {
  claim if succeeds {
    io.is_same_file(path, changes_path(folder)) returned false
      and io.is_same_file(path, held_path(folder)) returned false
      and io.is_same_file(path, review_path(folder)) returned false
  }

  if io.is_same_file(path, changes_path(folder))
      or io.is_same_file(path, held_path(folder))
      or io.is_same_file(path, review_path(folder)) {
    fail cant_start("a report would overwrite an input, so choose another folder for --out")
  }
}

fn reprice(options: Options) {
  // Nothing is saved until each input has been found not to be one of the reports.
  claim before saving.save(folder, _, _, _) {
    refuse_overwriting(options.catalog.path(), folder) returned _
      and refuse_overwriting(options.rates.path(), folder) returned _
      and if options.policies is some(file) { refuse_overwriting(file.path(), folder) returned _ }
  }

  folder = options.out.path()
  rates_file = io.read(options.rates.path())
  refuse_overwriting(options.rates.path(), folder)
  catalog = Source.open(options.catalog.path())
  refuse_overwriting(options.catalog.path(), folder)

  rows = if options.policies is some(file) {
    read_policies(file, folder)
  } else {
    PolicyRows.empty()
  }

  known_rates = Rates.read(rates_file) catch e { fail bad_input(options.rates, e) }

  // A catalog that changes as it's read gets a second try here. A disk that fails gets its own, in
  // `saving.save`. All the tries share one turn, since an earlier one may have begun renaming.
  var turn = Turn.new()
  reprice_from(
    catalog,
    known_rates,
    rows,
    options,
    edit turn,
  ) catch io.Error { reason: :changed, .. } {
    // A rewrite may be over by now. If it isn't, this fails in the same way.
    reprice_from(Source.open(options.catalog.path()), known_rates, rows, options, edit turn)
  }
}

fn read_policies(file: cli.File, folder: Path) -> PolicyRows {
  contents = io.read(file.path())
  refuse_overwriting(file.path(), folder)
  PolicyRows.read(contents) catch e { fail bad_input(file, e) }
}

fn reprice_from(
  catalog: Source,
  known_rates: Rates,
  rows: PolicyRows,
  options: Options,
  edit turn: Turn,
) {
  // The earlier changes.csv stays until all of this catalog has been read with no mistake.
  claim before io.remove(_, _) { run.reprice(source: catalog) returned _ }

  claim before run.reprice(_, _, policies, _, _, _, _) {
    every category: List<u8> {
      rules.follows_rows(policies.of(category), options.settings(), rows, category)
        and (category.size == 0
          or policies.by_category.has(category) == rows.by_category.has(category))
    }
  }

  policies = Policies(options.settings(), rows)
  var tally = Tally.new(policies)
  saving.save(
    options.out.path(),
    edit turn,
    () => {
      _ = run.reprice(catalog, known_rates, policies, none, 0, (_, _) => {})
    },
    (take drafts, scratch_folder) => {
      (filled, found) =
        run.reprice(catalog, known_rates, policies, scratch_folder, drafts, Drafts.add)
      tally = found
      filled
    },
  ) catch e {
    match e {
      Mistake(mistake) => fail bad_input(options.catalog, mistake)
      Unreadable(unreadable) => fail unreadable.cause
      io.Error(cause) => fail not_saved(cause)
    }
  }

  tally.announce(policies)
}

fn main() -> u8 {
  options = cli.read<Options>("reprice", reject_repeats: true) catch e { return cli.report(e) }
  reprice(options) catch e {
    failure = match e {
      Failure(known) => known
      io.Error(unreadable) => cant_start("{unreadable}")
    }

    return io.report(failure.exit_code, "reprice: {system.unquoted_line(failure.message)}")
  }

  0
}
