// A whole repricing, from the catalog's bytes to the reports' bytes. Each piece of the catalog is
// read, priced and reported on one core, while it's in the cache.
import cores
import ./batch { Batch, Decisions }
import ./catalog { Columns }
import ./checked
import ./fingerprints { Grouped, Hashes }
import ./layout
import ./pieces { Piece, Span }
import ./policies { Policies }
import ./quick_rows
import ./rates { Rates }
import ./repeats { Seen, refuse_repeats }
import ./report { Report }
import ./rules
import ./sheet { Mistake }
import ./source { Source }
import ./tally { Tally }
import ./terms { Terms }
import ./vector

// Passes each piece's report to `write`, with `output`, in the catalog's order. They only count
// once this has returned, since a mistake may still be found. Without a folder for a scratch file,
// it needs five bytes of memory for each item.
pub fn reprice<Output: Owned, E: Copy>(
  source: Source,
  rates: Rates,
  policies: Policies,
  scratch_folder: Path?,
  take output: Output,
  write: concurrent fn(edit Output, Report) fails E,
  piece_size: Size = 1024 * 1024,
) -> (Output, Tally) {
  require piece_size > 0

  // Once the catalog has been read, it's found unchanged, before any counts or mistake are given.
  claim if succeeds or fails Mistake {
    (after reprice_pieces returned _ { Source.refuse_if_changed(source) returned _ })
      and (after reprice_pieces failed _ { Source.refuse_if_changed(source) returned _ })
  }

  claim if succeeds {
    refuse_repeats returned _
      and after refuse_repeats returned _ { Source.refuse_if_changed(source) returned _ }
  }

  // Whatever is reported is what the plain version decides, for that item and its category's
  // policy.
  claim before report.Writer.add(_, text, items, decisions) {
    are_as_plain(text, items, policies, decisions)
  }

  done = with Spares = SpareLists {} {
    reprice_pieces(source, rates, policies, scratch_folder, output, write, piece_size)
  } catch Mistake(mistake) {
    source.refuse_if_changed()
    fail mistake
  }

  source.refuse_if_changed()
  done
}

spec fn are_as_plain(text: [u8], items: Batch, policies: Policies, decisions: Decisions) -> Bool {
  every row in 0..items.count {
    policy = policies.of(layout.category(items, text, row))
    vector.is_as_plain(items, row, policy, decisions.get(row))
  }
}

// Lists that pieces were read into. The last one that was given back is likely to be in the cache.
type SpareLists { lists: List<List<u8>> = [] }

fn SpareLists.borrow(edit self) -> List<u8> { @lists.pop() else [] }
fn SpareLists.give_back(edit self, take list: List<u8>) { @lists.push(list) }

locked port Spares = SpareLists { borrow, give_back }

// What one piece comes to.
data Priced { span: Span, report: Report, skus: Grouped, tally: Tally }

// What the pieces so far have come to. `cut` is where the last of them ends.
type Progress<Output> {
  cut: Size,
  output: Output,
  spans: List<Span> = [],
  seen: Seen,
  tally: Tally,
}

fn reprice_pieces<Output: Owned, E: Copy>(
  source: Source,
  rates: Rates,
  policies: Policies,
  scratch_folder: Path?,
  take output: Output,
  write: concurrent fn(edit Output, Report) fails E,
  piece_size: Size,
) -> (Output, Tally) {
  header = source.header()
  columns = Columns.find(header, policies.has_categories())
  starts = List.filled_by(
    (source.size - header.end).ceil_div(piece_size),
    n => header.end + n * piece_size,
  )
  done = cores.fold(
    starts,
    :in_order,
    Progress {
      cut: header.end,
      output,
      seen: Seen.new(scratch_folder),
      tally: Tally.new(policies),
    },
    from => {
      to = min(from + piece_size, source.size)
      (to, reprice_guess(source, from, to, columns, rates, policies))
    },
    (edit progress, take outcome) => {
      // A mistake in a piece that was guessed may only mean that the guess was wrong.
      (to, guessed) = take outcome
      priced = match take guessed {
        some(right) if right.span.start == progress.cut => right
        else => reprice_piece(
          pieces.find(source, progress.cut, to),
          columns,
          rates,
          policies,
        ) catch Mistake(e) {
          fail source.locate(e, progress.cut)
        }
      }

      progress.cut = priced.span.end
      write(edit progress.output, priced.report)
      progress.tally.add(priced.tally)
      progress.spans.push(priced.span)
      progress.seen.add(take priced.skus)
    },
  )

  refuse_repeats(source, done.spans, (take done.seen).suspects(), columns, rates)
  (take done.output, take done.tally)
}

// Returns none if the piece's cuts can't be guessed, or it then seems to have a mistake.
fn reprice_guess(
  source: Source,
  from: Size,
  to: Size,
  columns: Columns,
  rates: Rates,
  policies: Policies,
) -> Priced? {
  proved require columns.category is not none or not policies.has_categories()

  piece = try pieces.guess(source, from, to, Spares.borrow())
  priced = reprice_piece(piece, columns, rates, policies) catch Mistake(_) { return none }
  Spares.give_back(piece.into_spare())
  priced
}

// Passes each batch of a piece through the steps of a run.
fn reprice_piece(piece: Piece, columns: Columns, rates: Rates, policies: Policies) -> Priced {
  // Each item that's reported is what one line of the text says, and so is its category.
  proved require columns.category is not none or not policies.has_categories()
  claim before report.Writer.add(_, text, items, _) {
    layout.are_lines(items, text, columns, rates)
  }

  claim before report.Writer.add(_, text, items, decisions) {
    are_as_plain(text, items, policies, decisions)
  }

  // The harm: no item is listed twice, and none that's off its best price is hidden.
  claim before report.Writer.add(_, text, items, decisions) {
    every row in 0..items.count {
      times = report.times_listed(items, decisions, row)
      if items.item(row) is some(item) {
        times == 1
          or (times == 0
            and rules.is_at_best_price(item, policies.of(layout.category(items, text, row))))
      }
    }
  }

  // No item is reported under a category that's only nearly one of the policies'.
  claim before report.Writer.add(_, text, items, _) {
    every row in 0..items.count {
      not policies.only_nearly_name(layout.category(items, text, row))
    }
  }

  // An item with the reason `rival` is changed to its rival's price, or is there and isn't listed.
  claim before report.Writer.add(_, _, items, decisions) {
    every row in 0..items.count {
      if items.item(row) is some(item) and decisions.get(row).reason is :rival {
        decisions.prices[row] == item.rival_price
          and report.times_listed(items, decisions, row) == Int(item.price != item.rival_price)
      }
    }
  }

  text = piece.text()
  var writer = report.Writer.new(text.size), hashes = Hashes.new(text.size / 48)
  var pricer = Pricer {}, tally = Tally.new(policies)
  quick_rows.each_batch(text, columns, rates, items => {
    // No batch is left out of the reports or the search for repeats, and none is added twice.
    claim if succeeds {
      report.Writer.add.calls.size == 1 and report.Writer.add(items: items) called
    }

    claim if succeeds {
      Hashes.add.calls.size == 1 and Hashes.add(items: items) called
    }

    pricer.price(text, items, columns, policies)
    writer.add(text, items, pricer.decisions)
    tally.note(items, pricer.terms, policies)
    hashes.add(text, items)
  })

  tally.counts = writer.counts()
  Priced { span: piece.span, report: writer.finish(), skus: hashes.grouped(), tally }
}

// Prices a piece's batches in turn. It keeps the last one's terms and decisions.
type Pricer { terms: Terms = Terms {}, decisions: Decisions = Decisions {}, rows_passed: Size = 0 }

// An item can't be priced if its category is only nearly one that the policies name.
inline fn Pricer.price(edit self, text: [u8], items: Batch, columns: Columns, policies: Policies) {
  @terms.look_up(text, items, policies)
  if @terms.find_misspelled(text, items, policies) is some(row) {
    fail catalog.misspelled_category(text, columns, @rows_passed + row, policies)
  }

  @rows_passed += items.count
  checked.decide(items, policies, @terms, edit @decisions)
}
