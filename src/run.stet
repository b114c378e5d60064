// A whole repricing, from the catalog's bytes to the reports' bytes. Each piece of the catalog is
// read, priced and reported on one core, while it's in the cache.
import cores
import ./catalog { Columns }
import ./checked
import ./pieces { Piece, Span }
import ./pricing { Policy }
import ./quick_rows
import ./rates { Rates }
import ./repeats { Hashes }
import ./report { Report }
import ./sheet { Mistake }
import ./source { Source }

// Returns a report for each piece, in the catalog's order.
pub fn reprice(
  source: Source,
  rates: Rates,
  policy: Policy,
  piece_size: Size = 512 * 1024,
) -> List<Report> {
  require piece_size > 0

  reports = reprice_pieces(source, rates, policy, piece_size) catch Mistake(mistake) {
    source.refuse_if_changed()
    fail mistake
  }

  source.refuse_if_changed()
  reports
}

data Priced { span: Span, report: Report, hashes: Hashes }

// What the pieces so far have come to. `cut` is where the last of them ends.
type Progress { cut: Size, reports: List<Report> = [], hashes: List<Hashes> = [] }

fn reprice_pieces(source: Source, rates: Rates, policy: Policy, piece_size: Size) -> List<Report> {
  header = source.header()
  columns = Columns.find(header)
  starts = List.filled_by(
    (source.size - header.end).ceil_div(piece_size),
    n => header.end + n * piece_size,
  )
  done = cores.fold(
    starts,
    :in_order,
    Progress { cut: header.end },
    from => {
      to = min(from + piece_size, source.size)
      piece = pieces.guess(source, from, to)
      (to, piece.map(guessed => price(guessed, columns, rates, policy)) catch Mistake(_) { none })
    },
    (edit progress, take outcome) => {
      // A mistake in a piece that was guessed may only mean that the guess was wrong.
      (to, guessed) = take outcome
      priced = match take guessed {
        some(right) if right.span.start == progress.cut => right
        else => price(
          pieces.find(source, progress.cut, to),
          columns,
          rates,
          policy,
        ) catch Mistake(e) {
          fail source.locate(e, progress.cut)
        }
      }

      progress.cut = priced.span.end
      progress.reports.push(take priced.report)
      progress.hashes.push(take priced.hashes)
    },
  )

  if repeats.are_possible(done.hashes) {
    catalog.refuse_repeats(source.read(header.end, source.size), columns) catch Mistake(e) {
      fail source.locate(e, header.end)
    }
  }

  take done.reports
}

fn price(piece: Piece, columns: Columns, rates: Rates, policy: Policy) -> Priced {
  rows = quick_rows.read(piece.text(), columns, rates)
  report = Report.of(rows, checked.decide_all(rows.items, policy))
  Priced { span: piece.span, report, hashes: Hashes.of(rows) }
}
