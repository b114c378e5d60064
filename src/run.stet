// A whole repricing, from the catalog's bytes to the reports' bytes. The catalog is cut into pieces
// of whole rows, and each piece is read, priced and reported on one core, while it's in the cache.
import parallel
import csv/split
import ./catalog { Columns }
import ./checked
import ./pricing { Policy }
import ./quick_rows
import ./rates { Rates }
import ./repeats { Hashes }
import ./report { Report }
import ./sheet { Header }

// Returns a report for each piece, in the catalog's order.
pub fn reprice(
  file: [u8],
  rates: Rates,
  policy: Policy,
  piece_size: Size = 128 * 1024,
) -> List<Report> {
  require piece_size > 0

  header = Header.read(file)
  columns = Columns.find(header)
  done = parallel.map(pieces(file, header.end, piece_size), ((start, end)) => {
    rows = quick_rows.read(file[start..end], columns, rates) catch e { fail e.in_file(file, start) }

    (Report.of(rows, checked.decide_all(rows.items, policy)), Hashes.of(rows))
  })

  var reports = List<Report>(), hashes = List<Hashes>()
  for (piece_report, piece_hashes) in take done {
    reports.push(piece_report)
    hashes.push(piece_hashes)
  }

  if repeats.are_possible(hashes) {
    catalog.refuse_repeats(file[header.end..], columns) catch e { fail e.in_file(file, header.end) }
  }

  reports
}

// Returns where each piece starts and ends. A piece starts at the line feed that ends the one
// before, so that the start of its first SKU is never dropped as a byte-order mark.
fn pieces(file: [u8], header_end: Size, piece_size: Size) -> List<(Size, Size)> {
  var found = List<(Size, Size)>(), start = header_end
  for offset in split.split_offsets(file[header_end..], piece_size) {
    found.push((start, header_end + offset))
    start = header_end + offset - 1
  }

  found.push((start, file.size))
  found
}
