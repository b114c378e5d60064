// A whole repricing, from the catalog's bytes to the reports' bytes.
import ./catalog { Columns }
import ./checked
import ./pricing { Policy }
import ./rates { Rates }
import ./report { Report }
import ./sheet { Header }

pub fn reprice(file: [u8], rates: Rates, policy: Policy) -> Report {
  header = Header.read(file)
  columns = Columns.find(header)
  body = file[header.end..]
  rows = catalog.read_rows(body, columns, rates) catch e { fail e.in_file(file, header.end) }
  catalog.refuse_repeats(body, columns) catch e { fail e.in_file(file, header.end) }
  Report.of(rows, checked.decide_all(rows.items, policy))
}
