// The exchange rates: a CSV file with the columns currency and rate.
import ./pricing { Rate, Ratio }
import ./sheet { Header, Mistake }

pub type Rates { by_currency: Map<List<u8>, Rate> }

pub fn Rates.read(file: [u8]) -> Rates {
  header = Header.read(file)
  currency_at = header.column("currency")
  rate_at = header.column("rate")
  var by_currency = Map<List<u8>, Rate>()
  sheet.each_row(file[header.end..], header.names.size, (cells, line) => {
    currency = cells[currency_at]
    if currency.is_empty() { fail Mistake { line, message: "the currency is empty" } }
    if by_currency.has(currency.bytes) {
      fail Mistake { line, message: "{currency} has a rate already" }
    }

    by_currency[currency.bytes] = read_rate(cells[rate_at]) else fail Mistake {
      line,
      message: "rate must be above 0 and at most 1000000, with at most 9 decimal places",
    }
  }) catch e {
    fail e.in_file(file, header.end)
  }

  Rates { by_currency }
}

fn read_rate(cell: Str) -> Rate? { Rate.of(try Ratio.read(cell.trim())) }

pub fn Rates.get(self, currency: [u8]) -> Rate? { @by_currency.get(currency) }
