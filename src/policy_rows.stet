// The policies: a CSV file with the columns category, from_price, below_price, min_margin, max_move
// and endings.
import ./approved { EndingSet }
import ./bands { Band }
import ./catalog
import ./pricing { Ending, Endings, Margin, Move, Percent }
import ./sheet { Header, Mistake }

// What one row says of one setting.
pub data Entry<T> { band: Band, value: T, line: Int }

pub type Setting<T> { pub readonly entries: List<Entry<T>> = [] }
  // No price has two values, so the order of the rows can't matter.
  claim every i in 0..@entries.size {
    every j in 0..i { not @entries[i].band.overlaps(@entries[j].band) }
  }

// The rows that have the same category cell.
pub data Layer {
  min_margins: Setting<Margin> = Setting {},
  max_moves: Setting<Move> = Setting {},
  endings: Setting<Frozen<EndingSet>> = Setting {},
}

pub type PolicyRows {
  pub readonly for_all: Layer = Layer {},
  pub readonly by_category: Map<List<u8>, Layer> = Map(),
}
  claim not @by_category.has("".bytes)

pub fn PolicyRows.empty() -> PolicyRows { PolicyRows {} }

pub fn PolicyRows.read(file: [u8]) -> PolicyRows {
  header = Header.read(file)
  places = ["category", "from_price", "below_price", "min_margin", "max_move", "endings"].map(
    name => header.column(name)
  )
  var rows = PolicyRows {}
  sheet.each_row(file[header.end..], header.names.size, (cells, line) => {
    [category, from, below, min_margin, max_move, endings] =
      places.map(at => cells[at][..]) else panic("there are six columns")
    edit layer = if category.is_empty() {
      rows.for_all
    } else {
      rows.by_category.get_or_insert(category.bytes, Layer {})
    }

    layer.add(read_band(from, below, line), min_margin, max_move, endings, line)
  }) catch e {
    fail e.in_file(file, header.end)
  }

  rows
}

table Problem    | message: Str {
  bad_from       | "from_price must be from 0 to 1000000000, with at most 2 decimal places"
  bad_below      | "below_price must be from 0 to 1000000000, with at most 2 decimal places"
  no_prices      | "from_price must be under below_price"
  bad_margin     | "min_margin must be from 0 to 99.99, with at most 2 decimal places"
  margin_in_band | "min_margin can only be set on a row that covers all prices"
  bad_move       | "max_move must be from 0 to 10000, with at most 2 decimal places"
  bad_endings    | "endings must have two digits each, with commas between them, as in \"49,99\""
}

fn Problem.on(self, line: Int) -> Mistake { Mistake { line, message: @message } }

fn read_band(from: Str, below: Str, line: Int) -> Band {
  var band = Band {}
  if not from.is_empty() {
    band.from = catalog.read_price(from) else fail Problem.bad_from.on(line)
  }

  if not below.is_empty() {
    top = catalog.read_price(below) else fail Problem.bad_below.on(line)
    if band.from >= top { fail Problem.no_prices.on(line) }
    band.below = top
  }

  band
}

fn Layer.add(edit self, band: Band, min_margin: Str, max_move: Str, endings: Str, line: Int) {
  if not min_margin.is_empty() {
    value = catalog.read_margin(min_margin) else fail Problem.bad_margin.on(line)
    if band != Band {} { fail Problem.margin_in_band.on(line) }
    @min_margins.add("min_margin", Entry { band, value, line })
  }

  if not max_move.is_empty() {
    value = read_move(max_move) else fail Problem.bad_move.on(line)
    @max_moves.add("max_move", Entry { band, value, line })
  }

  if not endings.is_empty() {
    cents = read_endings(endings) else fail Problem.bad_endings.on(line)
    @endings.add("endings", Entry { band, value: EndingSet.of(cents), line })
  }
}

fn Setting.add<T: Owned>(edit self, name: Str, take entry: Entry<T>) {
  if @entries.any(earlier => earlier.band.overlaps(entry.band)) {
    fail Mistake {
      line: entry.line,
      message: "an earlier row sets {name} for some of the same items and prices",
    }
  }

  @entries.push(entry)
}

fn read_move(cell: Str) -> Move? { Move.of(try Percent.read(cell.trim())) }

// An ending has two digits, since a lone 9 could mean .09, .90 or any price that ends in 9.
pub fn read_endings(text: Str) -> Endings? {
  var cents = List<Ending>()
  for word in text.split(',') {
    digits = word.trim().trim_prefix(".")
    if digits.size != 2 { return none }
    cents.push_unique(try Ending.of(try digits.parse_digits(10)))
  }

  Endings.of(cents)
}
