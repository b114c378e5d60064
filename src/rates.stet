// The exchange rates: a CSV file with the columns currency and rate.
import cpu/simd
import cpu/simd512
import ./batch { Row, batch_size, lanes }
import ./cells { Cells }
import ./pricing { Rate, Ratio }
import ./sheet { Header, Mistake, needs_quotes }

// `slots` has most of the currencies again, where they're quicker to find.
pub type Rates { by_currency: Map<List<u8>, Rate>, slots: List<Slot>, multiplier: u64 }
  where slots.size == slot_count
  claim every slot in @slots { is_from(@by_currency, slot) }

// A slot that isn't empty has a currency's key, and that currency's rate.
spec fn is_from(by_currency: Map<List<u8>, Rate>, slot: Slot) -> Bool {
  slot.units == 0 or any name, rate in by_currency {
    name.size <= 7
      and not name.has('"')
      and slot.key == key_of(name.load_le64_padded(), name.size)
      and slot.units == rate.units
  }
}

pub fn Rates.read(file: [u8]) -> Rates {
  header = Header.read(file)
  currency_at = header.column("currency")
  rate_at = header.column("rate")
  var by_currency = Map<List<u8>, Rate>()
  sheet.each_row(file[header.end..], header.names.size, (cells, line) => {
    currency = cells[currency_at]
    if currency.is_empty() { fail Mistake { line, message: "the currency is empty" } }
    if by_currency.has(currency.bytes) {
      fail Mistake { line, message: "{currency} has a rate already" }
    }

    by_currency[currency.bytes] = read_rate(cells[rate_at]) else fail Mistake {
      line,
      message: "rate must be above 0 and at most 1000000, with at most 9 decimal places",
    }
  }) catch e {
    fail e.in_file(file, header.end)
  }

  multiplier = multipliers.min_by(each => clashes(by_currency, each)) else panic("there are some")
  slots = fill_slots(by_currency, multiplier)
  Rates { by_currency, slots, multiplier }
}

fn read_rate(cell: Str) -> Rate? { Rate.of(try Ratio.read(cell.trim())) }

pub fn Rates.get(self, currency: [u8]) -> Rate? { @by_currency.get(currency) }

pub spec fn Rates.is_found(self, text: [u8], column: Cells, row: Row, units: Int) -> Bool {
  (start, end) = (column.starts[row], column.ends[row])
  units == 0
    or (start <= end
      and (end > text.size
        or (not text[start..end].has('"') and @get(text[start..end])?.units == units)))
}

// Sets `units` to those of each cell's rate, or to 0 if only `get` can tell. A name that CSV would
// quote is never found, so a cell needn't be unescaped first.
pub simd fn Rates.look_up(self, _text: [u8], column: Cells, edit units: [Int; batch_size]) {
  proved require column.is_loaded(_text, column.count)
  claim every row in 0..column.count { @is_found(_text, column, row, units[row]) }

  simd512.enable()
  simd.enable_gathers()
  for group in 0..column.count.ceil_div(lanes) {
    invariant every row in 0..min(group * lanes, column.count) {
      @is_found(_text, column, row, units[row])
    }

    for k in 0..lanes {
      invariant every row in 0..min(group * lanes + k, column.count) {
        @is_found(_text, column, row, units[row])
      }

      row = group * lanes + k
      size = column.size(row).clamp(1, 7)
      key = key_of(column.last_words[row] >> (64 - 8 * size), size)
      slot = @slots[slot_of(key, @multiplier)]
      proof if row < column.count and size == column.size(row) and column.ends[row] <= _text.size {
        prove every name, _ in @by_currency {
          if name.size <= 7 and key_of(name.load_le64_padded(), name.size) == key {
            name == _text[column.starts[row]..column.ends[row]]
          }
        } by {
          keys_differ(name, _text, column.ends[row], size)
        }
      }

      units[row] = if (slot.key == key) & (size == column.size(row)) { slot.units } else { 0 }
    }
  }
}

data Slot { key: u64 = 0, units: Int = 0 }

const slot_bits = 10
const slot_count = 1 << slot_bits
const multipliers = List.filled_by(16, n => u64(0x9e37_79b9_7f4a_7c15) *% u64(2 * n + 1))

inline fn key_of(name: u64, size: Int) -> u64 { (name <<% 8) | u64.wrap(size) }

// Only the name that's in a cell has that cell's key.
proof fn keys_differ(name: [u8], text: [u8], end: Int, size: Int) {
  require name.size <= 7, 1 <= size <= 7, size <= end <= text.size, text.size >= 8

  spec word = cells.word_before(text, end)
  claim if key_of(name.load_le64_padded(), name.size) == key_of(word >> (64 - 8 * size), size) {
    name == text[end - size..end]
  } by {
    prove name.size == size
    prove every k in 0..size {
      byte_of(name.load_le64_padded(), k) == byte_of(word, 8 - size + k)
    }

    prove every k in 0..size { name[k] == text[end - size + k] }
  }
}

inline fn slot_of(key: u64, multiplier: u64) -> Int { Int((key *% multiplier) >> (64 - slot_bits)) }

fn each_slot(by_currency: Map<List<u8>, Rate>, visit: fn(Slot)) {
  for name, rate in by_currency {
    if name.size <= 7 and name.find_in(needs_quotes) is none {
      visit(Slot { key: key_of(name.load_le64_padded(), name.size), units: rate.units })
    }
  }
}

fn clashes(by_currency: Map<List<u8>, Rate>, multiplier: u64) -> Int {
  var is_taken = [false; slot_count], count = 0
  each_slot(
    by_currency,
    slot => count += Int(replace(edit is_taken[slot_of(slot.key, multiplier)], true)),
  )
  count
}

fn fill_slots(by_currency: Map<List<u8>, Rate>, multiplier: u64) -> List<Slot> {
  claim every slot in result { is_from(by_currency, slot) }

  var slots = List.filled(slot_count, Slot {})
  each_slot(by_currency, slot => slots[slot_of(slot.key, multiplier)] = slot)
  slots
}
