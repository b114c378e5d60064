// The two CSV files that a run writes.
import masks
import ./amounts { Amounts, Length, magnitude }
import ./batch { Batch, Decisions, Row, each_row, rows_where }
import ./pricing { Decision, Reason }

pub const changes_header =
  "sku,old_price,new_price,target_price,lowest_allowed,highest_allowed,reason\n"

pub const review_header = "sku,price,target_price,lowest_allowed,highest_allowed,reason\n"

pub data Counts { changed: Int = 0, unchanged: Int = 0, for_review: Int = 0 }

// The lines of each file for some of the catalog's rows.
pub data Report { changes: List<u8> = [], review: List<u8> = [], counts: Counts = Counts {} }

// Builds a Report a batch at a time.
pub type Writer {
  changes: Lines = Lines {},
  review: Lines = Lines {},
  unchanged: Int = 0,
  spelled: Spelled = Spelled {},
}

data Spelled {
  old_prices: Amounts = Amounts {},
  new_prices: Amounts = Amounts {},
  targets: Amounts = Amounts {},
  lowest: Amounts = Amounts {},
  highest: Amounts = Amounts {},
}

pub fn Writer.new(expected_size: Size) -> Writer {
  var writer = Writer {}
  writer.changes.bytes.reserve(expected_size)
  writer
}

// `text` has the batch's SKUs.
pub simd fn Writer.add(edit self, text: [u8], items: Batch, decisions: Decisions) {
  if too_large(items, decisions, :short) == 0 {
    @add_spelled(text, items, decisions, :short, 0)
  } else {
    @add_spelled(text, items, decisions, :long, too_large(items, decisions, :long))
  }
}

inline fn too_large(items: Batch, decisions: Decisions, length: Length) -> u64 {
  rows_where(items.count, row => {
    prices = max(magnitude(items.prices[row]), magnitude(decisions.prices[row]))
    range = max(magnitude(decisions.lowest[row]), magnitude(decisions.highest[row]))
    max(max(prices, range), magnitude(decisions.targets[row])) >= length.limit
  })
}

inline fn Writer.add_spelled(
  edit self,
  text: [u8],
  items: Batch,
  decisions: Decisions,
  length: Length,
  unusual: u64,
) {
  count = items.count
  @spelled.old_prices.spell(count, length, row => items.prices[row])
  @spelled.new_prices.spell(count, length, row => decisions.prices[row])
  @spelled.targets.spell(count, length, row => decisions.targets[row])
  @spelled.lowest.spell(count, length, row => decisions.lowest[row])
  @spelled.highest.spell(count, length, row => decisions.highest[row])

  for_review = rows_where(count, row => decisions.needs_review(row))
  changed = rows_where(count, row => decisions.prices[row] != items.prices[row]) & ~for_review
  @unchanged += count - (for_review | changed).count_ones()
  @changes.add(text, items, decisions, @spelled, length, changed, unusual, true)
  @review.add(text, items, decisions, @spelled, length, for_review, unusual, false)
}

pub fn Writer.finish(take self) -> Report {
  counts = Counts { changed: @changes.count, unchanged: @unchanged, for_review: @review.count }
  Report { changes: (take @changes).finish(), review: (take @review).finish(), counts }
}

pub fn Counts.add(edit self, more: Counts) {
  @changed += more.changed
  @unchanged += more.unchanged
  @for_review += more.for_review
}

pub fn Counts.summary(self) -> Text {
  Counts { changed, unchanged, for_review } = self
  items = (changed + unchanged + for_review).with_noun("item", "items")
  "{items}: {changed.with_commas()} changed, {unchanged.with_commas()} already at the best price, "
    + "{for_review.with_commas()} for review"
}

// How a line ends for each reason, padded so that copying any of them is the same few instructions.
data LineEnd { padded: [u8; line_end_room], size: LineEndSize }

const line_end_room = 24
type LineEndSize = Int where 0 <= it <= line_end_room

const line_ends = Reason.all.map(reason => LineEnd.of(",{reason.name}\n"))

fn LineEnd.of(text: Str) -> LineEnd {
  var padded = [u8(0); line_end_room]
  padded[..text.size].copy_from(text)
  LineEnd { padded, size: text.size }
}

// A SKU up to this size is copied with one instruction.
const short_sku = 32

// The most that a line touches after its SKU.
const tail_room = 5 * amounts.longest + line_end_room

// The bytes past `end` are spare room, so that a line can be written in whole words.
type Lines { bytes: List<u8> = [], end: Size = 0, count: Int = 0 }

inline fn Lines.add(
  edit self,
  text: [u8],
  items: Batch,
  decisions: Decisions,
  spelled: Spelled,
  length: Length,
  rows: u64,
  unusual: u64,
  has_new_price: Bool,
) {
  @count += rows.count_ones()
  var left = rows
  while left != 0 {
    // The usual rows go in runs, each of which ends at one that isn't.
    run = left & ~(left & unusual) & ((left & unusual) -% 1)
    if run != 0 {
      @add_run(text, items, decisions, spelled, length, run, has_new_price)
    }

    left &= ~run
    if left != 0 {
      @add_slowly(text, items, decisions, masks.first_set_bit(left))
      left = masks.clear_first_set_bit(left)
    }
  }
}

inline fn Lines.add_run(
  edit self,
  text: [u8],
  items: Batch,
  decisions: Decisions,
  spelled: Spelled,
  length: Length,
  rows: u64,
  has_new_price: Bool,
) {
  sku_room = items.sku_ends[items.count - 1] - items.sku_starts[0]
  @bytes.grow_to(@end + sku_room + short_sku + rows.count_ones() * tail_room, 0)

  edit out = @bytes[..]
  var end: Size = @end
  each_row(rows, row => {
    (from, to) = (items.sku_starts[row], items.sku_ends[row])
    if to - from <= short_sku and from + short_sku <= text.size {
      out[end..end + short_sku].copy_from(text[from..from + short_sku])
    } else {
      out[end..end + (to - from)].copy_from(text[from..to])
    }

    end += to - from
    edit tail = out[end..end + tail_room]
    var at = spelled.old_prices.write(row, length, edit tail, 0)
    if has_new_price { at = spelled.new_prices.write(row, length, edit tail, at) }
    at = spelled.targets.write(row, length, edit tail, at)
    at = spelled.lowest.write(row, length, edit tail, at)
    at = spelled.highest.write(row, length, edit tail, at)

    line_end = line_ends[decisions.reasons[row]]
    copied = if has_new_price { 16 } else { line_end_room }  // Only a review's reason is long.
    tail[at..at + copied].copy_from(line_end.padded[..copied])
    end += at + line_end.size
  })

  @end = end
}

fn Lines.add_slowly(edit self, text: [u8], items: Batch, decisions: Decisions, row: Row) {
  Decision { price, reason, target, lowest, highest } = decisions.get(row)
  @bytes.truncate(@end)
  @bytes.extend(items.sku(text, row))
  @bytes.extend(",{items.prices[row]}")
  if not reason.needs_review { @bytes.extend(",{price}") }
  @bytes.extend(",{target},{lowest},{highest},{reason.name}\n")
  @end = @bytes.size
}

fn Lines.finish(take self) -> List<u8> {
  var bytes = take @bytes
  bytes.truncate(@end)
  bytes
}
