// The three CSV files that a run writes.
part proofs/report

import masks
import ./amounts { Amounts, Length, cell_of, magnitude }
import ./batch { Batch, Decisions, Row, batch_size, rows_where }
import ./pricing { Decision, Money, Reason }
import ./tally { Counts }

pub const changes_header =
  "sku,old_price,new_price,target_price,lowest_allowed,highest_allowed,reason\n"

// For held.csv and review.csv, whose items have no new price.
pub const unchanged_header = "sku,price,target_price,lowest_allowed,highest_allowed,reason\n"

// The lines of each file for some of the catalog's rows.
pub data Report { changes: List<u8> = [], held: List<u8> = [], review: List<u8> = [] }

// Builds a Report a batch at a time.
pub type Writer {
  changes: Lines = Lines {},
  held: Lines = Lines {},
  review: Lines = Lines {},
  at_best: Int = 0,
  spelled: Spelled = Spelled {},
}

data Spelled {
  old_prices: Amounts = Amounts {},
  new_prices: Amounts = Amounts {},
  targets: Amounts = Amounts {},
  lowest: Amounts = Amounts {},
  highest: Amounts = Amounts {},
}

pub fn Writer.new(expected_size: Size) -> Writer {
  var writer = Writer {}
  writer.changes.bytes.reserve(expected_size)
  writer
}

spec fn is_change(old_price: Money, decision: Decision) -> Bool {
  not decision.reason.needs_review and decision.price != old_price
}

// A row's line, in whichever report it's in. Only a change has a new price.
spec fn line_of(text: [u8], items: Batch, decisions: Decisions, row: Row) -> [u8] {
  opaque
  (from, to) = (items.sku_starts[row], items.sku_ends[row])
  (if from <= to <= text.size { text[from..to] } else { [] })
    + tail_of(items.prices[row], decisions.get(row))
}

spec fn tail_of(old_price: Money, decision: Decision) -> [u8] {
  cell_of(old_price)
    + (if is_change(old_price, decision) { cell_of(decision.price) } else { [] })
    + (if decision.reason is :no_cost {
      ",,,".bytes
    } else {
      cell_of(decision.target) + cell_of(decision.lowest) + cell_of(decision.highest)
    })
    + ",{decision.reason.name}\n".bytes
}

// The lines of these rows, in order.
spec fn lines_of(text: [u8], items: Batch, decisions: Decisions, rows: u64) -> [u8] {
  decreases rows

  if rows == 0 { return [] }
  line_of(text, items, decisions, masks.first_set_bit(rows))
    + lines_of(text, items, decisions, masks.clear_first_set_bit(rows))
}

inline fn rows_for_review(items: Batch, decisions: Decisions) -> u64 {
  claim every row in 0..batch_size {
    has_bit(result, row) == (row < items.count and decisions.get(row).reason.needs_review)
  }

  rows_where(items.count, row => decisions.needs_review(row))
}

inline fn changed_rows(items: Batch, decisions: Decisions) -> u64 {
  claim every row in 0..batch_size {
    has_bit(result, row) == (row < items.count and is_change(items.prices[row], decisions.get(row)))
  }

  rows_where(items.count, row => decisions.prices[row] != items.prices[row])
    & ~rows_for_review(items, decisions)
}

inline fn held_rows(items: Batch, decisions: Decisions) -> u64 {
  claim every row in 0..batch_size {
    has_bit(result, row)
      == (row < items.count
        and decisions.prices[row] == items.prices[row]
        and decisions.get(row).reason is :min_margin | :max_drop | :max_rise)
  }

  // The reasons from `min_margin` on are the limits, and then those for review.
  rows_where(items.count, row => decisions.reasons[row] >= Int(Reason.min_margin))
    & ~changed_rows(items, decisions)
    & ~rows_for_review(items, decisions)
}

// How many of the three reports have a line for this row.
pub spec fn times_listed(items: Batch, decisions: Decisions, row: Row) -> Int {
  Int(has_bit(changed_rows(items, decisions), row))
    + Int(has_bit(held_rows(items, decisions), row))
    + Int(has_bit(rows_for_review(items, decisions), row))
}

// `text` has the batch's SKUs.
pub simd fn Writer.add(edit self, text: [u8], items: Batch, decisions: Decisions) {
  claim @changes.written()
    == (old @changes).written() + lines_of(text, items, decisions, changed_rows(items, decisions))
  claim @held.written()
    == (old @held).written() + lines_of(text, items, decisions, held_rows(items, decisions))
  claim @review.written()
    == (old @review).written() + lines_of(text, items, decisions, rows_for_review(items, decisions))

  if too_large(items, decisions, :short) == 0 {
    @add_spelled(text, items, decisions, :short, 0)
  } else {
    @add_spelled(text, items, decisions, :long, too_large(items, decisions, :long))
  }
}

inline fn too_large(items: Batch, decisions: Decisions, length: Length) -> u64 {
  claim every row in 0..items.count { has_bit(result, row) or fits(items, decisions, row, length) }

  rows_where(items.count, row => {
    prices = max(magnitude(items.prices[row]), magnitude(decisions.prices[row]))
    range = max(magnitude(decisions.lowest[row]), magnitude(decisions.highest[row]))
    max(max(prices, range), magnitude(decisions.targets[row])) >= length.limit
  })
}

inline fn Writer.add_spelled(
  edit self,
  text: [u8],
  items: Batch,
  decisions: Decisions,
  length: Length,
  unusual: u64,
) {
  proved require every row in 0..items.count {
    has_bit(unusual, row) or fits(items, decisions, row, length)
  }

  claim @changes.written()
    == (old @changes).written() + lines_of(text, items, decisions, changed_rows(items, decisions))
  claim @held.written()
    == (old @held).written() + lines_of(text, items, decisions, held_rows(items, decisions))
  claim @review.written()
    == (old @review).written() + lines_of(text, items, decisions, rows_for_review(items, decisions))

  count = items.count
  @spelled.old_prices.spell(count, length, row => items.prices[row])
  @spelled.new_prices.spell(count, length, row => decisions.prices[row])
  @spelled.targets.spell(count, length, row => decisions.targets[row])
  @spelled.lowest.spell(count, length, row => decisions.lowest[row])
  @spelled.highest.spell(count, length, row => decisions.highest[row])

  (changed, for_review) = (changed_rows(items, decisions), rows_for_review(items, decisions))
  held = held_rows(items, decisions)
  @at_best += count - (changed | held | for_review).count_ones()
  @changes.add(text, items, decisions, @spelled, length, changed, unusual, true)
  @held.add(text, items, decisions, @spelled, length, held, unusual, false)
  @review.add(text, items, decisions, @spelled, length, for_review, unusual, false)
}

pub fn Writer.counts(self) -> Counts {
  Counts {
    changed: @changes.count,
    at_best: @at_best,
    held: @held.count,
    for_review: @review.count,
  }
}

pub fn Writer.finish(take self) -> Report {
  claim result.changes == @changes.written()
    and result.held == @held.written()
    and result.review == @review.written()

  Report {
    changes: (take @changes).finish(),
    held: (take @held).finish(),
    review: (take @review).finish(),
  }
}

// How a line ends for each reason, padded so that copying any of them is the same few instructions.
data LineEnd { padded: [u8; line_end_room], size: LineEndSize }

const line_end_room = 24
type LineEndSize = Int where 0 <= it <= line_end_room

const line_ends = Reason.all.map(reason => LineEnd.of(",{reason.name}\n"))

fn LineEnd.of(text: Str) -> LineEnd {
  var padded = [u8(0); line_end_room]
  padded[..text.size].copy_from(text)
  LineEnd { padded, size: text.size }
}

// A SKU up to this size is copied with one instruction.
const short_sku = 32

// The most that a line touches after its SKU.
const tail_room = 5 * amounts.longest + line_end_room

// The bytes past `end` are spare room, so that a line can be written in whole words.
type Lines { bytes: List<u8> = [], end: Size = 0, count: Int = 0 }
  claim @end <= @bytes.size

spec fn Lines.written(self) -> [u8] { @bytes[..@end] }

inline fn Lines.add(
  edit self,
  text: [u8],
  items: Batch,
  decisions: Decisions,
  spelled: Spelled,
  length: Length,
  rows: u64,
  unusual: u64,
  has_new_price: Bool,
) {
  proved require are_ready(items, decisions, spelled, length, rows & ~unusual, has_new_price)
  claim @written() == (old self).written() + lines_of(text, items, decisions, rows)

  @count += rows.count_ones()
  var left = rows
  while left != 0 {
    invariant left & ~rows == 0
    invariant @written() + lines_of(text, items, decisions, left)
      == (old self).written() + lines_of(text, items, decisions, rows)

    // The usual rows go in runs, each of which ends at one that isn't.
    run = left & ~(left & unusual) & ((left & unusual) -% 1)
    proof lines_are_split(text, items, decisions, left, run)
    prove every row in 0..batch_size {
      if has_bit(run, row) { has_bit(rows & ~unusual, row) }
    }

    if run != 0 {
      @add_run(text, items, decisions, spelled, length, run, has_new_price)
    }

    left &= ~run
    if left != 0 {
      @add_slowly(text, items, decisions, masks.first_set_bit(left))
      left = masks.clear_first_set_bit(left)
    }
  }
}

inline fn Lines.add_run(
  edit self,
  text: [u8],
  items: Batch,
  decisions: Decisions,
  spelled: Spelled,
  length: Length,
  rows: u64,
  has_new_price: Bool,
) {
  proved require are_ready(items, decisions, spelled, length, rows, has_new_price)
  claim @written() == (old self).written() + lines_of(text, items, decisions, rows)

  sku_room = items.sku_ends[items.count - 1] - items.sku_starts[0]
  @bytes.grow_to(@end + sku_room + short_sku + rows.count_ones() * tail_room, 0)

  edit out = @bytes[..]
  var end: Size = @end, left = rows
  while left != 0 {
    invariant every row in 0..batch_size {
      if has_bit(left, row) { has_bit(rows, row) }
    }

    invariant end <= out.size
      and out[..end] + lines_of(text, items, decisions, left)
        == (old self).written() + lines_of(text, items, decisions, rows)

    end = write_line(
      text,
      items,
      decisions,
      spelled,
      length,
      masks.first_set_bit(left),
      has_new_price,
      edit out,
      end,
    )
    left = masks.clear_first_set_bit(left)
  }

  @end = end
}

// Returns where the line ends. It may leave rubbish beyond that.
inline fn write_line(
  text: [u8],
  items: Batch,
  decisions: Decisions,
  spelled: Spelled,
  length: Length,
  row: Row,
  has_new_price: Bool,
  edit out: [u8],
  start: Size,
) -> Size {
  proved require is_ready(items, decisions, spelled, length, row, has_new_price)
  claim start <= result <= out.size
    and out[..result] == (old out)[..start] + line_of(text, items, decisions, row)

  (from, to) = (items.sku_starts[row], items.sku_ends[row])
  if 0 <= to - from <= short_sku and from + short_sku <= text.size {
    out[start..start + short_sku].copy_from(text[from..from + short_sku])
  } else {
    out[start..start + (to - from)].copy_from(text[from..to])
  }

  end = start + (to - from)
  size = write_tail(
    proof_only(items),
    decisions,
    spelled,
    length,
    row,
    has_new_price,
    edit out[end..end + tail_room],
  )
  end + size
}

inline fn write_tail(
  items: ProofOnly<Batch>,
  decisions: Decisions,
  spelled: Spelled,
  length: Length,
  row: Row,
  has_new_price: Bool,
  edit tail: [u8],
) -> Size {
  require tail.size == tail_room
  proved require is_ready(items, decisions, spelled, length, row, has_new_price)
  claim result <= tail_room and tail[..result] == tail_of(items.prices[row], decisions.get(row))

  var at = spelled.old_prices.write(row, length, edit tail, 0)
  if has_new_price { at = spelled.new_prices.write(row, length, edit tail, at) }
  if not has_new_price and decisions.reasons[row] == Int(Reason.no_cost) {
    tail[at..at + 3].copy_from(",,,")
    at += 3
  } else {
    at = spelled.targets.write(row, length, edit tail, at)
    at = spelled.lowest.write(row, length, edit tail, at)
    at = spelled.highest.write(row, length, edit tail, at)
  }

  line_end = line_ends[decisions.reasons[row]]
  copied = if has_new_price { 16 } else { line_end_room }  // Only a review's reason is long.
  proof line_end_names_reason(decisions, row)
  tail[at..at + copied].copy_from(line_end.padded[..copied])
  at + line_end.size
}

fn Lines.add_slowly(edit self, text: [u8], items: Batch, decisions: Decisions, row: Row) {
  claim @written() == (old self).written() + line_of(text, items, decisions, row)

  Decision { price, reason, target, lowest, highest } = decisions.get(row)
  @bytes.truncate(@end)
  @bytes.extend(items.sku(text, row))
  @bytes.extend(",{items.prices[row]}")
  if not reason.needs_review and price != items.prices[row] { @bytes.extend(",{price}") }
  if reason is :no_cost {
    @bytes.extend(",,,")
  } else {
    @bytes.extend(",{target},{lowest},{highest}")
  }

  @bytes.extend(",{reason.name}\n")
  @end = @bytes.size
}

fn Lines.finish(take self) -> List<u8> {
  var bytes = take @bytes
  bytes.truncate(@end)
  bytes
}
