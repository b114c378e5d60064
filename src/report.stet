// The two CSV files that a run writes.
import ./batch { Batch, Decisions }
import ./digits
import ./pricing { Decision, Money, Reason }

pub const changes_header =
  "sku,old_price,new_price,target_price,lowest_allowed,highest_allowed,reason\n"

pub const review_header = "sku,price,target_price,lowest_allowed,highest_allowed,reason\n"

pub data Counts { changed: Int = 0, unchanged: Int = 0, for_review: Int = 0 }

// The lines of each file for some of the catalog's rows.
pub data Report { changes: List<u8> = [], review: List<u8> = [], counts: Counts = Counts {} }

// Builds a Report a batch at a time.
pub type Writer { changes: Lines = Lines {}, review: Lines = Lines {}, unchanged: Int = 0 }

pub fn Writer.new(expected_size: Size) -> Writer {
  Writer { changes: Lines { bytes: List.filled(expected_size, 0) } }
}

// `text` has the batch's SKUs.
pub fn Writer.add(edit self, text: [u8], items: Batch, decisions: Decisions) {
  for row in 0..items.count {
    decision = decisions.get(row)
    if decision.reason.needs_review {
      @review.add(items.sku(text, row), items.prices[row], decision)
    } else if decision.price != items.prices[row] {
      @changes.add(items.sku(text, row), items.prices[row], decision)
    } else {
      @unchanged += 1
    }
  }
}

pub fn Writer.finish(take self) -> Report {
  counts = Counts { changed: @changes.count, unchanged: @unchanged, for_review: @review.count }
  Report { changes: (take @changes).finish(), review: (take @review).finish(), counts }
}

pub fn Counts.add(edit self, more: Counts) {
  @changed += more.changed
  @unchanged += more.unchanged
  @for_review += more.for_review
}

pub fn Counts.summary(self) -> Text {
  Counts { changed, unchanged, for_review } = self
  items = (changed + unchanged + for_review).with_noun("item", "items")
  "{items}: {changed.with_commas()} changed, {unchanged.with_commas()} already at the best price, "
    + "{for_review.with_commas()} for review"
}

// How a line ends for each reason, padded so that copying any of them is the same few instructions.
data LineEnd { padded: [u8; 24], size: Size }

const line_ends = Reason.all.map(reason => LineEnd.of(",{reason.name}\n"))

fn LineEnd.of(text: Str) -> LineEnd {
  var padded = [u8(0); 24]
  padded[..text.size].copy_from(text)
  LineEnd { padded, size: text.size }
}

// The bytes past `end` are spare room, so that a line can be written in whole words.
type Lines { bytes: List<u8> = [], end: Size = 0, count: Int = 0 }

fn Lines.add(edit self, sku: [u8], old_price: Money, decision: Decision) {
  room = @end + sku.size + 5 * digits.room_for_cents + 24
  if room > @bytes.size { @bytes.grow_to(room + room / 4, 0) }

  edit out = @bytes[..]
  var at: Size = @end + sku.size
  out[@end..at].copy_from(sku)
  at = digits.write_cents(edit out, at, old_price)
  if not decision.reason.needs_review { at = digits.write_cents(edit out, at, decision.price) }
  at = digits.write_cents(edit out, at, decision.target)
  at = digits.write_cents(edit out, at, decision.lowest)
  at = digits.write_cents(edit out, at, decision.highest)

  line_end = line_ends[Int(decision.reason)]
  out[at..at + 24].copy_from(line_end.padded)
  @end = at + line_end.size
  @count += 1
}

fn Lines.finish(take self) -> List<u8> {
  var bytes = take @bytes
  bytes.truncate(@end)
  bytes
}
