// Why the masks of each block have just the separators that are outside quotes.
part of separators

pub proof fn word_has_marks(bits: [u8], at: Int) {
  require 0 <= at, at + 8 <= bits.size
  claim every k in 0..64 {
    has_bit(bits.load_le64(at), k) == is_marked(bits, 8 * at + k)
  }
}

// The text, and then what `find` fills its last group with.
spec fn padded(text: [u8], at: Int) -> u8 {
  text.get(at) else (if at == text.size and text.last() != '\n' { '\n' } else { ',' })
}

spec fn is_part(chunk: [u8], text: [u8], at: Int) -> Bool {
  every i in 0..chunk.size { chunk[i] == padded(text, at + i) }
}

spec fn Scan.has_listed(self, text: [u8], at: Int) -> Bool {
  @line_feed_count <= @found.line_feeds.size
    and @found.line_feeds[..@line_feed_count] == line_ends_before(text, at)
}

spec fn Scan.has_reached(self, text: [u8], at: Int) -> Bool {
  @is_in_quotes == is_quoted(text, at)
    and marks_cells(@found.bits, text, at)
    and @has_listed(text, at)
}

spec fn is_mask_of(mask: u64, text: [u8], start: Int, byte: u8) -> Bool {
  every k in 0..64 { has_bit(mask, k) == (padded(text, start + k) == byte) }
}

spec fn Scan.is_classified(self, text: [u8], at: Int, block: Row) -> Bool {
  is_mask_of(@quotes[block], text, at + 64 * block, '"')
    and is_mask_of(@commas[block], text, at + 64 * block, ',')
    and is_mask_of(@line_feeds[block], text, at + 64 * block, '\n')
}

spec fn are_separators(commas: u64, line_feeds: u64, text: [u8], start: Int) -> Bool {
  (every k in 0..64 {
    has_bit(commas | line_feeds, k) == ends_cell(text, start + k)
  }) and every k in 0..64 { has_bit(line_feeds, k) == ends_line(text, start + k) }
}

spec fn Scan.has_separators(self, text: [u8], at: Int, block: Row) -> Bool {
  are_separators(@commas[block], @line_feeds[block], text, at + 64 * block)
}

spec fn Scan.is_unquoted_to(self, done: Int, blocks: RowCount, text: [u8], at: Int) -> Bool {
  every block in 0..blocks {
    if block < done { @has_separators(text, at, block) } else { @is_classified(text, at, block) }
  }
}

proof fn odd_bits_alternate(mask: u64) {
  claim every k in 0..64 {
    has_bit(odd_so_far(mask), k) == (has_bit(odd_so_far(mask), k - 1) != has_bit(mask, k))
  }
}

proof fn quotes_are_counted(text: [u8], start: Int, quotes: u64) {
  require start >= 0, is_mask_of(quotes, text, start, '"')
  claim every k in 0..64 {
    has_bit(odd_so_far(quotes), k) == (is_quoted(text, start) != is_quoted(text, start + k + 1))
  }

  odd_bits_alternate(quotes)
}

// `flips` has the blocks with an odd number of quotes.
proof fn flips_are_counted(text: [u8], at: Int, blocks: RowCount, flips: u64, was_quoted: Bool) {
  require was_quoted == is_quoted(text, at)
  require every block in 0..blocks {
    has_bit(flips, block)
      == (is_quoted(text, at + 64 * block) != is_quoted(text, at + 64 * block + 64))
  }

  require every block in blocks..64 { not has_bit(flips, block) }

  spec ends_quoted = odd_so_far(flips) ^ (0 -% u64(was_quoted))
  claim every block in 0..blocks {
    has_bit(ends_quoted ^ flips, block) == is_quoted(text, at + 64 * block)
  }

  claim (ends_quoted >> 63 == 1) == is_quoted(text, at + 64 * blocks)

  prove every block in 0..64 {
    has_bit(odd_so_far(flips), block)
      == (was_quoted != is_quoted(text, at + 64 * min(block + 1, blocks)))
  }

  prove every block in 0..64 {
    has_bit(ends_quoted, block) == (has_bit(odd_so_far(flips), block) != was_quoted)
  }

  prove (ends_quoted >> 63 == 1) == has_bit(ends_quoted, 63)
}

proof fn quoted_are_dropped(
  text: [u8],
  start: Int,
  quotes: u64,
  commas: u64,
  line_feeds: u64,
  starts_quoted: u64,
) {
  require start >= 0, starts_quoted <= 1, (starts_quoted == 1) == is_quoted(text, start)
  require is_mask_of(quotes, text, start, '"'),
    is_mask_of(commas, text, start, ','),
    is_mask_of(line_feeds, text, start, '\n')

  spec quoted = odd_so_far(quotes) ^ (0 -% starts_quoted)
  claim are_separators(commas & ~quoted, line_feeds & ~quoted, text, start)

  quotes_are_counted(text, start, quotes)
  prove every k in 0..64 {
    has_bit(quoted, k) == (has_bit(odd_so_far(quotes), k) != (starts_quoted == 1))
  }

  prove every k in 0..64 {
    has_bit(commas & ~quoted, k) == (has_bit(commas, k) and not has_bit(quoted, k))
  }

  prove every k in 0..64 {
    has_bit(line_feeds & ~quoted, k) == (has_bit(line_feeds, k) and not has_bit(quoted, k))
  }

  prove every k in 0..64 {
    has_bit((commas & ~quoted) | (line_feeds & ~quoted), k)
      == (has_bit(commas & ~quoted, k) or has_bit(line_feeds & ~quoted, k))
  }
}

proof fn no_line_ends_between(text: [u8], from: Int, to: Int) {
  require 0 <= from <= to, every at in from..to { not ends_line(text, at) }
  claim line_ends_before(text, to) == line_ends_before(text, from)
}

proof fn no_line_ends_after(text: [u8], end: Int) {
  require text.size < end
  claim line_ends_before(text, end) == line_ends_before(text, text.size + 1)
}

// The line ends before the first that's `left` of the block are listed. With those, there'll be
// `count`.
spec fn is_listed_until(places: [Int], text: [u8], start: Int, left: u64, count: Int) -> Bool {
  first = masks.first_set_bit(left)
  listed = count - left.count_ones()
  0 <= listed <= places.size
    and places[..listed] == line_ends_before(text, start + first)
    and every k in first..64 { has_bit(left, k) == ends_line(text, start + k) }
}

proof fn line_end_is_listed(
  before: [Int],
  places: [Int],
  text: [u8],
  start: Int,
  left: u64,
  count: Int,
  at: Int,
) {
  require start >= 0, is_listed_until(before, text, start, left, count), 0 <= at < before.size
  require at == count - left.count_ones() or (left == 0 and at >= count)
  require places == before.with_item_at(at, start + masks.first_set_bit(left))

  spec rest = masks.clear_first_set_bit(left)
  claim is_listed_until(places, text, start, rest, count)
  claim left == 0 or rest.count_ones() == left.count_ones() - 1

  if left != 0 {
    (first, second) = (masks.first_set_bit(left), masks.first_set_bit(rest))
    prove rest.count_ones() == left.count_ones() - 1
    prove first < second
    prove every k in first + 1..second { not has_bit(left, k) }
    prove every place in start + first + 1..start + second {
      not has_bit(left, place - start) and not ends_line(text, place)
    }

    no_line_ends_between(text, start + first + 1, start + second)
    prove places[..at + 1] == before[..at] + [start + first]
  }
}
