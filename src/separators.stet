// Finds where the cells of CSV text end, 64 bytes at a time.
part proofs/separators

import masks
import cpu/simd512
import ./batch { Offset, Row, RowCount, batch_size, lanes, rows_where }
import ./layout { ends_cell, ends_line, is_quoted, line_ends_before }

// The commas and line feeds that are outside quotes. Text that doesn't end in a line feed is taken
// to have one just past its end.
pub data Separators {
  bits: List<u8>,  // a bit for each byte of the text, and then at least 64 that are set
  line_feeds: List<Offset>,
  has_quoted_line_feed: Bool = false,
}

pub spec fn is_marked(bits: [u8], at: Int) -> Bool {
  0 <= at < 8 * bits.size and has_bit(bits[at / 8], at % 8)
}

pub spec fn marks_cells(bits: [u8], text: [u8], end: Int) -> Bool {
  every at in 0..end { is_marked(bits, at) == ends_cell(text, at) }
}

// A mask has a bit for each byte of a block, and a vector holds the masks of a group of blocks.
const block_size = 64
const group_size = lanes * block_size
const chunk_size = batch_size * block_size

type Masks = [u64; batch_size]

// These begin with the mask of the block before the chunk, whose top bit matters to the next.
type CarriedMasks = [u64; 1 + batch_size]

type Scan {
  quotes: Masks = [0; batch_size],
  commas: Masks = [0; batch_size],
  line_feeds: Masks = [0; batch_size],
  high: Masks = [0; batch_size],
  continuations: Masks = [0; batch_size],
  quoted: Masks = [0; batch_size],
  returns: CarriedMasks = [0; 1 + batch_size],
  leads: CarriedMasks = [0; 1 + batch_size],
  closing: CarriedMasks = [0; 1 + batch_size],
  may_open: CarriedMasks = [1 << 63; 1 + batch_size],
  is_in_quotes: Bool = false,
  misplaced: u64 = 0,
  unusual_bytes: u64 = 0,
  found: Separators,
  line_feed_count: Size = 0,
}

// Returns none if a quote or a carriage return is out of place, or the text isn't UTF-8.
pub fn find(text: [u8]) -> Separators? {
  claim if result is some(found) { marks_cells(found.bits, text, text.size + 1) }
  claim if result is some(found) { found.line_feeds == line_ends_before(text, text.size + 1) }

  if text.ends_with("\r") { return none }

  whole_groups = text.size - text.size % group_size
  bits = List.filled((whole_groups + group_size) / 8 + 8, u8(0xff))
  var scan = Scan { found: Separators { bits, line_feeds: [] } }
  scan.found.line_feeds.reserve(text.size / 32)
  for at in 0..whole_groups by chunk_size {
    scan.add(text, text[at..min(at + chunk_size, whole_groups)], at)
  }

  var last_group = [u8(','); group_size]
  rest = text[whole_groups..]
  last_group[..rest.size].copy_from(rest)
  if not text.ends_with("\n") { last_group[rest.size] = '\n' }
  scan.add(text, last_group, whole_groups)
  proof no_line_ends_after(text, whole_groups + group_size)

  if scan.misplaced != 0 or scan.is_in_quotes { return none }
  if scan.unusual_bytes != 0 and text.utf8() is none { return none }
  scan.found.line_feeds.truncate(scan.line_feed_count)
  take scan.found
}

simd fn Scan.add(edit self, text: [u8], chunk: [u8], at: Size) {
  require chunk.size <= chunk_size, chunk.size % group_size == 0
  proved require at % group_size == 0, @has_reached(text, at), is_part(chunk, text, at)
  claim @has_reached(text, at + chunk.size)

  simd512.enable()
  groups = chunk.size / group_size
  @classify(text, at, chunk)
  @find_quoted(text, at, groups)
  @check(groups)
  @list_line_feeds(text, groups * lanes, at)
  @mark(text, at, groups)

  last = groups * lanes
  (@returns[0], @leads[0]) = (@returns[last], @leads[last])
  (@closing[0], @may_open[0]) = (@closing[last], @may_open[last])
}

inline fn Scan.mark(edit self, _text: [u8], at: Size, groups: GroupCount) {
  proved require at % group_size == 0, marks_cells(@found.bits, _text, at)
  proved require every block in 0..groups * lanes { @has_separators(_text, at, block) }
  claim marks_cells(@found.bits, _text, at + groups * group_size)

  spec before = @found.bits
  edit bits = @found.bits[at / 8..][..groups * lanes * 8]
  for group in 0..groups {
    invariant every done in 0..group * lanes {
      bits.load_le64(8 * done) == @commas[done] | @line_feeds[done]
    }

    for k in 0..lanes {
      invariant every done in 0..group * lanes + k {
        bits.load_le64(8 * done) == @commas[done] | @line_feeds[done]
      }

      block = group * lanes + k
      bits.store_le64(8 * block, @commas[block] | @line_feeds[block])
    }
  }

  prove every i in 0..at / 8 { @found.bits[i] == before[i] }
  prove every place in at..at + groups * group_size {
    is_marked(@found.bits, place) == ends_cell(_text, place)
  } by {
    block = (place - at) / 64
    word_has_marks(@found.bits, at / 8 + 8 * block)
  }
}

inline fn Scan.classify(edit self, _text: [u8], _at: Size, chunk: [u8]) {
  require chunk.size <= chunk_size
  proved require is_part(chunk, _text, _at)
  claim every block in 0..chunk.size / block_size { @is_classified(_text, _at, block) }

  for block in 0..chunk.size / block_size {
    bytes = chunk[block * block_size..][..block_size]
    @quotes[block] = masks.bitmask_x64(k => bytes[k] == '"')
    @commas[block] = masks.bitmask_x64(k => bytes[k] == ',')
    @line_feeds[block] = masks.bitmask_x64(k => bytes[k] == '\n')
    @returns[1 + block] = masks.bitmask_x64(k => bytes[k] == '\r')
    @high[block] = masks.bitmask_x64(k => bytes[k] >= 0x80)
    @leads[1 + block] = masks.bitmask_x64(k => bytes[k] -% 0xc2 < 0xe0 - 0xc2)
    @continuations[block] = masks.bitmask_x64(k => i8.wrap(bytes[k]) < -0x40)
  }
}

type GroupCount = Int where 0 <= it <= batch_size / lanes

// Also drops the commas, line feeds and carriage returns that are in quotes.
inline fn Scan.find_quoted(edit self, _text: [u8], _at: Size, groups: GroupCount) {
  proved require @is_in_quotes == is_quoted(_text, _at)
  proved require every block in 0..groups * lanes { @is_classified(_text, _at, block) }
  claim @is_in_quotes == is_quoted(_text, _at + groups * group_size)
  claim every block in 0..groups * lanes { @has_separators(_text, _at, block) }

  for group in 0..groups {
    invariant every done in 0..group * lanes { @quoted[done] == odd_so_far(@quotes[done]) }

    for k in 0..lanes {
      @quoted[group * lanes + k] = odd_so_far(@quotes[group * lanes + k])
    }
  }

  flips = rows_where(groups * lanes, block => @quoted[block] >> 63 == 1)
  ends_quoted = odd_so_far(flips) ^ (0 -% u64(@is_in_quotes))
  starts_quoted = ends_quoted ^ flips
  prove every block in 0..groups * lanes {
    has_bit(flips, block)
      == (is_quoted(_text, _at + 64 * block) != is_quoted(_text, _at + 64 * block + 64))
  } by {
    quotes_are_counted(_text, _at + 64 * block, @quotes[block])
  }

  proof flips_are_counted(_text, _at, groups * lanes, flips, @is_in_quotes)
  @is_in_quotes = ends_quoted >> 63 == 1

  var dropped = [u64(0); lanes]
  for group in 0..groups {
    for k in 0..lanes {
      invariant @is_unquoted_to(group * lanes + k, groups * lanes, _text, _at)

      block = group * lanes + k
      quoted = @quoted[block] ^ (0 -% ((starts_quoted >> block) & 1))
      proof quoted_are_dropped(
        _text,
        _at + 64 * block,
        @quotes[block],
        @commas[block],
        @line_feeds[block],
        (starts_quoted >> block) & 1,
      )
      dropped[k] |= @line_feeds[block] & quoted
      @commas[block] &= ~quoted
      @line_feeds[block] &= ~quoted
      @returns[1 + block] &= ~quoted
      @closing[1 + block] = @quotes[block] & ~quoted

      // A doubled quote closes the cell and opens it again.
      @may_open[1 + block] = @commas[block] | @line_feeds[block] | @closing[1 + block]
    }
  }

  var any_dropped: u64 = 0
  for k in 0..lanes { any_dropped |= dropped[k] }
  @found.has_quoted_line_feed |= any_dropped != 0
}

inline fn Scan.check(edit self, groups: GroupCount) {
  var misplaced = [u64(0); lanes], unusual = [u64(0); lanes]
  for group in 0..groups {
    for k in 0..lanes {
      block = group * lanes + k
      opening = @quotes[block] & ~@closing[1 + block]
      may_follow_closing = @commas[block] | @line_feeds[block] | @returns[1 + block] | opening
      misplaced[k] |= opening & ~following(@may_open, block)
      misplaced[k] |= following(@closing, block) & ~may_follow_closing
      misplaced[k] |= following(@returns, block) & ~@line_feeds[block]

      // ASCII and characters of two bytes pass. Anything else is left to the library.
      unusual[k] |= @high[block] ^ @leads[1 + block] ^ @continuations[block]
      unusual[k] |= @continuations[block] ^ following(@leads, block)
    }
  }

  var any_misplaced: u64 = 0, any_unusual: u64 = 0
  for k in 0..lanes { any_misplaced |= misplaced[k] }
  for k in 0..lanes { any_unusual |= unusual[k] }
  @misplaced |= any_misplaced
  @unusual_bytes |= any_unusual
}

inline fn Scan.list_line_feeds(edit self, _text: [u8], blocks: RowCount, at: Size) {
  proved require @has_listed(_text, at)
  proved require every block in 0..blocks { @has_separators(_text, at, block) }
  claim @has_listed(_text, at + blocks * block_size)

  var count = @line_feed_count, added = 0
  for block in 0..blocks { added += @line_feeds[block].count_ones() }
  @found.line_feeds.grow_to(count + added + 2, 0)

  // Adding two at a time, and overwriting the surplus, spares a hard-to-predict branch for each.
  edit places = @found.line_feeds[..]
  for block in 0..blocks {
    invariant count <= places.size
      and places[..count] == line_ends_before(_text, at + block * block_size)

    start = at + block * block_size
    var left = @line_feeds[block], next = count
    proof no_line_ends_between(_text, start, start + masks.first_set_bit(left))
    count += left.count_ones()
    loop {
      invariant is_listed_until(places, _text, start, left, count)
      invariant next == count - left.count_ones()

      for k in 0..2 {
        invariant is_listed_until(places, _text, start, left, count)
        invariant next + k == count - left.count_ones() or (left == 0 and next + k >= count)

        spec before = places
        places[next + k] = start + masks.first_set_bit(left)
        proof line_end_is_listed(before, places, _text, start, left, count, next + k)
        left = masks.clear_first_set_bit(left)
      }

      if left == 0 { break }
      next += 2
    }
  }

  @line_feed_count = count
}

// The bytes of a block that come just after those in `all`.
inline fn following(all: CarriedMasks, block: Row) -> u64 {
  (all[1 + block] <<% 1) | (all[block] >> 63)
}

// Sets each bit that has an odd number of `mask`'s bits at or below it.
inline fn odd_so_far(mask: u64) -> u64 {
  claim result ^ (result <<% 1) == mask

  var odd = mask
  for step in 0..6 { odd ^= odd <<% (1 << step) }
  odd
}
