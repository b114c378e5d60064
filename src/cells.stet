// Walks along a batch of rows side by side, a column at a time, with a row in each vector lane.
part proofs/cells

import cpu/simd
import cpu/simd512
import ./batch { Offset, Row, RowCount, batch_size, lanes, rows_where }
import ./layout { Contents }
import ./separators { is_marked }

// For each row, where its current cell starts and the separator that ends it. A window has a bit
// for each of the next few separators, counted from its base.
pub data Walk {
  count: RowCount = 0,
  starts: [Offset; batch_size] = [0; batch_size],
  ends: [Offset; batch_size] = [0; batch_size],
  bases: [Offset; batch_size] = [0; batch_size],
  windows: [u64; batch_size] = [0; batch_size],
  has_empty_window: Bool = true,
}

// Puts each row at the line feed before it.
pub inline fn Walk.begin(edit self, line_feeds: [Offset]) {
  require line_feeds.size <= batch_size

  (@count, @has_empty_window) = (line_feeds.size, true)
  @ends[..@count].copy_from(line_feeds)
}

// Unless it has left the text, the row's cell is from just after `from` to the next separator.
pub spec fn Walk.has_moved(self, bits: [u8], text_size: Int, row: Row, from: Int) -> Bool {
  if @ends[row] <= text_size { @starts[row] == from + 1 and is_next(bits, from, @ends[row]) }
}

pub spec fn is_next(bits: [u8], from: Int, to: Int) -> Bool {
  from < to and is_marked(bits, to) and every at in from + 1..to { not is_marked(bits, at) }
}

pub spec fn Walk.is_ready(self, bits: [u8], text_size: Int) -> Bool {
  @has_empty_window
    or every row in 0..@count { @windows[row] != 0 and @has_window(bits, text_size, row) }
}

// Moves each row on to its next cell. A row that has run out goes on into the next one, and stops
// once it's past the text. `bits` marks the separators.
pub simd fn Walk.advance(edit self, bits: [u8], text_size: Size) {
  require (text_size + 1) / 8 + 8 <= bits.size
  proved require @is_ready(bits, text_size)
  claim @is_ready(bits, text_size)
  claim every row in 0..@count { @has_moved(bits, text_size, row, old @ends[row]) }

  simd512.enable()
  simd.enable_gathers()
  if @has_empty_window {
    @load_windows(bits, text_size, true)
    while @has_empty_window { @load_windows(bits, text_size, false) }
  }

  spec before = self
  var least = [u64.max_value(); lanes]
  for group in 0..@count.ceil_div(lanes) {
    for k in 0..lanes {
      invariant @is_advanced_to(group * lanes + k, before, bits, text_size)
      invariant are_covered(least, @windows, group * lanes + k)

      row = group * lanes + k
      proof if row < @count {
        first_bit_is_next(bits, text_size, @ends[row], @bases[row], @windows[row])
      }

      @starts[row] = min(@ends[row], text_size) + 1
      @ends[row] = min(@bases[row] + @windows[row].trailing_zeros(), text_size + 1)
      @windows[row] &= @windows[row] -% 1
      least[k] = min(least[k], @windows[row])
    }
  }

  @has_empty_window = has_zero(least)
}

// How many bits one load is sure to reach, from anywhere in its first byte.
const reach = 57

// At first each window starts after its row's cell. Later, those that were empty move on.
inline fn Walk.load_windows(edit self, bits: [u8], text_size: Size, is_first: Bool) {
  require (text_size + 1) / 8 + 8 <= bits.size
  proved require is_first or @has_new_windows(bits, text_size)
  claim @has_new_windows(bits, text_size)

  spec before = self
  var least = [u64.max_value(); lanes]
  for group in 0..@count.ceil_div(lanes) {
    invariant @is_loaded_to(group * lanes, before, bits, text_size)

    for k in 0..lanes {
      invariant @is_loaded_to(group * lanes + k, before, bits, text_size)
      invariant are_covered(least, @windows, group * lanes + k)

      row = group * lanes + k
      moved = @bases[row] + (if @windows[row] == 0 { reach } else { 0 })
      base = min(if is_first { @ends[row] + 1 } else { moved }, text_size + 1)
      proof if row < @count { window_is_loaded(bits, text_size, @ends[row], base) }

      @bases[row] = base
      @windows[row] = bits.load_le64(base >> 3) >> (base & 7)
      least[k] = min(least[k], @windows[row])
    }
  }

  @has_empty_window = has_zero(least)
}

inline fn has_zero(words: [u64; lanes]) -> Bool {
  claim result or every word in words { word != 0 }

  var least = u64.max_value()
  for k in 0..lanes { least = min(least, words[k]) }
  least == 0
}

// Where the contents of one column's cells are, without their outer quotes or their row's carriage
// return. Most cells are short, so each one's last eight bytes are at hand too.
pub data Cells {
  count: RowCount = 0,
  starts: [Offset; batch_size] = [0; batch_size],
  ends: [Offset; batch_size] = [0; batch_size],
  last_words: [u64; batch_size] = [0; batch_size],
  quoted: u64 = 0,
}

pub inline fn Cells.size(self, row: Row) -> Int { @ends[row] - @starts[row] }

pub fn Cells.bytes(self, text: [u8], row: Row) -> [u8] { text[@starts[row]..@ends[row]] }

pub spec fn Cells.is_loaded(self, text: [u8], count: Int) -> Bool {
  text.size >= 8
    and @count == count
    and every row in 0..@count { @last_words[row] == word_before(text, @ends[row]) }
}

pub spec fn Cells.contents(self, row: Row) -> Contents {
  Contents { start: @starts[row], end: @ends[row], is_quoted: has_bit(@quoted, row) }
}

pub simd fn Cells.load(edit self, text: [u8], walk: Walk) {
  require text.size >= 8
  claim @is_loaded(text, walk.count)
  claim every row in 0..walk.count {
    if walk.ends[row] <= text.size {
      @contents(row) == Contents.of(text, walk.starts[row], walk.ends[row])
    }
  }

  simd512.enable()
  simd.enable_gathers()
  (@count, @quoted) = (walk.count, 0)
  for group in 0..@count.ceil_div(lanes) {
    for k in 0..lanes {
      row = group * lanes + k
      (@starts[row], @ends[row]) = (walk.starts[row], walk.ends[row])
      @last_words[row] = word_before(text, walk.ends[row])
    }
  }

  prove every row in 0..@count {
    @starts[row] == walk.starts[row] and @ends[row] == walk.ends[row]
  }

  proof last_bytes_are_known(self, text)
  if rows_where(@count, row => @last_words[row] < u64('"' + 1) << 56) == 0 { return }

  // In valid CSV, a cell that ends in a quote starts with one.
  if rows_where(@count, row => @ends_in(row, '\r')) != 0 { @trim(text, '\r', 0) }
  proof last_bytes_are_known(self, text)
  @quoted = rows_where(@count, row => @ends_in(row, '"'))
  if @quoted != 0 { @trim(text, '"', 1) }
}

pub inline fn Cells.ends_in(self, row: Row, byte: u8) -> Bool {
  (@last_words[row] >> 56 == byte) & (@starts[row] < @ends[row])
}

inline fn Cells.trim(edit self, text: [u8], last_byte: u8, at_start: Int) {
  require text.size >= 8, 0 <= at_start <= 1
  claim @is_loaded(text, old @count)
  claim every row in 0..@count { @is_trimmed(old self, row, last_byte, at_start) }

  for group in 0..@count.ceil_div(lanes) {
    for k in 0..lanes {
      invariant @is_trimmed_to(group * lanes + k, old self, last_byte, at_start)

      row = group * lanes + k
      (start, end) = (@starts[row], @ends[row])
      is_trimmed = @ends_in(row, last_byte)
      @starts[row] = if is_trimmed { start + at_start } else { start }
      @ends[row] = if is_trimmed { end - 1 } else { end }
      @last_words[row] = word_before(text, @ends[row])
    }
  }
}

// The eight bytes before `end`, with zeros for any that would be before the text. If `end` itself
// isn't from 1 to the text's size, the word means nothing.
pub inline fn word_before(text: [u8], end: Int) -> u64 {
  require text.size >= 8, -8 <= end
  claim if 1 <= end <= text.size {
    every k in 0..8 { byte_of(result, k) == (text.get(end - 8 + k) else 0) }
  }

  text.load_le64(min(max(end, 8), text.size) - 8) <<% (8 * (8 - min(max(end, 1), 8)))
}
