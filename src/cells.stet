// Walks along a batch of rows side by side, a column at a time, with a row in each vector lane.
import cpu/simd
import cpu/simd512
import ./batch { Offset, Row, RowCount, batch_size, lanes, rows_where }

// For each row, where its current cell starts and the separator that ends it. A window has a bit
// for each of the next few separators, counted from its base.
pub data Walk {
  count: RowCount = 0,
  starts: [Offset; batch_size] = [0; batch_size],
  ends: [Offset; batch_size] = [0; batch_size],
  bases: [Offset; batch_size] = [0; batch_size],
  windows: [u64; batch_size] = [0; batch_size],
  has_empty_window: Bool = true,
}

// Puts each row at the line feed before it.
pub inline fn Walk.begin(edit self, line_feeds: [Offset]) {
  require line_feeds.size <= batch_size

  (@count, @has_empty_window) = (line_feeds.size, true)
  @ends[..@count].copy_from(line_feeds)
}

// Moves each row on to its next cell. A row that has run out goes on into the next one, and stops
// once it's past the text. `bits` marks the separators.
pub simd fn Walk.advance(edit self, bits: [u8], text_size: Size) {
  require (text_size + 1) / 8 + 8 <= bits.size

  simd512.enable()
  simd.enable_gathers()
  if @has_empty_window {
    @load_windows(bits, text_size, (walk, row) => walk.ends[row] + 1)
    while @has_empty_window {
      @load_windows(bits, text_size, (walk, row) => {
        walk.bases[row] + (if walk.windows[row] == 0 { reach } else { 0 })
      })
    }
  }

  var least = [u64.max_value(); lanes]
  for group in 0..@count.ceil_div(lanes) {
    for k in 0..lanes {
      row = group * lanes + k
      @starts[row] = min(@ends[row], text_size) + 1
      @ends[row] = min(@bases[row] + @windows[row].trailing_zeros(), text_size + 1)
      @windows[row] &= @windows[row] -% 1
      least[k] = min(least[k], @windows[row])
    }
  }

  @has_empty_window = has_zero(least)
}

// How many bits one load is sure to reach, from anywhere in its first byte.
const reach = 57

inline fn Walk.load_windows(edit self, bits: [u8], text_size: Size, base_of: fn(Walk, Row) -> Int) {
  require (text_size + 1) / 8 + 8 <= bits.size

  var least = [u64.max_value(); lanes]
  for group in 0..@count.ceil_div(lanes) {
    for k in 0..lanes {
      row = group * lanes + k
      base = min(base_of(self, row), text_size + 1)
      @bases[row] = base
      @windows[row] = bits.load_le64(base >> 3) >> (base & 7)
      least[k] = min(least[k], @windows[row])
    }
  }

  @has_empty_window = has_zero(least)
}

inline fn has_zero(words: [u64; lanes]) -> Bool {
  var least = u64.max_value()
  for k in 0..lanes { least = min(least, words[k]) }
  least == 0
}

// Where the contents of one column's cells are, without their outer quotes or their row's carriage
// return. Most cells are short, so each one's last eight bytes are at hand too.
pub data Cells {
  count: RowCount = 0,
  starts: [Offset; batch_size] = [0; batch_size],
  ends: [Offset; batch_size] = [0; batch_size],
  last_words: [u64; batch_size] = [0; batch_size],
  quoted: u64 = 0,
}

pub inline fn Cells.size(self, row: Row) -> Int { @ends[row] - @starts[row] }

pub fn Cells.bytes(self, text: [u8], row: Row) -> [u8] { text[@starts[row]..@ends[row]] }

pub spec fn Cells.is_loaded(self, text: [u8], count: Int) -> Bool {
  text.size >= 8
    and @count == count
    and every row in 0..@count { @last_words[row] == word_before(text, @ends[row]) }
}

pub simd fn Cells.load(edit self, text: [u8], walk: Walk) {
  require text.size >= 8
  claim @is_loaded(text, walk.count)

  simd512.enable()
  simd.enable_gathers()
  (@count, @quoted) = (walk.count, 0)
  for group in 0..@count.ceil_div(lanes) {
    for k in 0..lanes {
      row = group * lanes + k
      (@starts[row], @ends[row]) = (walk.starts[row], walk.ends[row])
      @last_words[row] = word_before(text, walk.ends[row])
    }
  }

  if rows_where(@count, row => @last_words[row] < u64('"' + 1) << 56) == 0 { return }

  // In valid CSV, a cell that ends in a quote starts with one.
  if rows_where(@count, row => @ends_in(row, '\r')) != 0 { @trim(text, '\r', 0) }
  @quoted = rows_where(@count, row => @ends_in(row, '"'))
  if @quoted != 0 { @trim(text, '"', 1) }
}

inline fn Cells.ends_in(self, row: Row, byte: u8) -> Bool {
  (@last_words[row] >> 56 == byte) & (@starts[row] < @ends[row])
}

inline fn Cells.trim(edit self, text: [u8], last_byte: u8, at_start: Int) {
  require text.size >= 8, 0 <= at_start <= 1
  claim @is_loaded(text, old @count)

  for group in 0..@count.ceil_div(lanes) {
    for k in 0..lanes {
      row = group * lanes + k
      (start, end) = (@starts[row], @ends[row])
      is_trimmed = @ends_in(row, last_byte)
      @starts[row] = if is_trimmed { start + at_start } else { start }
      @ends[row] = if is_trimmed { end - 1 } else { end }
      @last_words[row] = word_before(text, @ends[row])
    }
  }
}

// The eight bytes before `end`, with zeros for any that would be before the text. If `end` itself
// isn't from 1 to the text's size, the word means nothing.
pub inline fn word_before(text: [u8], end: Int) -> u64 {
  require text.size >= 8, -8 <= end
  claim if 1 <= end <= text.size {
    every k in 0..8 { byte_of(result, k) == (text.get(end - 8 + k) else 0) }
  }

  proof loaded_word_has_bytes(text, min(max(end, 8), text.size) - 8)
  text.load_le64(min(max(end, 8), text.size) - 8) <<% (8 * (8 - min(max(end, 1), 8)))
}
