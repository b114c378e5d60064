// Walks along a batch of rows side by side, a column at a time, with a row in each vector lane.
import cpu/simd
import cpu/simd512
import ./batch { Offset, Row, RowCount, batch_size, each_row, lanes, rows_where }

// For each row, the separators before and after its current cell.
pub data Walk {
  count: RowCount = 0,
  before: [Offset; batch_size] = [0; batch_size],
  after: [Offset; batch_size] = [0; batch_size],
}

// How many bits one load is sure to reach, from anywhere in its first byte.
const reach = 56

// Moves each row on to its next cell. A row that has run out goes on into the next one, and stops
// once it's past the text. `bits` marks the separators.
pub simd fn Walk.advance(edit self, bits: [u8], text_size: Size) {
  require (text_size + 1) / 8 + 8 <= bits.size

  simd512.enable()
  simd.enable_gathers()
  @before = @after
  var skip = 1
  loop {
    var steps = [0; lanes]
    for group in 0..@count.ceil_div(lanes) {
      for k in 0..lanes {
        from = min(@after[group * lanes + k] + skip, text_size + 1)
        step = ((bits.load_le64(from >> 3) >> (from & 7)) | (1 << reach)).trailing_zeros()
        @after[group * lanes + k] = min(from + step, text_size + 1)
        steps[k] = max(steps[k], step)
      }
    }

    // A long cell takes more passes, in which the others stay where they are.
    var longest = 0
    for k in 0..lanes { longest = max(longest, steps[k]) }
    if longest < reach { return }
    skip = 0
  }
}

// Where the contents of one column's cells are, without their outer quotes or their row's carriage
// return. Most cells are short, so each one's last eight bytes are at hand too.
pub data Cells {
  count: RowCount = 0,
  starts: [Offset; batch_size] = [0; batch_size],
  ends: [Offset; batch_size] = [0; batch_size],
  last_words: [u64; batch_size] = [0; batch_size],
  quoted: u64 = 0,
}

pub inline fn Cells.size(self, row: Row) -> Int { @ends[row] - @starts[row] }

pub fn Cells.bytes(self, text: [u8], row: Row) -> [u8] { text[@starts[row]..@ends[row]] }

pub simd fn Cells.load(edit self, text: [u8], walk: Walk) {
  require text.size >= 8

  simd512.enable()
  simd.enable_gathers()
  (@count, @quoted) = (walk.count, 0)
  for group in 0..@count.ceil_div(lanes) {
    for k in 0..lanes {
      row = group * lanes + k
      @starts[row] = min(walk.before[row], text.size) + 1
      @ends[row] = walk.after[row]
      @last_words[row] = word_before(text, walk.after[row])
    }
  }

  if rows_where(@count, row => @last_words[row] >> 56 <= '"') == 0 { return }

  // In valid CSV, a cell that ends in a quote starts with one.
  if rows_where(@count, row => @ends_in(row, '\r')) != 0 { @trim(text, '\r', 0) }
  @quoted = rows_where(@count, row => @ends_in(row, '"'))
  if @quoted != 0 { @trim(text, '"', 1) }
}

inline fn Cells.ends_in(self, row: Row, byte: u8) -> Bool {
  (@last_words[row] >> 56 == byte) & (@starts[row] < @ends[row])
}

inline fn Cells.trim(edit self, text: [u8], last_byte: u8, at_start: Int) {
  require text.size >= 8, 0 <= at_start <= 1

  for group in 0..@count.ceil_div(lanes) {
    for k in 0..lanes {
      row = group * lanes + k
      (start, end) = (@starts[row], @ends[row])
      is_trimmed = @ends_in(row, last_byte)
      @starts[row] = if is_trimmed { start + at_start } else { start }
      @ends[row] = if is_trimmed { end - 1 } else { end }
      @last_words[row] = word_before(text, @ends[row])
    }
  }
}

// The eight bytes before `end`, with zeros for any that would be before the text. If `end` itself
// isn't from 1 to the text's size, the word means nothing.
pub inline fn word_before(text: [u8], end: Int) -> u64 {
  require text.size >= 8, -8 <= end

  text.load_le64(min(max(end, 8), text.size) - 8) <<% (8 * (8 - min(max(end, 1), 8)))
}
