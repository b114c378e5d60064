// Why a walk stops at each separator in turn.
part of cells

// The window has the separators that come after `end`, as far as one load from `base` reaches.
spec fn is_window(bits: [u8], text_size: Int, end: Int, base: Int, window: u64) -> Bool {
  opaque
  size = 64 - base % 8
  (every k in 0..64 {
    if has_bit(window, k) { k < size and base + k > min(end, text_size) }
  })
    and every at in end + 1..min(base + size, text_size + 1) {
      is_marked(bits, at) == has_bit(window, at - base)
    }
}

spec fn Walk.has_window(self, bits: [u8], text_size: Int, row: Row) -> Bool {
  is_window(bits, text_size, @ends[row], @bases[row], @windows[row])
}

spec fn Walk.has_new_window(self, bits: [u8], text_size: Int, row: Row) -> Bool {
  @has_window(bits, text_size, row) and @bases[row] > min(@ends[row], text_size)
}

spec fn Walk.has_new_windows(self, bits: [u8], text_size: Int) -> Bool {
  every row in 0..@count {
    @has_new_window(bits, text_size, row) and (@has_empty_window or @windows[row] != 0)
  }
}

// Each lane's least is zero if any of its windows so far is.
spec fn are_covered(least: [u64; lanes], windows: [u64; batch_size], done: Int) -> Bool {
  every row in 0..batch_size {
    if row < done { least[row % lanes] <= windows[row] }
  }
}

spec fn Walk.is_as_before(self, before: Walk, row: Row) -> Bool {
  @ends[row] == before.ends[row]
    and @bases[row] == before.bases[row]
    and @windows[row] == before.windows[row]
}

spec fn Walk.is_loaded_to(self, done: Int, before: Walk, bits: [u8], text_size: Int) -> Bool {
  every row in 0..@count {
    if row < done { @has_new_window(bits, text_size, row) } else { @is_as_before(before, row) }
  }
}

spec fn Walk.is_advanced_to(self, done: Int, before: Walk, bits: [u8], text_size: Int) -> Bool {
  every row in 0..@count {
    if row < done {
      @has_window(bits, text_size, row) and @has_moved(bits, text_size, row, before.ends[row])
    } else {
      @is_as_before(before, row)
    }
  }
}

proof fn window_is_loaded(bits: [u8], text_size: Size, end: Offset, base: Offset) {
  require (text_size + 1) / 8 + 8 <= bits.size, min(end, text_size) < base <= text_size + 1
  require every at in end + 1..base { not is_marked(bits, at) }

  spec word = bits.load_le64(base >> 3)
  claim is_window(bits, text_size, end, base, word >> (base & 7))

  separators.word_has_marks(bits, base >> 3)
}

proof fn first_bit_is_next(bits: [u8], text_size: Size, end: Offset, base: Offset, window: u64) {
  require is_window(bits, text_size, end, base, window), window != 0

  spec next = base + window.trailing_zeros()
  claim if next <= text_size { is_next(bits, end, next) }
  claim is_window(bits, text_size, min(next, text_size + 1), base, window & (window -% 1))

  first = window.trailing_zeros()
  prove has_bit(window, first) and every k in 0..first { not has_bit(window, k) }
  prove every k in 0..64 {
    has_bit(window & (window -% 1), k) == (has_bit(window, k) and k != first)
  }
}

spec fn Cells.is_trimmed(self, before: Cells, row: Row, last_byte: u8, at_start: Int) -> Bool {
  is_cut = before.ends_in(row, last_byte)
  @starts[row] == before.starts[row] + (if is_cut { at_start } else { 0 })
    and @ends[row] == before.ends[row] - Int(is_cut)
}

spec fn Cells.is_trimmed_to(self, done: Int, before: Cells, last_byte: u8, at_start: Int) -> Bool {
  every row in 0..batch_size {
    if row < done {
      @is_trimmed(before, row, last_byte, at_start)
    } else {
      @starts[row] == before.starts[row]
        and @ends[row] == before.ends[row]
        and @last_words[row] == before.last_words[row]
    }
  }
}

proof fn last_bytes_are_known(column: Cells, text: [u8]) {
  require column.is_loaded(text, column.count)
  claim every row in 0..column.count {
    if 1 <= column.ends[row] <= text.size {
      column.last_words[row] >> 56 == text[column.ends[row] - 1]
    }
  }
}

pub proof fn next_is_cell_end(bits: [u8], text: [u8], from: Int, to: Int) {
  require separators.marks_cells(bits, text, text.size + 1),
    0 <= from,
    to <= text.size,
    is_next(bits, from, to)
  claim layout.cell_end_from(text, from + 1) == to
}
