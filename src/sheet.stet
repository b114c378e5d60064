// What the catalog, the rates and the policies share: CSV with a header, and mistakes that name
// their line.
import csv

pub data Mistake { line: Int, message: Text }

// A cell that has one of these is written in quotes.
pub const needs_quotes = ascii_set(",\"\r\n")

// Passes `use` what a cell spells, given its contents, in which any quote is still doubled. Most
// cells have none, and aren't copied.
pub inline fn with_unescaped<T: Owned>(contents: [u8], use: fn([u8]) -> T) -> T {
  if contents.has('"') { use(contents.replace("\"\"", "\"")) } else { use(contents) }
}

pub fn not_csv(e: csv.ParseError) -> Mistake {
  Mistake { line: e.line, message: "{e.kind.message()}" }
}

pub fn as_text(bytes: [u8]) -> Str {
  bytes.utf8() else {
    at = bytes.find_invalid_utf8() else panic("what isn't UTF-8 has an invalid byte")
    fail Mistake { line: line_at(bytes, at), message: "the text isn't UTF-8" }
  }
}

pub fn line_at(bytes: [u8], at: Size) -> Int {
  require at <= bytes.size

  1 + bytes[..at].count(byte => byte == '\n')
}

pub data Header {
  names: List<Text>,
  line: Int,
  end: Size,  // where its line feed is, or else the end of the file
}

// Reads the first row that isn't blank.
pub fn Header.read(file: [u8]) -> Header {
  end = header_end(file)
  var reader = csv.reader(as_text(file[..min(end + 1, file.size)]), ',')
  while reader.next() catch e { fail not_csv(e) } {
    if not is_blank(reader.row) { return Header { names: reader.row, line: reader.line, end } }
  }

  fail Mistake { line: 1, message: "there's no header" }
}

// A spreadsheet saves a blank row as commas.
fn is_blank(row: [Text]) -> Bool { row.all(cell => cell.is_empty()) }

// Rows of nothing but these are blank.
pub const separators_and_returns = ascii_set(",\r\n")

// Returns where the first row that isn't blank ends.
pub fn header_end(file: [u8]) -> Size {
  after_mark = if file.starts_with("\u{feff}") { 3 } else { 0 }
  var is_quoted = false, has_text = false
  for at in after_mark..file.size {
    if file[at] == '"' {
      // A doubled quote closes the cell and opens it again.
      has_text |= not is_quoted and file.get(at - 1) == '"'
      is_quoted = not is_quoted
    } else if is_quoted or not separators_and_returns.has(file[at]) {
      has_text = true
    } else if file[at] == '\n' and has_text {
      return at
    }
  }

  file.size
}

pub fn Header.column(self, name: Str) -> Size {
  at = @names.find_where(each => each == name)
    else fail Mistake { line: @line, message: "there's no column named {name}" }

  if @names.count(each => each == name) > 1 {
    fail Mistake { line: @line, message: "more than one column is named {name}" }
  }

  at
}

// Passes each row, and its line, to `visit`. Lines are counted from the start of `rows`, which
// begins with the line feed before its first row.
pub fn each_row(rows: [u8], width: Size, visit: fn([Text], Int) fails Mistake) {
  var reader = csv.reader(as_text(rows), ',')
  while reader.next() catch e { fail not_csv(e) } {
    if is_blank(reader.row) { continue }
    if reader.row.size != width {
      found = reader.row.size.with_noun("cell", "cells")
      fail Mistake { line: reader.line, message: "the row has {found}, but the header has {width}" }
    }

    visit(reader.row, reader.line)
  }
}

// Gives a mistake in the rows that begin at `start` its line in the whole file.
pub fn Mistake.in_file(self, file: [u8], start: Size) -> Mistake {
  Mistake { ..self, line: line_at(file, start) + @line - 1 }
}
