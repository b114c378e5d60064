// Cuts the catalog into pieces of whole rows, which cores can read without waiting for each other.
//
// A cut is the first line feed that ends a row, from some offset on. Whether a line feed is inside
// a quoted cell depends on all that comes before it, so a core can only guess. But if a piece
// starts at a true cut and is valid CSV, it ends at one too.
import ./sheet { needs_quotes }
import ./source { Source }

// Two cuts. The second is the catalog's size if no line feed is left.
pub data Span { start: Size, end: Size }

// `bytes` is what was read, from `offset` on, to find the cuts.
pub type Piece { pub readonly span: Span, bytes: List<u8>, offset: Size }

// It has the line feeds at both cuts, so the start of its first SKU is never dropped as a
// byte-order mark.
pub fn Piece.text(self) -> [u8] {
  @bytes[@span.start - @offset..min(@span.end + 1 - @offset, @bytes.size)]
}

pub fn Piece.into_spare(take self) -> List<u8> { take @bytes }

// How far a guess looks.
const window = 8192

// Guesses the piece between the cuts at two offsets. It returns none if a row there is very long.
pub fn guess(source: Source, from: Size, to: Size, take spare: List<u8> = []) -> Piece? {
  require from <= to <= source.size

  bytes = source.read(from, to + window, spare)
  start = try guess_cut(bytes.first_items(window))
  end = try guess_cut(bytes[to - from..])
  if from + start > to + end { return none }
  Piece { span: Span { start: from + start, end: to + end }, bytes, offset: from }
}

// Returns the piece from the true cut `start` to the true cut at `to`.
pub fn find(source: Source, start: Size, to: Size) -> Piece {
  require start <= source.size, to <= source.size

  skipped = max(to - start, 0)
  var size = skipped + window
  loop {
    bytes = source.read_rows(start, start + size)
    end = skipped + row_end(bytes[skipped..], has_odd_quotes(bytes[..skipped]))
    if end < size {
      return Piece { span: Span { start, end: start + end }, bytes, offset: start }
    }

    size *= 2
  }
}

// Text that's shorter than the window reaches the end of the catalog.
fn guess_cut(text: [u8]) -> Size? {
  end = row_end(text, seems_quoted(text))
  if end < window { end } else { none }
}

// In valid CSV, a quote that follows an ordinary character closes a cell, and one that comes before
// such a character opens it. A doubled quote does both.
fn seems_quoted(text: [u8]) -> Bool {
  var at: Size = 0, is_odd = false
  while text[at..].find('"') is some(distance) {
    at += distance
    if at > 0 and not needs_quotes.has(text[at - 1]) { return not is_odd }
    if text.get(at + 1) is some(next) and not needs_quotes.has(next) { return is_odd }
    (at, is_odd) = (at + 1, not is_odd)
  }

  false
}

fn has_odd_quotes(text: [u8]) -> Bool { text.count(byte => byte == '"') % 2 == 1 }

// Returns where the first line feed outside quotes is, or else the text's size.
fn row_end(text: [u8], starts_quoted: Bool) -> Size {
  var is_quoted = starts_quoted
  for at, byte in text {
    if byte == '"' { is_quoted = not is_quoted }
    if byte == '\n' and not is_quoted { return at }
  }

  text.size
}
