// Finds where the cells of CSV text end, 64 bytes at a time.
import masks
import cpu/simd512
import ./batch { Offset }

// The commas and line feeds that are outside quotes. Text that doesn't end in a line feed is taken
// to have one just past its end.
pub data Separators {
  bits: List<u8>,  // a bit for each byte of the text, and then at least 64 that are set
  line_feeds: List<Offset>,
}

// Each mask has a bit for each byte of a block. Only their top bits matter to the next block.
type Scan {
  quoted: u64 = 0,
  may_open: u64 = 1 << 63,
  closing: u64 = 0,
  returns: u64 = 0,
  leads: u64 = 0,
  misplaced: u64 = 0,
  unusual_bytes: u64 = 0,
}

// Returns none if a quote or a carriage return is out of place, or the text isn't UTF-8.
pub simd fn find(text: [u8]) -> Separators? {
  simd512.enable()
  if text.ends_with("\r") { return none }

  var scan = Scan {}, at: Size = 0
  var bits = List.filled(text.size / 64 * 8 + 16, u8(0xff)), line_feeds = List<Offset>()
  line_feeds.reserve(text.size / 32)
  while at + 64 <= text.size {
    scan.add(text[at..at + 64], at, edit bits, edit line_feeds)
    at += 64
  }

  var last_block = [u8(','); 64]
  rest = text[at..]
  last_block[..rest.size].copy_from(rest)
  if not text.ends_with("\n") { last_block[rest.size] = '\n' }
  scan.add(last_block, at, edit bits, edit line_feeds)

  if scan.misplaced != 0 or scan.quoted >> 63 != 0 { return none }
  if scan.unusual_bytes != 0 and text.utf8() is none { return none }
  Separators { bits, line_feeds }
}

inline fn Scan.add(edit self, block: [u8], at: Size, edit bits: [u8], edit found: List<Offset>) {
  require block.size == 64

  @check_encoding(block)

  quotes = masks.bitmask_x64(k => block[k] == '"')
  quoted = odd_so_far(quotes) ^ (0 -% (@quoted >> 63))
  opening = quotes & quoted
  closing = quotes & ~quoted
  line_feeds = masks.bitmask_x64(k => block[k] == '\n') & ~quoted
  returns = masks.bitmask_x64(k => block[k] == '\r') & ~quoted
  ends = (masks.bitmask_x64(k => block[k] == ',') & ~quoted) | line_feeds

  // A doubled quote closes the cell and opens it again.
  @misplaced |= opening & ~following(ends | closing, @may_open)
  @misplaced |= following(closing, @closing) & ~(ends | returns | opening)
  @misplaced |= following(returns, @returns) & ~line_feeds
  (@quoted, @may_open, @closing, @returns) = (quoted, ends | closing, closing, returns)

  bits.store_le64(at / 8, ends)

  // Adding two at a time, and dropping the surplus, spares a hard-to-predict branch for each.
  size = found.size + line_feeds.count_ones()
  var left = line_feeds
  loop {
    var two: [Offset; 2] = [0; 2]
    for k in 0..2 {
      two[k] = at + masks.first_set_bit(left)
      left = masks.clear_first_set_bit(left)
    }

    found.extend(two)
    if left == 0 { break }
  }

  found.truncate(size)
}

// ASCII and characters of two bytes pass. Anything else is left to the library.
inline fn Scan.check_encoding(edit self, block: [u8]) {
  require block.size == 64

  high = masks.bitmask_x64(k => block[k] >= 0x80)
  leads = masks.bitmask_x64(k => block[k] -% 0xc2 < 0xe0 - 0xc2)
  continuations = masks.bitmask_x64(k => i8.wrap(block[k]) < -0x40)
  @unusual_bytes |= (high ^ leads ^ continuations) | (continuations ^ following(leads, @leads))
  @leads = leads
}

// The bytes that come just after those in `mask`.
inline fn following(mask: u64, previous_block: u64) -> u64 { (mask <<% 1) | (previous_block >> 63) }

// Sets each bit that has an odd number of `mask`'s bits at or below it.
inline fn odd_so_far(mask: u64) -> u64 {
  var odd = mask
  for step in 0..6 { odd ^= odd <<% (1 << step) }
  odd
}
