// Finds where the cells of CSV text end, 64 bytes at a time.
import masks

// The commas and line feeds that are outside quotes. Text that doesn't end in a line feed is taken
// to have one just past its end.
pub data Separators { positions: List<u32> = [], line_feeds: Int = 0 }

// Each mask has a bit for each byte of a block. Only their top bits matter to the next block.
type Scan {
  found: Separators = Separators {},
  quoted: u64 = 0,
  closing: u64 = 0,
  returns: u64 = 0,
  ends: u64 = 1 << 63,
  misplaced: u64 = 0,
}

// Returns none if a quote or a carriage return is out of place, or the text is over 2 GB.
pub simd fn find(text: [u8]) -> Separators? {
  if text.size > 1 << 31 or text.ends_with("\r") { return none }

  var scan = Scan {}, at: Size = 0
  scan.found.positions.reserve(text.size / 4)
  while at + 64 <= text.size {
    scan.add(text[at..at + 64], at)
    at += 64
  }

  var last_block = [u8(' '); 64]
  rest = text[at..]
  last_block[..rest.size].copy_from(rest)
  if not text.ends_with("\n") { last_block[rest.size] = '\n' }
  scan.add(last_block, at)

  if scan.misplaced != 0 or scan.quoted >> 63 != 0 { none } else { scan.found }
}

inline fn Scan.add(edit self, block: [u8], at: Size) {
  require block.size == 64, at <= 1 << 31

  quotes = masks.bitmask_x64(k => block[k] == '"')
  quoted = odd_so_far(quotes) ^ (0 -% (@quoted >> 63))
  opening = quotes & quoted
  closing = quotes & ~quoted
  line_feeds = masks.bitmask_x64(k => block[k] == '\n') & ~quoted
  returns = masks.bitmask_x64(k => block[k] == '\r') & ~quoted
  ends = (masks.bitmask_x64(k => block[k] == ',') & ~quoted) | line_feeds

  // A doubled quote closes the cell and opens it again.
  after_closing = following(closing, @closing)
  @misplaced |= opening & ~(following(ends, @ends) | after_closing)
  @misplaced |= after_closing & ~(ends | returns | opening)
  @misplaced |= following(returns, @returns) & ~line_feeds
  (@quoted, @closing, @returns, @ends) = (quoted, closing, returns, ends)

  @found.line_feeds += line_feeds.count_ones()

  // Adding eight at a time, and dropping the surplus, spares a hard-to-predict branch for each.
  size = @found.positions.size + ends.count_ones()
  var left = ends
  while left != 0 {
    var eight = [u32(0); 8]
    for k in 0..8 {
      eight[k] = u32(at + masks.first_set_bit(left))
      left = masks.clear_first_set_bit(left)
    }

    @found.positions.extend(eight)
  }

  @found.positions.truncate(size)
}

// The bytes that come just after those in `mask`.
inline fn following(mask: u64, previous_block: u64) -> u64 { (mask <<% 1) | (previous_block >> 63) }

// Sets each bit that has an odd number of `mask`'s bits at or below it.
inline fn odd_so_far(mask: u64) -> u64 {
  var odd = mask
  for step in 0..6 { odd ^= odd <<% (1 << step) }
  odd
}
