// A fingerprint is 48 bits of a SKU's hash. The first 8 choose its group, so only 40 are stored.
import xxh
import cpu/simd
import cpu/simd512
import ./batch { Batch, batch_size, each_row, lanes, rows_where }
import ./cells { word_before }

pub const group_count = 256
pub const stored_size = 5

// The group is in the top byte, and the bytes that aren't stored are zeros.
pub type Fingerprint = u64

pub type GroupSizes = [u32; group_count]

// The fingerprints of one piece, a group after another.
pub data Grouped { sizes: GroupSizes, bytes: List<u8> }

pub type Hashes { all: List<u64> = [] }

pub fn Hashes.new(expected_count: Size) -> Hashes {
  var hashes = Hashes {}
  hashes.all.reserve(expected_count)
  hashes
}

// A longer SKU is hashed by itself, so that the other lanes don't wait for it.
const long_sku = 64

// Each bare SKU is mixed in a word at a time, from its end. `text` has the batch's SKUs.
pub simd fn Hashes.add(edit self, text: [u8], items: Batch) {
  require text.size >= 8

  simd512.enable()
  simd.enable_gathers()

  // A SKU is bare already if its first and last bytes both come after the space and the quote.
  var starts = items.sku_starts, ends = items.sku_ends, edges = [u64(0); batch_size]
  for group in 0..items.count.ceil_div(lanes) {
    for k in 0..lanes {
      row = group * lanes + k
      edges[row] = min(word_before(text, starts[row] + 1), word_before(text, ends[row])) >> 56
    }
  }

  each_row(
    rows_where(items.count, row => edges[row] <= '"'),
    row => (starts[row], ends[row]) = items.bare_sku_span(text, row),
  )

  var hashes = [u64(0); batch_size], longest = 0
  for row in 0..items.count { longest = max(longest, ends[row] - starts[row]) }

  for done in 0..min(longest, long_sku) by 8 {
    for group in 0..items.count.ceil_div(lanes) {
      for k in 0..lanes {
        row = group * lanes + k
        end = max(ends[row] - done, 0)
        left = end - starts[row]
        word = word_before(text, end) >> (64 - 8 * left.clamp(1, 8))
        mixed = mix((hashes[row] +% (u64.wrap(left) <<% 56)) ^ word)
        hashes[row] = if left > 0 { mixed } else { hashes[row] }
      }
    }
  }

  if longest > long_sku {
    long_rows = rows_where(items.count, row => ends[row] - starts[row] > long_sku)
    each_row(long_rows, row => hashes[row] = xxh.xxh64(text[starts[row]..ends[row]]))
  }

  @all.extend(hashes[..items.count])
}

inline fn mix(word: u64) -> u64 {
  once = (word ^ (word >> 32)) *% 0x9e37_79b9_7f4a_7c15
  twice = (once ^ (once >> 32)) *% 0xd6e8_feb8_6659_fd93
  twice ^ (twice >> 32)
}

pub fn Hashes.fingerprint(self, row: Size) -> Fingerprint { @all[row] & 0xff00_00ff_ffff_ffff }

pub fn fingerprint_at(stored: [u8], position: Size, group: Int) -> Fingerprint {
  (u64(group) << 56) | stored[position * stored_size..][..stored_size].load_le64_padded()
}

pub fn Hashes.grouped(self) -> Grouped {
  var sizes = [u32(0); group_count]
  for hash in @all { sizes[Int(hash >> 56)] += 1 }

  var places = [0; group_count]
  for group in 1..group_count {
    places[group] = places[group - 1] + stored_size * Int(sizes[group - 1])
  }

  var bytes = List.filled(stored_size * @all.size, u8(0))
  for hash in @all {
    at = places[Int(hash >> 56)]
    places[Int(hash >> 56)] = at + stored_size
    edit stored = bytes[at..at + stored_size]
    stored.store_le32(0, u32.wrap(hash))
    stored[4] = u8.wrap(hash >> 32)
  }

  Grouped { sizes, bytes }
}

// Returns the positions, in order, of the stored fingerprints that come more than once.
pub simd fn repeated(stored: [u8]) -> List<Int> {
  count = stored.size / stored_size

  // Each sets two bits of a word, and is only a candidate if both were set already.
  var seen = List.filled(1 << u64(count / 4).bit_width(), u64(0)), candidates = List<u32>()
  for at in 0..count {
    low = stored.load_le32(at * stored_size)
    bits = (u64(1) << Int(low >> 26)) | (u64(1) << Int((low >> 20) & 63))
    edit word = seen[Int(low) & (seen.size - 1)]
    if word & bits == bits { candidates.extend([low]) }  // A push would be done without a branch.

    word |= bits
  }

  seen.fill(0)
  for low in candidates { seen[Int(low) & (seen.size - 1)] |= u64(1) << Int(low >> 26) }

  var alike = List<(Int, Int)>()
  for at in 0..count {
    low = stored.load_le32(at * stored_size)
    if (seen[Int(low) & (seen.size - 1)] >> Int(low >> 26)) & 1 == 1 {
      alike.push(((Int(stored[at * stored_size + 4]) << 32) | Int(low), at))
    }
  }

  alike.sort_by_int(entry => entry.0)
  var positions = List<Int>()
  for run in alike.chunks_by(entry => entry.0) {
    if run.size > 1 { positions.extend(run.map(entry => entry.1)) }
  }

  positions.sorted()
}
