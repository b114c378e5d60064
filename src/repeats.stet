// A quick test, on all cores, of whether any SKU may come twice. It compares only their hashes, so
// when it says yes, the SKUs themselves have to be compared.
import parallel
import xxh
import ./batch { Batch }

// With this many groups, each one's table stays in the processor's cache.
const group_bits = 5
const group_count = 1 << group_bits

// The hashes of some SKUs, grouped by their top bits. None of them is 0, which marks a free slot.
pub type Hashes { groups: List<List<u64>> }

pub fn Hashes.new(expected_count: Size) -> Hashes {
  var groups = List.filled(group_count, List<u64>())
  for edit group in groups { group.reserve(expected_count / group_count) }
  Hashes { groups }
}

pub fn Hashes.add(edit self, text: [u8], items: Batch) {
  for row in 0..items.count {
    hash = xxh.xxh64(items.sku(text, row)) | 1
    @groups[Int(hash >> (64 - group_bits))].push(hash)
  }
}

pub fn are_possible(pieces: [Hashes]) -> Bool {
  parallel.filled_by(group_count, group => has_repeat(pieces, group)).has(true)
}

fn has_repeat(pieces: [Hashes], group: Size) -> Bool {
  count = pieces.sum(piece => piece.groups[group].size)
  var slots = List.filled(2 << u64(count).bit_width(), u64(0))
  mask = slots.size - 1
  for piece in pieces {
    for hash in piece.groups[group] {
      var at = Int(hash >> 1) & mask
      while slots[at] != 0 {
        if slots[at] == hash { return true }
        at = (at + 1) & mask
      }

      slots[at] = hash
    }
  }

  false
}
