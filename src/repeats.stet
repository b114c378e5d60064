// Finds which SKUs may repeat, and where. It compares only fingerprints, so those SKUs themselves
// still have to be compared.
import cores
import ./fingerprints { Fingerprint, GroupSizes, Grouped, group_count, stored_size }

// The fingerprints of all the pieces so far. A group is small enough to be searched in the cache.
pub type Seen {
  segment_size: Size,
  piece_sizes: List<GroupSizes> = [],
  recent: List<Grouped> = [],
  recent_size: Size = 0,
  segments: List<Segment> = [],
}

// The fingerprints of many pieces, a group after another.
data Segment { bounds: [Size; group_count + 1], bytes: List<u8> }

pub fn Seen.new(segment_size: Size = 2 << 20) -> Seen { Seen { segment_size } }

pub fn Seen.add(edit self, take piece: Grouped) {
  @piece_sizes.push(piece.sizes)
  @recent_size += piece.bytes.size
  @recent.push(piece)
  if @recent_size >= @segment_size { @end_segment() }
}

fn Seen.end_segment(edit self) {
  var segment = Segment { bounds: [0; group_count + 1], bytes: [] }
  var places = List.filled(@recent.size, 0)
  segment.bytes.reserve_exact(@recent_size)
  for group in 0..group_count {
    for at, piece in @recent {
      end = places[at] + stored_size * Int(piece.sizes[group])
      segment.bytes.extend(piece.bytes[places[at]..end])
      places[at] = end
    }

    segment.bounds[group + 1] = segment.bytes.size
  }

  @segments.push(segment)
  (@recent, @recent_size) = ([], 0)
}

// The fingerprints that come more than once, and the numbers of the pieces they're in, in order.
pub data Suspects { fingerprints: Set<Fingerprint> = Set(), pieces: List<Int> = [] }

pub fn Seen.suspects(take self) -> Suspects {
  var seen = take self, all = Suspects {}
  seen.end_segment()
  found = cores.map(List.filled_by(group_count, group => group), group => seen.suspects_in(group))
  for in_group in found {
    all.fingerprints.add_all(in_group.fingerprints)
    all.pieces.extend(in_group.pieces)
  }

  all.pieces.sort()
  all.pieces.dedup()
  all
}

fn Seen.suspects_in(self, group: Int) -> Suspects {
  var stored = List<u8>()
  stored.reserve_exact(@segments.sum(segment => segment.bounds[group + 1] - segment.bounds[group]))
  for segment in @segments {
    stored.extend(segment.bytes[segment.bounds[group]..segment.bounds[group + 1]])
  }

  var found = Suspects {}, passed = 0, end = 0
  for position in fingerprints.repeated(stored) {
    found.fingerprints.add(fingerprints.fingerprint_at(stored, position, group))
    if position < end { continue }
    while end <= position {
      (passed, end) = (passed + 1, end + @piece_sizes[passed][group])
    }

    found.pieces.push(passed - 1)
  }

  found
}
