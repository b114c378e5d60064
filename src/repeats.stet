// Finds a repeated SKU, in two searches. The first compares only fingerprints, and says which
// pieces are suspect. The second reads those pieces again, and compares the SKUs themselves.
import cores
import file_changes
import io
import ./catalog { Columns }
import ./fingerprints { Fingerprint, GroupSizes, Grouped, Hashes, group_count, stored_size }
import ./pieces { Span }
import ./quick_rows
import ./rates { Rates }
import ./source { Source }

// The fingerprints of all the pieces so far. A group is small enough to be searched in the cache.
pub type Seen {
  segment_size: Size,
  scratch_folder: Path?,
  scratch: io.File? = none,
  scratch_size: Size = 0,
  piece_sizes: List<GroupSizes> = [],
  recent: List<Grouped> = [],
  recent_size: Size = 0,
  segments: List<Segment> = [],
}

// The fingerprints of many pieces, a group after another.
data Segment { bounds: [Size; group_count + 1], place: Place }

type Place = in_memory(List<u8>) | in_scratch(at: Size)

// Given a folder, it keeps all but the last segment in a file there, which has no name.
pub fn Seen.new(scratch_folder: Path?, segment_size: Size = 2 << 20) -> Seen {
  Seen { segment_size, scratch_folder }
}

pub fn Seen.add(edit self, take piece: Grouped) {
  @piece_sizes.push(piece.sizes)
  @recent_size += piece.bytes.size
  @recent.push(piece)
  if @recent_size < @segment_size { return }

  var segment = @take_recent()
  if @scratch is none and @scratch_folder is some(folder) {
    @scratch = file_changes.create_unnamed(folder)
  }

  if @scratch is some(file) and segment.place is :in_memory(bytes) {
    file.write_at(@scratch_size, bytes)
    segment.place = :in_scratch(@scratch_size)
    @scratch_size += segment.bounds[group_count]
  }

  @segments.push(segment)
}

fn Seen.take_recent(edit self) -> Segment {
  var bounds: [Size; group_count + 1] = [0; group_count + 1], bytes = List<u8>()
  var places = List.filled(@recent.size, 0)
  bytes.reserve_exact(@recent_size)
  for group in 0..group_count {
    for at, piece in @recent {
      end = places[at] + stored_size * Int(piece.sizes[group])
      bytes.extend(piece.bytes[places[at]..end])
      places[at] = end
    }

    bounds[group + 1] = bytes.size
  }

  (@recent, @recent_size) = ([], 0)
  Segment { bounds, place: :in_memory(bytes) }
}

// The fingerprints that come more than once, and the numbers of the pieces they're in, in order.
pub data Suspects { fingerprints: Set<Fingerprint> = Set(), pieces: List<Int> = [] }

pub fn Seen.suspects(take self) -> Suspects {
  var seen = take self, all = Suspects {}
  last = seen.take_recent()
  seen.segments.push(last)
  found = cores.map(List.filled_by(group_count, group => group), group => seen.suspects_in(group))
  for in_group in found {
    all.fingerprints.add_all(in_group.fingerprints)
    all.pieces.extend(in_group.pieces)
  }

  all.pieces.sort()
  all.pieces.dedup()
  all
}

fn Seen.suspects_in(self, group: Int) -> Suspects {
  stored = @read_group(group)
  var found = Suspects {}, passed = 0, end = 0
  for position in fingerprints.repeated(stored) {
    found.fingerprints.add(fingerprints.fingerprint_at(stored, position, group))
    if position < end { continue }
    while end <= position {
      (passed, end) = (passed + 1, end + @piece_sizes[passed][group])
    }

    found.pieces.push(passed - 1)
  }

  found
}

fn Seen.read_group(self, group: Int) -> List<u8> {
  size = @segments.sum(segment => segment.bounds[group + 1] - segment.bounds[group])
  var stored = List.filled(size, u8(0)), filled = 0
  for segment in @segments {
    (start, end) = (segment.bounds[group], segment.bounds[group + 1])
    edit part = stored[filled..filled + (end - start)]
    filled += part.size
    match segment.place {
      :in_memory(bytes) => part.copy_from(bytes[start..end])
      :in_scratch(at) => {
        file = @scratch else panic("the segment was written to it")
        if file.read_at(at + start, edit part) < part.size { fail file.error(:changed) }
      }
    }
  }

  stored
}

// Fails at the first row that repeats a SKU. One product with two prices could break the limits of
// either row, or be changed while it's listed for review.
pub fn refuse_repeats(
  source: Source,
  spans: [Span],
  suspects: Suspects,
  columns: Columns,
  rates: Rates,
) {
  _ = cores.fold(
    suspects.pieces.map(piece => spans[piece]),
    :in_order,
    Set<List<u8>>(),
    span => (
      span,
      suspect_rows(source.read_rows(span.start, span.end + 1), suspects, columns, rates),
    ),
    (edit seen, take found) => {
      (span, rows) = take found
      for (row, sku) in take rows {
        if seen.has(sku) {
          text = source.read_rows(span.start, span.end + 1)
          fail source.locate(catalog.repeated_sku(text, columns, row), span.start)
        }

        seen.add(sku)
      }
    },
  )
}

// Returns the number and bare SKU of each row whose fingerprint comes more than once.
fn suspect_rows(
  text: [u8],
  suspects: Suspects,
  columns: Columns,
  rates: Rates,
) -> List<(Size, List<u8>)> {
  var rows = List<(Size, List<u8>)>(), hashes = Hashes.new(0), passed: Size = 0
  quick_rows.each_batch(text, columns, rates, items => {
    hashes.add(text, items)
    for row in 0..items.count {
      if suspects.fingerprints.has(hashes.fingerprint(passed + row)) {
        (start, end) = items.bare_sku_span(text, row)
        rows.push((passed + row, text[start..end]))
      }
    }

    passed += items.count
  })

  rows
}
