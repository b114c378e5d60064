import system { FakeDisk }
import ./batch { Batch, batch_size }
import ./helpers { catalog_header }
import ./sheet

with Fs, Disk, FileInfo, FileControl = FakeDisk.new()

fn fingerprints_of(numbers: [Int]) -> Grouped {
  var hashes = Hashes.new(0)
  for some_numbers in numbers.chunks(batch_size) {
    var items = Batch { count: some_numbers.size }, text = ""
    for row, n in some_numbers {
      items.sku_starts[row] = text.size
      text.add("SKU-{n}")
      items.sku_ends[row] = text.size
    }

    hashes.add(text + "padding", items)
  }

  hashes.grouped()
}

fn suspects_among(pieces: [List<Int>], segment_size: Size, folder: Path? = ".") -> List<Int> {
  var seen = Seen.new(folder, segment_size)
  for piece in pieces { seen.add(fingerprints_of(piece)) }
  found = seen.suspects()
  all = pieces.flatten()
  expect found.fingerprints.size
    == Set.of(all.sorted().chunks_by(n => n).filter_map(run => run.get(1))).size
  found.pieces
}

test "the suspects are just the pieces with a repeat, within one or across two" (
  pieces: List<List<u8>>,
  segment_size: u8,
  has_folder: Bool,
) {
  all = pieces.flatten()
  expected = List
    .filled_by(pieces.size, at => at)
    .filter(at => pieces[at].any(n => all.count(other => other == n) > 1))
  folder: Path? = if has_folder { "." } else { none }
  expect suspects_among(pieces.map(piece => piece.map(n => Int(n))), segment_size, folder)
    == expected
}

test "one repeat is noticed among thousands" {
  many = List.filled_by(5000, n => n)
  expect suspects_among([many, [5000]], 1000).is_empty()
  expect suspects_among([many, [5000], [each(0, 2500, 4999)]], 1000) == [0, 2]
}

test "the scratch file has no name, and a failure to write it isn't passed over" {
  var seen = Seen.new(".", 10)
  seen.add(fingerprints_of([1, 2, 3]))
  expect seen.scratch_size == 3 * stored_size and io.list_names(".").is_empty()
  Fs.free_bytes = 0
  expect seen.add(fingerprints_of(List.filled_by(2000, n => n))) fails io.Error {
    reason: :full,
    ..,
  }
}

test "SKUs that only share a fingerprint aren't refused" {
  rows = "\nA,1,USD,2,40\na,1,USD,2,40\n"
  (columns, known_rates) =
    (Columns.find(sheet.Header.read(catalog_header)), Rates.read("currency,rate\nUSD,1"))
  var hashes = Hashes.new(0)
  quick_rows.each_batch(rows, columns, known_rates, items => hashes.add(rows, items))
  suspects = Suspects {
    fingerprints: Set.of([hashes.fingerprint(0), hashes.fingerprint(1)]),
    pieces: [0],
  }

  expect suspect_rows(rows, suspects, columns, known_rates).size == 2
  spans = [Span { start: 0, end: rows.size }]
  expect refuse_repeats(Source.of(copy rows.bytes), spans, suspects, columns, known_rates) succeeds
}
