const rows = "\nA,\"one\ntwo, \"\"2\"\"\n\",1\r\n\"\",\"x\ny\",2\nB,\"\nz\",3\n"

fn source_of(text: Str) -> Source { Source.of(copy text.bytes) }

test "a guess is right wherever ordinary text is next to a quote" {
  source = source_of(rows.repeat(3))
  for from in 0..rows.size {
    to = from + rows.size
    start = find(source, 0, from).span.end
    expect guess(source, from, to)?.span == find(source, start, to).span
  }
}

test "a piece has whole rows, and the line feed before them" {
  source = source_of("\nA,\"1\n2\"\nB,3\nC,4")
  expect find(source, 0, 2).text() == "\nA,\"1\n2\"\n".bytes
  expect find(source, 8, 5).text() == "\n".bytes
  expect find(source, 8, 13).text() == "\nB,3\nC,4".bytes
}

test "a cell that's longer than the window defeats a guess, but its end is found" {
  (line, guessed_end) = each(("line ", -1), ("line\n", 20_001))
  source = source_of("\n\"{line.repeat(window)}\"\nB\n")
  expect (guess(source, 0, 20_000)?.span.end else -1) == guessed_end
  expect find(source, 0, 20_000).span == Span { start: 0, end: source.size - 3 }
}
