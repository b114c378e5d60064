import csv

table Part        | text: Str {
  word            | "ab"
  comma           | ","
  line_feed       | "\n"
  crlf            | "\r\n"
  quoted          | ",\"a,\"\"\r\n\","
  empty_quoted    | "\"\""
  quote           | "\""
  carriage_return | "\r"
}

fn expect_as_csv_does(text: Str) {
  is_valid = {
    _ = csv.rows(text, ',')
    true
  } catch _ {
    false
  }

  ended = if text.ends_with("\n") { "{text}" } else { "{text}\n" }
  var positions = List<Int>(), line_feeds = List<Offset>(), is_quoted = false
  for at, byte in ended.bytes {
    if byte == '"' { is_quoted = not is_quoted }
    if not is_quoted and byte is ',' | '\n' { positions.push(at) }
    if not is_quoted and byte == '\n' { line_feeds.push(at) }
  }

  expect (text, find(text) is not none) == (text, is_valid)
  found = find(text) else return
  expect found.line_feeds == line_feeds
  expect found.bits.size * 8 > text.size + 64
  for at in 0..found.bits.size * 8 {
    expect ((found.bits[at / 8] >> (at % 8)) & 1 == 1) == (at >= ended.size or positions.has(at))
  }
}

test "accepts just what the CSV library does, and finds each separator" (
  indent: u8,
  parts: List<Part>,
) {
  expect_as_csv_does("x".repeat(indent) + parts.map(part => part.text).join(""))
}

test "any four bytes that matter, on either side of a block's edge" {
  symbols = ["a", ",", "\n", "\r", "\""]
  for indent in 59..=64 {
    for n in 0..625 {
      text = "x".repeat(indent - 1)
        + ","
        + [n % 5, n / 5 % 5, n / 25 % 5, n / 125].map(k => symbols[k]).join("")
      expect_as_csv_does(text)
    }
  }
}

test "only UTF-8 is accepted, on either side of a block's edge" {
  symbols: [u8; 10] = ['a', 0x80, 0xbf, 0xc0, 0xc1, 0xc2, 0xdf, 0xe0, 0xe2, 0xff]
  indent = "x".repeat(each(61..=63))
  for n in 0..1000 {
    text = concat([indent, [symbols[n % 10], symbols[n / 10 % 10], symbols[n / 100]]])
    expect (find(text) is none) == (text.utf8() is none)
  }
}

test "what's begun in one group or chunk is carried into the next" {
  edge = each(group_size, chunk_size, chunk_size + group_size)
  text = each("\"a,\n\"\"b\"\r\n", "é,a", "\"a\"b", "a\"b\"", "\ra", "\"a")
  for before in 0..=text.size {
    expect_as_csv_does("x".repeat(edge - before - 1) + "," + text)
  }

  expect find(concat(["x".repeat(edge - 1), [0xc3], each("", "a")])) is none
}
