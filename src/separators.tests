import csv

table Part        | text: Str {
  word            | "ab"
  comma           | ","
  line_feed       | "\n"
  crlf            | "\r\n"
  quoted          | ",\"a,\"\"\r\n\","
  empty_quoted    | "\"\""
  quote           | "\""
  carriage_return | "\r"
}

fn expect_as_csv_does(text: Str) {
  is_valid = {
    _ = csv.rows(text, ',')
    true
  } catch _ {
    false
  }

  ended = if text.ends_with("\n") { "{text}" } else { "{text}\n" }
  var expected = Separators {}, is_quoted = false
  for at, byte in ended.bytes {
    if byte == '"' { is_quoted = not is_quoted }
    if not is_quoted and byte is ',' | '\n' { expected.positions.push(u32(at)) }
    if not is_quoted and byte == '\n' { expected.line_feeds += 1 }
  }

  expect (text, find(text)) == (text, if is_valid { some(expected) } else { none })
}

test "accepts just what the CSV library does, and finds each separator" (
  indent: u8,
  parts: List<Part>,
) {
  expect_as_csv_does("x".repeat(indent) + parts.map(part => part.text).join(""))
}

test "any four bytes that matter, on either side of a block's edge" {
  symbols = ["a", ",", "\n", "\r", "\""]
  for indent in 59..=64 {
    for n in 0..625 {
      text = "x".repeat(indent - 1)
        + ","
        + [n % 5, n / 5 % 5, n / 25 % 5, n / 125].map(k => symbols[k]).join("")
      expect_as_csv_does(text)
    }
  }
}
