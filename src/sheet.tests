fn lines_and_cells(file: [u8]) -> List<Text> {
  header = Header.read(file)
  var found = List<Text>()
  each_row(file[header.end..], header.names.size, (cells, line) => {
    found.push("{line_at(file, header.end) + line - 1}:{cells.join("|")}")
  }) catch e {
    fail e.in_file(file, header.end)
  }

  found
}

test "the header may follow a byte-order mark and blank lines, and span lines" {
  expect Header.read("a,b") == Header { names: ["a", "b"], line: 1, end: 3 }
  expect Header.read("\u{feff}\r\n\n\"a\nb\",c\r\n1,2\n")
    == Header { names: ["a\nb", "c"], line: 3, end: 14 }
  expect Header.read(each("", "\n\r\n")) fails Mistake { line: 1, message: "there's no header" }
}

test "rows of nothing but commas may come before the header" {
  expect Header.read(",,\r\n\n,\n,a\n1,2\n") == Header { names: ["", "a"], line: 4, end: 9 }
  expect Header.read(each(",", ",,\n,,\n")) fails Mistake { line: 1, message: "there's no header" }
}

test "a blank row whose cells are quoted may come before the header" {
  expect Header.read("\"\",\"\"\r\n\"a\",\"b\"\r\n")
    == Header { names: ["a", "b"], line: 2, end: 15 }
}

const cell_spellings: List<Text> = ["", "\"\"", "\"\"\"\"", "\",\"", "\"\n\"", " "]

test "the header is the first row that wouldn't be skipped as blank" {
  row = "{each(cell_spellings)},{each(cell_spellings)}{each("\n", "\r\n")}"
  is_skipped = lines_and_cells("a,b\n{row}").is_empty()
  header = Header.read("{row}a,b\n")
  expect header.end == if is_skipped { row.size + 3 } else { row.size - 1 }
  expect (header.names == ["a", "b"]) == is_skipped
}

test "a column has to be there just once" {
  header = Header.read("a,b,a\n")
  expect header.column("b") == 1
  expect header.column("c") fails Mistake { line: 1, message: "there's no column named c" }
  expect header.column("a") fails Mistake { line: 1, message: "more than one column is named a" }
}

test "blank rows are skipped, but their lines count" {
  expect lines_and_cells("\na,b\r\n1,2\r\n\r\n,\r\n\"x,\ny\",3\n4,5")
    == ["3:1|2", "6:x,\ny|3", "8:4|5"]
}

test "a damaged row is a mistake on its line" {
  expect lines_and_cells("\na,b\n1,2\n3\n") fails Mistake {
    line: 4,
    message: "the row has 1 cell, but the header has 2",
  }

  expect lines_and_cells("a,b\n1,2\n\"3,4\n") fails Mistake { line: 3, .. }
  expect lines_and_cells(concat(["a,b\n1,2\n3,", [0xff]])) fails Mistake {
    line: 3,
    message: "the text isn't UTF-8",
  }
}
