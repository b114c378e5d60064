import file_details
import system { FakeDisk }
import tasks

with Fs, Disk, FileInfo, FileControl = FakeDisk.new()

test "a file is read in parts, and a mistake gets its line" {
  io.save("catalog", "a\nb\nc\n")
  source = Source.open("catalog")
  expect source.read(2, 100) == "b\nc\n".bytes
  expect source.read(2, 4, List.filled(each(1, 9), 0)) == "b\n".bytes
  expect source.locate(sheet.Mistake { line: 2, message: "" }, 3).line == 3
  expect source.refuse_if_changed() succeeds
}

test "a header may be longer than the first read" {
  name = "x".repeat(each(4093, 4094, 4095, 20_000))
  expect Source.of(concat(["a,{name}\n1,2\n"])).header().names == ["a", name]
}

test "a file that changes while it's open is refused" {
  io.save("catalog", "a\nb\nc\n")
  source = Source.open("catalog")
  io.open_to_write("catalog").resize(2)
  expect source.read(2, 4) fails Unreadable { cause: io.Error { reason: :changed, .. } }
  expect source.refuse_if_changed() fails Unreadable { cause: io.Error { reason: :changed, .. } }
}

test "a rewrite of the same size is noticed, even if it puts the file's time back" {
  io.save("catalog", "a\nb\n")
  modified = io.open("catalog").stat().modified
  source = Source.open("catalog")
  _ = tasks.sleep(10ms)
  io.open_to_write("catalog").write_at(2, "x")
  file_details.set_times("catalog", modified, modified)
  expect source.refuse_if_changed() fails Unreadable { cause: io.Error { reason: :changed, .. } }
}

test "rows that no longer begin with a line feed show that the file has changed" {
  io.save("catalog", "a\nb\n")
  source = Source.open("catalog")
  expect source.read_rows(1, 4) == "\nb\n".bytes
  io.open_to_write("catalog").write_at(1, "x")
  expect source.read_rows(1, 4) fails Unreadable { cause: io.Error { reason: :changed, .. } }
}
