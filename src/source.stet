// The catalog's bytes, which are read a piece at a time and never held whole, unless they have to
// be.
import file_details
import io
import unix { Metadata }
import ./sheet { Header }

pub type Source { contents: Contents, pub readonly size: Size }

type Contents = on_disk(io.File, Metadata) | in_memory(List<u8>)

// This isn't an io.Error, so that it can't be taken for a failure to save.
pub data Unreadable { cause: io.Error }

// A pipe can only be read once, and a file in /proc doesn't know its size, so they're read whole.
pub fn Source.open(path: Path) -> Source {
  if io.stat(path)?.kind is not some(:file) { return Source.of(io.read(path)) }

  file = io.open(path)
  at_start = file_details.metadata_of(file)

  // A file that was empty a moment ago has bytes too, but then its size has changed.
  if at_start.size == 0 and file.read_exact(0, 1) is not none and file.size() == 0 {
    return Source.of(file.read_all())
  }

  Source { contents: :on_disk(file, at_start), size: at_start.size }
}

pub fn Source.of(take bytes: List<u8>) -> Source {
  size = bytes.size
  Source { contents: :in_memory(bytes), size }
}

// Returns the bytes from `start` to `end`, or to the end of the catalog if that comes first. They
// go in `spare`, which saves clearing a new list.
pub fn Source.read(self, start: Size, end: Size, take spare: List<u8> = []) -> List<u8> {
  require start <= end, start <= @size

  size = min(end, @size) - start
  var bytes = take spare
  bytes.grow_to(size, 0)
  bytes.truncate(size)
  match @contents {
    :in_memory(all) => bytes.copy_from(all[start..start + size])
    :on_disk(file, _) => {
      found = file.read_at(start, edit bytes) catch cause { fail Unreadable { cause } }
      if found < size { fail Unreadable { cause: file.error(:changed) } }
    }
  }

  bytes
}

// Like `read`, from where a line feed was found before, or from the end of the catalog.
pub fn Source.read_rows(self, start: Size, end: Size) -> List<u8> {
  require start <= end, start <= @size

  bytes = @read(start, end)
  if @contents is :on_disk(file, _) and not bytes.is_empty() and bytes[0] != '\n' {
    fail Unreadable { cause: file.error(:changed) }
  }

  bytes
}

// Fails if the pieces that were read may not all be from one version of the file.
pub fn Source.refuse_if_changed(self) {
  claim if succeeds and @contents is :on_disk(_, at_start) {
    last file_details.metadata_of(_) returned now
      and now.size == at_start.size
      and now.modified == at_start.modified
      and now.changed == at_start.changed
  }

  :on_disk(file, at_start) = @contents else return
  now = file_details.metadata_of(file) catch cause { fail Unreadable { cause } }

  // A program can put `modified` back, as `cp -p` does, but not `changed`.
  if (now.size, now.modified, now.changed) != (at_start.size, at_start.modified, at_start.changed) {
    fail Unreadable { cause: file.error(:changed) }
  }
}

pub fn Source.header(self) -> Header {
  var size: Size = 4096
  loop {
    start = @read(0, size)
    if size >= @size or sheet.header_end(start) < start.size { return Header.read(start) }
    size *= 2
  }
}

// Gives a mistake in the rows that begin at `start` its line in the whole catalog.
pub fn Source.locate(self, mistake: sheet.Mistake, start: Size) -> sheet.Mistake {
  var line = mistake.line
  for at in 0..start by 1 << 18 {
    line += @read(at, min(at + (1 << 18), start)).count(byte => byte == '\n')
  }

  sheet.Mistake { ..mistake, line }
}
