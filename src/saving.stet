// Saves the two reports. They're written to hidden drafts while the catalog is still being read,
// and get their names only once all of it has been found right.
import file_changes { PendingFile, SaveOptions, Writer }
import file_details
import io
import system { FileId }
import tasks
import ./report { Report }

pub fn changes_path(folder: Path) -> Path { "{folder}/changes.csv" }
pub fn review_path(folder: Path) -> Path { "{folder}/review.csv" }

pub unique type Drafts { changes: FileId, changes_name: Text, changes_size: Size, review: Writer }

pub fn Drafts.add(edit self, piece: Report) {
  @add_changes(piece.changes)
  @review.add(piece.review)
}

fn Drafts.add_changes(edit self, lines: [u8]) {
  @changes.write_at(@changes_size, lines) catch reason {
    fail io.Error { path: @changes_name, reason }
  }

  @changes_size += lines.size
}

// `fill` adds the reports' lines. `check` fails as `fill` would for the input, but writes nothing.
//
// A failure of theirs has to leave all as it was. So what can't be undone, such as making the
// folders above this one or making room on the disk, is only tried after a `check`. The first
// try also gives `fill` a folder for scratch files, and the second spares the disk those.
pub fn save<E>(
  folder: Path,
  check: fn() fails E | io.Error,
  fill: fn(take Drafts, Path?) -> Drafts fails E | io.Error,
) {
  with_folder(
    folder,
    () => write_reports(folder, (take drafts) => fill(drafts, folder)),
  ) catch io.Error(_) {
    check()
    io.make_folders(folder)
    lock = lock_and_remove_changes(folder)
    _ = take lock
    write_reports(folder, (take drafts) => fill(drafts, none))
  }
}

// Makes the folder if it's missing, and removes it again if `work` fails.
fn with_folder<E>(folder: Path, work: fn() fails E | io.Error) {
  is_new = not io.exists(folder)
  if is_new { file_details.make_folder(folder, 0o777, durable: false) }
  {
    io.make_folders(folder)  // This makes its name durable, whoever made it.
    work()
  } catch failure {
    if is_new {
      _ = io.remove_folder_if_empty(folder) catch _ { false }
    }

    fail failure
  }
}

// The old changes go first and the new ones come last. So whenever changes.csv is there, even after
// a crash, review.csv is from the same run.
fn write_reports<E>(folder: Path, fill: fn(take Drafts) -> Drafts fails E | io.Error) {
  claim before PendingFile.commit(_) { lock_and_remove_changes(folder) returned _ }

  opened = io.Folder.open_to_edit(folder)
  options = SaveOptions { mode: 0o666, overwrite: :anything }
  file_changes.with_uncommitted_file_in(opened, "changes.csv", options, changes => {
    var lock: io.Lock? = none
    while_syncing(changes.file, () => file_changes.save_by_writer(review_path(folder), review => {
      var drafts = Drafts {
        changes: changes.file,
        changes_name: opened.name_of("changes.csv"),
        changes_size: 0,
        review: review.take(),
      }

      drafts.add_changes(report.changes_header)
      drafts.review.add(report.review_header)
      filled = fill(drafts)
      review = take filled.review
      lock = lock_and_remove_changes(folder)
    }))

    changes.commit()
    _ = take lock
  })
}

fn lock_and_remove_changes(folder: Path) -> io.Lock {
  lock = io.lock("{folder}/")
  io.remove(changes_path(folder))
  lock
}

// Keeps the disk busy during `work`, which leaves little for the sync that commits the file. If one
// of these syncs fails, so does that one.
fn while_syncing<E>(file: FileId, work: fn() fails E) {
  _ = tasks.all(
    () => {
      work()
      tasks.cancel_siblings()
    },
    () => while tasks.sleep(2ms) is :woke {
      if tasks.uncanceled(forever, () => Disk.sync_yielding(file, false)) is not :done { break }
    },
  )
}
