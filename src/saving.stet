// Saves the three reports. They're written to hidden drafts while the catalog is still being read,
// and get their names only once all of it has been found right.
import file_changes { PendingFile, SaveOptions }
import file_details
import io
import system { FileId }
import tasks
import ./permissions
import ./report { Report }

pub fn changes_path(folder: Path) -> Path { "{folder}/changes.csv" }
pub fn held_path(folder: Path) -> Path { "{folder}/held.csv" }
pub fn review_path(folder: Path) -> Path { "{folder}/review.csv" }

pub unique type Drafts { changes: Draft, held: Draft, review: Draft }

type Draft { file: FileId, name: Text, size: Size = 0 }

pub fn Drafts.add(edit self, piece: Report) {
  @changes.add(piece.changes)
  @held.add(piece.held)
  @review.add(piece.review)
}

fn Draft.add(edit self, lines: [u8]) {
  @file.write_at(@size, lines) catch reason { fail io.Error { path: @name, reason } }
  @size += lines.size
}

// A run's turn to replace the reports, which keeps other runs waiting. Once a run has removed
// changes.csv, only `old_changes` has that report's permissions, and another run would take it for
// a missing one. So a try that fails leaves the turn as it is, for the next try to go on with.
pub type Turn { lock: io.Lock? = none, old_changes: io.File? = none }

pub fn Turn.new() -> Turn { Turn {} }

// Waits for the turn, unless an earlier try has it, and finds the changes.csv that's to be
// replaced.
fn Turn.begin(edit self, folder: Path) {
  if @old_changes is none {
    @lock = none  // A new folder is removed between tries, so it's locked afresh.
    @lock = io.lock("{folder}/")
  }

  if permissions.open_old(folder, changes_path(folder)) is some(file) { @old_changes = file }
}

// Lets the next run begin, since a lock is released when it's dropped.
fn Turn.end(edit self) { self = Turn {} }

// Saves the reports, with a second try if writing or renaming them fails. `fill` adds their lines.
// `check` fails as `fill` would for the input, but writes nothing. A failure of the input isn't
// tried again here. The caller may call again, and owns `turn` so that it lasts until then.
//
// A failure of the input has to leave all as it was. So what can't be undone, such as making the
// folders above this one, is only tried after a `check`. The first try also gives `fill` a folder
// for scratch files, and the second spares the disk those.
pub fn save<E>(
  folder: Path,
  edit turn: Turn,
  check: fn() fails E | io.Error,
  fill: fn(take Drafts, Path?) -> Drafts fails E | io.Error,
) {
  with_folder(
    folder,
    () => write_reports(folder, edit turn, (take drafts) => fill(drafts, folder)),
  ) catch io.Error(_) {
    check()
    io.make_folders(folder)
    write_reports(folder, edit turn, (take drafts) => fill(drafts, none))
  }
}

// Makes the folder if it's missing, and removes it again if `work` fails.
fn with_folder<E>(folder: Path, work: fn() fails E | io.Error) {
  is_new = not io.exists(folder)
  if is_new { file_details.make_folder(folder, 0o777, durable: false) }
  {
    io.make_folders(folder)  // This makes its name durable, whoever made it.
    work()
  } catch failure {
    if is_new {
      _ = io.remove_folder_if_empty(folder) catch _ { false }
    }

    fail failure
  }
}

fn write_reports<E>(
  folder: Path,
  edit turn: Turn,
  fill: fn(take Drafts) -> Drafts fails E | io.Error,
) {
  claim before PendingFile.commit(_) { io.remove(changes_path(folder)) returned _ }
  claim before io.remove(_, _) { while_syncing returned _ }

  opened = io.Folder.open_to_edit(folder)

  // A draft starts with its report's permissions, or else with this mode. It's private because a
  // report that seems to be missing may be a private one, which another run is replacing just now.
  options = SaveOptions { mode: 0o600, overwrite: :link }
  file_changes.with_uncommitted_file_in(opened, "changes.csv", options, changes => {
    file_changes.with_uncommitted_file_in(opened, "held.csv", options, held => {
      file_changes.with_uncommitted_file_in(opened, "review.csv", options, review => {
        while_syncing([changes.file, held.file], () => {
          var drafts = Drafts {
            changes: Draft { file: changes.file, name: opened.name_of("changes.csv") },
            held: Draft { file: held.file, name: opened.name_of("held.csv") },
            review: Draft { file: review.file, name: opened.name_of("review.csv") },
          }

          drafts.changes.add(report.changes_header)
          drafts.held.add(report.unchanged_header)
          drafts.review.add(report.unchanged_header)
          _ = fill(drafts)
        })

        replace_reports(folder, edit turn, changes, held, review)
      })
    })
  })
}

// The old changes go first and the new ones come last. So whenever changes.csv is there, even after
// a crash, the other two reports are from the same run.
fn replace_reports(
  folder: Path,
  edit turn: Turn,
  changes: PendingFile,
  held: PendingFile,
  review: PendingFile,
) {
  // No earlier report is touched until all of each new one is on the disk.
  claim before io.remove(_, _) {
    Disk.sync(changes.file, _) returned :done
      and Disk.sync(held.file, _) returned :done
      and Disk.sync(review.file, _) returned :done
  }

  claim before PendingFile.commit(draft) {
    draft == held
      or draft == review
      or (PendingFile.commit(held) returned _ and PendingFile.commit(review) returned _)
  }

  claim if succeeds {
    PendingFile.commit(held) returned _
      and PendingFile.commit(review) returned _
      and PendingFile.commit(changes) returned _
  }

  sync(folder, changes)
  sync(folder, held)
  sync(folder, review)

  turn.begin(folder)
  old_held = permissions.open_old(folder, held_path(folder))
  old_review = permissions.open_old(folder, review_path(folder))

  // If any permissions can't be kept, that's found while the earlier reports are all there.
  permissions.give(folder, turn.old_changes, changes)
  permissions.give(folder, old_held, held)
  permissions.give(folder, old_review, review)

  io.remove(changes_path(folder))
  put_in_place(folder, old_held, held)
  put_in_place(folder, old_review, review)
  put_in_place(folder, turn.old_changes, changes)
  turn.end()
}

// Renames a draft that has been given its permissions once already. Someone may change the old
// report's until the very moment that it's replaced, so they're copied again just before that, and
// once more if they turn out to have changed meanwhile.
fn put_in_place(folder: Path, earlier: io.File?, draft: PendingFile) {
  given = permissions.access_to(earlier)
  if earlier is not none { permissions.give(folder, earlier, draft) }
  draft.commit()
  if permissions.access_to(earlier) != given {
    permissions.give(folder, earlier, draft)
    draft.commit()  // It has its name already, so this only syncs the new permissions.
  }
}

// A disk may take every write, and only find now that it has no room.
fn sync(folder: Path, draft: PendingFile) {
  if Disk.sync(draft.file, true) is :failed(reason) { fail io.error(folder, reason) }
}

// Keeps the disk busy during `work`, which leaves little for the file's last sync. If one of these
// syncs fails, so does that one.
fn while_syncing<E>(files: [FileId], work: fn() fails E) {
  _ = tasks.all(
    () => {
      work()
      tasks.cancel_siblings()
    },
    () => while tasks.sleep(2ms) is :woke {
      for file in files {
        if tasks.uncanceled(forever, () => Disk.sync_yielding(file, false)) is not :done { return }
      }
    },
  )
}
