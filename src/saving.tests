import system { FakeDisk }
import ./helpers { report_names }

with Fs, Disk, FileInfo, FileControl = FakeDisk.new()

data Refused {}

fn marked(lines: [u8]) -> Report {
  Report { changes: copy lines, held: copy lines, review: copy lines }
}

// Saves as a run of its own does.
fn save_once<E>(
  folder: Path,
  check: fn() fails E | io.Error,
  fill: fn(take Drafts, Path?) -> Drafts fails E | io.Error,
) {
  var turn = Turn.new()
  save(folder, edit turn, check, fill)
}

// It takes long enough for the drafts to be synced on the way.
fn save_marked(mark: Str, folder: Path = "out", is_refused: Bool = false) {
  save_once(
    folder,
    () => if is_refused { fail Refused {} },
    (take drafts, _) => {
      var filled = take drafts
      for part in mark.bytes.chunks(mark.size / 2 + 1) {
        filled.add(marked(part))
        _ = tasks.sleep(5ms)
      }

      if is_refused { fail Refused {} }
      filled
    },
  )
}

// Returns what follows the header, or none if the file is missing.
fn mark_in(path: Path, header: Str) -> Text? {
  text = io.read_text(path) catch io.Error { reason: :missing, .. } { return none }
  text.strip_prefix(header) else "damaged"
}

test "after a power cut, changes.csv is missing, or whole and from the others' run" {
  save_marked("old")
  Disk.power_loss_after = each(0..40)
  is_saved = {
    save_marked("new")
    true
  } catch _ {
    false
  }

  Disk.restart(each(0..10))

  marks = (
    mark_in("out/changes.csv", report.changes_header),
    mark_in("out/held.csv", report.unchanged_header),
    mark_in("out/review.csv", report.unchanged_header),
  )
  expect marks is (none, some("old" | "new"), some("old" | "new"))
    | (some("old"), some("old"), some("old"))
    | (some("new"), some("new"), some("new"))
  expect not is_saved or marks.0 == "new"
}

fn has_marks(mark: Str) -> Bool {
  io.list_names("out") == report_names
    and mark_in("out/changes.csv", report.changes_header) == mark
    and mark_in("out/held.csv", report.unchanged_header) == mark
    and mark_in("out/review.csv", report.unchanged_header) == mark
}

test "a run that's refused halfway leaves no draft and no new folder, and keeps the old reports" {
  save_marked("old")
  before = io.list_names(".")
  expect save_marked("new", each("out", "fresh", "above/fresh"), true) fails Refused {}
  expect io.list_names(".") == before and has_marks("old")
}

test "the folders above are made for a run that's right" {
  save_marked("new", "above/fresh")
  expect mark_in("above/fresh/changes.csv", report.changes_header) == "new"
}

test "the old reports stay if the new ones don't fit beside them" {
  (before, after) = ("a".repeat(10_000), "b".repeat(10_000))
  save_marked(before)
  Fs.free_bytes = each(0, 5000, 15_000, 25_000)
  expect save_marked(after, "out", true) fails Refused {}
  expect has_marks(before)
  expect save_marked(after) fails io.Error { reason: :full, .. }
  expect has_marks(before)
}

// A disk may take every write, and only find that it has no room when it's asked to sync.
test "the old reports stay if any draft can't be synced" {
  save_marked("old")
  Disk.syncs_before_failure = 1 + each(0..3)  // The first is for the folder's own name.
  expect save_once("out", () => {}, (take drafts, _) => drafts) fails io.Error { .. }
  expect has_marks("old")
}

test "the old reports stay if a sync failed while the drafts were being filled" {
  save_marked("old")
  expect save_once(
    "out",
    () => fail Refused {},  // This stops the second try.
    (take drafts, _) => {
      Disk.failing_syncs = 1
      _ = tasks.sleep(5ms)
      expect Disk.failing_syncs == 0
      drafts
    },
  ) fails Refused {}
  expect has_marks("old")
}

test "a save that succeeds is durable, even if one of its syncs failed" {
  save_marked("old")
  Disk.failing_changes = [Disk.changes_tried + each(0..40)]
  mark = "n".repeat(10_000)
  save_marked(mark)
  Disk.restart(each(0..4))
  expect mark_in("out/changes.csv", report.changes_header) == mark
  expect mark_in("out/held.csv", report.unchanged_header) == mark
  expect mark_in("out/review.csv", report.unchanged_header) == mark
}

test "a run whose scratch file fails is tried again without one" {
  save_marked("old")
  save_once(
    "out",
    () => {},
    (take drafts, scratch_folder) => {
      if scratch_folder is some(folder) { fail io.error(folder, :full) }
      var filled = take drafts
      filled.add(marked("new"))
      filled
    },
  )
  expect has_marks("new")
}

test "the review isn't lost if its name is a link to the changes" {
  save_marked("old")
  io.remove("out/review.csv")
  file_details.make_symlink("changes.csv", "out/review.csv")
  save_marked("new")
  expect has_marks("new")
}

test "a run writes to its three names and to no other file, wherever a link leads" {
  name = each(report_names)
  target = each(report_names + ["archive.csv", "missing.csv"])
  save_marked("old")
  io.save("out/archive.csv", "kept")
  io.remove("out/{name}")
  file_details.make_symlink(system.any_path(target), "out/{name}")
  save_marked("new")
  expect io.read_text("out/archive.csv") == "kept"
  io.remove("out/archive.csv")
  expect has_marks("new")
}

test "the old changes stay if another report's name is taken by a folder" {
  (taken, other) = each(("held.csv", "review.csv"), ("review.csv", "held.csv"))
  save_marked("old")
  io.remove("out/{taken}")
  io.make_folders("out/{taken}")
  expect save_marked("new") fails io.Error { reason: :is_folder, .. }
  expect mark_in("out/changes.csv", report.changes_header) == "old"
  expect mark_in("out/{other}", report.unchanged_header) == "old"
}

type Obstacle = pipe_for_review | size_limit | failing_writes | folder_for_review_and_no_room

test "whatever stops the drafts, the old changes stay" {
  save_marked("old")
  obstacle = each(Obstacle.all)
  io.remove("out/review.csv")
  match obstacle {
    :pipe_for_review => file_details.make_pipe("out/review.csv", 0o600)
    :size_limit => Fs.max_file_size = 1000
    :failing_writes => for _ in 0..2 { Disk.write_at.answer_next(:failed(:other)) }
    :folder_for_review_and_no_room => {
      io.make_folders("out/review.csv")
      Fs.free_bytes = 0
    }
  }

  expect save_marked("n".repeat(10_000)) fails io.Error { .. }
  expect mark_in("out/changes.csv", report.changes_header) == "old"
}

fn mode_of(path: Path) -> Int? { file_details.metadata(path, true)?.mode }

test "changes that were made private stay private" {
  save_marked("old")
  file_details.chmod("out/changes.csv", 0o600)
  save_marked("new")
  expect mode_of("out/changes.csv") == 0o600
}

test "each report keeps its own permissions, whether or not there's room to replace it" {
  (before, after) = ("a".repeat(10_000), "b".repeat(10_000))
  (changes_mode, review_mode) = (each(0o600, 0o660, 0o444), each(0o600, 0o664, 0o400))
  held_mode = each(0o640, 0o440)
  save_marked(before)
  file_details.chmod("out/changes.csv", changes_mode)
  file_details.chmod("out/held.csv", held_mode)
  file_details.chmod("out/review.csv", review_mode)
  (room, kept) = each((15_000, before), (1_000_000, after))
  Fs.free_bytes = room
  save_marked(after) catch io.Error { reason: :full, .. } {}
  expect has_marks(kept)
  expect mode_of("out/changes.csv") == changes_mode and mode_of("out/review.csv") == review_mode
  expect mode_of("out/held.csv") == held_mode
}

test "private changes stay private if a rename fails, and the second try works" {
  save_marked("old")
  file_details.chmod("out/changes.csv", 0o600)
  Disk.publish.answer_next(:failed(:other))
  save_marked("new")
  expect has_marks("new") and mode_of("out/changes.csv") == 0o600
}

test "reports that are made private while the catalog is read stay private" {
  save_marked("old")
  save_once(
    "out",
    () => {},
    (take drafts, _) => {
      for name in report_names { file_details.chmod("out/{name}", 0o600) }
      drafts
    },
  )
  expect report_names.all(name => mode_of("out/{name}") == 0o600)
}

test "a report that takes the place of a link to a private file is private" {
  save_marked("old")
  io.rename("out/changes.csv", "out/archive.csv")
  file_details.chmod("out/archive.csv", 0o600)
  file_details.make_symlink("archive.csv", "out/changes.csv")
  save_marked("new")
  expect mode_of("out/changes.csv") == 0o600
}

fn owners_of(path: Path) -> (Int, Int)? {
  found = try file_details.metadata(path, true)
  (found.user, found.group)
}

test "a report gets the mode, owner and group that the old one ends with, whichever change fails" {
  name = each(report_names)

  // The last two can't be read by their owner.
  (mode, user) = each((0o640, 7), (0o200, 0), (0o240, 0))
  failing = each(0..45)
  save_marked("old")
  var is_first_try = true
  save_once(
    "out",
    () => {},
    (take drafts, _) => {
      if replace(edit is_first_try, false) {
        file_details.chmod("out/{name}", mode)
        file_details.chown("out/{name}", user, 8)
        Disk.failing_changes = [failing]
      }

      drafts
    },
  )
  Disk.failing_changes = []
  Disk.restart(0)
  expect (mode_of("out/{name}"), owners_of("out/{name}")) == (mode, (user, 8))
}

test "a report that's missing gets the usual permissions, and the others keep theirs" {
  (umask, usual) = each((0o022, 0o644), (0o077, 0o600), (0o002, 0o664))
  missing = each(report_names)
  is_removed_late = each(false, true)
  Fs.default_umask = umask
  save_marked("old")
  for name in report_names { file_details.chmod("out/{name}", 0o640) }
  if not is_removed_late { io.remove("out/{missing}") }
  save_once(
    "out",
    () => {},
    (take drafts, _) => {
      io.remove("out/{missing}")
      drafts
    },
  )
  expect has_marks("")
  for name in report_names {
    expect mode_of("out/{name}") == if name == missing { usual } else { 0o640 }
  }
}

test "the old reports stay if a group can't be kept" {
  name = each(report_names)
  save_marked("old")
  file_details.chown("out", 1000, 1000)
  expect save_once(
    "out",
    () => fail Refused {},  // This stops the second try.
    (take drafts, _) => {
      file_details.chmod("out/{name}", 0o640)
      file_details.chown("out/{name}", 1000, 8)
      (Fs.user, Fs.group) = (1000, 1000)
      drafts
    },
  ) fails Refused {}
  expect has_marks("old")
}

test "reports are saved on a disk that has no permissions" {
  Fs.fixed_mode = 0o755
  save_marked("old")
  save_marked("new")
  expect has_marks("new")
}
