// Gives a new report the permissions that the old one has when it's replaced.
import file_changes { PendingFile }
import file_details
import io
import system { OpenFile }

// Opens the file at a report's name, or that a link there leads to. An open file still has its
// permissions once its name is gone, so they can be read until the new report is in place. The
// caller has to hold the folder's lock, since all runs use one name for their stand-ins.
pub fn open_old(folder: Path, path: Path) -> io.File? {
  // A loop of links fails as invalid, and counts as no file.
  found = try (file_details.metadata(path, true) catch io.Error { reason: :invalid, .. } { none })
  if found.kind is not :file { return none }
  io.open(path) catch io.Error { reason: :denied, .. } {
    // A report that this user can't read can't be opened, so a stand-in keeps its permissions. If
    // a stand-in doesn't get the group, for whatever cause, they're narrowed without a word. So the
    // group is set again, which shows a disk's failure, and the mode is compared.
    file = stand_in(folder, path)
    file_details.set_metadata(file, group: found.group) catch io.Error { reason: :denied, .. } {}
    if file_details.metadata_of(file).mode & 0o777 != found.mode & 0o777 {
      fail io.error(path, :denied)
    }

    file
  }
}

// Gives the draft the old report's permissions, or the usual ones if there's none.
pub fn give(folder: Path, earlier: io.File?, draft: PendingFile) {
  is_kept = match earlier {
    some(file) => copy_to(file, draft.file)
    none => copy_to(stand_in(folder, none), draft.file)
  }

  if not is_kept { fail io.error(folder, :denied) }
}

// `copy_permissions` doesn't accept a draft's FileId, but an OpenFile parameter does.
fn copy_to(from: io.File, to: OpenFile) -> Bool { file_details.copy_permissions(from, to) }

// Enough of a file's permissions to see whether a chmod or a chown has changed them.
pub data Access { mode: Int, owner: Int, group: Int }

pub fn access_to(earlier: io.File?) -> Access? {
  found = file_details.metadata_of(try earlier)
  Access { mode: found.mode, owner: found.user, group: found.group }
}

// An empty file with no name, which has the permissions of the one at `like`, or of any new file.
fn stand_in(folder: Path, like: Path?) -> io.File {
  path: Path = "{folder}/.permissions.saving~"
  io.remove(path, durable: false)  // A run that was killed may have left it.
  file = io.create_new(path, replacing: like)
  io.remove(path, durable: false)
  file
}
