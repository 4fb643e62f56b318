// Reading a log that has lost one of its two files.
//
// The records are all in one file, and the other is a spare, which a recovery copies them to. To
// open a log, server/wal makes a missing file anew, empty, and then finds either the records or
// damage. But to read one, it needs both files, and takes a log with only one for no log at all.
import error
import io
import system { At, FileAccess, OpenFile, OpenMode }
import ./log_files
import ./log_folder { LogFolder }
import ./redirect

// With this as the disk, the folder's files open only to be read, and the named one is empty if it
// isn't there. Only a real open gives a handle, so the folder's own stands in for it.
internal data EmptyIfMissing { folder: read LogFolder, file_name: Str? }

// Returns the name of the file that this log has lost, or none if it has both files or neither.
internal fn find(folder: LogFolder) -> Text? fails io.Error {
  match (folder.has(log_files.first), folder.has(log_files.second)) {
    (true, false) => log_files.second
    (false, true) => log_files.first
    else => none
  }
}

// Fails with :busy if a recorder has made the lost file anew. It may have moved the records there,
// so a read that took that file as empty can't be trusted, whether it failed or not.
internal fn check_still_lost(folder: LogFolder, lost: Text?) fails error.Error | io.Error {
  if lost is some(name) and folder.has(name) {
    fail error.failed("the log was recovered as it was being read", :busy, :app)
  }
}

// This goes by the name that server/wal asked for, since a lost file may be a link to nowhere.
fn EmptyIfMissing.is_lost_file(self, at: At) -> Bool {
  at is :path(path) and @file_name is some(lost) and redirect.name_in(@folder, path) == lost
}

fn EmptyIfMissing.is_stand_in(self, file: OpenFile) -> Bool {
  @file_name is not none and Disk.stat_file(file) is :ok(stat) and stat.kind is :folder
}

pub EmptyIfMissing is Disk {
  fn open(self, at: At, _mode: OpenMode, access: FileAccess) -> Disk.open {
    opened = redirect.open_to_read(@folder, at, access)
    if opened is :failed(:missing) and @is_lost_file(at) {
      return redirect.open_to_read(@folder, :path(@folder.path), access)
    }

    opened
  }

  fn size(self, file: OpenFile) -> Disk.size {
    if @is_stand_in(file) { :ok(0) } else { Disk.size(file) }
  }

  fn read_at(self, file: OpenFile, at: Int, edit into: [u8]) -> Disk.read_at {
    if @is_stand_in(file) { :ok(0) } else { Disk.read_at(file, at, edit into) }
  }

  forward open_like, open_to_change, open_above, save_target, draft, draft_in_turn, draft_like
  forward create_to_replace, publish, copy_range, read_at_yielding, write_at, sync
  forward sync_yielding, resize, reserve, truncate_and_reopen, stat_file, lock, is_locked
  forward sync_parent, unlink, keep_open, free_space, close, real_path
}
