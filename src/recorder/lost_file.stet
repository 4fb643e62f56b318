// Reading a log that has lost one of its two files.
//
// The records are all in one file, and the other is a spare, which a recovery copies them to. To
// open a log, server/wal makes a missing file anew, empty, and then finds either the records or
// damage. But to read one, it needs both files, and takes a log with only one for no log at all.
import error
import io
import system { At, FileAccess, FileId, OpenFile, OpenMode }

// With this as the disk, files open only to be read, and the named one is empty if it isn't there.
// Only a real open gives a handle, so the folder's own stands in for it.
internal data EmptyIfMissing { folder: Path, file_name: Text?, stand_in: FileId? = none }

// Returns the name of the file that this log has lost, or none if it has both files or neither.
internal fn find(folder: Path, log_name: Str) -> Text? fails io.Error {
  (first, second) = ("{log_name}.0", "{log_name}.1")
  match (is_there("{folder}/{first}"), is_there("{folder}/{second}")) {
    (true, false) => second
    (false, true) => first
    else => none
  }
}

internal fn has_neither_file(folder: Path, log_name: Str) -> Bool fails io.Error {
  not is_there("{folder}/{log_name}.0") and not is_there("{folder}/{log_name}.1")
}

// A link that leads nowhere can't be opened, so it doesn't count.
fn is_there(file: Path) -> Bool fails io.Error { io.stat(file) is not none }

// Fails with :busy if a recorder has made the lost file anew. It may have moved the records there,
// so a read that took that file as empty can't be trusted, whether it failed or not.
internal fn check_still_lost(folder: Path, lost: Text?) fails error.Error | io.Error {
  if lost is some(name) and is_there("{folder}/{name}") {
    fail error.failed("the log was recovered as it was being read", :busy, :app)
  }
}

pub EmptyIfMissing is Disk {
  fn open(edit self, at: At, _mode: OpenMode, access: FileAccess) -> Disk.open {
    opened = Disk.open(at, :read, access)
    if opened is :failed(:missing)
        and at is :path(path)
        and @file_name is some(name)
        and path.display().ends_with("/{name}") {
      stand_in = Disk.open(:path(@folder), :read, access)
      if stand_in is :ok(handle) { @stand_in = handle.id() }
      return stand_in
    }

    opened
  }

  fn size(self, file: OpenFile) -> Disk.size {
    if @stand_in == file.id() { :ok(0) } else { Disk.size(file) }
  }

  fn read_at(self, file: OpenFile, at: Int, edit into: [u8]) -> Disk.read_at {
    if @stand_in == file.id() { :ok(0) } else { Disk.read_at(file, at, edit into) }
  }

  forward open_like, open_to_change, open_above, save_target, draft, draft_in_turn, draft_like
  forward create_to_replace, publish, copy_range, read_at_yielding, write_at, sync
  forward sync_yielding, resize, reserve, truncate_and_reopen, stat_file, lock, is_locked
  forward sync_parent, unlink, keep_open, free_space, close, real_path
}
