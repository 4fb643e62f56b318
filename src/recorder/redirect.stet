// Keeping server/wal in a log's open folder.
//
// server/wal takes only a path, which may lead to another log by now. So it's given the folder's
// path, and each path that it makes from that is turned into a place below the open folder.
import io
import system { At, FileAccess, FolderAccess, OpenMode }
import ./log_folder { LogFolder }

// Returns the name that a path has within the folder, or none if it isn't within it.
internal fn name_in(folder: LogFolder, path: Path) -> Text? {
  log_folder.plain_names(try path.encoded().strip_prefix(folder.path.encoded()))
}

fn locate(folder: LogFolder, at: At, follows_link: Bool = true) -> At fails io.Error {
  :path(path) = at else return at
  name = name_in(folder, path) else fail io.error(path, :denied)
  folder.below(if follows_link { folder.follow(name) } else { name })
}

// A report opens its files by this. It may only read, which it can't be shown to do under
// BelowFolder, since that passes on any mode.
internal fn open_to_read(folder: LogFolder, at: At, access: FileAccess) -> Disk.open {
  below = locate(folder, at) catch e { return :failed(e.reason) }
  Disk.open(below, :read, access)
}

// A recorder opens the log with this as its Disk and its Fs.
internal data BelowFolder { folder: read LogFolder }

pub BelowFolder is Disk {
  fn open(self, at: At, mode: OpenMode, access: FileAccess) -> Disk.open {
    below = locate(@folder, at) catch e { return :failed(e.reason) }
    Disk.open(below, mode, access)
  }

  forward open_like, open_to_change, open_above, save_target, draft, draft_in_turn, draft_like
  forward create_to_replace, publish, copy_range, read_at, read_at_yielding, write_at, sync
  forward sync_yielding, resize, reserve, truncate_and_reopen, size, stat_file, lock, is_locked
  forward sync_parent, unlink, keep_open, free_space, close, real_path
}

pub BelowFolder is Fs {
  fn list(self, at: At) -> Fs.list {
    below = locate(@folder, at) catch e { return :failed(e.reason) }
    Fs.list(below)
  }

  fn remove(self, at: At) -> Fs.remove {
    below = locate(@folder, at, follows_link: false) catch e { return :failed(e.reason) }
    Fs.remove(below)
  }

  // A folder that has been removed stays removed.
  fn mkdir_above(self, _at: At, _end: Int, _access: FolderAccess) -> Fs.mkdir_above {
    :failed(:missing)
  }

  forward begin, read, write, list_with_stat, stat_path, prefetch, mkdir, rename
}
