// The checks that a run is still using the log that it read.
//
// The folder's lock keeps out other runs, but not `mv`, `rm` or `cp`. Holding the folder open makes
// it harmless to move it, and these checks catch the rest. Each covers a stretch of the run that
// the others don't, so all four are needed:
//
//   From                    Until                    The check is
//   the run begins          its folder is open       check_folder
//   the log is read         the run first writes     check_files
//   the run first writes    the log is open          check_record_count
//   the log is open         each save of the count   check_count
//
// A change that comes between a check and the write that follows it isn't caught in time.
pub module

import error
import io
import system { Stat }
import ./count_file
import ./log_files
import ./log_folder { LogFolder }

// Returns none if there's no folder, or it can't be looked at. Opening it then says why.
pub fn look_at_folder(path: Path) -> Stat? {
  io.stat(path) catch _ { none }
}

// Catches a folder that was replaced while the job was being read, which takes a while if it's
// long.
internal fn check_folder(folder: LogFolder, seen: Stat?) fails error.Error | io.Error {
  if seen is some(stat) and not folder.own_stat().is_same_file(stat) {
    fail error.other("another folder has taken its name")
  }
}

internal fn look_at_files(folder: LogFolder) -> List<Stat?> fails io.Error {
  [folder.stat(log_files.first), folder.stat(log_files.second), look_at_count(folder)]
}

// Catches another log's files that were moved or copied into the folder, before any is rewritten.
internal fn check_files(folder: LogFolder, seen: [Stat?]) fails error.Error | io.Error {
  if look_at_files(folder) != seen { fail changed_by_another() }
}

// Catches records that were added or lost since `check_files`, or that it couldn't see. A log's
// file has room in reserve, so a new record needn't change its size, and its time may be coarse.
internal fn check_record_count(found: Int, replayed: Size) fails error.Error {
  if found != replayed { fail changed_by_another() }
}

internal fn look_at_count(folder: LogFolder) -> Stat? fails io.Error {
  folder.stat(count_file.file_name)
}

// Catches a count that may be another log's by now. Records go to files that are already open, but
// the count's is found by its name each time.
internal fn check_count(folder: LogFolder, seen: Stat?) fails io.Error {
  if look_at_count(folder) != seen { fail folder.error(count_file.file_name, :changed) }
}

fn changed_by_another() -> error.Error { error.other("another program has changed it") }
