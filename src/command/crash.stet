// Injected crashes. Each really ends the process, at a chosen point in the logging of one record.
pub module

import io
import system { OpenFile }
import tasks

const exit_code: u8 = 3

pub table Point | description: LogLine {
  before        | "before writing"
  torn          | "halfway through writing"
  unsynced      | "before syncing"
  after         | "after confirming"
}

// Records count from 1, as they do in the report.
pub type RecordNumber = Int where 1 <= it

pub data Crash { record: RecordNumber, point: Point }

internal fn Crash.now(self) -> never {
  tasks.quit(
    io.report(exit_code, "knobrec: injected a crash {@point.description} record {@record}")
  )
}

// With a Crash as the disk, the log's own write or sync is where the program ends.
pub Crash is Disk {
  fn write_at(self, file: OpenFile, at: Int, data: [u8]) -> Disk.write_at {
    // The log may first make room for the record, by writing zeros.
    if data.all(byte => byte == 0) { return Disk.write_at(file, at, data) }

    match @point {
      :before => @now()
      :torn => {
        result = Disk.write_at(file, at, data[..data.size / 2])
        if result is :done { @now() }
        result
      }
      :unsynced | :after => Disk.write_at(file, at, data)
    }
  }

  fn sync(self, file: OpenFile, whole: Bool) -> Disk.sync {
    if @point is :unsynced { @now() }
    Disk.sync(file, whole)
  }

  forward open, open_like, open_to_change, open_above, save_target, draft, draft_in_turn, draft_like
  forward create_to_replace, publish, copy_range, read_at, read_at_yielding, sync_yielding, resize
  forward reserve, truncate_and_reopen, size, stat_file, lock, is_locked, sync_parent, unlink
  forward keep_open, free_space, close, real_path
}
