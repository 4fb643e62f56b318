// The recording engine. It keeps one job's events in a write-ahead log, in a folder.
pub module

import error
import io
import feed/timeline { Event, Refusal, Timeline }
import server/wal
import ./lost_file { EmptyIfMissing }
import ./records

const log_name = "flight"

// A recorder recovers the log only as it opens it, so a second read is nearly always enough.
const max_reads = 4

// The log never makes a checkpoint, since the report needs every record.
pub unique type Recorder { log: wal.BlockingLog, pub readonly history: Timeline }

// Opens the folder's log, or creates it, and replays what's there. Only one recorder can have a log
// open at a time.
pub fn open(folder: Path) -> Recorder fails error.Error {
  var history = Timeline()
  log = wal.open_blocking(folder, log_name, saved => records.replay(edit history, saved))

  // After a crash, the last record may not be synced until the log has been copied.
  if not log.is_ok() {
    fail error.other("there's no room on the disk to recover the log")
  }

  Recorder { log, history }
}

// Logs an event. If this returns, the record is confirmed, and will survive any crash.
pub fn Recorder.record(edit self, event: Event) fails Refusal | error.Error {
  claim if succeeds {
    wal.BlockingLog.append returned _ and @history.events == old @history.events + [event]
  } else {
    identical(@history, old @history)
  }

  // What's written is this event, with the block that was executing before it.
  claim before wal.BlockingLog.append(_, saved) { saved == records.encode(old @history, event) }

  // A refused event mustn't reach the log, which would then never replay.
  _ = @history.state_after(event)
  @log.append(records.encode(@history, event))
  @history.add(event)
}

// Rebuilds a job from its log, without changing the log or keeping a recorder out.
pub fn replay(folder: Path) -> Timeline fails error.Error | io.Error
    uses files.read, tasks, Disk.implement {
  // A recorder that recovers the log moves its records to the other file, which spoils a read
  // that's under way.
  for _ in 1..max_reads {
    return read_once(folder) catch error.Error { cause: :busy, .. } { continue }
  }

  read_once(folder)
}

fn read_once(folder: Path) -> Timeline fails error.Error | io.Error {
  lost = lost_file.find(folder, log_name)
  var history = Timeline()
  with Disk = EmptyIfMissing { file_name: lost } {
    wal.read(folder, log_name, saved => records.replay(edit history, saved))
  } catch e {
    lost_file.check_still_lost(folder, lost)
    fail e
  }

  lost_file.check_still_lost(folder, lost)
  history
}
