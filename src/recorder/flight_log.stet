// The recording engine. It keeps one job's events in a write-ahead log, in a folder.
pub module

import error
import io
import feed/timeline { Event, Refusal, Timeline }
import server/wal
import ./lost_file { EmptyIfMissing }
import ./records

const log_name = "flight"

// The log never makes a checkpoint, since the report needs every record.
pub unique type Recorder { log: wal.BlockingLog, pub readonly history: Timeline }

// Opens the folder's log, or creates it, and replays what's there. Only one recorder can have a log
// open at a time.
pub fn open(folder: Path) -> Recorder fails error.Error {
  var history = Timeline()
  log = wal.open_blocking(folder, log_name, saved => records.replay(edit history, saved))

  // After a crash, the last record may not be synced until the log has been copied.
  if not log.is_ok() {
    fail error.other("there's no room on the disk to recover the log")
  }

  Recorder { log, history }
}

// Logs an event. If this returns, the record is confirmed, and will survive any crash.
pub fn Recorder.record(edit self, event: Event) fails Refusal | error.Error {
  claim if succeeds {
    wal.BlockingLog.append returned _ and @history.events == old @history.events + [event]
  } else {
    identical(@history, old @history)
  }

  // What's written is this event, with the block that was executing before it.
  claim before wal.BlockingLog.append(_, saved) { saved == records.encode(old @history, event) }

  // A refused event mustn't reach the log, which would then never replay.
  _ = @history.state_after(event)
  @log.append(records.encode(@history, event))
  @history.add(event)
}

// Rebuilds a job from its log, without changing the log or keeping a recorder out.
pub fn replay(folder: Path) -> Timeline fails error.Error | io.Error
    uses files.read, tasks, Disk.implement {
  file_name = lost_file.find(folder, log_name)
  var history = Timeline()
  with Disk = EmptyIfMissing { file_name } {
    wal.read(folder, log_name, saved => records.replay(edit history, saved))
  }

  history
}
