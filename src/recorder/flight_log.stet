// The recording engine. It keeps one job's events in a write-ahead log, in a folder.
pub module

import error
import io
import feed/timeline { Event, Refusal, Timeline }
import server/wal
import ./lost_file { EmptyIfMissing }
import ./records

const log_name = "flight"

// A recorder recovers the log only as it opens it, so a second read is nearly always enough.
const max_reads = 4

// The records that a recorder replayed, and then those that it appended. Only proofs keep them.
type Confirmed = ProofOnly<List<List<u8>>>

// What a log holds.
pub type Replayed { pub readonly history: Timeline, confirmed: Confirmed }
  claim records.is_log_of(@confirmed, @history.events)

// A log that has been read but not changed, and that no other recorder can change meanwhile.
pub unique type HeldLog { folder: Path, lock: io.Lock, pub readonly replayed: Replayed }

// The log never makes a checkpoint, since the report needs every record.
pub unique type Recorder {
  log: wal.BlockingLog,
  lock: io.Lock,
  pub readonly history: Timeline,
  confirmed: Confirmed,
}
  // This is what records.replay_rebuilds_history needs of a log.
  claim records.is_log_of(@confirmed, @history.events)

// Keeps other recorders out of the folder, and reads its log, if it has one. Opening a log rewrites
// its files, so a run decides from this whether to go ahead.
pub fn hold(folder: Path) -> HeldLog fails error.Error {
  claim never uses files except [files.read, io.lock, io.make_private_folders]

  {
    // The lock is on the folder, since a lock file would be one more file in it.
    if io.stat(folder) is none { io.make_private_folders(folder) }
    lock = io.lock("{folder}/", wait: 0s)
    replayed = replay(folder) catch error.Error { cause: :missing, .. } {
      Replayed { history: Timeline(), confirmed: proof_only([]) }
    }

    HeldLog { folder, lock, replayed }
  } catch io.Error(e) {
    fail e.error()
  }
}

// Opens the log to add to it. That recovers it after a crash, or creates it if there's none.
pub fn HeldLog.open(take self) -> Recorder fails error.Error {
  claim if succeeds { result.history.events == @replayed.history.events }

  // The replayed records count as confirmed only if the log says that a restart would replay them.
  claim if succeeds { last wal.BlockingLog.is_ok returned true }

  // These are the records that `hold` replayed, and replaying them again would slow a run down.
  Replayed { history, confirmed } = take @replayed
  var count = 0
  log = wal.open_blocking(@folder, log_name, _ => {
    count += 1
    true
  })

  if count != history.events.size { fail error.other("another program has changed it") }

  // After a crash, the last record may not be synced until the log has been copied.
  if not log.is_ok() {
    fail error.other("there's no room on the disk to recover the log")
  }

  Recorder { log, lock: @lock, history, confirmed }
}

// Logs an event. If this returns, the record is confirmed, and will survive any crash.
pub fn Recorder.record(edit self, event: Event) fails Refusal | error.Error {
  claim if succeeds {
    wal.BlockingLog.append returned _ and @history.events == old @history.events + [event]
  } else {
    identical(@history, old @history)
  }

  // The record is appended once, and counts as confirmed only then.
  claim if succeeds {
    wal.BlockingLog.append.calls.size == 1
      and any wal.BlockingLog.append(_, saved) returned _ { @confirmed == old @confirmed + [saved] }
  } else {
    wal.BlockingLog.append never returned _
  }

  // It fails only if the event can't happen now, or the log fails.
  claim fails
    == (not timeline.can_follow(old @history.events, event) or wal.BlockingLog.append failed _)
  claim (fails Refusal) == not timeline.can_follow(old @history.events, event)

  // What's written is this event, with the block that was executing before it.
  claim before wal.BlockingLog.append(_, saved) { saved == records.encode(old @history, event) }

  // A refused event mustn't reach the log, which would then never replay.
  claim before wal.BlockingLog.append(_, _) { timeline.can_follow(old @history.events, event) }

  _ = @history.state_after(event)
  saved = records.encode(@history, event)
  @log.append(saved)
  @history.add(event)
  note_confirmed(edit @confirmed, saved)
}

fn note_confirmed(edit confirmed: Confirmed, saved: [u8]) {
  confirmed = proof_only(confirmed + [saved])
}

// Rebuilds a job from its log, without changing the log or keeping a recorder out.
pub fn replay(folder: Path) -> Replayed fails error.Error | io.Error
    uses files.read, tasks, Disk.implement {
  // A recorder that recovers the log moves its records to the other file, which spoils a read
  // that's under way.
  for _ in 1..max_reads {
    return read_once(folder) catch error.Error { cause: :busy, .. } { continue }
  }

  read_once(folder)
}

fn read_once(folder: Path) -> Replayed fails error.Error | io.Error {
  lost = lost_file.find(folder, log_name)
  var history = Timeline()
  var confirmed: Confirmed = proof_only([])
  with Disk = EmptyIfMissing { folder, file_name: lost } {
    wal.read(folder, log_name, saved => {
      is_accepted = records.replay(edit history, saved)
      if is_accepted { note_confirmed(edit confirmed, saved) }
      is_accepted
    })
  } catch e {
    lost_file.check_still_lost(folder, lost)
    fail e
  }

  lost_file.check_still_lost(folder, lost)
  Replayed { history, confirmed }
}
