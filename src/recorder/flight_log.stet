// The recording engine. It keeps one job's events in a write-ahead log, in a folder.
pub module

import error
import io
import system { Stat }
import feed/timeline { Event, Refusal, Timeline }
import server/wal
import ./count_file
import ./log_files { log_name }
import ./log_folder { LogFolder }
import ./lost_file { EmptyIfMissing }
import ./records
import ./redirect { BelowFolder }
import ./same_log

// A recorder recovers the log only as it opens it, so a second read is nearly always enough.
const max_reads = 4

// Saving the count takes two syncs, so it may fall this many records behind while a job runs.
const max_uncounted = 100

// The records that a recorder replayed, and then those that it appended. Only proofs keep them.
type Confirmed = ProofOnly<List<List<u8>>>

// What a log holds, and its count.
pub type Replayed {
  pub readonly history: Timeline,
  pub readonly count: Size?,  // It should have at least this many records, if it has a count.
  confirmed: Confirmed,
}
  claim records.is_log_of(@confirmed, @history.events)

// Why a log isn't as a run or a crash would have left it.
pub type Loss = lost_end | lost_count

pub fn Replayed.loss(self) -> Loss? {
  size = @history.events.size
  match @count {
    some(count) if size < count => :lost_end
    none if size > max_uncounted and not @history.has_ended() => :lost_count
    else => none
  }
}

// A log that has been read but not changed, and that no other recorder can change meanwhile.
pub unique type HeldLog {
  folder: LogFolder,
  lock: io.Lock,
  seen_files: List<Stat?>,  // These are for same_log.check_files.
  pub readonly replayed: Replayed,
}

// The log never makes a checkpoint, since the report needs every record.
pub unique type Recorder {
  folder: LogFolder,
  log: wal.BlockingLog,
  lock: io.Lock,
  pub readonly history: Timeline,
  pub readonly synced_count: Size?,  // The count, once it's known to be safe on the disk.
  seen_count: Stat?,                 // This is for same_log.check_count.
  confirmed: Confirmed,
}
  // This is what records.replay_rebuilds_history needs of a log.
  claim records.is_log_of(@confirmed, @history.events)
  claim (@synced_count else 0) <= @history.events.size

// Keeps other recorders out of the folder, and reads its log, if it has one. Opening a log rewrites
// its files, so a run decides from this whether to go ahead. If same_log.look_at_folder has
// seen a folder there, it has to be that one.
pub fn hold(path: Path, first_seen: Stat? = none) -> HeldLog fails error.Error {
  claim never uses files except [
    files.read,
    io.make_private_folders,
    LogFolder.open_to_edit,
    LogFolder.editable,
    io.Folder.lock,
  ]

  // It reads the log under the lock, and takes it as empty only if there's none.
  claim before replay_with_retries(_) { io.Folder.lock returned _ }
  claim if succeeds {
    (any replay_with_retries(_) returned replayed { identical(replayed, result.replayed) })
      or replay_with_retries failed error.Error { cause: :missing, .. }
  }

  {
    if first_seen is none and io.stat(path) is none { io.make_private_folders(path) }
    folder = LogFolder.open_to_edit(path)
    same_log.check_folder(folder, first_seen)

    // The lock is on the folder, since a lock file would be one more file in it.
    lock = folder.editable().lock(wait: 0s)
    seen_files = same_log.look_at_files(folder)
    replayed = replay_with_retries(folder) catch error.Error { cause: :missing, .. } {
      Replayed { history: Timeline(), count: none, confirmed: proof_only([]) }
    }

    HeldLog { folder, lock, seen_files, replayed }
  } catch io.Error(e) {
    fail e.error()
  }
}

// Opens the log to add to it. That recovers it after a crash, or creates it if there's none.
pub fn HeldLog.open(take self) -> Recorder fails error.Error {
  proved require @replayed.loss() is not some(:lost_end)

  claim if succeeds {
    result.history.events == @replayed.history.events
      and (result.synced_count is none or result.synced_count == @replayed.count)
  }

  // The replayed records count as confirmed only if the log says that a restart would replay them.
  claim if succeeds { last wal.BlockingLog.is_ok returned true }

  synced_count = @replayed.trusted_count()
  Replayed { history, count, confirmed } = take @replayed
  seen_count = {
    same_log.check_files(@folder, @seen_files)
    remove_stale_count(@folder, count)
    same_log.look_at_count(@folder)
  } catch io.Error(e) {
    fail e.error()
  }

  log = open_wal(@folder, history.events.size)
  Recorder { folder: @folder, log, lock: @lock, history, synced_count, seen_count, confirmed }
}

// An earlier run's count may not have been synced, unless it's the one for the job's end. That came
// in a new file, whose name is synced as the log is opened.
fn Replayed.trusted_count(self) -> Size? {
  if @history.has_ended() { @count } else { none }
}

// A log that was removed may have left its count, which a new log would fall short of. So the file
// stays only if it vouched for some of the records that were replayed.
fn remove_stale_count(folder: LogFolder, count: Size?) fails io.Error {
  if count is none | some(0) { count_file.remove(folder) }
}

// Opens the write-ahead log, which should hold this many records, and makes sure that all are safe.
fn open_wal(folder: LogFolder, replayed: Size) -> wal.BlockingLog fails error.Error {
  // The records are only counted, since replaying them again would slow a run down.
  var found = 0
  log = with Disk, Fs = BelowFolder { folder } {
    wal.open_blocking(folder.path, log_name, _ => {
      found += 1
      true
    })
  }

  same_log.check_record_count(found, replayed)

  // After a crash, the last record may not be synced until the log has been copied.
  if not log.is_ok() {
    fail error.other("there's no room on the disk to recover the log")
  }

  log
}

// Logs an event. If this returns, the record is confirmed, and will survive any crash.
// It changes only files that are already open, and soon fails if their folder has been moved.
pub fn Recorder.record(edit self, event: Event) fails Refusal | error.Error
    uses files.read, Disk.write_at, Disk.sync, Disk.resize, Disk.truncate_and_reopen, tasks, Log {
  claim if succeeds {
    wal.BlockingLog.append returned _ and @history.events == old @history.events + [event]
  } else {
    identical(@history, old @history)
  }

  claim @synced_count == old @synced_count

  // The record is appended once, and counts as confirmed only then.
  claim if succeeds {
    wal.BlockingLog.append.calls.size == 1
      and any wal.BlockingLog.append(_, saved) returned _ { @confirmed == old @confirmed + [saved] }
  } else {
    wal.BlockingLog.append never returned _
  }

  // It fails only if the event can't happen now, or the log fails.
  claim fails
    == (not timeline.can_follow(old @history.events, event) or wal.BlockingLog.append failed _)
  claim (fails Refusal) == not timeline.can_follow(old @history.events, event)

  // What's written is this event, with the block that was executing before it.
  claim before wal.BlockingLog.append(_, saved) { saved == records.encode(old @history, event) }

  // A refused event mustn't reach the log, which would then never replay.
  claim before wal.BlockingLog.append(_, _) { timeline.can_follow(old @history.events, event) }

  _ = @history.state_after(event)
  saved = records.encode(@history, event)
  @log.append(saved)
  @history.add(event)
  note_confirmed(edit @confirmed, saved)
}

// The number of records that could be lost without the count showing it.
fn Recorder.uncounted(self) -> Int { @history.events.size - (@synced_count else 0) }

// Whether the count has to be saved before another event is logged.
pub fn Recorder.is_count_due(self) -> Bool { @uncounted() >= max_uncounted }

// Saves the number of records so far. If this returns, the loss of any of them will be noticed.
pub fn Recorder.save_count(edit self) fails io.Error {
  claim identical(@history, old @history)
  claim if succeeds { (@synced_count else 0) == @history.events.size }
  claim if @synced_count != old @synced_count {
    count_file.replace returned _ or count_file.add returned _
  }

  // A count of records that weren't confirmed would make a crash look like a loss.
  claim before count_file.replace(_, count) { count == old @confirmed.size }
  claim before count_file.add(_, count) { count == old @confirmed.size }

  if @uncounted() == 0 { return }
  same_log.check_count(@folder, @seen_count)

  // A run adds only to a file that it made. The job's last count gets a new file too, which can't
  // be read before it's synced, so that a later run can trust it.
  count = @history.events.size
  if @synced_count is none or @history.has_ended() {
    count_file.replace(@folder, count)
  } else {
    count_file.add(@folder, count)
  }

  @seen_count = same_log.look_at_count(@folder)
  @synced_count = count
}

fn note_confirmed(edit confirmed: Confirmed, saved: [u8]) {
  confirmed = proof_only(confirmed + [saved])
}

// Rebuilds a job from its log, without changing the log or keeping a recorder out.
pub fn replay(path: Path) -> Replayed fails error.Error | io.Error
    uses files.read, tasks, Disk.implement {
  claim if succeeds {
    any replay_with_retries(_) returned replayed { identical(replayed, result) }
  }

  folder = LogFolder.open_to_read(path) catch e { fail e.error() }
  replay_with_retries(folder)
}

// A recorder that recovers the log moves its records to the other file, which spoils a read that's
// under way. That one fails with :busy, and is tried again.
fn replay_with_retries(folder: LogFolder) -> Replayed fails error.Error | io.Error {
  claim if succeeds {
    any replay_once(_) returned replayed { identical(replayed, result) }
  }

  for _ in 1..max_reads {
    return replay_once(folder) catch error.Error { cause: :busy, .. } { continue }
  }

  replay_once(folder)
}

// A run may be going on meanwhile. The count is read before the records, since a later one could be
// ahead of them and seem to show a lost end. If there's none, it's read again after the records,
// since the run may have saved its first, and the log would seem to have lost its count.
fn replay_once(folder: LogFolder) -> Replayed fails error.Error | io.Error {
  claim before count_before_records(_) { wal.read never called }
  claim before count_after_records(_) { wal.read returned _ }
  claim never uses count_file.read except [count_before_records, count_after_records]
  claim if succeeds {
    every count_before_records(_) returned count { count is none or result.count == count }
  }

  claim if succeeds {
    count_before_records returned some(_)
      or any count_after_records(_) returned count { result.count == count }
  }

  earlier_count = count_before_records(folder)
  lost = lost_file.find(folder)
  var history = Timeline()
  var confirmed: Confirmed = proof_only([])
  with Disk = EmptyIfMissing { folder, file_name: lost } {
    wal.read(folder.path, log_name, saved => {
      is_accepted = records.replay(edit history, saved)
      if is_accepted { note_confirmed(edit confirmed, saved) }
      is_accepted
    })
  } catch e {
    lost_file.check_still_lost(folder, lost)
    fail e
  }

  lost_file.check_still_lost(folder, lost)
  count = earlier_count else count_after_records(folder)
  Replayed { history, count, confirmed }
}

// A count beside neither of the log's files was left by a log that has been removed.
fn count_before_records(folder: LogFolder) -> Size? fails io.Error {
  claim if succeeds {
    every count_file.read(_) returned count { result == count }
  }

  claim if succeeds { result is none or count_file.read returned _ }

  if log_files.has_neither(folder) { none } else { count_file.read(folder) }
}

// This count may be of records that came after those that were read. So it shows that the log has a
// count, but vouches for no record.
fn count_after_records(folder: LogFolder) -> Size? fails io.Error {
  claim if succeeds {
    any count_file.read(_) returned count {
      result == if count is none { none } else { 0 }
    }
  }

  if count_file.read(folder) is none { none } else { 0 }
}
