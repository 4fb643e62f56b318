# Notes

## Open questions about the spec
- **Does rule 15 cover a folder that stays while its files are replaced, as by `cp B/* L`?** A run
  checks for that before it opens the log or saves its count, and stops. But a copy that lands between
  a check and the change can still be altered, since `cp` takes no lock. README.md gives that limit.

## Rules that must always hold
1. The feed shown for a block is its programmed feed times the override percentage, rounded down,
   and never more than the machine's maximum.
2. The feed shown is zero for as long as a hold is in force.
3. A record that was confirmed is never lost, whether the recorder or the whole controller crashes.
4. The report rebuilt after a crash matches the one without a crash, block for block, up to the last
   confirmed record.
5. A knob turn belongs to the block that was executing when it was logged, never to a later one.
6. The override is always within the knob's range.
7. A run that's refused for what the log holds changes nothing.
8. A log that a crash left is never said to have lost its end, and can always be carried on.
9. Once a run has exited with 0, its log never gives fewer than all of its rows with exit code 0
   because its end was cut off or overwritten, unless it has also lost its count and kept 100 records
   or fewer. Until a run has exited with 0, even after the job's end is logged, a loss of up to 100
   confirmed records may pass for a crash.
10. Each millisecond logged in a block counts exactly once, in the block that was executing, as
    either cutting or held.
11. A block's average is never below its lowest feed or above its highest.
12. After a crash, each line of `blocks` that isn't marked unfinished is the same as without the
    crash.
13. No turn of the knob changes the feed of a locked block. Its override is 100% throughout.
14. A turn made during a locked block is never forgotten, even when the job is carried on after a
    crash. The next block that isn't locked goes by the knob, and so does the job's end.
15. A run never changes any log but the one that it read.
16. No crash, power cut, full disk or read during a run makes a new log seem to have lost its count.
17. A job line that was cut short before its comment or its end is never logged.
18. A job with a locked block is refused where the knob's range leaves out 100%, naming the line,
    before anything is logged.

## Other rules
- A block has a row for its start, and another for each turn, hold, resume and `time` line within
  it. The job's end is no block's row.
- Each job states its machine's maximum feed and knob range, and they're logged with it.
- A job that turns the knob past its range is refused before anything is logged.
- A turn before the first block belongs to no block. It sets the knob that the first starts with.
- After a crash, a job may be changed beyond its last logged record. The report doesn't show that.
- A last line with no line end is refused as that, even if its words are wrong too. A mistake in an
  earlier line is named first.
- A line of a job file ends with LF, CR LF or CR, and a comment ends with its line.
- A job starts with the knob at 100%, or at the nearer end if its range leaves that out.
- The feed is zero before the first block, and after the job's end.
- Block numbers may repeat or go backward, as in a loop. Each start is a block of its own.
- A hold stays in force through turns and block starts. Holds don't nest, and a resume with no hold
  is logged but changes nothing.
- A lock ends with its block, even if the next has the same number. A hold and the machine's maximum
  apply to a locked block as to any other. The word is `locked`, in lower case.
- A job that differs from the log in whether a logged block is locked is a different job.
- A log holds one job. A run is refused if the log isn't the beginning of its job, or if another run
  has the log open. A report can be read during a run, even one that's recovering the log.
- Recovering from a torn or unsynced record takes room for a copy of the log. Without it, a run is
  refused and prints no rows, but a report still works.
- A report may include one record more than was confirmed, if that one reached the file whole.
- A torn last record is dropped, and the next run keeps its bytes in flight.torn.
- A run that can't save the count, as on a full disk, stops with exit code 1, even if the whole job
  is logged. Running it again once there's room saves the count.
- A run whose folder is moved stops with exit code 1 if it has records left to log. Running the job
  again with the folder's new name carries it on.
- A run stops with exit code 1 if another program changes or removes its count.
- A log that's cut within its heading, or within the copy that a recovery made, is damaged, and gives
  no rows. A log that was recovered after record 5,000 has that many in its copy.
- A folder with a count, but neither of the log's files, has no log. A run begins a new one there.
- A log that has lost its end is refused as that, even if it also holds a different job.
- Besides its count, a log is two files, flight.0 and flight.1. One has the records, and the other is
  a spare. Losing the spare loses nothing, and losing the other is damage. A broken link counts as a
  lost file.
- A crash is refused if its record is past the job's end, or is already in the log.
- The numbers in `--block` are digits only, as in a job file, so `020` is 20, and `N20` is refused.
- A number of 2^63 or more in `--block` is a wrong form, and exits with 2.
- `--changed` keeps a block that was only held, or only limited to the maximum, since the effective
  feed in that row isn't the programmed one. So a held block of `F0` isn't kept, and a lock alone
  doesn't keep a block.
