# Notes

## Rules that must always hold

Feeds:

1. The feed shown for a block is its programmed feed times the override percentage, rounded down,
   and never more than the machine's maximum. It's zero for as long as a hold is in force.
2. The override is always within the knob's range. So a job that turns the knob past that range, or
   has a locked block where the range leaves out 100%, is refused before anything is logged, naming
   the line.
3. A knob turn belongs to the block that was executing when it was logged, never to a later one.
4. A locked block's override is 100% throughout, so no turn of the knob changes its feed. But such a
   turn is never forgotten, even when the job is carried on after a crash. The next block that isn't
   locked goes by the knob, and so does the job's end.
5. Each millisecond logged in a block counts exactly once, in the block that was executing, as
   either cutting or held.
6. A block's average is never below its lowest feed or above its highest.

The log:

7. A job line that was cut short before its comment or its end is never logged.
8. A record that was confirmed is never lost, whether the recorder or the whole controller crashes.
9. The report rebuilt after a crash matches the one without a crash, block for block, up to the last
   confirmed record. So does each line of `blocks` that isn't marked unfinished.
10. No crash, power cut, full disk or read during a run makes a log seem to have lost its end, or a
    new log its count. A log that a crash left can always be carried on.
11. Once a run has exited with 0, its log never gives fewer than all of its rows with exit code 0
    because its end was cut off or overwritten, unless it has also lost its count and kept 100
    records or fewer. Until a run has exited with 0, even after the job's end is logged, a loss of up
    to 100 confirmed records may pass for a crash.
12. A run that's refused for what the log holds changes nothing.
13. A run never changes any log but the one that it read, even if its folder is moved, removed or
    replaced. If the files are replaced inside a folder that stays, as by `cp B/* L`, a run checks
    for that before it opens the log or saves its count, and stops. But one that's opening the log or
    saving its count just then can change the new files.

## Other rules

Jobs:
- A line of a job file ends with LF, CR LF or CR, and a comment ends with its line.
- A last line with no line end is refused as that, even if its words are wrong too. A mistake in an
  earlier line is named first.
- A job starts with the knob at 100%, or at the nearer end if its range leaves that out.
- A turn before the first block belongs to no block. It sets the knob that the first starts with.
- The feed is zero before the first block, and after the job's end, which is no block's row.
- Block numbers may repeat or go backward, as in a loop. Each start is a block of its own.
- Holds don't nest, and a resume with no hold is logged but changes nothing.
- A lock ends with its block, even if the next has the same number. The word is `locked`, in lower
  case.

Runs:
- A log holds one job, with its machine's limits and which of its blocks are locked. A run is refused
  if the log isn't the beginning of its job. After a crash, a job may be changed beyond its last
  logged record, and the report doesn't show that.
- A log that has lost its end is refused as that, even if it also holds a different job.
- A run is refused if another run has the log open.
- A crash is refused if its record is past the job's end.
- Recovering from a torn or unsynced record takes room for a copy of the log. Without it, a run is
  refused and prints no rows, but a report still works.
- A run that can't save the count, as on a full disk, stops with exit code 1, even if the whole job
  is logged. Running it again once there's room saves the count.
- A run stops with exit code 1 if another program changes or removes its count.
- A run whose folder is moved stops with exit code 1 if it has records left to log. Running the job
  again with the folder's new name carries it on.

A log's files:
- Besides its count, a log is two files, flight.0 and flight.1. One has the records, and the other is
  a spare. Losing the spare loses nothing, and losing the other is damage. A broken link counts as a
  lost file.
- A recovery copies all of the records so far, so after one at record 5,000, a cut among the first
  5,000 is damage.
- A folder with a count, but neither of the log's files, has no log. A run begins a new one there.

Reports:
- A report may include one record more than was confirmed, if that one reached the file whole.
- The numbers in `--block` are digits only, as in a job file, so `020` is 20. `N20`, or a number of
  2^63 or more, is a wrong form, and exits with 2.
- `--changed` keeps a block that was only held, or only limited to the maximum, since the effective
  feed in that row isn't the programmed one. So a held block of `F0` isn't kept, and a lock alone
  doesn't keep a block.
