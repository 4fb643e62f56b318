# Reviews

## 2027-01-07, at cc3b5f8

One bug was found. Everything here was seen in the built program.

### Bug: a run whose folder was replaced changes the count of the log that's there now

A crashed job is carried on, and its output waits for a reader, as with `| less`. Meanwhile its
folder is moved aside whole, and another job is logged under the same name.

    job() { echo 'machine max-feed 3000 knob-range 0 150'; seq -f 'N%g F400' $1; }
    job 3000 > long.job
    knobrec run long.job --log L --crash-at 2500 > /dev/null
    knobrec run long.job --log L | { sleep 10; cat > /dev/null; } &
    sleep 1; mv L L.old
    knobrec run examples/holes.job --log L    # exits with 0
    wait
    knobrec report --log L

**Right answer:** the first run stops and leaves the new log alone, since it never opened that one.
The report has the 20 rows of holes.job and exits with 0, as it does before the `wait`. README.md
says that a run adds only to a log of its own job, and that a folder may be moved whole.

**What it did:** the first run stopped with exit code 1, but L/flight.count went from 20 to 2500.
That does harm either way:
- **A real loss passes for a crash.** Log `job 5000` in place of holes.job. That run exits with 0,
  with 5,002 records. After the `wait`, cut the log by `truncate -s 110000 L/flight.0`. The report
  gives 2,527 rows and "The log stops here, before the end of the job.", and **exits with 0**. That
  breaks rule 9 in NOTES.md. Without the first run, the same cut is reported as a lost end.
- **A whole log is said to have lost records.** With holes.job, `report` and `blocks` end with "The
  log has lost its end: confirmed records are missing." and exit with 1, though all 20 are there.
  Running holes.job again is refused, so it doesn't put that right.

The false alarm also follows `rm -r L` in place of the `mv`, or pointing a link L at another folder.

### Known gaps, for the owner to decide

README.md or NOTES.md names each of these, so they aren't counted as bugs. But each could hurt.
- **A job file that's cut short can log a wrong feed.** With the knob at 80%, a last line of
  `N20 F400 locked` that's cut to `N20 F400` logs the tap at 320, then the job's end, and exits with
  0. The whole file is then refused as a different job.
- **Losing the count hides a lost end.** A finished log of holes.job, with no flight.count and with
  flight.0 cut to 500 bytes, reports 15 of its 20 rows as a crash, and exits with 0.
- **So does a crash just after the job's end.** After `--crash-at 20`, the report of holes.job is
  whole, but the same cut then passes for a crash. Rule 9 in NOTES.md has neither exception.
- **Up to 100 confirmed records of an unfinished job can go unnoticed.** Cuts lost up to 49 of 249
  with exit code 0. Those are the last ones before the crash, which an engineer most wants to see.
- **A file from another log can wipe this one.** With flight.1 of a recovered log copied into the
  folder, `report` gave the other job with exit code 0, and a run of that job erased this one's.
- **A cut in a recovered log can cost every row.** A log of 3,002 records that was recovered at
  record 2,500, and then cut to 70,000 bytes, is damaged and gives none.
- **With both of the log's files gone, a run begins a new log,** though the count shows there was one.
- **A job that's edited after a crash gives one report for two jobs,** and nothing marks the join.
- **The build from before locks calls a good new log damaged.** It does leave the log readable.
- **A machine whose knob's range leaves out 100% can't record a locked block.** This is the open
  question in NOTES.md.

### Tried, with nothing found
- 1,447 random jobs with locks, holds, time and numbers up to 2^63 - 1, through 3,051 injected
  crashes. `run`, `report` and `blocks`, with its options, matched a model written for this review.
- Odd job lines, forms of `--block` and folder names, a job from a pipe, a report fed back as a job,
  a full or closed output, linked folders and files, and one log's folder inside another's.
- Either file of the log cut, overwritten, changed by a bit or removed, after 11 kinds of history. No
  row was wrong, and no refused run changed a file.
- A kill, an I/O error or a full disk at about 2,300 system calls of new and recovering runs. About
  1,800 kills at random times, and two runs at once, all while reports were being read.
- Logs from the build before locks, after each kind of crash. They read and carry on the same.
- A million records, kept in memory: `report` and `blocks` each took about half a second.

Real power cuts weren't tried.

## 2027-01-07, a second look, at 32ad3c5

Two more bugs were found. Everything here was seen in the built program. The bug above is still
there, and the run that changes the count exits with 0 if its own log already had the job's end.

### Bug 1: a run whose folder is replaced as it starts adds its records to another job's log

Two jobs have crashed at the same record. One is carried on, and while that run is starting, its
folder is moved aside whole and the other job's takes the name. Do this in a folder in memory, where
each log takes about 15 seconds to make.

    job() { echo 'machine max-feed 3000 knob-range 0 150'; seq -f "N%.0f F$2" $1; }
    job 1000000 400 > a.job; job 1000000 900 > b.job
    knobrec run a.job --log L --crash-at 999999 > /dev/null
    knobrec run b.job --log B --crash-at 999999 > /dev/null
    knobrec run a.job --log L > printed &
    sleep 0.2; mv L L.old; mv B L; wait $!
    knobrec report --log L | tail -4

**Right answer:** the run either carries on a.job's own log, or stops with exit code 1. Either way,
b.job's log is left as it was, and has no feed of 400. NOTES.md says that a log holds one job.
README.md lists as proved that a run "adds records only to a log that holds the beginning of its
job", and the gap that it names for a replaced folder is only about the count.

**What it did,** in six tries of six: the run put the rest of a.job into b.job's log, and **exited
with 0**. The report has feeds that b.job never cut at, and a job's end, with no warning:

    999999  N999998  block start         900      100%        900
    1000000  N999999  block start         400      100%        400
    1000001  N1000000  block start         400      100%        400
    1000002  -       job end               -      100%          0

Both jobs are then refused in L as "a different job", and L.old has none of the new records.

The move has to come early, and the time for it grows with the log. Here 0.1 to 0.3 seconds did it,
and 0.4 didn't. To see it with a small log, hold the run back as it starts:

    knobrec run examples/bracket.job --log L --crash-at 5
    knobrec run examples/holes.job --log B --crash-at 5
    strace -f -o /dev/null -e inject=unlinkat:delay_enter=2s:when=1 \
      knobrec run examples/bracket.job --log L &
    sleep 1; mv L L.old; mv B L; wait $!

The report then has holes.job's first five rows and bracket.job's last five, and exits with 0. There
are two other outcomes:
- **The other log is ruined.** With `--crash-at 2` for both, the run exits with 0, and the log is
  then damaged and gives no rows. That breaks rule 3 in NOTES.md.
- **A refused run changes it.** In the first example, let B be holes.job torn at record 7. The run is
  refused with "another program has changed it", but has rewritten both files and added flight.torn.
  No record is lost, but that breaks rule 7.

### Bug 2, a small one: `run` refuses a folder whose name ends with `/.`

    mkdir L; knobrec run examples/holes.job --log L/.

A script gives such a name as `--log "$PWD/$dir"`, when `dir` is `.`.

**Right answer:** the job is logged in L, with exit code 0. `report` and `blocks` read a log by that
name, and `run` takes `.`, `L/` and `L/./`. README.md says that a good job isn't turned away.

**What it did:** it logged nothing and exited with 1. It won't carry on a crashed log that way either.

    knobrec: opening the log in L/.: "(an invalid path, such as one with a name that's empty, . or .., or contains a slash)": the path or the operation is invalid

### More gaps, for the owner to decide
- **A copy of the folder that breaks off usually loses the count too, and so passes for a crash.**
  README.md gives such a copy as its example of a loss that's noticed, and names a lost count as an
  exception. But flight.count comes last by name. A finished log of 5,002 records was copied by
  `cp L/* K`, which stopped at 100 KB. K reported 2,357 rows and "The log stops here", with exit
  code 0. `cp -r`, and a sorted tar file that was cut short, did the same.
- **A read error in the count or the spare costs every row,** though the file with the records is
  whole. Removing the bad file would get them back, but nothing says that it's safe to.
- **flight.torn keeps only the latest tear.** A second recovery replaces the first one's bytes.
- **An option that's given twice takes its last value, with no warning.** `--block 1 --block 2` shows
  only block 2, and `--crash-at 3 --crash-at 5` crashes only at 5.

### Tried, with nothing found
- 49,260 power cuts in 821 random jobs, up to five in a row. Each was rebuilt from the built program's
  system calls, keeping a random part of the sectors, sizes and names that weren't synced. No printed
  row was lost, no alarm was false, and each log carried on to the whole report.
- About 4,500 reads by `blocks` beside a run at full speed, some of them slowed at each system call.
- A log's files overwritten in place, cut or removed under a waiting run, and overwritten under a
  report. Signals, limits on file size and open files, and a full or closed standard error.
- 315 holes of 512 bytes to 2 MB inside a log, whether overwritten, dropped or repeated, and a copy
  that changed line endings. Each was reported as damage.
- 40 forms of a folder's name, each with a crash, a recovery and a lost spare. A copy made of hard
  links, and other files under the log's own names.
- 224 crashed logs from four earlier builds, back to the first. They read and carry on the same.
- Three million records through two recoveries, block numbers at even strides, a comment of 100 MB,
  and 100 MB of rubbish over a log's end. Apart from logging the records, none took over 7 seconds.

Real power cuts still weren't tried, nor was a user without the right to write the log.
