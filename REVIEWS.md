# Reviews

## 2027-01-07, at cc3b5f8

One bug was found. Everything here was seen in the built program.

### Bug: a run whose folder was replaced changes the count of the log that's there now

A crashed job is carried on, and its output waits for a reader, as with `| less`. Meanwhile its
folder is moved aside whole, and another job is logged under the same name.

    job() { echo 'machine max-feed 3000 knob-range 0 150'; seq -f 'N%g F400' $1; }
    job 3000 > long.job
    knobrec run long.job --log L --crash-at 2500 > /dev/null
    knobrec run long.job --log L | { sleep 10; cat > /dev/null; } &
    sleep 1; mv L L.old
    knobrec run examples/holes.job --log L    # exits with 0
    wait
    knobrec report --log L

**Right answer:** the first run stops and leaves the new log alone, since it never opened that one.
The report has the 20 rows of holes.job and exits with 0, as it does before the `wait`. README.md
says that a run adds only to a log of its own job, and that a folder may be moved whole.

**What it did:** the first run stopped with exit code 1, but L/flight.count went from 20 to 2500.
That does harm either way:
- **A real loss passes for a crash.** Log `job 5000` in place of holes.job. That run exits with 0,
  with 5,002 records. After the `wait`, cut the log by `truncate -s 110000 L/flight.0`. The report
  gives 2,527 rows and "The log stops here, before the end of the job.", and **exits with 0**. That
  breaks rule 9 in NOTES.md. Without the first run, the same cut is reported as a lost end.
- **A whole log is said to have lost records.** With holes.job, `report` and `blocks` end with "The
  log has lost its end: confirmed records are missing." and exit with 1, though all 20 are there.
  Running holes.job again is refused, so it doesn't put that right.

The false alarm also follows `rm -r L` in place of the `mv`, or pointing a link L at another folder.

### Known gaps, for the owner to decide

README.md or NOTES.md names each of these, so they aren't counted as bugs. But each could hurt.
- **A job file that's cut short can log a wrong feed.** With the knob at 80%, a last line of
  `N20 F400 locked` that's cut to `N20 F400` logs the tap at 320, then the job's end, and exits with
  0. The whole file is then refused as a different job.
- **Losing the count hides a lost end.** A finished log of holes.job, with no flight.count and with
  flight.0 cut to 500 bytes, reports 15 of its 20 rows as a crash, and exits with 0.
- **So does a crash just after the job's end.** After `--crash-at 20`, the report of holes.job is
  whole, but the same cut then passes for a crash. Rule 9 in NOTES.md has neither exception.
- **Up to 100 confirmed records of an unfinished job can go unnoticed.** Cuts lost up to 49 of 249
  with exit code 0. Those are the last ones before the crash, which an engineer most wants to see.
- **A file from another log can wipe this one.** With flight.1 of a recovered log copied into the
  folder, `report` gave the other job with exit code 0, and a run of that job erased this one's.
- **A cut in a recovered log can cost every row.** A log of 3,002 records that was recovered at
  record 2,500, and then cut to 70,000 bytes, is damaged and gives none.
- **With both of the log's files gone, a run begins a new log,** though the count shows there was one.
- **A job that's edited after a crash gives one report for two jobs,** and nothing marks the join.
- **The build from before locks calls a good new log damaged.** It does leave the log readable.
- **A machine whose knob's range leaves out 100% can't record a locked block.** This is the open
  question in NOTES.md.

### Tried, with nothing found
- 1,447 random jobs with locks, holds, time and numbers up to 2^63 - 1, through 3,051 injected
  crashes. `run`, `report` and `blocks`, with its options, matched a model written for this review.
- Odd job lines, forms of `--block` and folder names, a job from a pipe, a report fed back as a job,
  a full or closed output, linked folders and files, and one log's folder inside another's.
- Either file of the log cut, overwritten, changed by a bit or removed, after 11 kinds of history. No
  row was wrong, and no refused run changed a file.
- A kill, an I/O error or a full disk at about 2,300 system calls of new and recovering runs. About
  1,800 kills at random times, and two runs at once, all while reports were being read.
- Logs from the build before locks, after each kind of crash. They read and carry on the same.
- A million records, kept in memory: `report` and `blocks` each took about half a second.

Real power cuts weren't tried.
