#!/bin/sh
# Checks that `blocks` gets through a log of 500,000 records in under two seconds.
set -eu

# Each record is synced, which takes over a minute on a disk, so the log is made in memory.
if ! scratch=$(mktemp -d /dev/shm/knobrec.XXXXXX); then
  echo "there's no folder in memory to make the log in" > "$SKIP_FILE"
  exit 0
fi
trap 'rm -rf "$scratch"' EXIT

# Logs a job of 500,000 records, whose lines are what this awk statement prints for each i.
log_job() {
  awk "BEGIN {
    print \"machine max-feed 9223372036854775807 knob-range 0 150\"
    for (i = 1; i <= 499998; i++) $1
  }" > job
  rm -rf log
  "$PROGRAM" run job --log "$scratch/log" > report 2> err
  mv "$scratch/log" log
}

# Fails unless the last two lines are these, with one space between columns.
expect_end() {
  timeout 2 "$PROGRAM" blocks --log log > blocks || { echo "blocks failed, or took 2 s"; exit 1; }
  printf '%s\n' "$1" "$2" > expected
  tail -n 2 blocks | awk '{ $1 = $1; print }' | diff expected -
}

# As many blocks as there can be, each with its own number.
log_job 'print "N" i " F1000"'
expect_end "499999 N499998 1 1000 1000 1000 - 0 0" \
  "Blocks shown: 499998 of 499998. Cutting: 0 ms. Held: 0 ms."

# One block, over and over.
log_job 'print (i % 2 ? "N7 F1000" : "time 3")'
expect_end "499998 N7 249999 1000 1000 1000 1000 3 0" \
  "Blocks shown: 249999 of 249999. Cutting: 749997 ms. Held: 0 ms."

# Locked blocks, each with a turn in it.
log_job 'print (i % 2 ? "N7 F1000 locked" : "knob 50")'
expect_end "499998 N7 249999 1000 1000 1000 - 0 0 locked" \
  "Blocks shown: 249999 of 249999. Cutting: 0 ms. Held: 0 ms."

# One block at the largest feed, for as long as there can be.
largest=9223372036854775807
log_job "print (i == 1 ? \"N1 F$largest\" : \"time 86400000\")"
expect_end "2 N1 1 $largest $largest $largest $largest 43199740800000 0 at maximum" \
  "Blocks shown: 1 of 1. Cutting: 43199740800000 ms. Held: 0 ms."
