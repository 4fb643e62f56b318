#!/bin/sh
# Runs the built program, $PROGRAM, on a real disk: injected crashes, a real kill and a long job.
set -eu

# Writes a job of this many blocks, with a turn in each, and a hold in every seventh.
make_job() {
  awk -v blocks="$1" 'BEGIN {
    print "machine max-feed 3000 knob-range 0 150"
    for (i = 1; i <= blocks; i++) {
      print "N" i * 10 " F" i * 37 % 4000
      if (i % 7 == 0) print "hold"
      print "knob " i * 13 % 151
      if (i % 7 == 0) print "resume"
    }
  }'
}

fail() {
  echo "$1"
  exit 1
}

# Fails unless the first file is the beginning of the second.
expect_prefix() {
  head -c "$(wc -c < "$1")" "$2" | cmp -s - "$1" || fail "$1 isn't the beginning of $2"
}

# Checks the log that a crashed run left, against what that run printed and the whole report.
check_replay() {
  "$PROGRAM" report --log "$1" > report
  grep -v '^The log stops here' report > replayed
  expect_prefix printed replayed
  expect_prefix replayed whole
}

# One log goes through a crash of each kind, and still ends up with the whole report.
make_job 10 > job
"$PROGRAM" run job --log calm > whole 2> err
record=3
for point in before torn unsynced after; do
  code=0
  "$PROGRAM" run job --log crashed --crash-at $record --crash-point $point > printed 2> err || code=$?
  [ $code = 3 ] || fail "a crash at $point exited with $code: $(cat err)"
  check_replay crashed
  record=$((record + 5))
done
"$PROGRAM" run job --log crashed 2> err | cmp - whole

# A log that has lost its spare file is still read.
rm calm/flight.1
"$PROGRAM" report --log calm | cmp - whole

# This report is larger than a pipe holds, so the run can't finish before it's killed.
make_job 1500 > job
"$PROGRAM" run job --log long > whole 2> err
[ "$(wc -l < whole)" = $(($(wc -l < job) + 3)) ] || fail "the long job's report lacks rows"
mkfifo pipe
"$PROGRAM" run job --log killed > pipe 2> err &
recorder=$!
{
  for _ in $(seq 200); do IFS= read -r row && echo "$row"; done
  kill -9 $recorder
  cat
} < pipe > printed
code=0
wait $recorder 2> err || code=$?
[ $code = 137 ] || fail "the killed run exited with $code"
check_replay killed
"$PROGRAM" run job --log killed 2> err | cmp - whole
"$PROGRAM" report --log killed | cmp - whole

# A finished log that's cut short has lost its end, and a run leaves it as it is.
truncate -s 40000 long/flight.0
cp -R long before
code=0
"$PROGRAM" report --log long > report || code=$?
[ $code = 1 ] || fail "the report of a cut log exited with $code"
[ "$(tail -n 1 report)" = "The log has lost its end: confirmed records are missing." ] ||
  fail "the report of a cut log ends with: $(tail -n 1 report)"
sed '$d' report > replayed
expect_prefix replayed whole
code=0
"$PROGRAM" run job --log long > printed 2> err || code=$?
[ $code = 1 ] && [ ! -s printed ] || fail "a run on a cut log exited with $code, or printed rows"
[ "$(cat err)" = "knobrec: the log in long has lost its end" ] || fail "the run said: $(cat err)"
diff -r before long

# A run that's waiting for its reader leaves alone a log that takes its folder's name meanwhile.
make_job 10 > small
"$PROGRAM" run job --log moved --crash-at 2500 > printed 2> err || true
"$PROGRAM" run job --log moved > pipe 2> err &
recorder=$!
{
  IFS= read -r row
  mv moved aside
  "$PROGRAM" run small --log moved > printed 2> err
  cp -R moved untouched
  cat > printed
} < pipe
code=0
wait $recorder || code=$?
[ $code = 1 ] || fail "a run whose folder was replaced exited with $code"
diff -r untouched moved
"$PROGRAM" run job --log aside 2> err | cmp - whole
