// The jobs that tests run, and what the commands print for them.

pub const bracket_job: [u8] = embed "../../examples/bracket.job"

pub const bracket_report = """
  Maximum feed 3000, knob from 0% to 150%
  record  block   event        programmed  override  effective
       1  -       job start             -      100%          0
       2  N10     block start        1200      100%       1200
       3  N10     knob turn          1200       80%        960
       4  N20     block start         333       80%        266
       5  N20     hold                333       80%          0  held
       6  N20     knob turn           333       75%          0  held
       7  N20     resume              333       75%        249
       8  N30     block start        2500       75%       1875
       9  N30     knob turn          2500      150%       3000  at maximum
      10  -       job end               -      150%          0

  """

pub const timed_job: [u8] = embed "../../examples/timed.job"

pub const timed_report = """
  Maximum feed 3000, knob from 0% to 150%
  record  block   event        programmed  override  effective
       1  -       job start             -      100%          0
       2  -       500 ms                -      100%          0
       3  N10     block start        1200      100%       1200
       4  N10     1000 ms            1200      100%       1200
       5  N10     knob turn          1200       80%        960
       6  N10     3000 ms            1200       80%        960
       7  N20     block start         333       80%        266
       8  N20     700 ms              333       80%        266
       9  N20     hold                333       80%          0  held
      10  N20     2000 ms             333       80%          0  held
      11  N20     knob turn           333      150%          0  held
      12  N30     block start        2500      150%          0  held
      13  N30     400 ms             2500      150%          0  held
      14  N10     block start        2500      150%          0  held
      15  N10     resume             2500      150%       3000  at maximum
      16  N10     250 ms             2500      150%       3000  at maximum
      17  N10     knob turn          2500      100%       2500
      18  N10     500 ms             2500      100%       2500
      19  N20     block start         333      100%        333
      20  N20     900 ms              333      100%        333
      21  N40     block start          50      100%         50
      22  -       job end               -      100%          0

  """

pub const timed_blocks = """
  Maximum feed 3000, knob from 0% to 150%
  record  block   pass  programmed  lowest  highest  average  cutting ms   held ms
       3  N10        1        1200     960     1200     1020        4000         0
       7  N20        1         333     266      266      266         700      2000  held
      12  N30        1        2500       -        -        -           0       400  held
      14  N10        2        2500    2500     3000     2666         750         0  held, at maximum
      19  N20        2         333     333      333      333         900         0
      21  N40        1          50      50       50        -           0         0
  Blocks shown: 6 of 6. Cutting: 6350 ms. Held: 2400 ms.

  """

pub const holes_job: [u8] = embed "../../examples/holes.job"

pub const holes_report = """
  Maximum feed 3000, knob from 0% to 150%
  record  block   event        programmed  override  effective
       1  -       job start             -      100%          0
       2  -       knob turn             -      120%          0
       3  N10     block start        1000      120%       1200
       4  N10     1000 ms            1000      120%       1200
       5  N20     block start         500      100%        500  locked, knob at 120%
       6  N20     600 ms              500      100%        500  locked, knob at 120%
       7  N20     knob turn           500      100%        500  locked, knob at 0%
       8  N20     400 ms              500      100%        500  locked, knob at 0%
       9  N30     block start         450      100%        450  locked, knob at 0%
      10  N30     200 ms              450      100%        450  locked, knob at 0%
      11  N30     hold                450      100%          0  held, locked, knob at 0%
      12  N30     knob turn           450      100%          0  held, locked, knob at 70%
      13  N30     3000 ms             450      100%          0  held, locked, knob at 70%
      14  N30     resume              450      100%        450  locked, knob at 70%
      15  N30     300 ms              450      100%        450  locked, knob at 70%
      16  N20     block start         500       70%        350
      17  N20     800 ms              500       70%        350
      18  N40     block start        3500      100%       3000  at maximum, locked, knob at 70%
      19  N40     100 ms             3500      100%       3000  at maximum, locked, knob at 70%
      20  -       job end               -       70%          0

  """

// A job of this many records, nearly all of them turns of the knob.
pub fn job_of(record_count: Int) -> Text {
  "machine max-feed 3000 knob-range 0 150\n"
    + List.filled_by(record_count - 2, turn => "knob {turn % 151}\n").join("")
}

// The log library says this itself.
pub const new_log_notice = "journal: flight wasn't in log, so a new empty one was created there\n"

pub const stops_here = "The log stops here, before the end of the job.\n"

pub const lost_end = "The log has lost its end: confirmed records are missing.\n"

pub const no_count = "The log stops here and has no count, so its end may be missing.\n"

pub const different_job = "the log in log holds a different job"

pub const lock_out_of_range = "a locked block runs at 100%, which is outside the knob's range"

// The part of a report that covers this many records. The heading has two lines.
pub fn first_rows(report: Str, count: Int) -> Text {
  if count == 0 { "" } else { report.lines()[..2 + count].join("\n") + "\n" }
}

// What `report` should print for a log that has this many of a whole report's records.
pub fn cut_report(whole: Str, count: Int) -> Text {
  if count == 0 { return "The log has no records.\n" }
  rows = first_rows(whole, count)
  if rows == whole { rows } else { rows + stops_here }
}

pub fn row_count(report: Str) -> Int { max(report.trim_suffix(stops_here).lines().size - 2, 0) }
