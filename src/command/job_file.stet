// Reads a simulated job, which has a line for each thing that happens, in order.
import feed/machine { KnobRange, Machine }
import feed/timeline { Block, Event, Milliseconds, Refusal, Timeline }

internal table Problem | message: LogLine {
  unknown_line         | "expected machine, a block such as N10 F1200, knob, hold, resume or time"
  bad_machine          | "expected machine max-feed FEED knob-range LOW HIGH"
  bad_block            | "expected a block's number and its feed, as in N10 F1200 or N20 F400 locked"
  bad_turn             | "expected knob PERCENT"
  bad_time             | "expected time MILLISECONDS, from 1 to 86400000"
  bad_number           | "expected a whole number, of digits only, that's below 2^63"
  backward_range       | "the knob's range has to go from low to high"
  no_line_end          | "this line needs a line end, as the file may be cut short"
  no_machine           | "a job has to begin with machine max-feed FEED knob-range LOW HIGH"
  second_machine       | "a job has only one machine"
  knob_out_of_range    | "that's outside the knob's range"
  lock_out_of_range    | "a locked block runs at 100%, which is outside the knob's range"
}

internal data Mistake { line_number: Int, problem: Problem }

// Returns all of the job's events, from its start to its end. A recorder will accept each of them.
internal fn parse(text: [u8]) -> List<Event> fails Mistake {
  claim if succeeds {
    timeline.is_possible(result) and result.last() is some(:end_job)
  }

  plain = with_plain_line_ends(text.strip_prefix("\u{feff}") else text)
  ended_lines = plain.count(byte => byte == '\n')
  var job = Timeline(), line_number = 0
  for line in plain.split('\n') {
    line_number += 1
    (content, comment) = line.cut('#')
    words = content.words().list()
    if words.is_empty() { continue }

    // Only a comment or a line end shows that all of a line's words are there.
    if comment is none and line_number > ended_lines {
      fail Mistake { line_number, problem: :no_line_end }
    }

    event = parse_event(words) catch problem { fail Mistake { line_number, problem } }
    job.add(event) catch refusal { fail Mistake { line_number, problem: problem_of(refusal) } }
  }

  job.add(:end_job) catch refusal {
    fail Mistake { line_number: 1, problem: problem_of(refusal) }
  }

  job.events
}

// A line may end with LF, CR LF or CR.
fn with_plain_line_ends(text: [u8]) -> List<u8> { text.replace("\r\n", "\n").replace("\r", "\n") }

fn parse_event(words: [[u8]]) -> Event fails Problem {
  match words {
    ["machine", "max-feed", max_feed, "knob-range", low, high] =>
      :start_job(Machine { max_feed: parse_number(max_feed), knob: parse_range(low, high) })
    ["machine", ..] => fail Problem.bad_machine
    ["knob", position] => :turn_knob(parse_number(position))
    ["knob", ..] => fail Problem.bad_turn
    ["hold"] => :hold
    ["resume"] => :resume
    ["time", length] => :pass_time(parse_time(length))
    ["time", ..] => fail Problem.bad_time
    [first, ..] if first.starts_with("N") => :start_block(parse_block(words))
    else => fail Problem.unknown_line
  }
}

fn parse_block(words: [[u8]]) -> Block fails Problem {
  is_locked = words is [_, _, "locked"]
  [n_word, f_word] = (if is_locked { words[..2] } else { words }) else fail Problem.bad_block
  number = n_word.strip_prefix("N") else fail Problem.bad_block
  feed = f_word.strip_prefix("F") else fail Problem.bad_block
  Block { number: parse_number(number), programmed_feed: parse_number(feed), is_locked }
}

fn parse_range(low_word: [u8], high_word: [u8]) -> KnobRange fails Problem {
  low = parse_number(low_word)
  high = parse_number(high_word)
  if low > high { fail Problem.backward_range }
  KnobRange { low, high }
}

fn parse_time(word: [u8]) -> Milliseconds fails Problem {
  number = word.parse_digits(10) else fail Problem.bad_time
  Milliseconds.of(number) else fail Problem.bad_time
}

fn parse_number(word: [u8]) -> Int fails Problem {
  claim if succeeds { result >= 0 }

  number = word.to_u64() else fail Problem.bad_number
  Int.of(number) else fail Problem.bad_number
}

fn problem_of(refusal: Refusal) -> Problem {
  match refusal {
    :not_started => :no_machine
    :already_started => :second_machine
    :knob_out_of_range => :knob_out_of_range
    :lock_out_of_range => :lock_out_of_range
    :already_ended => panic("no line of a job file ends the job")
  }
}
