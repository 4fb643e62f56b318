import system { FakeDisk }
import feed/machine { KnobRange, Machine }
import feed/timeline { Block }

with Fs, Disk, FileInfo, FileControl = FakeDisk.new()

const job: List<Event> = [
  :start_job(Machine { max_feed: 3000, knob: KnobRange { low: 0, high: 150 } }),
  :start_block(Block { number: 10, programmed_feed: 1000 }),
  :turn_knob(80),
  :hold,
  :resume,
  :end_job,
]

fn recorder_after(count: Int) -> Recorder {
  var recorder = open("log")
  for event in job[..count] { recorder.record(event) }
  recorder
}

test "replay rebuilds the states that the recorder had" {
  recorder = recorder_after(each(0..=job.size))
  expect replay("log").states == recorder.history.states
}

test "a power cut loses no confirmed record" {
  count = each(1..=job.size)
  _recorder = recorder_after(count)
  Disk.restart(each(0..10))
  expect replay("log").events == job[..count]
}

test "a recorder carries on from the log that another left" {
  wal.ended(recorder_after(3).log)
  var recorder = open("log")
  expect recorder.history.events == job[..3]
  for event in job[3..] { recorder.record(event) }
  expect replay("log").events == job
}

test "a refused event isn't logged" {
  var recorder = recorder_after(2)
  expect recorder.record(:turn_knob(151)) fails Refusal.knob_out_of_range
  expect replay("log").events == job[..2]
}

test "an event that couldn't be synced is in neither the history nor the log" {
  var recorder = recorder_after(2)
  Disk.sync.answer_next(:failed(:full))
  expect recorder.record(job[2]) fails error.Error { .. }
  expect recorder.history.events == job[..2]
  expect replay("log").events == job[..2]
}
