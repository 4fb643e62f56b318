const mill = Machine { max_feed: 3000, knob: KnobRange { low: 0, high: 150 } }

test "the override scales the programmed feed" {
  expect mill.effective_feed(1200, 100, is_held: false) == 1200
  expect mill.effective_feed(1200, 150, is_held: false) == 1800
  expect mill.effective_feed(1200, 0, is_held: false) == 0
}

test "a fraction of a unit is rounded down" {
  expect mill.effective_feed(333, 75, is_held: false) == 249
  expect mill.effective_feed(1, 99, is_held: false) == 0
}

test "the maximum applies after the override, and not before it" {
  expect mill.effective_feed(2500, 150, is_held: false) == 3000
  expect mill.effective_feed(5000, 50, is_held: false) == 2500
}

test "a hold stops the feed" { expect mill.effective_feed(1200, 150, is_held: true) == 0 }

test "the largest numbers don't overflow" {
  largest = Int.max_value()
  huge = Machine { ..mill, max_feed: largest }
  expect huge.effective_feed(largest, largest, is_held: false) == largest
  expect huge.effective_feed(largest, 50, is_held: false) == largest / 2
}

test "the knob starts as near to 100% as it goes" {
  expect KnobRange { low: 0, high: 150 }.starting_position() == 100
  expect KnobRange { low: 10, high: 80 }.starting_position() == 80
  expect KnobRange { low: 110, high: 120 }.starting_position() == 110
}
