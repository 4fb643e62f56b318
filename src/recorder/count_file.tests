test "the count is the latest entry that isn't torn" (earlier: Size, more: u8, at: u8, byte: u8) {
  latest = Size.of(earlier + more) else earlier
  var contents = encode(earlier) + encode(latest)
  expect count_in(contents) == latest

  place = entry_size + Int(at) % entry_size
  expect count_in(contents[..place]) == earlier

  is_changed = contents[place] != byte
  contents[place] = byte
  expect count_in(contents) == if is_changed { earlier } else { latest }
}

test "a file that's overwritten with any one byte counts nothing" {
  expect count_in(List.filled(2 * entry_size, u8(each(0..=255)))) is none
}
