// A count of a log's confirmed records, in a file beside it.
//
// A log that has lost its end looks just like one that a crash left. But a crash loses no confirmed
// record, so a log with fewer records than were counted has lost some.
//
// The file has one or more entries, and the largest is the count. Each has a checksum, so that a
// torn one can't be read as a larger count and raise a false alarm.
import crc
import io
import ./log_folder { LogFolder }

internal const file_name = "flight.count"
const entry_size = 12

fn encode(records: Size) -> List<u8> {
  number = u64(records).le_bytes()
  concat([number, crc.crc32(0, number).le_bytes()])
}

fn decode(entry: [u8]) -> Size? {
  records = try Size.of(try entry.le64(0))
  if entry == encode(records) { records } else { none }
}

// Returns none if no entry is whole.
fn count_in(contents: [u8]) -> Size? {
  contents.chunks(entry_size).filter_map(entry => decode(entry)).max()
}

// Returns none if the log has no count, as its file is missing or has no whole entry.
internal fn read(folder: LogFolder) -> Size? fails io.Error {
  count_in(folder.open_file(file_name).read_all() catch io.Error { reason: :missing, .. } {
    return none
  })
}

// Makes the file anew. The count can't be read until its bytes are synced.
internal fn replace(folder: LogFolder, records: Size) fails io.Error {
  folder.editable().save(folder.follow(file_name), encode(records))
}

// This is much quicker than `replace`, but if it's cut short, it may leave an entry that's torn, or
// one that can be read and isn't synced. So only the run that made the file may add to it.
internal fn add(folder: LogFolder, records: Size) fails io.Error {
  file = folder.editable().open_to_write(folder.follow(file_name))
  file.add(encode(records))
  file.sync()
}

internal fn remove(folder: LogFolder) fails io.Error { folder.editable().remove(file_name) }
