// The two files that server/wal keeps a log in.
import io
import ./log_folder { LogFolder }

// server/wal is given this, and names the files after it.
internal const log_name = "flight"

internal const first: Text = "{log_name}.0"
internal const second: Text = "{log_name}.1"

internal fn has_neither(folder: LogFolder) -> Bool fails io.Error {
  not folder.has(first) and not folder.has(second)
}
