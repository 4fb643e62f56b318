// A log's folder, held open.
//
// A path may lead to another log at any moment, since a folder can be moved or replaced. So the
// path is followed once, and each of the log's files is then found below the folder that it led to.
part links

import file_details
import io
import system { At, FsError, OpenFile, Stat }
import unix { FileInfo, Metadata }

// Within an open folder, the empty name stands for that folder itself.
const itself = ""

// This isn't an io.Folder, since code that may only read files can't open one of those.
internal type LogFolder { pub readonly path: Path, handle: OpenFile }

internal fn LogFolder.open_to_read(path: Path) -> LogFolder fails io.Error {
  LogFolder { path, handle: io.open(path).into_handle() }
}

internal fn LogFolder.open_to_edit(path: Path) -> LogFolder fails io.Error {
  LogFolder { path, handle: io.Folder.open_to_edit(path).into_handle() }
}

// The same folder, to change its files or lock it.
internal fn LogFolder.editable(self) -> io.Folder fails io.Error {
  file_details.folder_of(@open_file(itself))
}

internal fn LogFolder.own_stat(self) -> Stat fails io.Error { @open_file(itself).stat() }

internal fn LogFolder.open_file(self, name: Str) -> io.File fails io.Error {
  match Disk.open(@below(@follow(name)), :read, :default) {
    :ok(handle) => io.File.of(handle, @name_of(name))
    :failed(reason) => fail @error(name, reason)
  }
}

// A link that leads nowhere can't be opened, so it doesn't count.
internal fn LogFolder.has(self, name: Str) -> Bool fails io.Error {
  @metadata(@follow(name)) is not none
}

internal fn LogFolder.stat(self, name: Str) -> Stat? fails io.Error {
  @open_file(name).stat() catch io.Error { reason: :missing, .. } { none }
}

internal fn LogFolder.below(self, name: Str) -> At { @handle.below(system.raw_name_bytes(name)) }

fn LogFolder.name_of(self, name: Str) -> Text {
  if name == itself { @path.display() } else { "{@path.display()}/{name}" }
}

internal fn LogFolder.error(self, name: Str, reason: FsError) -> io.Error {
  io.Error { path: @name_of(name), reason }
}

fn LogFolder.metadata(self, name: Str) -> Metadata? fails io.Error {
  match FileInfo.stat(@below(name), false) {
    :ok(metadata) => metadata
    :failed(:missing) => none
    :failed(reason) => fail @error(name, reason)
  }
}
