// Following links within a log's folder, since an open folder follows none by itself.
part of log_folder

// As many as Linux follows.
const max_links = 40

// Returns where a name leads within this folder. It fails if that's outside the folder.
internal fn LogFolder.follow(self, name: Str) -> Text fails io.Error {
  var found = copy name
  for _ in 0..=max_links {
    if @metadata(found)?.kind is not :link { return found }
    found = @link_target(found) else fail @error(name, :denied)
  }

  fail @error(name, :invalid)
}

// Returns none if the link can't be read, or leads out of this folder.
fn LogFolder.link_target(self, link: Str) -> Text? {
  :ok(bytes) = FileInfo.read_link_in(@handle, system.raw_name_bytes(link)) else return none
  target = system.decode_file_name(bytes)
  if not target.starts_with("/") { return plain_names(target) }

  :ok(top) = FileInfo.real_path_of(@handle) else return none
  plain_names(try target.strip_prefix("{top}/"))
}

// Returns a relative path without its empty, `.` and `..` names, or none if it climbs out.
internal fn plain_names(path: Str) -> Text? {
  var names = List<Str>()
  for name in path.split('/') {
    match name {
      "" | "." => {}
      ".." => _ = try names.pop()
      else => names.push(name)
    }
  }

  names.join("/")
}
