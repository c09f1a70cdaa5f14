// Which files `--only` picks.

// A file or a subfolder, written from the folder's top.
pub type Pick = Text
  where is_pick(it), "can't be empty, begin with `/`, or have an empty, `.` or `..` part"

// A path that's empty or begins with `/` has an empty part too.
fn is_pick(path: Str) -> Bool {
  path.trim_suffix("/").split('/').all(part => part != "" and part != "." and part != "..")
}

// `paths` have no `/` at the end. If there are none, every file is picked.
pub type Selection { paths: Set<List<u8>> }

pub fn Selection.new(only: [Pick]) -> Selection {
  Selection { paths: Set.of(only.map(path => copy path.trim_suffix("/").bytes)) }
}

// This looks up the file and each folder above it, so more paths take no more time.
pub fn Selection.picks(self, file: [u8]) -> Bool {
  if @paths.is_empty() { return true }
  for at, byte in file {
    if byte == '/' and @paths.has(file[..at]) { return true }
  }

  @paths.has(file)
}
