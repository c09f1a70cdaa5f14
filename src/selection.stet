// Which files `--only` picks.

// A file or a subfolder, written from the folder's top.
pub type Pick = Text
  where is_pick(it), "can't be empty, begin with `/`, or have an empty, `.` or `..` part"

// A path that's empty or begins with `/` has an empty part too.
fn is_pick(path: Str) -> Bool {
  path.trim_suffix("/").split('/').all(part => part != "" and part != "." and part != "..")
}

// The path is the file's name, or that of a subfolder above it.
spec fn leads_to(path: [u8], file: [u8]) -> Bool {
  file.starts_with(path) and (file.size == path.size or file[path.size] == '/')
}

pub spec fn is_picked(file: [u8], only: [Pick]) -> Bool {
  only.is_empty() or any path in only { leads_to(path.trim_suffix("/").bytes, file) }
}

// `paths` have no `/` at the end. If there are none, every file is picked.
pub type Selection { paths: Set<List<u8>> }

pub spec fn Selection.includes(self, file: [u8]) -> Bool {
  @paths.is_empty() or any path in @paths { leads_to(path, file) }
}

pub fn Selection.new(only: [Pick]) -> Selection {
  claim every file: List<u8> { result.includes(file) == is_picked(file, only) }

  Selection { paths: Set.of(only.map(path => copy path.trim_suffix("/").bytes)) }
}

// This looks up the file and each folder above it, so more paths take no more time.
pub fn Selection.picks(self, file: [u8]) -> Bool {
  claim result == @includes(file)

  if @paths.is_empty() { return true }
  for at, byte in file {
    if byte == '/' and @paths.has(file[..at]) { return true }
  }

  @paths.has(file)
}
