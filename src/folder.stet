// Reads the domain files that a walk of the folder finds. No other module opens a file.
import io
import system { FileTime, FsError }
import ./entries { Entry, walk }
import ./file_names { is_domain_file, is_misnamed, is_nearly_right }

const max_file_bytes = 16 << 20

// What one read found. Each modification time was taken before its file was read or its folder was
// listed, so a later snapshot shows a change since then, even one that was undone, within the
// limits in README.md.
pub data Snapshot {
  files: List<File> = [],
  file_times: List<(Text, FileTime)> = [],    // of the domain files
  folder_times: List<(Text, FileTime)> = [],  // of the folder and its subfolders that aren't hidden
}

// `name` is a path below the folder, and "." is the folder itself.
pub data File { name: Text, contents: Contents }

pub type Contents =
  | bytes(List<u8>)
  | unreadable(FsError)
  | misnamed  // Its name is nearly that of a domain file, so it wasn't read.

// No name appears twice, and they ascend.
pub spec fn are_in_order(files: [File]) -> Bool {
  every later in 0..files.size {
    every earlier in 0..later { files[earlier].name < files[later].name }
  }
}

// Each link, domain file, misnamed file and failure among these entries is in `files`.
spec fn are_all_in(entries: [Entry], files: [File]) -> Bool {
  every entry in entries {
    match entry.found {
      :failed(reason) | :unlisted(_, reason) =>
        files.has(File { name: entry.name, contents: :unreadable(reason) })
      :examined(stat) => match stat.kind {
        :folder => true
        :link => files.has(File { name: entry.name, contents: :unreadable(:link) })
        _ if is_nearly_right(entry.name) =>
          files.has(File { name: entry.name, contents: :misnamed })
        else => not entry.name.ends_with(".domain") or files.any(file => file.name == entry.name)
      }
    }
  }
}

// The rules see only domain files within the limit, and only a nearly right name is refused.
spec fn is_judged_rightly(file: File) -> Bool {
  match file.contents {
    :bytes(contents) => file.name.ends_with(".domain") and contents.size <= 16_777_216
    :misnamed => is_nearly_right(file.name)
    :unreadable(_) => true
  }
}

// Returns the domain files below `top`, sorted by name. Whatever might hide one, such as a link, a
// nearly right name or an entry that can't be examined or listed, is returned too, so that it's
// never passed over.
pub fn read(top: Path) -> Snapshot {
  claim every later in 0..result.files.size {
    every earlier in 0..later { result.files[earlier].name <= result.files[later].name }
  }

  // Nothing that the walk found is left out, and a failure of the walk is never passed over.
  claim any walk(_) returned entries { are_all_in(entries, result.files) }
    or result.files.any(file => file.name == "." and file.contents is :unreadable(_))

  claim every file in result.files { is_judged_rightly(file) }

  // No other file is read, and the limit is exactly README.md's.
  claim before io.Folder.read(_, name, limit) { name.ends_with(".domain") and limit == 16_777_216 }
  claim never uses files except [
    io.Folder.open_to_read,
    io.Folder.subfolder,
    io.Folder.list_names,
    io.Folder.stat,
    io.Folder.read,
  ]

  var snapshot = Snapshot {}
  snapshot.fill(top) catch e {
    snapshot.files.push(File { name: ".", contents: :unreadable(e.reason) })
  }

  snapshot.files.sort_by(file => file.name[..])
  snapshot
}

fn Snapshot.fill(edit self, top: Path) {
  claim if succeeds {
    any walk(_) returned entries { are_all_in(entries, @files) }
  }

  claim if (old @files).is_empty() { @files.all(file => is_judged_rightly(file)) }

  folder = io.Folder.open_to_read(top)
  if folder.stat() is some(stat) { @folder_times.push((".", stat.modified)) }
  entries = walk(folder)
  for at, entry in entries {
    invariant are_all_in(entries[..at], @files)

    @add(folder, entry)
  }
}

// Takes in the entry's time and its contents, as far as its kind has them.
fn Snapshot.add(edit self, folder: io.Folder, entry: Entry) {
  Entry { name, found } = entry
  contents: Contents = match found {
    :failed(reason) => :unreadable(reason)
    :unlisted(stat, reason) => {
      @folder_times.push((name, stat.modified))
      :unreadable(reason)
    }
    :examined(stat) if stat.kind is :folder => {
      @folder_times.push((name, stat.modified))
      return
    }
    :examined(stat) if is_domain_file(name) => {
      @file_times.push((name, stat.modified))
      if stat.kind is :link { :unreadable(:link) } else { read_file(folder, name) }
    }
    :examined(stat) if stat.kind is :link => :unreadable(:link)
    _ if is_misnamed(name) => :misnamed
    else => return
  }

  @files.push(File { name, contents })
}

fn read_file(folder: io.Folder, name: Str) -> Contents {
  (:bytes(folder.read(name, max_bytes: max_file_bytes))) catch e { :unreadable(e.reason) }
}
