// Finds and reads the domain files. No other module opens a file.
import io
import system { FileTime, FsError, Stat }

const max_file_bytes = 16 << 20

// These don't show at the end of a name. `trim_end` would drop form feeds too.
const blanks = ascii_set(" \t\r\n")

// What one read found. Each modification time was taken before its file was read or its folder was
// listed, so a later snapshot shows a change since then, even one that was undone, within the
// limits in README.md.
pub data Snapshot {
  files: List<File> = [],
  file_times: List<(Text, FileTime)> = [],    // of the domain files
  folder_times: List<(Text, FileTime)> = [],  // of the folder and its subfolders that aren't hidden
}

// `name` is a path below the folder, and "." is the folder itself.
pub data File { name: Text, contents: Contents }

pub type Contents =
  | bytes(List<u8>)
  | unreadable(FsError)
  | misnamed  // Its name is nearly that of a domain file, so it wasn't read.

// A name below the folder that isn't hidden.
data Entry { name: Text, found: Found }

type Found = examined(Stat) | failed(FsError)

// No name appears twice, and they ascend.
pub spec fn are_in_order(files: [File]) -> Bool {
  every later in 0..files.size {
    every earlier in 0..later { files[earlier].name < files[later].name }
  }
}

// The name without the spaces, tabs, CRs and LFs at its end.
spec fn visible_part(name: [u8]) -> [u8] {
  name[..(name.find_last_where(byte => byte is not (' ' | '\t' | '\r' | '\n')) else -1) + 1]
}

spec fn is_nearly_right(name: [u8]) -> Bool {
  lowercase = visible_part(name).lower_ascii()
  not name.ends_with(".domain")
    and (lowercase.ends_with(".domain") or lowercase.ends_with(".domain.txt"))
}

// Each link, domain file, misnamed file and failure among these entries is in `files`.
spec fn are_all_in(entries: [Entry], files: [File]) -> Bool {
  every entry in entries {
    match entry.found {
      :failed(reason) => files.has(File { name: entry.name, contents: :unreadable(reason) })
      :examined(stat) => match stat.kind {
        :folder => true
        :link => files.has(File { name: entry.name, contents: :unreadable(:link) })
        _ if is_nearly_right(entry.name) =>
          files.has(File { name: entry.name, contents: :misnamed })
        else => not entry.name.ends_with(".domain") or files.any(file => file.name == entry.name)
      }
    }
  }
}

// The rules see only domain files within the limit, and only a nearly right name is refused.
spec fn is_judged_rightly(file: File) -> Bool {
  match file.contents {
    :bytes(contents) => file.name.ends_with(".domain") and contents.size <= 16_777_216
    :misnamed => is_nearly_right(file.name)
    :unreadable(_) => true
  }
}

// Returns the domain files below `top`, sorted by name. Whatever might hide one, such as a link, a
// nearly right name or an entry that can't be examined or listed, is returned too, so that it's
// never passed over.
pub fn read(top: Path) -> Snapshot {
  claim every later in 0..result.files.size {
    every earlier in 0..later { result.files[earlier].name <= result.files[later].name }
  }

  // Nothing that the walk found is left out, and a failure of the walk is never passed over.
  claim any walk(_) returned entries { are_all_in(entries, result.files) }
    or result.files.any(file => file.name == "." and file.contents is :unreadable(_))

  claim every file in result.files { is_judged_rightly(file) }

  // No other file is read, and the limit is exactly README.md's.
  claim before io.Folder.read(_, name, limit) { name.ends_with(".domain") and limit == 16_777_216 }
  claim never uses files except [
    io.Folder.open_to_read,
    io.Folder.subfolder,
    io.Folder.list_names,
    io.Folder.stat,
    io.Folder.read,
  ]

  var snapshot = Snapshot {}
  snapshot.fill(top) catch e {
    snapshot.files.push(File { name: ".", contents: :unreadable(e.reason) })
  }

  snapshot.files.sort_by(file => file.name[..])
  snapshot
}

fn Snapshot.fill(edit self, top: Path) {
  claim if succeeds {
    any walk(_) returned entries { are_all_in(entries, @files) }
  }

  claim if (old @files).is_empty() { @files.all(file => is_judged_rightly(file)) }

  folder = io.Folder.open_to_read(top)
  if folder.stat() is some(stat) { @folder_times.push((".", stat.modified)) }
  entries = walk(folder)
  for at, entry in entries {
    invariant are_all_in(entries[..at], @files)

    @add_time(entry)
    contents: Contents = match entry.found {
      :failed(reason) => :unreadable(reason)
      :examined(stat) if stat.kind is :folder => continue
      :examined(stat) if stat.kind is :link => :unreadable(:link)
      _ if is_domain_file(entry.name) => read_file(folder, entry.name)
      _ if is_misnamed(entry.name) => :misnamed
      else => continue
    }

    @files.push(File { name: entry.name, contents })
  }
}

fn read_file(folder: io.Folder, name: Str) -> Contents {
  (:bytes(folder.read(name, max_bytes: max_file_bytes))) catch e { :unreadable(e.reason) }
}

fn Snapshot.add_time(edit self, entry: Entry) {
  :examined(stat) = entry.found else return
  if stat.kind is :folder {
    @folder_times.push((entry.name, stat.modified))
  } else if is_domain_file(entry.name) {
    @file_times.push((entry.name, stat.modified))
  }
}

// Returns all the entries below `top`. A subfolder that can't be listed is there a second time,
// with the failure. `io.Folder.walk` won't do, since it gives up on a whole subfolder if one entry
// there can't be examined.
fn walk(top: io.Folder) -> List<Entry> {
  // The top and each subfolder are listed, and all that's found there is kept.
  claim if succeeds {
    any examine_all(_, prefix, names) returned listed {
      prefix == ""
        and io.Folder.list_names(path: "") returned names
        and listed.all(entry => result.has(entry))
    }
  }

  claim if succeeds {
    every entry in result {
      if entry.found is :examined(stat) and stat.kind is :folder {
        any list(_, subfolder) returned listed {
          subfolder == entry.name and listed.all(below => result.has(below))
        }
      }
    }
  }

  var entries = examine_all(top, "", top.list_names()), at = 0
  while at < entries.size {
    if entries[at].found is :examined(stat) and stat.kind is :folder {
      entries.append(list(top, entries[at].name))
    }

    at += 1
  }

  entries
}

// The subfolder is opened after it's listed, so that no more than two files are ever open.
fn list(top: io.Folder, subfolder: Str) -> List<Entry> {
  // Unless the subfolder has gone, the result is its entries or else an error under its name.
  claim (any examine_all(_, prefix, names) returned listed {
    prefix == "{subfolder}/"
      and io.Folder.list_names(path: subfolder) returned names
      and result == listed
  })
    or (result is [entry] and entry.name == subfolder and entry.found is :failed(_))
    or io.Folder.list_names failed io.Error { reason: :missing, .. }
    or io.Folder.subfolder failed io.Error { reason: :missing, .. }

  {
    names = top.list_names(subfolder)
    examine_all(top.subfolder(subfolder), "{subfolder}/", names)
  } catch e {
    if e.reason is :missing { [] } else { [Entry { name: subfolder, found: :failed(e.reason) }] }
  }
}

// `prefix` is the path that leads to `parent`.
fn examine_all(parent: io.Folder, prefix: Str, names: [Text]) -> List<Entry> {
  // A hidden name isn't even looked up, and any other is left out only if it has gone.
  claim before io.Folder.stat(_, name) { not is_hidden(name) }
  claim every name in names {
    name.parts('/').any(part => part.starts_with("."))
      or io.Folder.stat(path: name) returned none
      or result.any(entry => entry.name == "{prefix}{name}")
  }

  claim every io.Folder.stat(_, name) failed e {
    result.has(Entry { name: "{prefix}{name}", found: :failed(e.reason) })
  }

  claim every io.Folder.stat(_, name) returned answer {
    if answer is some(stat) {
      result.has(Entry { name: "{prefix}{name}", found: :examined(stat) })
    }
  }

  var entries = List<Entry>()
  for name in names {
    if is_hidden(name) { continue }
    found: Found = (:examined(parent.stat(name) else continue)) catch e { :failed(e.reason) }
    entries.push(Entry { name: "{prefix}{name}", found })
  }

  entries
}

pub fn is_domain_file(name: [u8]) -> Bool { name.ends_with(".domain") }

// Such as east.DOMAIN, `east.domain ` with a stray space, or east.domain.txt as some editors save
// it.
pub fn is_misnamed(name: [u8]) -> Bool {
  claim result == is_nearly_right(name)

  lowercase = name.trim_end_chars(blanks).lower_ascii()
  not is_domain_file(name)
    and (lowercase.ends_with(".domain") or lowercase.ends_with(".domain.txt"))
}

// This covers .git, and the lock and swap files of editors.
pub fn is_hidden(name: [u8]) -> Bool { name.split('/').any(part => part.starts_with(".")) }
