// Finds and reads the domain files. No other module opens a file.
import io
import system { FsError }

const max_file_bytes = 16 << 20

// These don't show at the end of a name. `trim_end` would drop form feeds too.
const blanks = ascii_set(" \t\r\n")

// `name` is a path below the folder, and "." is the folder itself.
pub data File { name: Text, contents: Contents }

pub type Contents =
  | bytes(List<u8>)
  | unreadable(FsError)
  | misnamed  // Its name is nearly that of a domain file, so it wasn't read.

// No name appears twice, and they ascend.
pub spec fn are_in_order(files: [File]) -> Bool {
  every later in 0..files.size {
    every earlier in 0..later { files[earlier].name < files[later].name }
  }
}

// The name without the spaces, tabs, CRs and LFs at its end.
spec fn visible_part(name: [u8]) -> [u8] {
  name[..(name.find_last_where(byte => byte is not (' ' | '\t' | '\r' | '\n')) else -1) + 1]
}

spec fn is_nearly_right(name: [u8]) -> Bool {
  lowercase = visible_part(name).lower_ascii()
  not name.ends_with(".domain")
    and (lowercase.ends_with(".domain") or lowercase.ends_with(".domain.txt"))
}

// Each link, domain file and misnamed file among these entries is in `files`, unless it's hidden.
spec fn are_all_in(entries: [io.Entry], files: [File]) -> Bool {
  every entry in entries {
    if entry.name.parts('/').all(part => not part.starts_with(".")) {
      match entry.stat.kind {
        :folder => true
        :link => files.has(File { name: entry.name, contents: :unreadable(:link) })
        _ if is_nearly_right(entry.name) =>
          files.has(File { name: entry.name, contents: :misnamed })
        else => not entry.name.ends_with(".domain") or files.any(file => file.name == entry.name)
      }
    }
  }
}

// The rules see only domain files within the limit, and only a nearly right name is refused.
spec fn is_judged_rightly(file: File) -> Bool {
  match file.contents {
    :bytes(contents) => file.name.ends_with(".domain") and contents.size <= 16_777_216
    :misnamed => is_nearly_right(file.name)
    :unreadable(_) => true
  }
}

// Returns the domain files below `top`, sorted by name. Whatever might hide one, such as a link, a
// nearly right name or a subfolder that can't be listed, is returned too, so that it's never passed
// over.
pub fn read(top: Path) -> List<File> {
  claim every later in 0..result.size {
    every earlier in 0..later { result[earlier].name <= result[later].name }
  }

  // Nothing that the walk found is left out, and a failure of the walk is never passed over.
  claim any io.Folder.walk(_, _, _, _) returned entries { are_all_in(entries, result) }
    or result.any(file => file.name == "." and file.contents is :unreadable(_))

  claim every file in result { is_judged_rightly(file) }

  // No other file is read, and the limit is exactly README.md's.
  claim before io.Folder.read(_, name, limit) { name.ends_with(".domain") and limit == 16_777_216 }
  claim never uses files except [io.Folder.open_to_read, io.Folder.walk, io.Folder.read]

  var files = List<File>()
  add_files(top, edit files) catch e {
    files.push(File { name: ".", contents: :unreadable(e.reason) })
  }

  files.sort_by(file => file.name[..])
  files
}

fn add_files(top: Path, edit files: List<File>) {
  claim if succeeds {
    any io.Folder.walk(_, _, _, _) returned entries { are_all_in(entries, files) }
  }

  claim if (old files).is_empty() { files.all(file => is_judged_rightly(file)) }

  folder = io.Folder.open_to_read(top)
  entries = folder.walk(
    enter: name => not is_hidden(name),
    on_failure: (name, e) => files.push(File { name, contents: :unreadable(e.reason) }),
  )

  for at, entry in entries {
    invariant are_all_in(entries[..at], files)

    if is_hidden(entry.name) or entry.stat.kind is :folder { continue }
    if entry.stat.kind is :link {
      files.push(File { name: entry.name, contents: :unreadable(:link) })
    } else if is_domain_file(entry.name) {
      contents: Contents = (:bytes(folder.read(entry.name, max_bytes: max_file_bytes))) catch e {
        :unreadable(e.reason)
      }

      files.push(File { name: entry.name, contents })
    } else if is_misnamed(entry.name) {
      files.push(File { name: entry.name, contents: :misnamed })
    }
  }
}

pub fn is_domain_file(name: [u8]) -> Bool { name.ends_with(".domain") }

// Such as east.DOMAIN, `east.domain ` with a stray space, or east.domain.txt as some editors save
// it.
pub fn is_misnamed(name: [u8]) -> Bool {
  claim result == is_nearly_right(name)

  lowercase = name.trim_end_chars(blanks).lower_ascii()
  not is_domain_file(name)
    and (lowercase.ends_with(".domain") or lowercase.ends_with(".domain.txt"))
}

// This covers .git, and the lock and swap files of editors.
pub fn is_hidden(name: [u8]) -> Bool { name.split('/').any(part => part.starts_with(".")) }
