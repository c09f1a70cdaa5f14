// Walks the folder, and examines each entry that isn't hidden. It opens no file.
import io
import system { FsError, Stat }
import ./file_names { is_hidden }

// A name below the folder that isn't hidden.
pub data Entry { name: Text, found: Found }

pub type Found =
  | examined(Stat)
  | unlisted(Stat, FsError)  // It's a subfolder that can't be listed.
  | failed(FsError)          // It can't be examined.

// The entry is among these, though it may have turned out to be a subfolder that can't be listed.
spec fn is_kept(entry: Entry, entries: [Entry]) -> Bool {
  entries.has(entry)
    or (entry.found is :examined(stat) and stat.kind is :folder and any other in entries {
      other.name == entry.name and other.found is :unlisted(same, _) and same == stat
    })
}

// Returns all the entries below `top`. `io.Folder.walk` won't do, since it gives up on a whole
// subfolder if one entry there can't be examined.
pub fn walk(top: io.Folder) -> List<Entry> {
  // The top and each subfolder are listed, and all that's found there is kept.
  claim if succeeds {
    any examine_all(_, prefix, names) returned listed {
      prefix == ""
        and io.Folder.list_names(path: "") returned names
        and listed.all(entry => is_kept(entry, result))
    }
  }

  claim if succeeds {
    every entry in result {
      if entry.found is :examined(stat) and stat.kind is :folder {
        any list(_, subfolder) returned listed {
          subfolder == entry.name and listed.all(below => is_kept(below, result))
        }
      }
    }
  }

  var entries = examine_all(top, "", top.list_names()), at = 0
  while at < entries.size {
    if entries[at].found is :examined(stat) and stat.kind is :folder {
      entries.append(list(top, entries[at].name)) catch e {
        entries[at].found = :unlisted(stat, e.reason)
      }
    }

    at += 1
  }

  entries
}

// The subfolder is opened after it's listed, so that no more than two files are ever open.
fn list(top: io.Folder, subfolder: Str) -> List<Entry> {
  // Unless the subfolder has gone, this returns its entries or else fails.
  claim fails
    or (any examine_all(_, prefix, names) returned listed {
      prefix == "{subfolder}/"
        and io.Folder.list_names(path: subfolder) returned names
        and result == listed
    })
    or io.Folder.list_names failed io.Error { reason: :missing, .. }
    or io.Folder.subfolder failed io.Error { reason: :missing, .. }

  {
    names = top.list_names(subfolder)
    examine_all(top.subfolder(subfolder), "{subfolder}/", names)
  } catch io.Error { reason: :missing, .. } {
    []
  }
}

// `prefix` is the path that leads to `parent`.
fn examine_all(parent: io.Folder, prefix: Str, names: [Text]) -> List<Entry> {
  // A hidden name isn't even looked up, and any other is left out only if it has gone.
  claim before io.Folder.stat(_, name) { not is_hidden(name) }
  claim every name in names {
    name.parts('/').any(part => part.starts_with("."))
      or io.Folder.stat(path: name) returned none
      or result.any(entry => entry.name == "{prefix}{name}")
  }

  claim every io.Folder.stat(_, name) failed e {
    result.has(Entry { name: "{prefix}{name}", found: :failed(e.reason) })
  }

  claim every io.Folder.stat(_, name) returned answer {
    if answer is some(stat) {
      result.has(Entry { name: "{prefix}{name}", found: :examined(stat) })
    }
  }

  var entries = List<Entry>()
  for name in names {
    if is_hidden(name) { continue }
    found: Found = (:examined(parent.stat(name) else continue)) catch e { :failed(e.reason) }
    entries.push(Entry { name: "{prefix}{name}", found })
  }

  entries
}
