// Judges a file by its name alone. A name here is a path below the watched folder.

// These don't show at the end of a name. `trim_end` would drop form feeds too.
const blanks = ascii_set(" \t\r\n")

// The name without the spaces, tabs, CRs and LFs at its end.
spec fn visible_part(name: [u8]) -> [u8] {
  name[..(name.find_last_where(byte => byte is not (' ' | '\t' | '\r' | '\n')) else -1) + 1]
}

pub spec fn is_nearly_right(name: [u8]) -> Bool {
  lowercase = visible_part(name).lower_ascii()
  not name.ends_with(".domain")
    and (lowercase.ends_with(".domain") or lowercase.ends_with(".domain.txt"))
}

pub fn is_domain_file(name: [u8]) -> Bool { name.ends_with(".domain") }

// Such as east.DOMAIN, `east.domain ` with a stray space, or east.domain.txt as some editors save
// it.
pub fn is_misnamed(name: [u8]) -> Bool {
  claim result == is_nearly_right(name)

  lowercase = name.trim_end_chars(blanks).lower_ascii()
  not is_domain_file(name)
    and (lowercase.ends_with(".domain") or lowercase.ends_with(".domain.txt"))
}

// This covers .git, and the lock and swap files of editors.
pub fn is_hidden(name: [u8]) -> Bool { name.split('/').any(part => part.starts_with(".")) }
