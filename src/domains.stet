// What a domain file describes. Each part remembers where it was written, for error messages.

pub type Level = Int where 0 <= it <= 7

// `file` is a path below the watched folder. Lines are counted from 1.
pub data Place { file: Text, line: Int }

pub fn Place.text(self) -> Text { "{@file}:{@line}" }

pub data Domain { place: Place, name: Text, level: Level, associations: List<Association> = [] }

pub data Association {
  line: Int,
  name: Text,
  service: Text,
  // The domain whose association on the same service encloses this one, if the file says so.
  inside: Text? = none,
  endpoints: List<Endpoint> = [],
}

// The ID is kept as it was written. One that's out of range breaks a rule, but the file still
// parses, so its other mistakes are reported too.
pub data Endpoint { line: Int, id: Int }
