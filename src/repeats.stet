// Finds the keys that appear more than once. Most of the rules come down to this.

// The key at `again` was first seen at `first`.
pub data Repeat { first: Size, again: Size }

pub fn find<K: Key + Copy>(keys: [K]) -> List<Repeat> {
  // Each repeat is a real one.
  claim every repeat in result {
    repeat.first < repeat.again < keys.size and keys[repeat.first] == keys[repeat.again]
  }

  // It points to the first use of its key.
  claim every repeat in result {
    every earlier in 0..repeat.first { keys[earlier] != keys[repeat.first] }
  }

  // None is missed.
  claim every later in 0..keys.size {
    every earlier in 0..later {
      if keys[earlier] == keys[later] { result.any(repeat => repeat.again == later) }
    }
  }

  var first_seen = Map<K, Size>(), repeats = List<Repeat>()
  for at, key in keys {
    invariant every seen, first in first_seen {
      first < at and keys[first] == seen and every earlier in 0..first { keys[earlier] != seen }
    }

    if first_seen.get(key) is some(first) {
      repeats.push(Repeat { first, again: at })
    } else {
      first_seen[key] = at
    }
  }

  repeats
}

test "each later use of a key points to its first" {
  expect find([5, 6, 5, 5]) == [Repeat { first: 0, again: 2 }, Repeat { first: 0, again: 3 }]
}
