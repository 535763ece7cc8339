// Returns the ids of two entries that have the same key. An entry with no key clashes with nothing.
// This runs whenever a meeting is read, so it doesn't compare every pair.
pub fn find_duplicate<Id: Key + Copy, Entry, K: Key + Copy>(
  entries: Map<Id, Entry>,
  key_of: fn(Entry) -> K?,
) -> (Id, Id)? {
  claim if result is some((first, second)) {
    first != second
      and entries.has(first)
      and entries.has(second)
      and key_of(entries[first]) is not none
      and key_of(entries[first]) == key_of(entries[second])
  }

  claim if result is none {
    every id, entry in entries {
      every other_id, other in entries {
        if id != other_id and key_of(entry) is some(key) and key_of(other) is some(other_key) {
          key != other_key
        }
      }
    }
  }

  var owners = Map<K, Id>()
  for id, entry in entries {
    invariant every key, owner in owners {
      entries.has(owner) and not _rest.has(owner) and key_of(entries[owner]) == key
    }

    invariant every seen_id, seen in entries {
      if not _rest.has(seen_id) and key_of(seen) is some(key) { owners.get(key) == seen_id }
    }

    key = key_of(entry) else continue
    if owners.get(key) is some(owner) { return (owner, id) }
    owners[key] = id
  }

  none
}
