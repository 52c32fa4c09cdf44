// Sorts keys into groups, by how they begin and end.

import ./shares { Count }

// Keys that have `places` of their own, and their own overflow. An empty prefix or suffix matches
// every key.
pub data Group { prefix: Text = "", suffix: Text = "", places: Count }

// The prefix and the suffix may overlap in the key. This must share no code with `find`.
pub spec fn Group.matches(self, key: Str) -> Bool {
  appears_at(key.bytes, @prefix.bytes, 0)
    and appears_at(key.bytes, @suffix.bytes, key.size - @suffix.size)
}

// The position of the first group that matches the key.
pub fn find(groups: [Group], key: Str) -> Size? {
  claim match result {
    some(position) => {
      position < groups.size
        and groups[position].matches(key)
        and every earlier in groups[..position] { not earlier.matches(key) }
    }
    none => every group in groups { not group.matches(key) }
  }

  groups.find_where(group => key.starts_with(group.prefix) and key.ends_with(group.suffix))
}
