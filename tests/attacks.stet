// Makes names as an attacker would who has read the package's source.

import ../internal/names { Seed }

// Returns names whose search starts at this slot in an index of `slot_count` slots. Without a seed,
// they're aimed at the quick hash.
pub fn names_for_slot(slot: Size, slot_count: Size, count: Size, seed: Seed? = none) -> List<Text> {
  var found = List<Text>(), n = 0
  while found.size < count {
    name = "X-{n}"
    hash = if seed is some(known) { names.seeded_hash(known, name) } else { names.quick_hash(name) }
    if hash % u64(slot_count) == u64(slot) { found.push(name) }
    n += 1
  }

  found
}
