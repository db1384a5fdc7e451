// Makes names as an attacker would who has read the package's source.

import ../internal/names { Seed }

// Returns names whose search starts at this slot in an index of `slot_count` slots. Without a seed,
// they're aimed at the quick hash.
pub fn names_for_slot(slot: Size, slot_count: Size, count: Size, seed: Seed? = none) -> List<Text> {
  var found = List<Text>(), n = 0
  while found.size < count {
    name = "X-{n}"
    hash = if seed is some(known) { names.seeded_hash(known, name) } else { names.quick_hash(name) }
    if hash % u64(slot_count) == u64(slot) { found.push(name) }
    n += 1
  }

  found
}

// Returns a name whose quick hash is 0 in every bit, whatever `n` is. Its second half cancels the
// constant that the hash multiplies by.
pub fn zero_hash_name(n: Size) -> List<u8> {
  concat([n.zero_pad(8), u64(0x243f_6a88_85a3_08d3).le_bytes()])
}
