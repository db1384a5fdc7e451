// Says what it means for an index to be right. Only proofs use this.

part of index

spec fn hash_of(seed: Seed?, name: [u8]) -> u32 {
  opaque

  u32.wrap(
    if seed is some(known) { names.seeded_hash(known, name) } else { names.quick_hash(name) }
  )
}

// The slot that a search looks at once it has passed this many.
spec fn slot_at(hash: u32, slot_count: Int, passed: Int) -> Int {
  (if passed <= 0 { Int(hash) } else { slot_at(hash, slot_count, passed - 1) + passed })
    & (slot_count - 1)
}

spec fn has_other_name(slots: [u16], records: [Record], name: [u8], slot: Int) -> Bool {
  0 <= slot < slots.size
    and slots[slot] != vacant
    and not (slots[slot] < records.size and records[slots[slot]].line.is_named(name))
}

// How many other names a search passes, if it has passed this many already.
spec fn probe_length(slots: [u16], records: [Record], name: [u8], hash: u32, passed: Int) -> Int {
  require 0 <= passed <= max_probes
  decreases max_probes - passed

  claim passed <= result <= max_probes
  claim every n in passed..result {
    has_other_name(slots, records, name, slot_at(hash, slots.size, n))
  }

  claim result == max_probes
    or not has_other_name(slots, records, name, slot_at(hash, slots.size, result))

  if passed == max_probes
      or not has_other_name(slots, records, name, slot_at(hash, slots.size, passed)) {
    return passed
  }

  probe_length(slots, records, name, hash, passed + 1)
}

// The slot where this name is or belongs, or none if other names have all that it may use.
spec fn slot_of(slots: [u16], seed: Seed?, records: [Record], name: [u8]) -> Int? {
  opaque

  hash = hash_of(seed, name)
  passed = probe_length(slots, records, name, hash, 0)
  if passed == max_probes { none } else { slot_at(hash, slots.size, passed) }
}

spec fn Index.has_hashes(self, records: [Record]) -> Bool {
  @links.size <= records.size
    and every at in 0..@links.size { @links[at].hash == hash_of(@seed, records[at].line.name) }
}
