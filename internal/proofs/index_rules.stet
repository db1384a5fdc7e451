// Says what it means for an index to be right. Only proofs use this.

part of index

// The README's limit. It's kept apart from `max_probes`, so that changing that fails the proofs.
const promised_probes = 16

spec fn hash_of(seed: Seed?, name: [u8]) -> u32 {
  opaque

  // No real name is this long, but a proof's lists have no limit.
  if name.size > Size.max_items() { return 0 }
  u32.wrap(
    if seed is some(known) { names.seeded_hash(known, name) } else { names.quick_hash(name) }
  )
}

pub spec fn Index.is_seeded_by(self, drawn: [u8]) -> Bool {
  drawn.size == 16 and @seed == Seed { low: drawn.load_le64(0), high: drawn.load_le64(8) }
}

pub spec fn Index.has_seed_of(self, other: Index) -> Bool { @seed == other.seed }

// The slot that a search looks at once it has passed this many.
spec fn slot_at(hash: u32, slot_count: Int, passed: Int) -> Int {
  (if passed <= 0 { Int(hash) } else { slot_at(hash, slot_count, passed - 1) + passed })
    & (slot_count - 1)
}

spec fn has_other_name(slots: [u16], records: [Record], name: [u8], slot: Int) -> Bool {
  0 <= slot < slots.size
    and slots[slot] != vacant
    and not (slots[slot] < records.size and records[slots[slot]].field.is_named(name))
}

// How many other names a search passes, if it has passed this many already.
spec fn probe_length(slots: [u16], records: [Record], name: [u8], hash: u32, passed: Int) -> Int {
  require 0 <= passed <= promised_probes
  decreases promised_probes - passed

  claim passed <= result <= promised_probes
  claim every n in passed..result {
    has_other_name(slots, records, name, slot_at(hash, slots.size, n))
  }

  claim result == promised_probes
    or not has_other_name(slots, records, name, slot_at(hash, slots.size, result))

  if passed == promised_probes
      or not has_other_name(slots, records, name, slot_at(hash, slots.size, passed)) {
    return passed
  }

  probe_length(slots, records, name, hash, passed + 1)
}

// The slot where this name is or belongs, or none if other names have all that it may use.
spec fn slot_of(slots: [u16], seed: Seed?, records: [Record], name: [u8]) -> Int? {
  opaque

  claim if result is some(slot) { not has_other_name(slots, records, name, slot) }

  hash = hash_of(seed, name)
  passed = probe_length(slots, records, name, hash, 0)
  if passed == promised_probes { none } else { slot_at(hash, slots.size, passed) }
}

pub spec fn Index.has_long_probe(self, records: [Record], name: [u8]) -> Bool {
  slot_of(@slots, @seed, records, name) is none
}

spec fn Index.has_hashes(self, records: [Record]) -> Bool {
  @links.size <= records.size
    and every at in 0..@links.size { @links[at].hash == hash_of(@seed, records[at].field.name) }
}

// A search for this field's name ends at the field, or at a later one of that name.
spec fn is_reachable(slots: [u16], seed: Seed?, records: [Record], at: Int) -> Bool {
  0 <= at < records.size
    and slot_of(slots, seed, records, records[at].field.name) is some(slot)
    and 0 <= slot < slots.size
    and slots[slot] != vacant
    and at <= slots[slot] < records.size
    and not records[slots[slot]].is_removed
}

// The slots lead to each of the first `count` fields, and to no others.
spec fn reaches_all(slots: [u16], seed: Seed?, records: [Record], count: Int) -> Bool {
  0 <= count <= min(records.size, max_positions)
    and (every slot in 0..slots.size { slots[slot] == vacant or slots[slot] < count })
    and every at in 0..count {
      records[at].is_removed or is_reachable(slots, seed, records, at)
    }
}

// `next` is the following field of this one's name, or the first if this is the last.
spec fn is_next_in_ring(records: [Record], count: Int, at: Int, next: Int) -> Bool {
  0 <= at < count
    and 0 <= next < count
    and count <= records.size
    and records[next].is_named(records[at].field.name)
    and every other in 0..count {
      if records[other].is_named(records[at].field.name) {
        if next > at { other <= at or other >= next } else { next <= other <= at }
      }
    }
}

spec fn has_rings(links: [Link], records: [Record], count: Int) -> Bool {
  0 <= count <= min(links.size, records.size) and every at in 0..count {
    records[at].is_removed or is_next_in_ring(records, count, at, links[at].next)
  }
}

spec fn Index.has_placed(self, records: [Record], count: Int) -> Bool {
  reaches_all(@slots, @seed, records, count) and has_rings(@links, records, count)
}

// How many of a store's fields the index has been given.
pub spec fn Index.field_count(self) -> Int { @links.size }

// The index is right about all the fields that it has been given.
pub spec fn Index.is_right(self, records: [Record]) -> Bool {
  @has_hashes(records) and @has_placed(records, @links.size)
}
