// Lemmas about where a search ends, and about the changes that don't move that.

part of index

proof fn Index.hashes_match(self, records: [Record], name: [u8]) {
  claim every at in 0..@links.size {
    if @has_hashes(records) and records[at].field.is_named(name) {
      @links[at].hash == hash_of(@seed, name)
    }
  } by {
    same_hash(@seed, records[at].field.name, name)
  }
}

proof fn same_hash(seed: Seed?, a: [u8], b: [u8]) {
  require names.key(a) == names.key(b)

  claim hash_of(seed, a) == hash_of(seed, b)

  if a.size <= Size.max_items() { names.case_is_ignored(a, b) }
}

// A search goes the same way as long as it passes the same slots, and stops at the same one.
proof fn same_search(
  slots: [u16],
  records: [Record],
  name: [u8],
  new_slots: [u16],
  new_records: [Record],
  new_name: [u8],
  seed: Seed?,
) {
  require slots.size == new_slots.size, names.key(name) == names.key(new_name)
  require every slot in 0..slots.size {
    if has_other_name(slots, records, name, slot) {
      has_other_name(new_slots, new_records, new_name, slot)
    }
  }

  require if slot_of(slots, seed, records, name) is some(slot) {
    not has_other_name(new_slots, new_records, new_name, slot)
  }

  claim slot_of(new_slots, seed, new_records, new_name) == slot_of(slots, seed, records, name)

  same_hash(seed, name, new_name)
  unfold slot_of(slots, seed, records, name)
}

proof fn matching_names_share_a_slot(slots: [u16], seed: Seed?, records: [Record], name: [u8]) {
  claim every at in 0..records.size {
    if records[at].field.is_named(name) {
      slot_of(slots, seed, records, records[at].field.name) == slot_of(slots, seed, records, name)
    }
  } by {
    same_search(slots, records, name, slots, records, records[at].field.name, seed)
  }
}

// If a name has any field, its slot has the last of them.
proof fn slot_has_last(slots: [u16], seed: Seed?, records: [Record], count: Int, name: [u8]) {
  require reaches_all(slots, seed, records, count)

  claim every at in 0..count {
    if records[at].is_named(name) {
      slot_of(slots, seed, records, name) is some(slot)
        and 0 <= slot < slots.size
        and at <= slots[slot] < count
        and records[slots[slot]].is_named(name)
    }
  }

  matching_names_share_a_slot(slots, seed, records, name)
}

// Putting a field in its name's slot makes it reachable, and hides no earlier field or other name.
proof fn slot_is_taken(slots: [u16], seed: Seed?, records: [Record], position: Int, slot: Int) {
  require 0 <= position < min(records.size, max_positions), not records[position].is_removed
  require 0 <= slot < slots.size,
    slot_of(slots, seed, records, records[position].field.name) == slot

  claim every at in 0..records.size {
    if at == position
        or (is_reachable(slots, seed, records, at)
          and (at < position or not records[at].field.is_named(records[position].field.name))) {
      is_reachable(slots.with_item_at(slot, u16(position)), seed, records, at)
    }
  } by {
    name = records[at].field.name
    same_search(slots, records, name, slots.with_item_at(slot, u16(position)), records, name, seed)
  }
}

proof fn ring_begins(links: [Link], new_links: [Link], records: [Record], position: Int) {
  require has_rings(links, records, position), position < min(new_links.size, records.size)
  require every at in 0..position { not records[at].is_named(records[position].field.name) }
  require every at in 0..position { new_links[at].next == links[at].next }
  require new_links[position].next == position

  claim has_rings(new_links, records, position + 1)
}

proof fn ring_gains(links: [Link], new_links: [Link], records: [Record], position: Int, last: Int) {
  require has_rings(links, records, position),
    0 <= last < position < min(new_links.size, records.size)
  require not records[position].is_removed, records[last].is_named(records[position].field.name)
  require every at in last + 1..position { not records[at].is_named(records[position].field.name) }
  require every at in 0..position { at == last or new_links[at].next == links[at].next }
  require new_links[last].next == position, new_links[position].next == links[last].next

  claim has_rings(new_links, records, position + 1)
}

spec fn ends_ring(links: [Link], records: [Record], at: Int) -> Bool {
  0 <= at < min(links.size, records.size) and links[at].next <= at and not records[at].is_removed
}

// A growing table has just the rings that end before `count`.
spec fn has_moved(slots: [u16], seed: Seed?, links: [Link], records: [Record], count: Int) -> Bool {
  (every slot in 0..slots.size {
    slots[slot] == vacant or (slots[slot] < count and ends_ring(links, records, slots[slot]))
  })
    and every at in 0..count {
      if ends_ring(links, records, at) { is_reachable(slots, seed, records, at) }
    }
}

proof fn is_not_moved_yet(
  slots: [u16],
  seed: Seed?,
  links: [Link],
  records: [Record],
  position: Int,
) {
  require has_rings(links, records, links.size), has_moved(slots, seed, links, records, position)
  require ends_ring(links, records, position)

  claim every slot in 0..slots.size {
    slots[slot] == vacant or has_other_name(slots, records, records[position].field.name, slot)
  }
}

proof fn ring_leads_to_last(slots: [u16], seed: Seed?, links: [Link], records: [Record], at: Int) {
  require has_rings(links, records, links.size), has_moved(slots, seed, links, records, links.size)
  require 0 <= at < links.size, not records[at].is_removed
  decreases links.size - at

  claim is_reachable(slots, seed, records, at)

  if links[at].next > at {
    ring_leads_to_last(slots, seed, links, records, links[at].next)
    matching_names_share_a_slot(slots, seed, records, records[at].field.name)
  }
}

// A search only reads the names of the fields that are in slots.
proof fn same_searches(index: Index, records: [Record], new_records: [Record]) {
  require index.is_right(records), index.links.size <= new_records.size
  require every at in 0..index.links.size { new_records[at].field.name == records[at].field.name }

  claim every at in 0..index.links.size {
    slot_of(index.slots, index.seed, new_records, new_records[at].field.name)
      == slot_of(index.slots, index.seed, records, records[at].field.name)
  }
}

// An index stays right if its store gains fields, or changes their values.
pub proof fn Index.ignores_values(self, records: [Record], new_records: [Record]) {
  require @is_right(records), @field_count() <= new_records.size
  require every at in 0..@field_count() {
    new_records[at].field.name == records[at].field.name
      and new_records[at].is_removed == records[at].is_removed
  }

  claim @is_right(new_records)

  same_searches(self, records, new_records)
}

pub proof fn Index.ignores_next_field(self, records: [Record], next: Record, name: [u8]) {
  require @is_right(records)

  claim @has_long_probe(records + [next], name) == @has_long_probe(records, name)
}

pub proof fn Index.has_short_probes(self, records: [Record], name: [u8]) {
  require @is_right(records)

  claim every at in 0..@field_count() {
    if records[at].is_named(name) { not @has_long_probe(records, name) }
  }

  slot_has_last(@slots, @seed, records, @links.size, name)
}

// A field's name is still within its probes once other fields have been removed.
pub proof fn Index.keeps_short_probe(self, records: [Record], new_records: [Record], at: Int) {
  require @is_right(records), 0 <= at < @field_count() <= new_records.size
  require not records[at].is_removed
  require every other in 0..@field_count() {
    new_records[other].field.name == records[other].field.name
  }

  claim not @has_long_probe(new_records, new_records[at].field.name)

  same_searches(self, records, new_records)
}

// An index also stays right if its store removes all the fields of a name.
pub proof fn Index.ignores_removal(self, records: [Record], new_records: [Record], name: [u8]) {
  require @is_right(records), @field_count() <= new_records.size
  require every at in 0..@field_count() {
    new_records[at].field.name == records[at].field.name
      and new_records[at].is_removed == (records[at].is_removed or records[at].is_named(name))
  }

  claim @is_right(new_records)

  same_searches(self, records, new_records)
}

// A name whose ring was removed gets one field back.
proof fn ring_is_restored(
  index: Index,
  new_index: Index,
  records: [Record],
  new_records: [Record],
  first: Int,
  slot: Int,
) {
  require index.is_right(records), 0 <= first < index.links.size, 0 <= slot < index.slots.size
  require records.size == new_records.size, records[first].is_removed
  require every at in 0..records.size {
    new_records[at].field.name == records[at].field.name
      and new_records[at].is_removed == (at != first and records[at].is_removed)
  }

  require every at in 0..records.size { not records[at].is_named(records[first].field.name) }
  require slot_of(index.slots, index.seed, new_records, new_records[first].field.name) == slot
  require new_index.seed == index.seed,
    new_index.slots == index.slots.with_item_at(slot, u16(first))
  require new_index.links
    == index.links.with_item_at(first, Link { ..index.links[first], next: u16(first) })

  claim new_index.is_right(new_records)

  same_searches(index, records, new_records)

  slot_is_taken(index.slots, index.seed, new_records, first, slot)
  prove has_rings(new_index.links, new_records, index.links.size)
}
