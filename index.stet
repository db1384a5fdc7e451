// Finds a Store's fields by name, through an open-addressed table of sixteen-bit slots.
//
// The table's size depends only on the number of fields, and it's always mostly vacant. So a long
// probe can only mean that the hash is failing, and the remedy is a new hash and never more slots.
//
// Users can't import this. It's beside headermap.stet so that a function with a `proved require`
// can be `internal`. If one were `pub`, every user would have to prove the whole index again.

part internal/proofs/index_rules, internal/proofs/lemmas/index

import ./internal/names { Seed }
import ./internal/proofs/model { Line, Record, is_first }
import ./internal/store { Store }

// A slot holds this, or else the position of the last field that has some name.
const vacant: u16 = 0xffff

// How many positions a slot can refer to.
pub const max_positions = Int(vacant)

// At least three slots in four are vacant, which keeps most searches to one probe.
const slots_per_field = 4

// No name is ever placed further along than this, so no search has to look further. With so many
// slots vacant, an honest name almost never comes close.
const max_probes = 16

// The fields that share a name form a ring, in order, and the last leads back to the first. So one
// slot reaches both ends. Either all of a ring's fields have been removed or none has. A removed
// ring keeps its slot for the name to use again, since other names may have probed past it.
data Link { hash: u32, next: u16 }

// What a slot and a Link take in memory.
const slot_bytes = 2
const link_bytes = 8

// There's a link for each of the store's entries, at the same position. There's no seed until
// the quick hash has failed.
pub type Index { slots: List<u16> = [], links: List<Link> = [], seed: Seed? = none }

pub fn Index.new() -> Index { Index {} }

pub fn Index.slot_count(self) -> Size { @slots.size }

// Returns how many bytes of memory are in use.
pub fn Index.footprint(self) -> Int { @slots.size * slot_bytes + @links.size * link_bytes }

pub fn Index.is_seeded(self) -> Bool { @seed is not none }

pub simd fn Index.find_first(self, store: Store, name: [u8]) -> Size? {
  claim probe.calls.size <= 2 and names.are_same.calls.size <= promised_probes + 1
  claim if @is_right(store.records) and @field_count() == store.entries.size {
    is_first(result, store.records, name, 0)
  }

  proof if @is_right(store.records) {
    slot_has_last(@slots, @seed, store.records, @links.size, name)
  }

  last = @slots[try @slot_for(store, name, @hash(name))]
  if last == vacant or store.is_removed(last) { none } else { Size(@links[last].next) }
}

internal fn Index.find_next(self, position: Size) -> Size? {
  proved require position < @field_count()
  claim never panics

  next = Size(@links[position].next)
  if next > position { next } else { none }
}

// Adds the store's newest field. Its name is hashed from the caller's copy, since bytes that have
// just been stored in pieces are slow to read.
internal inline fn Index.add_last(edit self, store: Store, name: [u8]) {
  proved require store.records.last() is some(last)
    and last == Record { field: Line { ..last.field, name } }
  proved require @is_right(store.records), store.entries.size <= max_positions
  claim never panics
  claim @is_right(store.records) and @field_count() == store.entries.size
  claim if old @links.size + 1 == store.entries.size and 4 * store.entries.size <= old @slots.size {
    if (old self).has_long_probe(store.records, name) {
      Random.bytes called and @is_seeded()
    } else {
      Random.bytes never called and @is_seeded() == (old self).is_seeded()
    }
  }

  position = @links.size
  if position + 1 != store.entries.size or store.entries.size * slots_per_field > @slots.size {
    return @catch_up(store)
  }

  hash = @hash(name)
  @links.push(Link { hash, next: u16(position) })
  if not @place(store, position, name, hash) { @reseed(store) }
}

// Adds the fields that the store has gained since the last call.
internal simd fn Index.catch_up(edit self, store: Store) {
  // Only the number of fields decides the size, and the result is between 1/8 and 1/4 full.
  spec count = store.entries.size

  proved require @is_right(store.records), store.entries.size <= max_positions
  claim never panics
  claim @is_right(store.records) and @field_count() == store.entries.size
  claim if (old self).is_seeded() { @is_seeded() }
  claim if 4 * count <= old @slots.size {
    @slots.size == old @slots.size
  } else {
    is_sized_for(@slots.size, count)
  }

  var is_placed = store.entries.size * slots_per_field <= @slots.size or @grow(store)
  for position in @links.size..store.entries.size {
    invariant @links.size == position and @has_hashes(store.records)
    invariant if is_placed { @has_placed(store.records, position) }

    name = store.name(position)
    hash = @hash(name)
    @links.push(Link { hash, next: u16(position) })
    is_placed = is_placed and (store.is_removed(position) or @place(store, position, name, hash))
  }

  if not is_placed { @reseed(store) }
}

// Makes this field, which is the first of its name, the only one in its ring.
internal fn Index.forget_repeats(edit self, store: Store, first: Size) {
  // The ring's other fields are removed already, so the index would be right if this one were too.
  proved require first < @field_count() == store.entries.size, not store.records[first].is_removed
  proved require @is_right(store.records.with_item_at(first, Record {
    ..store.records[first],
    is_removed: true,
  }))

  proved require every at in 0..store.records.size {
    at == first or not store.records[at].is_named(store.records[first].field.name)
  }

  proved require not @has_long_probe(store.records, store.records[first].field.name)
  proved require @slot_count() > 0
  claim never panics
  claim @is_right(store.records) and @field_count() == store.entries.size

  // The search for a proof is much longer without these steps.
  name = store.name(first)
  prove @has_hashes(store.records) and @links[first].hash == hash_of(@seed, name)
  prove slot_of(@slots, @seed, store.records, name) is not none
  found = @slot_for(store, name, @links[first].hash)
  prove found is not none
  slot = found else panic("every ring has a slot")

  // Without this, only the longer search proves that the writes are in range.
  prove slot < @slots.size and first < min(@links.size, max_positions)
  @slots[slot] = u16(first)
  @links[first].next = u16(first)
  proof ring_is_restored(
    old self,
    self,
    store.records.with_item_at(first, Record { ..store.records[first], is_removed: true }),
    store.records,
    first,
    slot,
  )
}

// Forgets every field, but keeps the seed, since the names that called for it may come back.
pub fn Index.forget_fields(edit self) { self = Index { seed: @seed } }

// Goes back to how it began, but keeps its memory.
pub fn Index.clear(edit self) {
  @slots.clear()
  @links.clear()
  @seed = none
}

// Only one power of two fits any count.
pub spec fn is_sized_for(slot_count: Int, field_count: Int) -> Bool {
  4 * field_count <= slot_count < 8 * field_count and any bits in 0..19 { slot_count == 1 << bits }
}

// Returns the smallest power of two that has room for this many fields.
fn slots_for(field_count: Size) -> Size {
  require 0 < field_count <= max_positions

  claim is_sized_for(result, field_count)

  1 << (field_count * slots_per_field - 1).bit_width()
}

// Rebuilds the table in the slots that it has. A seed almost never fails, but if one does, the next
// is independent of it.
fn Index.reseed(edit self, store: Store) {
  proved require @links.size <= min(store.records.size, max_positions)
  proved require @slots.size > 0
  claim never panics
  claim @is_seeded() and @slots.size == old @slots.size
  claim last Random.bytes returned drawn and @is_seeded_by(drawn)
  claim @is_right(store.records) and @links.size == old @links.size

  loop {
    random = Random.bytes(16)
    @seed = Seed { low: random.load_le64(0), high: random.load_le64(8) }
    for position in 0..@links.size {
      invariant every at in 0..position {
        @links[at].hash == hash_of(@seed, store.records[at].field.name)
      }

      @links[position].hash = @hash(store.name(position))
    }

    @slots.fill(vacant)
    if @place_all(store) { return }
  }
}

inline fn Index.hash(self, name: [u8]) -> u32 {
  claim result == hash_of(@seed, name)

  u32.wrap(if @seed is some(seed) { names.seeded_hash(seed, name) } else { names.quick_hash(name) })
}

// Returns the slot that has this name, or else the vacant one where it belongs. Returns none if all
// the slots that it may have are taken by other names.
inline fn Index.slot_for(self, store: Store, name: [u8], hash: u32) -> Size? {
  claim if @has_hashes(store.records) and hash == hash_of(@seed, name) {
    result == slot_of(@slots, @seed, store.records, name)
  }

  proof @hashes_match(store.records, name)

  // The first name that has this hash is nearly always the one.
  slot = try probe(@slots, hash, last => @links[last].hash == hash)
  if @slots[slot] == vacant or store.has_name(@slots[slot], name) { return slot }
  @slot_among_collisions(store, name, hash)
}

fn Index.slot_among_collisions(self, store: Store, name: [u8], hash: u32) -> Size? {
  claim if @has_hashes(store.records) and hash == hash_of(@seed, name) {
    result == slot_of(@slots, @seed, store.records, name)
  }

  proof @hashes_match(store.records, name)
  found = probe(@slots, hash, last => @links[last].hash == hash and store.has_name(last, name))
  prove if found is some(slot) { not has_other_name(@slots, store.records, name, slot) }
  found
}

// Returns the first slot for this hash that's vacant or holds a wanted position.
inline fn probe(slots: [u16], hash: u32, is_wanted: fn(u16) -> Bool) -> Size? {
  mask = slots.size - 1
  var slot = Int(hash) & mask
  for step in 1..=max_probes {
    invariant slot == slot_at(hash, slots.size, step - 1)
    invariant every n in 0..step - 1 {
      slots.get(slot_at(hash, slots.size, n)) is some(last)
        and last != vacant
        and not is_wanted(last)
    }

    if slots[slot] == vacant or is_wanted(slots[slot]) { return slot }

    // Steps that get longer keep neighboring names from merging into one long run.
    slot = (slot + step) & mask
  }

  none
}

// Moves each ring to a larger table. No two have the same name, so no names are compared. Stops and
// returns false if one would take too many probes.
fn Index.grow(edit self, store: Store) -> Bool {
  proved require @is_right(store.records)
  proved require 0 < store.entries.size <= max_positions
  claim never panics
  claim is_sized_for(@slots.size, store.entries.size)
  claim if result { @is_right(store.records) }

  @slots.clear()
  @slots.grow_to(slots_for(store.entries.size), vacant)
  for position, link in @links {
    // Each ring that has ended is in the new table, so none there has this field's name.
    invariant has_moved(@slots, @seed, @links, store.records, position)

    is_last = link.next <= position
    if not is_last or store.is_removed(position) { continue }
    slot = probe(@slots, link.hash, _ => false) else return false
    proof is_not_moved_yet(@slots, @seed, @links, store.records, position)
    prove slot_of(@slots, @seed, store.records, store.records[position].field.name) == slot
    proof slot_is_taken(@slots, @seed, store.records, position, slot)
    @slots[slot] = u16(position)
  }

  prove every at in 0..@links.size {
    if not store.records[at].is_removed { is_reachable(@slots, @seed, store.records, at) }
  } by {
    ring_leads_to_last(@slots, @seed, @links, store.records, at)
  }

  true
}

// Puts a field at the end of its name's ring. Returns false if that would take too many probes.
inline fn Index.place(edit self, store: Store, position: Size, name: [u8], hash: u32) -> Bool {
  proved require @has_hashes(store.records), @has_placed(store.records, position)
  proved require position < min(@links.size, max_positions), not store.records[position].is_removed
  proved require name == store.records[position].field.name, hash == hash_of(@seed, name)
  proved require @slots.size > 0
  claim never panics
  claim result == (slot_of(old @slots, @seed, store.records, name) is not none)
  claim @has_hashes(store.records) and @links.size == old @links.size
  claim if result { @has_placed(store.records, position + 1) }

  slot = @slot_for(store, name, hash) else return false
  last = replace(edit @slots[slot], u16(position))
  if last == vacant or store.is_removed(last) {
    @links[position].next = u16(position)
  } else {
    @links[position].next = replace(edit @links[last].next, u16(position))
  }

  proof slot_is_taken(old @slots, @seed, store.records, position, slot)
  proof slot_has_last(old @slots, @seed, store.records, position, name)
  proof if last == vacant or store.records[last].is_removed {
    ring_begins(old @links, @links, store.records, position)
  } else {
    ring_gains(old @links, @links, store.records, position, last)
  }

  prove reaches_all(@slots, @seed, store.records, position + 1)
  true
}

// Puts every field in an empty table. Stops and returns false if one would take too many probes.
fn Index.place_all(edit self, store: Store) -> Bool {
  proved require @has_hashes(store.records),
    @has_placed(store.records, 0),
    @links.size <= max_positions
  proved require @slots.size > 0
  claim never panics
  claim @links.size == old @links.size
  claim if result { @is_right(store.records) }

  for position in 0..@links.size {
    // The table and the rings are right for the fields so far. Later links are stale until then.
    invariant @has_hashes(store.records) and @has_placed(store.records, position)

    if store.is_removed(position) { continue }
    if not @place(store, position, store.name(position), @links[position].hash) { return false }
  }

  true
}
