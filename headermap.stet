// A map for message headers. Names match whatever their ASCII case, but keep their spelling and
// their order, and a repeated field keeps all its values. If names collide suspiciously often, the
// map switches to a hash with a random seed.
//
// This file has the map, its lookups and its changes. The rest of its calls are in the parts.

pub module

part iterators, reader, writer, internal/upkeep
part internal/proofs/map_rules, internal/proofs/reader_rules
part internal/proofs/lemmas/map, internal/proofs/lemmas/reader
part internal/proofs/lemmas/read_back

import ./index { Index, is_sized_for, max_positions }
import ./internal/names
import ./internal/store { Store, max_scanned }

// The most fields that a map can hold. It's half of what a sixteen-bit slot can refer to, which
// leaves room for removed fields to be swept out in batches.
pub const max_fields = 1 << 15

// A limit that the caller chooses: a line's width, or a block's most bytes or fields. It may be 0,
// and unlike a Size it may be as large as any Int.
pub type Limit = Int where it >= 0

// A map may always keep this many bytes for its next message.
const always_kept = 8192

pub type HeaderMap { store: Store, index: Index, largest_footprint: Int = 0 }
  claim are_in_step(@store, @index)
  claim every pub method except [clear] {
    if (old self).is_seeded() { @is_seeded() }
  }
  // Nothing but a new draw replaces a seed, so a sweep can't leave one that an attacker knows.
  claim every pub method except [clear] {
    @index.has_seed_of(old @index)
      or (last Random.bytes returned drawn and @index.is_seeded_by(drawn))
  }
  // Whatever a name collides with, no call grows an index that has four slots for each field.
  claim every pub method {
    if (old self).has_spare_slots() { @index_slots() <= (old self).index_slots() }
  }

pub data Full {}

Full is Shown {
  fn text(self) -> Text { "a message can't have more than {max_fields} headers" }
}

// Returns an empty map, which has allocated nothing yet.
pub fn HeaderMap.new() -> HeaderMap {
  claim result.contents().size == 0 and not result.is_seeded()

  HeaderMap { store: Store.new(), index: Index.new() }
}

// Returns the number of fields. A repeated field counts once for each value.
pub fn HeaderMap.size(self) -> Size {
  claim result == @contents().size

  @store.field_count()
}

pub fn HeaderMap.is_empty(self) -> Bool {
  claim result == (@contents().size == 0)

  @size() == 0
}

// Says whether names have collided so often that the map changed its hash. That's almost certainly
// an attack, which has failed, but which you may want to log.
pub fn HeaderMap.is_seeded(self) -> Bool { @index.is_seeded() }

// Returns the number of two-byte slots in the index, which is 0 while the list is short.
pub fn HeaderMap.index_slots(self) -> Size { @index.slot_count() }

pub simd fn HeaderMap.has(self, name: [u8]) -> Bool {
  claim result == (values_of(@contents(), name).size > 0)
  claim names.are_same.calls.size <= @max_comparisons()
  claim never panics
  claim terminates

  @find_first(name) is not none
}

// Returns the first value of the fields with this name.
pub simd fn HeaderMap.get(self, name: [u8]) -> [u8]? {
  from self

  claim result == values_of(@contents(), name).first()
  claim names.are_same.calls.size <= @max_comparisons()
  claim never panics
  claim terminates

  @store.value(try @find_first(name))
}

inline fn HeaderMap.find_first(self, name: [u8]) -> Size? {
  claim is_first(result, @store.records, name, 0)
  claim names.are_same.calls.size <= @max_comparisons()
  claim never panics
  claim values_from(@store.records, name, result) == values_of(@contents(), name)

  first = if is_indexed(@store) { @index.find_first(@store, name) } else { @store.scan(name) }
  proof model.first_value(first, @store.records, name, 0)
  first
}

// Adds a field at the end, and keeps any others of that name.
pub simd fn HeaderMap.append(edit self, name: [u8], value: [u8]) fails Full uses Random {
  claim never panics
  claim fails == ((old self).size() >= max_fields)
  claim if fails { identical(self, old self) }
  claim if succeeds {
    @contents() == (old self).contents() + [Line { name, value }]
  }

  // Unless the index is due to grow or be swept, a long probe reseeds it and nothing else does.
  claim if (old self).size() < max_fields
      and (old self).has_spare_slots()
      and old @store.entries.size < max_positions {
    if (old self).has_long_probe(name) {
      Random.bytes called and @is_seeded()
    } else {
      Random.bytes never called and @is_seeded() == (old self).is_seeded()
    }
  }

  if not @store.is_ready_for(name.size, value.size) { return @append_slowly(name, value) }
  @store.push_quickly(name, value)
}

// Handles a long list, an unusual field or a buffer that has to grow.
simd fn HeaderMap.append_slowly(edit self, name: [u8], value: [u8]) fails Full uses Random {
  claim never panics

  if @size() >= max_fields { fail Full {} }
  if @store.entries.size == max_positions { sweep(edit @store, edit @index) }
  spec before = @store.records
  @store.push(name, value)
  proof @index.ignores_values(before, @store.records)
  proof @index.ignores_next_field(before, Record { field: Line { name, value } }, name)
  if is_indexed(@store) { @index.add_last(@store, name) }
}

// Makes this the name's only value. The first field of that name keeps its place and its spelling,
// and the others are removed. If there's none, one is added at the end.
pub simd fn HeaderMap.set(edit self, name: [u8], value: [u8]) fails Full uses Random {
  claim never panics
  claim if fails { identical(self, old self) }
  claim fails
    == ((old self).size() >= max_fields and values_of((old self).contents(), name).size == 0)
  claim if succeeds {
    @contents() == with_only_value((old self).contents(), name, value)
  }

  claim if values_of((old self).contents(), name).size > 0 {
    @index_slots() <= (old self).index_slots()
  }

  first = @find_first(name) else return @append(name, value)

  next = find_next(@store, @index, first)
  prove is_first(next, @store.records, name, first + 1)
  if next is some(second) {
    _ = remove_from(edit @store, @index, second)
    proof @index.ignores_removal(
      old @store.records,
      @store.records.with_item_at(first, Record { ..@store.records[first], is_removed: true }),
      name,
    )
    if is_indexed(@store) {
      proof @index.keeps_short_probe(old @store.records, @store.records, first)
      @index.forget_repeats(@store, first)
    }
  }

  spec without_repeats = @store.records
  prove are_removed_between(
    old @store.records,
    without_repeats,
    name,
    first + 1,
    without_repeats.size,
  )
  @store.replace_value(first, value)
  proof @index.ignores_values(without_repeats, @store.records)
  proof model.name_is_set(old @store.records, without_repeats, @store.records, first, name, value)
  if @store.is_wasteful() { sweep(edit @store, edit @index) }
}

// Removes every field with this name, and returns how many there were.
pub simd fn HeaderMap.remove(edit self, name: [u8]) -> ignorable Size uses Random {
  claim never panics
  claim @contents() == without_name((old self).contents(), name)
  claim result == values_of((old self).contents(), name).size
  claim @index_slots() <= (old self).index_slots()

  first = @find_first(name) else return 0
  removed = remove_from(edit @store, @index, first)
  proof @index.ignores_removal(old @store.records, @store.records, name)
  proof model.name_is_removed(old @store.records, @store.records, name)
  if @store.is_wasteful() { sweep(edit @store, edit @index) }
  removed
}

// Removes each field for which `keep` returns false.
pub fn HeaderMap.retain(edit self, keep: fn(Field) -> Bool) uses Random {
  claim never panics
  claim @contents()
    == (old self).contents().filter(field => keep(Field { name: field.name, value: field.value }))
  claim @index_slots() <= (old self).index_slots()

  size_before = @size()
  for position in 0..@store.entries.size {
    spec before = old @store.records

    invariant @store.records.size == before.size and @store.field_count() <= size_before
    invariant every at in position..before.size { @store.records[at] == before[at] }
    invariant @store.field_count() < size_before or @store.records == before
    invariant live(@store.records[..position])
      == live(before[..position])
        .filter(field => keep(Field { name: field.name, value: field.value }))

    spec done = @store.records[..position]
    proof model.live_step(before, position)
    proof model.live_step(@store.records, position)
    if @store.is_removed(position) { continue }
    if not keep(field_at(@store, position)) { @store.remove(position) }
    prove @store.records[..position] == done
    proof model.live_step(@store.records, position)
  }

  if @store.is_wasteful() {
    sweep(edit @store, edit @index)
  } else if is_indexed(@store) and @store.field_count() < size_before {
    // The index can't hold a name that has lost only some of its fields, so this can't wait.
    @store.renumber()
    reindex(@store, edit @index)
  }
}

// Removes every field and forgets any seed, but keeps the memory for the next message. What a huge
// message took is given back once a much smaller one has been cleared.
pub fn HeaderMap.clear(edit self) {
  claim never panics
  claim @contents().size == 0 and not @is_seeded()

  if @is_bloated() {
    self = HeaderMap.new()
    return
  }

  @largest_footprint = max(@largest_footprint, @footprint())
  @store.clear()
  @index.clear()
}

// Says whether an earlier message has left it with far more memory than this one needs.
fn HeaderMap.is_bloated(self) -> Bool { @largest_footprint > max(always_kept, 4 * @footprint()) }

fn HeaderMap.footprint(self) -> Int { @store.footprint() + @index.footprint() }
