// Removes fields, sweeps them out, and brings the index back in step with the store.
//
// These take a map's store and index, and not the map, since they're called while those are out of
// step.

part of headermap

fn is_indexed(store: Store) -> Bool { store.entries.size > max_scanned }

// Returns the position of the next field that has the same name as this one.
inline fn find_next(store: Store, index: Index, position: Size) -> Size? {
  proved require position < store.entries.size,
    not is_indexed(store) or position < index.field_count()

  if is_indexed(store) { return index.find_next(position) }
  store.scan_after(position)
}

// Removes the field at this position and the later ones of its name, and returns how many.
simd fn remove_from(edit store: Store, index: Index, first: Size) -> Size {
  spec before = old store.records

  proved require are_in_step(store, index), first < before.size, not before[first].is_removed
  claim never panics
  claim terminates
  claim are_removed_between(before, store.records, before[first].field.name, first, before.size)
  claim result == (old store).field_count() - store.field_count()

  var next: Size? = first, removed: Size = 0
  while next is some(position) {
    spec name = before[first].field.name

    invariant if next is some(at) { first <= at < before.size and before[at].is_named(name) }
    invariant are_removed_between(before, store.records, name, first, next else before.size)
    invariant removed == (old store).field_count() - store.field_count()
    decreases before.size - (next else before.size)

    next = find_next(store, index, position)
    prove is_first(next, before, name, position + 1)
    store.remove(position)
    removed += 1
  }

  removed
}

// This copies every value, so it has to wait until enough changes have been made to pay for that.
fn sweep(edit store: Store, edit index: Index) {
  proved require store.is_wasteful() or store.entries.size == max_positions
  proved require store.entries.size <= max_positions
  claim live(store.records) == live(old store.records)
  claim store.entries.size == (old store).field_count()
  claim are_in_step(store, index)
  claim never panics
  claim if (old index).is_seeded() { index.is_seeded() }
  claim index.has_seed_of(old index)
    or (last Random.bytes returned drawn and index.is_seeded_by(drawn))

  store.sweep()
  reindex(store, edit index)
}

// Builds the index again, for fields that have new positions.
fn reindex(store: Store, edit index: Index) {
  proved require store.entries.size <= max_positions
  claim are_in_step(store, index)
  claim never panics
  claim if (old index).is_seeded() { index.is_seeded() }
  claim index.has_seed_of(old index)
    or (last Random.bytes returned drawn and index.is_seeded_by(drawn))

  index.forget_fields()
  if is_indexed(store) { index.catch_up(store) }
}
