// Finds a name in a short list, which has no index, by a one-byte tag for each field.

part of store

import masks

// Up to this many fields can be scanned, which is more than almost any honest message has.
pub const max_scanned = 48

// Records the tag of a field that has been given this position, if a scan could reach it there.
inline fn keep_tag(edit tags: [u8], position: Size, name: [u8]) {
  if position < max_scanned { tags[position] = names.tag(name) }
}

// Returns the position of the first field with this name. It compares all the tags at once, and
// then only the names whose tags match.
pub inline fn Store.scan(self, name: [u8]) -> Size? {
  require @entries.size <= max_scanned

  claim is_first(result, @records, name, 0)

  proof @tags_match(name)
  @first_named(name, @tagged(names.tag(name)))
}

// Returns the position of the next field that has the same name as this one.
pub inline fn Store.scan_after(self, position: Size) -> Size? {
  require position < @entries.size <= max_scanned

  claim is_first(result, @records, @records[position].field.name, position + 1)

  later = @tagged(@tags[position]) & (~u64(1) <<% position)
  proof @tags_match(@records[position].field.name)
  proof later_bits(@tagged(@tags[position]), position)
  if later == 0 { none } else { @search(@name(position), later) }
}

// Says whether `found` is the first of these positions that has this name.
spec fn Store.is_first_among(self, found: Size?, name: [u8], positions: u64) -> Bool {
  end = found else @records.size
  (found is none
      or (end < @records.size and has_bit(positions, end) and @records[end].is_named(name)))
    and every at in 0..end {
      not has_bit(positions, at) or not @records[at].is_named(name)
    }
}

// The first of these positions is nearly always the one, so the loop is kept out of the way.
inline fn Store.first_named(self, name: [u8], positions: u64) -> Size? {
  proved require every at in @records.size..64 { not has_bit(positions, at) }
  claim @is_first_among(result, name, positions)

  if positions == 0 { return none }
  position = masks.first_set_bit(positions)
  if @is_named(position, name) {
    position
  } else {
    @search(name, masks.clear_first_set_bit(positions))
  }
}

inline fn Store.is_named(self, position: Int, name: [u8]) -> Bool {
  claim 0 <= position < @records.size and result == @records[position].is_named(name)

  not @is_removed(position) and @has_name(position, name)
}

fn Store.search(self, name: [u8], positions: u64) -> Size? {
  proved require every at in @records.size..64 { not has_bit(positions, at) }
  claim @is_first_among(result, name, positions)
  claim names.are_same.calls.size <= max(@records.size - masks.first_set_bit(positions), 0)
  claim never panics

  var candidates = positions
  spec var done = 0
  while candidates != 0 {
    invariant 0 <= done <= @records.size
    invariant names.are_same.calls.size <= max(done - masks.first_set_bit(positions), 0)
    invariant every at in 0..64 {
      has_bit(candidates, at) == (at >= done and has_bit(positions, at))
    }

    invariant every at in 0..done {
      not has_bit(positions, at) or not @records[at].is_named(name)
    }

    position = masks.first_set_bit(candidates)
    if @is_named(position, name) { return position }
    candidates = masks.clear_first_set_bit(candidates)
    spec done = position + 1
  }

  none
}

// Returns a bit for each position that has this tag.
inline fn Store.tagged(self, tag: u8) -> u64 {
  require @entries.size <= max_scanned

  claim every at in 0..64 {
    has_bit(result, at) == (at < @entries.size and @tags[at] == tag)
  }

  early = masks.bitmask_x32(k => @tags[k] == tag)
  late = masks.bitmask_x16(k => @tags[32 + k] == tag)
  (u64(early) | (u64(late) << 32)) & ((u64(1) << @entries.size) - 1)
}
