// Keeps a message's fields in order, with all their names and values in one buffer.
//
// A removed field stays where it is until the next sweep, so that removing one doesn't move the
// rest.

import masks
import ./names

// Up to this many fields can be scanned, which is more than almost any honest message has.
pub const max_scanned = 48

// Where a field is in the buffer. Its value comes straight after its name. A removed field has no
// end, but its name can still be read.
pub data Entry { start: Size, value_start: Size, end: Size? }

// What an Entry takes in memory.
const entry_bytes = 25

// A field's position is its place in `entries`. The two counts leave out removed fields.
pub type Store {
  bytes: List<u8> = [],
  pub readonly entries: List<Entry> = [],
  tags: [u8; max_scanned] = [0; max_scanned],
  pub readonly field_count: Size = 0,
  byte_count: Size = 0,
}

pub fn Store.new() -> Store { Store {} }

pub inline fn Store.is_removed(self, position: Int) -> Bool { @entries[position].end is none }

pub inline fn Store.name(self, position: Int) -> [u8] {
  entry = @entries[position]
  @bytes[entry.start..entry.value_start]
}

// Returns none if the field has been removed.
pub inline fn Store.value(self, position: Int) -> [u8]? {
  entry = @entries[position]
  @bytes[entry.value_start..try entry.end]
}

pub fn Store.push(edit self, name: [u8], value: [u8]) {
  if @entries.is_empty() { @reserve_for_short_list() }
  if @entries.size < max_scanned { @tags[@entries.size] = names.tag(name) }
  start = @bytes.size
  @bytes.extend(name)
  value_start = @bytes.size
  @bytes.extend(value)
  @entries.push(Entry { start, value_start, end: @bytes.size })
  @field_count += 1
  @byte_count += name.size + value.size
}

// An ordinary message then takes two allocations, instead of growing both lists several times.
fn Store.reserve_for_short_list(edit self) {
  @bytes.reserve(512)
  @entries.reserve(16)
}

// Returns the position of the first field with this name, from `start` on. It compares all the tags
// at once, and then only the names whose tags match.
pub fn Store.scan(self, name: [u8], start: Size) -> Size? {
  require start <= @entries.size <= max_scanned

  tag = names.tag(name)
  in_range = (u64(1) << @entries.size) - (u64(1) << start)
  early = masks.bitmask_x32(k => @tags[k] == tag)
  late = masks.bitmask_x16(k => @tags[32 + k] == tag)
  var candidates = (u64(early) | (u64(late) << 32)) & in_range
  while candidates != 0 {
    position = masks.first_set_bit(candidates)
    if names.are_same(@name(position), name) and not @is_removed(position) { return position }
    candidates = masks.clear_first_set_bit(candidates)
  }

  none
}

// Gives a field a new value. If that doesn't fit, the field's bytes move to the end of the buffer,
// but its position stays the same.
pub fn Store.replace_value(edit self, position: Size, value: [u8]) {
  edit entry = @entries[position]
  old_size = (entry.end else panic("a removed field has no value to replace")) - entry.value_start
  if value.size > old_size {
    name_size = entry.value_start - entry.start
    start = @bytes.size
    @bytes.grow_by(name_size + value.size, 0)
    @bytes.copy_items(entry.start, start, name_size)
    entry.start = start
    entry.value_start = start + name_size
  }

  end = entry.value_start + value.size
  @bytes[entry.value_start..end].copy_from(value)
  entry.end = end
  @byte_count += value.size - old_size
}

pub fn Store.remove(edit self, position: Size) {
  edit entry = @entries[position]
  end = entry.end.take() else panic("a field is only removed once")
  @field_count -= 1
  @byte_count -= end - entry.start
}

// Says whether over half of the memory in use is left over from old fields. A sweep then costs no
// more than the changes that led to it.
pub fn Store.is_wasteful(self) -> Bool {
  @bytes.size + @entries.size * entry_bytes > 2 * (@byte_count + @field_count * entry_bytes)
}

// Drops all that's left of old fields, which gives the others new positions.
pub fn Store.sweep(edit self) {
  var swept = Store {}
  swept.bytes.reserve(@byte_count)
  swept.entries.reserve(@field_count)
  for position in 0..@entries.size {
    if @value(position) is some(value) { swept.push(@name(position), value) }
  }

  self = swept
}

pub fn Store.clear(edit self) {
  @bytes.clear()
  @entries.clear()
  @field_count = 0
  @byte_count = 0
}
