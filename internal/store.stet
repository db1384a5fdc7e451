// Keeps a message's fields in order, with all their names and values in one buffer.

import ./names

// Where a field is in the buffer. Its value comes straight after its name.
pub data Entry { start: Size, value_start: Size, end: Size }

// A field's position is its place in `entries`.
pub type Store { bytes: List<u8> = [], pub readonly entries: List<Entry> = [] }

pub fn Store.new() -> Store { Store {} }

pub inline fn Store.name(self, position: Int) -> [u8] {
  entry = @entries[position]
  @bytes[entry.start..entry.value_start]
}

pub inline fn Store.value(self, position: Int) -> [u8] {
  entry = @entries[position]
  @bytes[entry.value_start..entry.end]
}

pub fn Store.push(edit self, name: [u8], value: [u8]) {
  start = @bytes.size
  @bytes.extend(name)
  value_start = @bytes.size
  @bytes.extend(value)
  @entries.push(Entry { start, value_start, end: @bytes.size })
}

// Returns the position of the first field with this name, looking at each from `start` on.
pub fn Store.scan(self, name: [u8], start: Size) -> Size? {
  for position in start..@entries.size {
    if names.are_same(@name(position), name) { return position }
  }

  none
}
