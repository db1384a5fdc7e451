// The one buffer that holds a message's names and values.
//
// The processor can't guess the size of the next name or value, and a wrong guess costs more than
// copying a hundred bytes. So those of ordinary sizes are copied with no branch on their size, in
// pieces that overlap or run past their end.

pub const max_ordinary_name = 32
pub const max_ordinary_value = 128

// This many bytes can be read from the start of any field, whatever its size.
pub const window = max_ordinary_name + max_ordinary_value

// What spare bytes hold at first, and what's copied in place of a piece that's too large.
const filler: u8 = ' '
const filler_piece: [u8] = "                                "

// Spare bytes are added this many at a time, which is enough for an ordinary message.
const growth = 1536
const spare_after_large = 512

// A server has too many maps for the cache, so the next few fields' bytes are asked for early.
const prefetch_distance = 384

// The bytes from `size` on are spare, and may hold anything.
pub type Buffer { pub readonly bytes: List<u8> = [], pub readonly size: Size = 0 }
  claim @size <= @bytes.size

// Each change claims exactly what this is afterward, so no piece that runs over can damage it.
pub spec fn Buffer.used(self) -> [u8] { @bytes[..@size] }

pub fn Buffer.new() -> Buffer { Buffer {} }

// Lets this many bytes be added without moving the buffer. The last field may make it grow while it
// still has nearly a window to spare.
pub fn Buffer.reserve(edit self, more: Size) { @bytes.reserve(more + window + growth) }

pub inline fn is_ordinary(name_size: Int, value_size: Int) -> Bool {
  0 < name_size <= max_ordinary_name and 0 <= value_size <= max_ordinary_value
}

pub inline fn Buffer.has_room(self) -> Bool { @size + window <= @bytes.size }

pub inline fn Buffer.add_ordinary(edit self, name: [u8], value: [u8]) {
  require @has_room(), is_ordinary(name.size, value.size)

  claim @used() == (old self).used() + name + value
  claim old @size + window <= @bytes.size

  @bytes.prefetch(@size + prefetch_distance)
  edit to = @bytes[@size..@size + window]
  @size += name.size + value.size
  copy_name(edit to, name)
  copy_value(edit to[name.size..], value)
}

pub inline fn Buffer.add(edit self, name: [u8], value: [u8]) {
  claim @used() == (old self).used() + name + value
  claim old @size + window <= @bytes.size

  if is_ordinary(name.size, value.size) {
    if not @has_room() { @bytes.grow_by(growth, filler) }
    @add_ordinary(name, value)
  } else {
    @add_bytes(name)
    @add_bytes(value)
  }
}

// Adds a field whose name is already in the buffer.
pub inline fn Buffer.add_again(edit self, name_start: Size, name_size: Size, value: [u8]) {
  spec before = (old self).used()

  claim old @size + window <= @bytes.size
  claim if name_start + name_size <= before.size {
    @used() == before + before[name_start..name_start + name_size] + value
  }

  if @has_room() and is_ordinary(name_size, value.size) {
    @bytes.copy32(name_start, @size)
    copy_value(edit @bytes[@size + name_size..], value)
    @size += name_size + value.size
  } else {
    if @size + name_size > @bytes.size { @bytes.grow_by(name_size, filler) }
    @bytes.copy_items(name_start, @size, name_size)
    @size += name_size
    @add_bytes(value)
  }
}

pub fn Buffer.overwrite(edit self, start: Size, bytes: [u8]) {
  require start + bytes.size <= @size

  spec before = (old self).used()

  claim @used() == before[..start] + bytes + before[start + bytes.size..]

  @bytes[start..start + bytes.size].copy_from(bytes)
}

// Leaves a window's worth of spare bytes. What doesn't fit is only written once, and not as filler
// first.
fn Buffer.add_bytes(edit self, more: [u8]) {
  claim @used() == (old self).used() + more
  claim @has_room()

  end = @size + more.size
  if end + window <= @bytes.size {
    @bytes[@size..end].copy_from(more)
  } else {
    @bytes.truncate(@size)
    @bytes.reserve(max(more.size + spare_after_large, growth))
    @bytes.extend(more)
    @bytes.grow_by(spare_after_large, filler)
  }

  @size = end
}

pub fn Buffer.clear(edit self) {
  @size = 0
  for at in 0..prefetch_distance by 64 { @bytes.prefetch(at) }
}

// Each size of piece is copied in turn, from the largest down. Filler stands in for a source that's
// smaller than the piece, and the smaller pieces then write over them.
inline fn copy_name(edit to: [u8], name: [u8]) {
  require 0 < name.size <= max_ordinary_name <= to.size

  claim appears_at(to, name, 0)

  copy_ends(edit to, or_filler(name, 16), 16)
  copy_quarters(edit to, or_filler(name, 4), 4)
  copy_three_bytes(edit to, name)
}

// Few values are under four bytes, so a branch is cheaper for those.
inline fn copy_value(edit to: [u8], value: [u8]) {
  require value.size <= max_ordinary_value <= to.size

  claim appears_at(to, value, 0)

  if value.size < 4 {
    return copy_three_bytes(edit to, if value.is_empty() { filler_piece } else { value })
  }

  copy_quarters(edit to, or_filler(value, 32), 32)
  copy_ends(edit to, or_filler(value, 16), 16)
  copy_quarters(edit to, value, 4)
}

// Copies all of a source that's up to two pieces long.
inline fn copy_ends(edit to: [u8], source: [u8], piece_size: Int) {
  claim if source.size <= 2 * piece_size or appears_at(old to, source, 0) {
    appears_at(to, source, 0)
  }

  copy_piece(edit to, source, 0, piece_size)
  copy_piece(edit to, source, source.size - piece_size, piece_size)
}

// Copies all of a source that's up to four pieces long.
inline fn copy_quarters(edit to: [u8], source: [u8], piece_size: Int) {
  claim if source.size <= 4 * piece_size or appears_at(old to, source, 0) {
    appears_at(to, source, 0)
  }

  last = source.size - piece_size
  second = min(last, piece_size)
  copy_piece(edit to, source, 0, piece_size)
  copy_piece(edit to, source, second, piece_size)
  copy_piece(edit to, source, last - second, piece_size)
  copy_piece(edit to, source, last, piece_size)
}

inline fn copy_three_bytes(edit to: [u8], source: [u8]) {
  claim if source.size <= 3 or appears_at(old to, source, 0) { appears_at(to, source, 0) }

  to[0] = source[0]
  to[source.size / 2] = source[source.size / 2]
  to[source.size - 1] = source[source.size - 1]
}

// The size is a power of two. If this compared the sizes, the compiler would make it a branch.
inline fn or_filler(source: [u8], size: Int) -> [u8] {
  from source

  proved require size is 4 | 16 | 32
  claim if source.size >= size { result == source }

  if (source.size & -size) != 0 { source } else { filler_piece[..size] }
}

inline fn copy_piece(edit to: [u8], source: [u8], at: Int, size: Int) {
  claim every k in 0..to.size {
    to[k] == if at <= k < at + size { source[k] } else { (old to)[k] }
  }

  to[at..at + size].copy_from(source[at..at + size])
}
