// Lemmas that take the plain reader over many bytes at once.

part of headermap

// Cutting the input makes no difference.
pub proof fn Reading.ignores_cut(self, first: [u8], second: [u8], room: Int) {
  claim @after(first, room).after(second, room) == @after(first + second, room)

  if second.size > 0 { @ignores_cut(first, second[..second.size - 1], room) }
}

pub proof fn Reading.stays_ended(self, bytes: [u8], room: Int) {
  require @is_accepted() or @reason() is not none

  claim @after(bytes, room) == self

  if bytes.size > 0 { @stays_ended(bytes[..bytes.size - 1], room) }
}

proof fn Reading.waits_for_lf(self, bytes: [u8], room: Int) {
  require @status is :open, @taken + bytes.size <= @options.max_bytes
  require every byte in bytes { byte != '\n' }

  claim @after(bytes, room)
    == Reading { ..self, taken: @taken + bytes.size, unfinished: @unfinished + bytes }

  if bytes.size > 0 { @waits_for_lf(bytes[..bytes.size - 1], room) }
}
