// Lemmas that take the plain reader over many bytes at once.

part of headermap

// Cutting the input makes no difference.
pub proof fn Reading.ignores_cut(self, first: [u8], second: [u8], room: Int) {
  claim @after(first, room).after(second, room) == @after(first + second, room)

  if second.size > 0 { @ignores_cut(first, second[..second.size - 1], room) }
}

pub proof fn Reading.stays_ended(self, bytes: [u8], room: Int) {
  require @is_accepted() or @reason() is not none

  claim @after(bytes, room) == self

  if bytes.size > 0 { @stays_ended(bytes[..bytes.size - 1], room) }
}

proof fn Reading.waits_for_lf(self, bytes: [u8], room: Int) {
  require @status is :open, @taken + bytes.size <= @options.max_bytes
  require every byte in bytes { byte != '\n' }

  claim @after(bytes, room)
    == Reading { ..self, taken: @taken + bytes.size, unfinished: @unfinished + bytes }

  if bytes.size > 0 { @waits_for_lf(bytes[..bytes.size - 1], room) }
}

spec fn has_no_outer_blanks(value: [u8]) -> Bool {
  value.size == 0
    or not (spaces_and_tabs.has(value[0]) or spaces_and_tabs.has(value[value.size - 1]))
}

// A field that can be written, and that trimming wouldn't change.
internal spec fn is_clean(field: Line) -> Bool {
  field.is_writable() and has_no_outer_blanks(field.value)
}

proof fn line_adds_clean_field(fields: [Line], line: [u8], options: ReadOptions, room: Int) {
  require every field in fields { is_clean(field) }
  require status_after(line, options, fields.size, room) is :open, not line.has('\n')

  claim every field in with_line(fields, line) { is_clean(field) }
}

pub proof fn Reading.reads_clean_fields(self, bytes: [u8], room: Int) {
  require self == Reading { options: @options }

  spec end = @after(bytes, room)

  claim every field in end.fields { is_clean(field) }
  claim not end.unfinished.has('\n')
  claim if end.is_accepted() { end.fields.size <= room }

  if bytes.size > 0 {
    @reads_clean_fields(bytes[..bytes.size - 1], room)
    before = @after(bytes[..bytes.size - 1], room)
    if status_after(before.unfinished, @options, before.fields.size, room) is :open {
      line_adds_clean_field(before.fields, before.unfinished, @options, room)
    }
  }
}
