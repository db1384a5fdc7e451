// Lemmas that take the plain reader over many bytes at once.

part of headermap

// Cutting the input makes no difference.
pub proof fn Reading.ignores_cut(self, first: [u8], second: [u8], room: Int) {
  claim @after(first, room).after(second, room) == @after(first + second, room)

  if second.size > 0 { @ignores_cut(first, second[..second.size - 1], room) }
}

pub proof fn Reading.stays_ended(self, bytes: [u8], room: Int) {
  require @is_accepted() or @reason() is not none

  claim @after(bytes, room) == self

  if bytes.size > 0 { @stays_ended(bytes[..bytes.size - 1], room) }
}

proof fn Reading.waits_for_lf(self, bytes: [u8], room: Int) {
  require @status is :open, @taken + bytes.size <= @options.max_bytes
  require every byte in bytes { byte != '\n' }

  claim @after(bytes, room)
    == Reading { ..self, taken: @taken + bytes.size, unfinished: @unfinished + bytes }

  if bytes.size > 0 { @waits_for_lf(bytes[..bytes.size - 1], room) }
}

spec fn has_no_outer_blanks(value: [u8]) -> Bool {
  value.size == 0
    or not (spaces_and_tabs.has(value[0]) or spaces_and_tabs.has(value[value.size - 1]))
}

// A field that can be written, and that trimming wouldn't change.
spec fn is_clean(field: Line) -> Bool { field.is_writable() and has_no_outer_blanks(field.value) }

proof fn line_adds_clean_field(fields: [Line], line: [u8], options: ReadOptions, room: Int) {
  require every field in fields { is_clean(field) }
  require status_after(line, options, fields.size, room) is :open, not line.has('\n')

  claim every field in with_line(fields, line) { is_clean(field) }
}

pub proof fn Reading.reads_clean_fields(self, bytes: [u8], room: Int) {
  require self == Reading { options: @options }

  spec end = @after(bytes, room)

  claim every field in end.fields { is_clean(field) }
  claim not end.unfinished.has('\n')
  claim if end.is_accepted() { end.fields.size <= room }

  if bytes.size > 0 {
    @reads_clean_fields(bytes[..bytes.size - 1], room)
    before = @after(bytes[..bytes.size - 1], room)
    if status_after(before.unfinished, @options, before.fields.size, room) is :open {
      line_adds_clean_field(before.fields, before.unfinished, @options, room)
    }
  }
}

proof fn Reading.reads_field(self, field: Line, room: Int) {
  require is_clean(field), field.written().size <= Size.max_items()
  require @status is :open, @unfinished.size == 0
  require @taken + field.written().size <= @options.max_bytes, @fields.size < @options.max_fields

  claim @after(field.written(), room) == Reading {
    ..self,
    taken: @taken + field.written().size,
    fields: @fields + [field],
    line_number: @line_number + 1,
  }

  text = field.name + ": ".bytes + field.value
  line = text + ['\r']
  @waits_for_lf(line, room)
  prove trimmed([' '] + field.value) == field.value
  prove status_after(line, @options, @fields.size, room) is :open
  prove with_line(@fields, line) == @fields + [field]
}

proof fn Reading.reads_fields(self, fields: [Line], room: Int) {
  require self == Reading { options: @options }, every field in fields { is_clean(field) }
  require written(fields).size <= min(@options.max_bytes, Size.max_items())
  require fields.size <= @options.max_fields

  claim @after(written(fields), room)
    == Reading { ..self, taken: written(fields).size, fields, line_number: fields.size + 1 }

  if fields.last() is some(last) {
    earlier = fields[..fields.size - 1]
    @reads_fields(earlier, room)
    @after(written(earlier), room).reads_field(last, room)
    @ignores_cut(written(earlier), last.written(), room)
  }
}

pub proof fn Reading.reads_block(self, fields: [Line], room: Int) {
  spec block = written(fields) + "\r\n".bytes
  spec end = @after(block, room)

  require self == Reading { options: @options }, every field in fields { is_clean(field) }
  require block.size <= min(@options.max_bytes, Size.max_items())
  require fields.size <= min(@options.max_fields, room)

  claim end.is_accepted() and end.fields == fields and end.taken == block.size

  @reads_fields(fields, room)
  prove block[..block.size - 1] == written(fields) + ['\r']
}
