// Lemmas that take the plain reader over fields that were written with a width.

part of headermap

import ../fold_rules { folded_field, folded_text, line_size, moves_first_word }

// Says whether the reader is at the start of a line, and has just these fields.
spec fn Reading.is_between_lines(self, fields: [Line], taken: Int) -> Bool {
  @status is :open and @unfinished.size == 0 and @fields == fields and @taken == taken
}

// Says whether this is what's left of a clean value, from a place to fold on.
spec fn is_continuation(text: [u8]) -> Bool {
  text.size > 1
    and text[0] == ' '
    and has_no_outer_blanks(text[1..])
    and model.is_writable_value(text)
}

proof fn Reading.reads_fold(self, earlier: [Line], last: Line, text: [u8], room: Int) {
  spec bytes = text + "\r\n".bytes

  require @options.allows_folds, @is_between_lines(earlier + [last], @taken)
  require last.value.size > 0, is_continuation(text)
  require @taken + bytes.size <= @options.max_bytes,
    last.value.size + bytes.size <= Size.max_items()

  claim @after(bytes, room).is_between_lines(
    earlier + [Line { name: last.name, value: last.value + text }],
    @taken + bytes.size,
  )

  line = text + ['\r']
  @waits_for_lf(line, room)
  prove trimmed(text) == text[1..]
  prove status_after(line, @options, @fields.size, room) is :open
}

proof fn Reading.reads_folds(self, earlier: [Line], last: Line, text: [u8], width: Int, room: Int) {
  spec bytes = folded_text(text, width, width)

  require @options.allows_folds, @is_between_lines(earlier + [last], @taken)
  require last.value.size > 0, is_continuation(text)
  require @taken + bytes.size <= @options.max_bytes,
    last.value.size + bytes.size <= Size.max_items()

  claim @after(bytes, room).is_between_lines(
    earlier + [Line { name: last.name, value: last.value + text }],
    @taken + bytes.size,
  )

  decreases text.size

  size = line_size(text, width)
  if size == text.size {
    // The last line ends the induction.
    @reads_fold(earlier, last, text, room)
  } else {
    line = text[..size] + "\r\n".bytes
    so_far = Line { name: last.name, value: last.value + text[..size] }
    @reads_fold(earlier, last, text[..size], room)
    @after(line, room).reads_folds(earlier, so_far, text[size..], width, room)
    @ignores_cut(line, folded_text(text[size..], width, width), room)
  }
}

// A field whose whole value is on the line below its name.
spec fn written_below(field: Line) -> List<u8> {
  field.name + ":\r\n ".bytes + field.value + "\r\n".bytes
}

proof fn Reading.reads_lone_name(self, name: [u8], room: Int) {
  spec bytes = name + ":\r\n".bytes

  require @is_between_lines(@fields, @taken), is_writable_name(name)
  require @taken + bytes.size <= @options.max_bytes, bytes.size <= Size.max_items()
  require @fields.size < @options.max_fields

  claim @after(bytes, room)
    .is_between_lines(@fields + [Line { name, value: [] }], @taken + bytes.size)

  line = name + ":\r".bytes
  @waits_for_lf(line, room)
}

proof fn Reading.reads_first_words(self, earlier: [Line], field: Line, room: Int) {
  spec bytes = [' '] + field.value + "\r\n".bytes

  require @options.allows_folds, is_clean(field), field.value.size > 0
  require @is_between_lines(earlier + [Line { name: field.name, value: [] }], @taken)
  require @taken + bytes.size <= @options.max_bytes, bytes.size <= Size.max_items()

  claim @after(bytes, room).is_between_lines(earlier + [field], @taken + bytes.size)

  line = [' '] + field.value + ['\r']
  @waits_for_lf(line, room)
  prove trimmed([' '] + field.value) == field.value
}

proof fn Reading.reads_field_below(self, field: Line, room: Int) {
  spec bytes = written_below(field)

  require @options.allows_folds, @is_between_lines(@fields, @taken)
  require is_clean(field), field.value.size > 0, @fields.size < @options.max_fields
  require @taken + bytes.size <= @options.max_bytes, bytes.size <= Size.max_items()

  claim @after(bytes, room).is_between_lines(@fields + [field], @taken + bytes.size)

  above = field.name + ":\r\n".bytes
  text = [' '] + field.value
  @reads_lone_name(field.name, room)
  @after(above, room).reads_first_words(@fields, field, room)
  @ignores_cut(above, text + "\r\n".bytes, room)
}

proof fn Reading.reads_moved_value(self, field: Line, width: Int, room: Int) {
  spec bytes = field.name + ":\r\n ".bytes + folded_text(field.value, width - 1, width)

  require @options.allows_folds, @is_between_lines(@fields, @taken)
  require is_clean(field), field.value.size > 0, @fields.size < @options.max_fields
  require @taken + bytes.size <= @options.max_bytes, bytes.size <= Size.max_items()

  claim @after(bytes, room).is_between_lines(@fields + [field], @taken + bytes.size)

  size = line_size(field.value, width - 1)
  if size == field.value.size {
    @reads_field_below(field, room)
  } else {
    first = Line { name: field.name, value: field.value[..size] }
    rest = field.value[size..]

    // The name and the first line of the value are a field, which the other lines then continue.
    @reads_field_below(first, room)
    @after(written_below(first), room).reads_folds(@fields, first, rest, width, room)
    @ignores_cut(written_below(first), folded_text(rest, width, width), room)
  }
}

proof fn Reading.reads_folded_field(self, field: Line, width: Int, room: Int) {
  spec bytes = folded_field(field, width)

  require @options.allows_folds, @is_between_lines(@fields, @taken)
  require is_clean(field), @fields.size < @options.max_fields
  require @taken + bytes.size <= @options.max_bytes, bytes.size <= Size.max_items()

  claim @after(bytes, room).is_between_lines(@fields + [field], @taken + bytes.size)

  size = line_size(field.value, width - field.name.size - 2)
  if moves_first_word(field, width) {
    @reads_moved_value(field, width, room)
  } else if size == field.value.size {
    @reads_field(field, room)
  } else {
    first = Line { name: field.name, value: field.value[..size] }
    rest = field.value[size..]
    @reads_field(first, room)
    @after(first.written(), room).reads_folds(@fields, first, rest, width, room)
    @ignores_cut(first.written(), folded_text(rest, width, width), room)
  }
}

proof fn Reading.reads_folded_fields(self, fields: [Line], width: Int, room: Int) {
  spec bytes = folded(fields, width)

  require self == Reading { options: @options }, @options.allows_folds
  require every field in fields { is_clean(field) }
  require bytes.size <= min(@options.max_bytes, Size.max_items()),
    fields.size <= @options.max_fields

  claim @after(bytes, room).is_between_lines(fields, bytes.size)

  if fields.last() is some(last) {
    earlier = fields[..fields.size - 1]
    @reads_folded_fields(earlier, width, room)
    @after(folded(earlier, width), room).reads_folded_field(last, width, room)
    @ignores_cut(folded(earlier, width), folded_field(last, width), room)
  }
}

pub proof fn Reading.reads_folded_block(self, fields: [Line], width: Int, room: Int) {
  spec block = folded(fields, width) + "\r\n".bytes
  spec end = @after(block, room)

  require self == Reading { options: @options }, @options.allows_folds
  require every field in fields { is_clean(field) }
  require block.size <= min(@options.max_bytes, Size.max_items())
  require fields.size <= min(@options.max_fields, room)

  claim end.is_accepted() and end.fields == fields and end.taken == block.size

  @reads_folded_fields(fields, width, room)
}
