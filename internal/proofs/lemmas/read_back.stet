// Lemmas that take the plain reader over fields that were written, with or without a width.

part of headermap

import ../fold_rules { folded_field, folded_text, line_size, moves_first_word }

// Says whether the reader is at the start of a line, and has just these fields.
spec fn Reading.is_between_lines(self, fields: [Line], taken: Int) -> Bool {
  @status is :open and @unfinished.size == 0 and @fields == fields and @taken == taken
}

proof fn Reading.reads_field(self, field: Line, room: Int) {
  require is_clean(field), field.written().size <= Size.max_items()
  require @status is :open, @unfinished.size == 0
  require @taken + field.written().size <= @options.max_bytes, @fields.size < @options.max_fields

  claim @after(field.written(), room) == Reading {
    ..self,
    taken: @taken + field.written().size,
    fields: @fields + [field],
    line_number: @line_number + 1,
  }

  text = field.name + ": ".bytes + field.value
  line = text + ['\r']
  @waits_for_lf(line, room)
  prove trimmed([' '] + field.value) == field.value
  prove status_after(line, @options, @fields.size, room) is :open
  prove with_line(@fields, line) == @fields + [field]
}

// Says whether this is what's left of a clean value, from a place to fold on.
spec fn is_continuation(text: [u8]) -> Bool {
  text.size > 1
    and text[0] == ' '
    and has_no_outer_blanks(text[1..])
    and model.is_writable_value(text)
}

proof fn Reading.reads_fold(self, earlier: [Line], last: Line, text: [u8], room: Int) {
  spec bytes = text + "\r\n".bytes

  require @options.allows_folds, @is_between_lines(earlier + [last], @taken)
  require last.value.size > 0, is_continuation(text)
  require @taken + bytes.size <= @options.max_bytes,
    last.value.size + bytes.size <= Size.max_items()

  claim @after(bytes, room).is_between_lines(
    earlier + [Line { name: last.name, value: last.value + text }],
    @taken + bytes.size,
  )

  line = text + ['\r']
  @waits_for_lf(line, room)
  prove trimmed(text) == text[1..]
  prove status_after(line, @options, @fields.size, room) is :open
}

proof fn Reading.reads_folds(self, earlier: [Line], last: Line, text: [u8], width: Int, room: Int) {
  spec bytes = folded_text(text, width, width)

  require @options.allows_folds, @is_between_lines(earlier + [last], @taken)
  require last.value.size > 0, is_continuation(text)
  require @taken + bytes.size <= @options.max_bytes,
    last.value.size + bytes.size <= Size.max_items()

  claim @after(bytes, room).is_between_lines(
    earlier + [Line { name: last.name, value: last.value + text }],
    @taken + bytes.size,
  )

  decreases text.size

  size = line_size(text, width)
  if size == text.size {
    // The last line ends the induction.
    @reads_fold(earlier, last, text, room)
  } else {
    line = text[..size] + "\r\n".bytes
    so_far = Line { name: last.name, value: last.value + text[..size] }
    @reads_fold(earlier, last, text[..size], room)
    @after(line, room).reads_folds(earlier, so_far, text[size..], width, room)
    @ignores_cut(line, folded_text(text[size..], width, width), room)
  }
}

// A field whose whole value is on the line below its name.
spec fn written_below(field: Line) -> List<u8> {
  field.name + ":\r\n ".bytes + field.value + "\r\n".bytes
}

proof fn Reading.reads_lone_name(self, name: [u8], room: Int) {
  spec bytes = name + ":\r\n".bytes

  require @is_between_lines(@fields, @taken), is_writable_name(name)
  require @taken + bytes.size <= @options.max_bytes, bytes.size <= Size.max_items()
  require @fields.size < @options.max_fields

  claim @after(bytes, room)
    .is_between_lines(@fields + [Line { name, value: [] }], @taken + bytes.size)

  line = name + ":\r".bytes
  @waits_for_lf(line, room)
}

// This is `reads_fold` for a value that's still empty. One lemma for both was only proved on some
// runs.
proof fn Reading.reads_first_words(self, earlier: [Line], field: Line, room: Int) {
  spec bytes = [' '] + field.value + "\r\n".bytes

  require @options.allows_folds, is_clean(field), field.value.size > 0
  require @is_between_lines(earlier + [Line { name: field.name, value: [] }], @taken)
  require @taken + bytes.size <= @options.max_bytes, bytes.size <= Size.max_items()

  claim @after(bytes, room).is_between_lines(earlier + [field], @taken + bytes.size)

  line = [' '] + field.value + ['\r']
  @waits_for_lf(line, room)
  prove trimmed([' '] + field.value) == field.value
}

proof fn Reading.reads_field_below(self, field: Line, room: Int) {
  spec bytes = written_below(field)

  require @options.allows_folds, @is_between_lines(@fields, @taken)
  require is_clean(field), field.value.size > 0, @fields.size < @options.max_fields
  require @taken + bytes.size <= @options.max_bytes, bytes.size <= Size.max_items()

  claim @after(bytes, room).is_between_lines(@fields + [field], @taken + bytes.size)

  above = field.name + ":\r\n".bytes
  text = [' '] + field.value
  @reads_lone_name(field.name, room)
  @after(above, room).reads_first_words(@fields, field, room)
  @ignores_cut(above, text + "\r\n".bytes, room)
}

proof fn Reading.reads_folded_field(self, field: Line, width: Int, room: Int) {
  spec bytes = folded_field(field, width)

  require @options.allows_folds, @is_between_lines(@fields, @taken)
  require is_clean(field), @fields.size < @options.max_fields
  require @taken + bytes.size <= @options.max_bytes, bytes.size <= Size.max_items()

  claim @after(bytes, room).is_between_lines(@fields + [field], @taken + bytes.size)

  is_moved = moves_first_word(field, width)
  size = line_size(field.value, width - if is_moved { 1 } else { field.name.size + 2 })

  // The name and the first line of the value are a field, which any other lines then continue.
  first = Line { name: field.name, value: field.value[..size] }
  start = if is_moved { written_below(first) } else { first.written() }
  if is_moved { @reads_field_below(first, room) } else { @reads_field(first, room) }
  if size < field.value.size {
    rest = field.value[size..]
    prove bytes == start + folded_text(rest, width, width)
    @after(start, room).reads_folds(@fields, first, rest, width, room)
    @ignores_cut(start, folded_text(rest, width, width), room)
  }
}

// What `write_folded_to` adds if there's a width, and what `write_to` adds if there's none.
spec fn output_of(fields: [Line], width: Int?) -> List<u8> {
  if width is some(limit) { folded(fields, limit) } else { written(fields) }
}

proof fn Reading.reads_fields(self, fields: [Line], width: Int?, room: Int) {
  spec bytes = output_of(fields, width)

  require self == Reading { options: @options }, width is none or @options.allows_folds
  require every field in fields { is_clean(field) }
  require bytes.size <= min(@options.max_bytes, Size.max_items()),
    fields.size <= @options.max_fields

  claim @after(bytes, room).is_between_lines(fields, bytes.size)

  if fields.last() is some(last) {
    earlier = fields[..fields.size - 1]
    done = output_of(earlier, width)
    @reads_fields(earlier, width, room)
    if width is some(limit) {
      @after(done, room).reads_folded_field(last, limit, room)
      @ignores_cut(done, folded_field(last, limit), room)
    } else {
      // It's the same step with no width: read the last field from where the others left off.
      @after(done, room).reads_field(last, room)
      @ignores_cut(done, last.written(), room)
    }
  }
}

// This and `reads_folded_block` are both public, so each keeps its own statement.
pub proof fn Reading.reads_block(self, fields: [Line], room: Int) {
  spec block = written(fields) + "\r\n".bytes
  spec end = @after(block, room)

  require self == Reading { options: @options }, every field in fields { is_clean(field) }
  require block.size <= min(@options.max_bytes, Size.max_items())
  require fields.size <= min(@options.max_fields, room)

  claim end.is_accepted() and end.fields == fields and end.taken == block.size

  @reads_fields(fields, none, room)
}

pub proof fn Reading.reads_folded_block(self, fields: [Line], width: Int, room: Int) {
  spec block = folded(fields, width) + "\r\n".bytes
  spec end = @after(block, room)

  require self == Reading { options: @options }, @options.allows_folds
  require every field in fields { is_clean(field) }
  require block.size <= min(@options.max_bytes, Size.max_items())
  require fields.size <= min(@options.max_fields, room)

  claim end.is_accepted() and end.fields == fields and end.taken == block.size

  @reads_fields(fields, width, room)
}
