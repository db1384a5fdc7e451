// Lemmas that undo the folds of a text, then of a field, and then of a list of fields.

part of fold_harms

import ../fold_rules { folded, folded_field, folded_text, line_size, moves_first_word }
import ../model { Line, is_writable_value, written }

proof fn fields_unfold(fields: [Line], width: Int) {
  require every field in fields { field.is_writable() }

  claim unfolded(folded(fields, width)) == written(fields)

  if fields.last() is some(last) {
    earlier = fields[..fields.size - 1]
    fields_unfold(earlier, width)
    field_unfolds(folded(earlier, width), last, width)
  }
}

proof fn field_unfolds(done: [u8], field: Line, width: Int) {
  require field.is_writable()

  claim unfolded(done + folded_field(field, width)) == unfolded(done) + field.written()

  if moves_first_word(field, width) {
    line = field.name + [':']
    rest = [' '] + field.value
    text_unfolds(done + field.name + ":\r\n ".bytes, field.value, width - 1, width)
    fold_is_dropped(done + line, rest)
    has_no_fold(done, line)
  } else {
    start = field.name + ": ".bytes
    text_unfolds(done + start, field.value, width - start.size, width)
    has_no_fold(done, start + field.value)
  }
}

proof fn text_unfolds(done: [u8], text: [u8], room: Int, width: Int) {
  require is_writable_value(text)

  claim unfolded(done + folded_text(text, room, width)) == unfolded(done + text) + "\r\n".bytes
  decreases text.size

  size = line_size(text, room)
  if size < text.size {
    line = done + text[..size]
    rest = text[size..]
    text_unfolds(line + "\r\n".bytes, rest, width, width)
    fold_is_dropped(line, rest)
    has_no_fold(line, rest)
  }
}

proof fn fold_is_dropped(done: [u8], text: [u8]) {
  require text.first() == ' ', every byte in text { byte != '\n' }

  claim unfolded(done + "\r\n".bytes + text) == unfolded(done) + text

  if text.size > 1 { fold_is_dropped(done, text[..text.size - 1]) }
}

proof fn has_no_fold(done: [u8], text: [u8]) {
  require done.last() != '\n' or text.first() != ' ', every byte in text { byte != '\n' }

  claim unfolded(done + text) == unfolded(done) + text

  if text.size > 0 { has_no_fold(done, text[..text.size - 1]) }
}
