// Lemmas that carry mail's limit from a block's lines to its fields, and from those to new lines.

part of mail_harms

import ../fold_rules { folded, folded_field, folded_text, is_place, line_size, moves_first_word }
import ../model { is_writable_value }

spec fn has_place_near(text: [u8], start: Int) -> Bool {
  any at in start..start + 998 { is_place(text, at) }
}

// From `first` on, no 998 bytes go by without a place to fold.
spec fn has_short_words(text: [u8], first: Int) -> Bool {
  every start in first..text.size - 997 { has_place_near(text, start) }
}

// The name fits on a line with its colon, and each word fits on one with its space.
spec fn has_short_parts(field: Line) -> Bool {
  field.name.size <= 997 and has_short_words(field.value, 0)
}

// Each part of a value came on a legal line, and the space that joins two parts is a place to fold.
proof fn reads_short_parts(options: ReadOptions, bytes: [u8], room: Int) {
  require has_legal_lines(bytes)

  spec end = Reading { options }.after(bytes, room)

  claim every field in end.fields { has_short_parts(field) }
  claim if not end.is_accepted() and end.reason() is none {
    end.unfinished.size == last_line_size(bytes)
  }

  if bytes.size > 0 {
    earlier = bytes[..bytes.size - 1]
    reads_short_parts(options, earlier, room)
    Reading { options }.reads_clean_fields(earlier, room)
  }
}

proof fn text_is_added(done: [u8], text: [u8]) {
  require has_legal_lines(done), last_line_size(done) + text.size <= 999
  require every byte in text { byte != '\n' }

  claim has_legal_lines(done + text)
  claim last_line_size(done + text) == last_line_size(done) + text.size

  if text.size > 0 { text_is_added(done, text[..text.size - 1]) }
}

// Says whether a new line could start here. `has_legal_lines` also allows an unfinished last line.
spec fn is_legal_and_complete(bytes: [u8]) -> Bool {
  has_legal_lines(bytes) and last_line_size(bytes) == 0
}

proof fn line_is_added(done: [u8], text: [u8]) {
  require is_legal_and_complete(done), text.size <= 998, every byte in text { byte != '\n' }

  claim is_legal_and_complete(done + text + "\r\n".bytes)

  text_is_added(done, text + ['\r'])
}

proof fn rest_has_short_words(text: [u8], first: Int, size: Int) {
  require has_short_words(text, first), first <= 1, is_place(text, size)

  claim has_short_words(text[size..], 1)

  rest = text[size..]
  prove every start in 1..rest.size - 997 { has_place_near(rest, start) }
}

// `start` is what comes before the text on its first line.
proof fn text_is_legal(done: [u8], start: [u8], text: [u8], first: Int, width: Int) {
  spec room = width - start.size

  require is_legal_and_complete(done), width <= 998, start.size + line_size(text, room) <= 998
  require has_short_words(text, first), first <= 1, is_writable_value(start + text)
  decreases text.size

  claim is_legal_and_complete(done + start + folded_text(text, room, width))

  size = line_size(text, room)
  line = start + text[..size]
  line_is_added(done, line)
  if size < text.size {
    rest_has_short_words(text, first, size)
    text_is_legal(done + line + "\r\n".bytes, [], text[size..], 1, width)
  }
}

proof fn field_is_legal(done: [u8], field: Line, width: Int) {
  require is_legal_and_complete(done), width <= 998
  require headermap.is_clean(field), has_short_parts(field), not is_exception(field)

  claim is_legal_and_complete(done + folded_field(field, width))

  if moves_first_word(field, width) {
    line_is_added(done, field.name + [':'])
    text_is_legal(done + field.name + ":\r\n".bytes, [' '], field.value, 0, width)
  } else {
    text_is_legal(done, field.name + ": ".bytes, field.value, 0, width)
  }
}

proof fn fields_are_legal(fields: [Line], width: Int) {
  require width <= 998
  require every field in fields { headermap.is_clean(field) and has_short_parts(field) }

  claim is_legal_and_complete(folded(fields, width)) or any field in fields { is_exception(field) }

  if fields.last() is some(last) and not is_exception(last) {
    earlier = fields[..fields.size - 1]
    fields_are_legal(earlier, width)
    if is_legal_and_complete(folded(earlier, width)) {
      field_is_legal(folded(earlier, width), last, width)
    }
  }
}
