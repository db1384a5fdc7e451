// The plain folding that the claims compare the real one with. Only proofs use it.

import ./model { Line }

pub spec fn is_in_word(byte: u8) -> Bool { byte != ' ' and byte != '\t' }

// A place to fold is a space that's alone between two words.
pub spec fn is_place(text: [u8], at: Int) -> Bool {
  1 <= at
    and at + 1 < text.size
    and is_in_word(text[at - 1])
    and text[at] == ' '
    and is_in_word(text[at + 1])
}

// A line takes all of a text that fits. Otherwise it ends at the last place within its room, or
// else at the first place past it, or else at the text's end.
pub spec fn line_size(text: [u8], room: Int) -> Int {
  claim result == text.size or is_place(text, result)

  // It takes as much as it can, and only runs over as far as it has to.
  claim if result < text.size {
    text.size > room and every at in result + 1..room + 1 { not is_place(text, at) }
  }

  claim if result > room {
    every at in 0..result { not is_place(text, at) }
  }

  if text.size <= room { return text.size }
  positions = range_list(0, text.size)
  if positions.find_last_where(at => at <= room and is_place(text, at)) is some(at) { return at }
  positions.find_where(at => is_place(text, at)) else text.size
}

// A text's lines. The first has `room` for it, and the others have the whole width.
pub spec fn folded_text(text: [u8], room: Int, width: Int) -> List<u8> {
  decreases text.size

  size = line_size(text, room)
  if size == text.size { return text + "\r\n".bytes }
  text[..size] + "\r\n".bytes + folded_text(text[size..], width, width)
}

// The first word leaves the name's line if that line would be over both the width and 998 bytes,
// cutting it after the colon gives two lines of 998 at most, and the value starts with a word.
pub spec fn moves_first_word(field: Line, width: Int) -> Bool {
  up_to_cut = field.name.size + 1
  after_cut = 1 + line_size(field.value, width - up_to_cut - 1)
  up_to_cut + after_cut > width
    and up_to_cut + after_cut > 998
    and up_to_cut <= 998
    and after_cut <= 998
    and field.value.first() is some(byte)
    and is_in_word(byte)
}

pub spec fn folded_field(field: Line, width: Int) -> List<u8> {
  if moves_first_word(field, width) {
    return field.name + ":\r\n ".bytes + folded_text(field.value, width - 1, width)
  }

  start = field.name + ": ".bytes
  start + folded_text(field.value, width - start.size, width)
}

pub spec fn folded(fields: [Line], width: Int) -> List<u8> {
  fields.flat_map(field => folded_field(field, width))
}
