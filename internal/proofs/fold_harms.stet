// Says what must never happen to someone who gives a width, through the real calls. This file is
// only here for its proofs.

import ../../headermap { HeaderMap, Limit, Line, Unwritable }
import ./fold_rules { folded, folded_field, folded_text, line_size, moves_first_word }
import ./model { is_writable_value, written }

// Undoes folding as mail does, by dropping each CR LF that has a space after it.
spec fn unfolded(bytes: [u8]) -> List<u8> {
  last = bytes.last() else return []
  size = bytes.size
  is_fold = size >= 3 and bytes[size - 3] == '\r' and bytes[size - 2] == '\n' and last == ' '
  unfolded(bytes[..size - if is_fold { 3 } else { 1 }]) + [last]
}

// A width changes nothing but the folds. It's refused just when no width is, for the same fault,
// and no byte is lost or added. Each extra line starts with a space, so it's no extra header.
pub fn only_folds_are_added(map: HeaderMap, width: Limit) -> ProofOnly<Bool> {
  claim result

  var plain = List<u8>(), out = List<u8>()
  var plain_fault: Unwritable? = none, fault: Unwritable? = none
  map.write_to(edit plain) catch refusal { plain_fault = refusal }
  map.write_folded_to(edit out, width) catch refusal { fault = refusal }
  proof if fault is none { fields_unfold(map.contents(), width) }
  proof_only(fault == plain_fault and unfolded(out) == plain)
}

proof fn fields_unfold(fields: [Line], width: Int) {
  require every field in fields { field.is_writable() }

  claim unfolded(folded(fields, width)) == written(fields)

  if fields.last() is some(last) {
    earlier = fields[..fields.size - 1]
    fields_unfold(earlier, width)
    field_unfolds(folded(earlier, width), last, width)
  }
}

proof fn field_unfolds(done: [u8], field: Line, width: Int) {
  require field.is_writable()

  claim unfolded(done + folded_field(field, width)) == unfolded(done) + field.written()

  if moves_first_word(field, width) {
    line = field.name + [':']
    rest = [' '] + field.value
    text_unfolds(done + field.name + ":\r\n ".bytes, field.value, width - 1, width)
    fold_is_dropped(done + line, rest)
    has_no_fold(done, line)
  } else {
    start = field.name + ": ".bytes
    text_unfolds(done + start, field.value, width - start.size, width)
    has_no_fold(done, start + field.value)
  }
}

proof fn text_unfolds(done: [u8], text: [u8], room: Int, width: Int) {
  require is_writable_value(text)

  claim unfolded(done + folded_text(text, room, width)) == unfolded(done + text) + "\r\n".bytes
  decreases text.size

  size = line_size(text, room)
  if size < text.size {
    line = done + text[..size]
    rest = text[size..]
    text_unfolds(line + "\r\n".bytes, rest, width, width)
    fold_is_dropped(line, rest)
    has_no_fold(line, rest)
  }
}

proof fn fold_is_dropped(done: [u8], text: [u8]) {
  require text.first() == ' ', every byte in text { byte != '\n' }

  claim unfolded(done + "\r\n".bytes + text) == unfolded(done) + text

  if text.size > 1 { fold_is_dropped(done, text[..text.size - 1]) }
}

proof fn has_no_fold(done: [u8], text: [u8]) {
  require done.last() != '\n' or text.first() != ' ', every byte in text { byte != '\n' }

  claim unfolded(done + text) == unfolded(done) + text

  if text.size > 0 { has_no_fold(done, text[..text.size - 1]) }
}
