// Writes a map's fields as header lines, with or without a width.

part of headermap

import ./internal/folds
import ./internal/lines

// Each case holds the number of fields that come before the one at fault.
pub type Unwritable = bad_name(Size) | bad_value(Size)

Unwritable is Shown {
  fn text(self) -> Text {
    match self {
      :bad_name(before) => "header {before + 1} needs a name of visible ASCII, with no colon"
      :bad_value(before) => "header {before + 1} has a CR, LF or NUL in its value"
    }
  }
}

// Adds a "Name: value" line to `out` for each field, ending in CR LF. The blank line after them is
// up to you. It fails if a field could be read as something else, such as two headers.
pub fn HeaderMap.write_to(self, edit out: List<u8>) fails Unwritable {
  claim if fails { out == old out }
  claim succeeds == every field in @contents() { field.is_writable() }
  claim if succeeds { out == old out + written(@contents()) }
  claim if fails fault { is_first_fault(fault, @contents()) }
  claim never panics
  claim terminates

  start = out.size
  is_surely_safe = lines.write(edit out, @store)
  if not is_surely_safe and @first_unwritable() is some(fault) {
    out.truncate(start)
    fail fault
  }
}

// Does what `write_to` does, but folds a field that's longer than `width` bytes, as mail wants. A
// CR LF goes in before a space that's alone between two words, and each line takes as much as it
// can. One that can't be folded within the width runs over. The first word only leaves the name's
// line to keep both within the 998 bytes that mail allows.
pub fn HeaderMap.write_folded_to(self, edit out: List<u8>, width: Limit) fails Unwritable {
  claim if fails { out == old out }
  claim succeeds == every field in @contents() { field.is_writable() }
  claim if succeeds { out == old out + folded(@contents(), width) }
  claim if fails fault { is_first_fault(fault, @contents()) }
  claim never panics
  claim terminates

  if @first_unwritable() is some(fault) { fail fault }
  for Field { name, value } in @fields() { folds.write(edit out, name, value, width) }
}

fn HeaderMap.first_unwritable(self) -> Unwritable? {
  claim if result is some(fault) {
    is_first_fault(fault, @contents())
  } else {
    every field in @contents() { field.is_writable() }
  }

  var before: Size = 0
  for Field { name, value } in @fields() {
    if not lines.is_safe_name(name) { return :bad_name(before) }
    if not lines.is_safe_value(value) { return :bad_value(before) }
    before += 1
  }

  none
}
