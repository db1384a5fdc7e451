// Writes a field as lines that keep within a width, where its value has spaces to fold at.

import ./proofs/fold_rules { folded_field, folded_text, is_place, line_size }
import ./proofs/model { Line }

// Mail allows a line this many bytes, and then its CR LF.
const max_mail_line = 998

// Adds a field's lines, whether or not it's safe to write.
pub fn write(edit out: List<u8>, name: [u8], value: [u8], width: Int) {
  require width >= 0

  claim out == old out + folded_field(Line { name, value }, width)
  claim never panics
  claim terminates

  var rest = value, room = width - name.size - ": ".size
  var end = line_end(rest, room)
  out.extend(name)
  if should_fold_at_colon(name, value[..end], width) {
    out.extend(":\r\n ")
    room = width - " ".size
    end = line_end(rest, room)
  } else {
    out.extend(": ")
  }

  loop {
    invariant end == line_size(rest, room)
    invariant out + folded_text(rest, room, width)
      == old out + folded_field(Line { name, value }, width)
    decreases rest.size

    out.extend(rest[..end])
    out.extend("\r\n")
    if end == rest.size { return }
    rest = rest[end..]
    room = width
    end = line_end(rest, room)
  }
}

// Says whether a name and the text that would share its line are too long for mail together, but
// not apart. As at any fold, a word has to come straight after the space.
inline fn should_fold_at_colon(name: [u8], text: [u8], width: Int) -> Bool {
  name.size + ": ".size + text.size > max(width, max_mail_line)
    and name.size + ":".size <= max_mail_line
    and " ".size + text.size <= max_mail_line
    and text.size > 0
    and text[0] is not ' ' | '\t'
}

// Returns how much of this text goes on a line that has room for so many bytes. A long name can
// make that less than 0.
//
// What the search backward passes over has no place to fold, so the next line takes all of it. No
// byte is searched more than twice, whatever the width, apart from a first word that's moved.
fn line_end(text: [u8], room: Int) -> Size {
  claim result == line_size(text, room)

  if text.size <= room { return text.size }

  first_too_far = max(room + 1, 0)
  for at in reverse 0..first_too_far {
    if can_fold_at(text, at) { return at }
  }

  for at in first_too_far..text.size {
    if can_fold_at(text, at) { return at }
  }

  text.size
}

// The space has to be alone between two words. A reader turns a fold and all the blanks around it
// into one space, and some take a line of blanks for the end of the headers.
inline fn can_fold_at(text: [u8], at: Int) -> Bool {
  claim result == is_place(text, at)

  0 < at < text.size - 1
    and text[at] == ' '
    and text[at - 1] is not ' ' | '\t'
    and text[at + 1] is not ' ' | '\t'
}
