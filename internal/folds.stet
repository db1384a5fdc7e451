// Writes a field as lines that keep within a width, where its value has spaces to fold at.

import ./proofs/fold_rules { folded_field, folded_text, is_place, line_size, moves_first_word }
import ./proofs/model { Line }

// Mail allows a line this many bytes, and then its CR LF.
const max_mail_line = 998

// Adds a field's lines, whether or not it's safe to write.
pub fn write(edit out: List<u8>, name: [u8], value: [u8], width: Int) {
  require width >= 0

  claim out == old out + folded_field(Line { name, value }, width)
  claim never panics
  claim terminates

  var rest = value, room = width - write_name(edit out, name, value, width)
  loop {
    invariant out + folded_text(rest, room, width)
      == old out + folded_field(Line { name, value }, width)
    decreases rest.size

    end = line_end(rest, room)
    out.extend(rest[..end])
    out.extend("\r\n")
    if end == rest.size { return }
    rest = rest[end..]
    room = width
  }
}

// Adds all that comes before a field's value, and returns how much of that is on the value's line.
inline fn write_name(edit out: List<u8>, name: [u8], value: [u8], width: Int) -> Int {
  out.extend(name)
  if should_fold_at_colon(name, value, width) {
    out.extend(":\r\n ")
    " ".size
  } else {
    out.extend(": ")
    name.size + ": ".size
  }
}

// Says whether a name and its value's first word are too long for mail together, but not apart. As
// at any fold, a word has to come straight after the space.
inline fn should_fold_at_colon(name: [u8], value: [u8], width: Int) -> Bool {
  require width >= 0

  claim result == moves_first_word(Line { name, value }, width)

  room_beside = max(width, max_mail_line) - name.size - ": ".size
  room_below = max_mail_line - " ".size
  if value.size <= max(room_beside, 0) or name.size + ":".size > max_mail_line { return false }

  // The word has to end between the two rooms. That's only a few bytes, so they're tried first.
  (value.size <= room_below or has_place(value, room_beside + 1, room_below + 1))
    and not has_place(value, 0, room_beside + 1)
    and not is_blank(value[0])
}

// Says whether there's a place to fold from `start` up to `end`. It skips back to the last space,
// so that a long word isn't gone through a byte at a time both here and in `line_end`.
fn has_place(text: [u8], start: Size, end: Size) -> Bool {
  claim result == any at in start..end { is_place(text, at) }

  if start >= end { return false }
  space = text[start..end].find_last(' ') else return false
  for at in reverse max(start, 1)..min(start + space + 1, text.size - 1) {
    if can_fold_at(text, at) { return true }
  }

  false
}

// Returns how much of this text goes on a line that has room for so many bytes. A long name can
// make that less than 0.
//
// What the search backward passes over has no place to fold, so the next line takes all of it. No
// byte is searched more than twice here, whatever the width.
fn line_end(text: [u8], room: Int) -> Size {
  claim result == line_size(text, room)

  if text.size <= room { return text.size }

  first_too_far = max(room + 1, 0)
  for at in reverse 1..min(first_too_far, text.size - 1) {
    if can_fold_at(text, at) { return at }
  }

  for at in max(first_too_far, 1)..text.size - 1 {
    if can_fold_at(text, at) { return at }
  }

  text.size
}

// The space has to be alone between two words. A reader turns a fold and all the blanks around it
// into one space, and some take a line of blanks for the end of the headers.
inline fn can_fold_at(text: [u8], at: Int) -> Bool {
  require 0 < at < text.size - 1

  claim result == is_place(text, at)

  text[at] == ' ' and not is_blank(text[at - 1]) and not is_blank(text[at + 1])
}

// The reader has a set for this, but two comparisons are faster here.
inline fn is_blank(byte: u8) -> Bool { byte is ' ' | '\t' }
