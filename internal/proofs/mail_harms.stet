// Says what must never happen to someone who relays mail, through the real calls. This file is only
// here for its proofs.

part lemmas/mail

import ../../headermap { HeaderMap, Limit, Line, ReadOptions, Reader, Reading, max_fields }

// How many bytes follow the last LF.
spec fn last_line_size(bytes: [u8]) -> Int {
  last = bytes.last() else return 0
  if last == '\n' { 0 } else { last_line_size(bytes[..bytes.size - 1]) + 1 }
}

// Mail allows a line 998 bytes, and then its CR LF.
spec fn has_legal_lines(bytes: [u8]) -> Bool {
  bytes.size == 0
    or (has_legal_lines(bytes[..bytes.size - 1]) and last_line_size(bytes) <= 998 + "\r".size)
}

// The colon and the space take this name's line to 999 bytes, and there's nothing to fold.
spec fn is_exception(field: Line) -> Bool { field.name.size == 997 and field.value.size == 0 }

// Mail that came with legal lines is passed on with legal lines.
pub fn legal_mail_stays_legal(options: ReadOptions, block: [u8], width: Limit) -> ProofOnly<Bool> {
  claim if has_legal_lines(block) and width <= 998 { result }

  var reader = Reader.new(options), map = HeaderMap.new()
  proof Reading { options }.reads_clean_fields(block, max_fields)
  _ = reader.read(block, edit map) catch _ { return proof_only(true) }

  var out = List<u8>()
  map.write_folded_to(edit out, width) catch _ { return proof_only(false) }
  proof if has_legal_lines(block) and width <= 998 {
    reads_short_parts(options, block, max_fields)
    fields_are_legal(map.contents(), width)
  }

  proof_only(has_legal_lines(out) or any field in map.contents() { is_exception(field) })
}
