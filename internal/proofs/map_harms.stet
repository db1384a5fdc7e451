// Says what must never happen to someone who uses the map, without the words that its own claims
// are written in. This file is only here for its proofs.

part lemmas/written_lines

import ../../headermap { HeaderMap }

// Nobody can slip in a header. The output has one CR and one LF for each field, and no NUL.
pub fn write_alone(map: HeaderMap) -> List<u8> {
  claim if succeeds { has_lines(result, map.size()) }

  var out = List<u8>()
  map.write_to(edit out)
  proof each_field_is_one_line(map.contents())
  out
}

spec fn has_lines(bytes: [u8], count: Int) -> Bool {
  bytes.count(byte => byte == '\r') == count
    and bytes.count(byte => byte == '\n') == count
    and bytes.count(byte => byte == 0) == 0
}

// Nothing of an earlier message gets into the next one, though its bytes are still in the buffer.
pub fn write_next_message(edit map: HeaderMap, name: [u8], value: [u8]) -> List<u8> {
  claim if succeeds { result == name + ": ".bytes + value + "\r\n".bytes }

  var out = List<u8>()
  map.clear()
  map.append(name, value)
  map.write_to(edit out)
  out
}

// A header that a proxy strips can't get through in another case.
pub fn strip(edit map: HeaderMap, name: [u8]) {
  claim every field in map.contents() { not field.name.equals_no_case_ascii(name) }

  map.remove(name)
}
