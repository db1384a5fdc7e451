// Lemmas that tie the words which are loaded from a name to its bytes.

part of names

proof fn keys_go_by_bytes(a: [u8], b: [u8]) {
  claim (key(a) == key(b)) == (a.size == b.size and match_between(a, b, 0, a.size))

  prove every at in 0..a.size { key(a)[at] == a[at].lower_ascii() }
  prove every at in 0..b.size { key(b)[at] == b[at].lower_ascii() }
}

proof fn folding_goes_by_bytes(a: u64, b: u64) {
  claim (fold_case(a) == fold_case(b))
    == every k in 0..8 { byte_of(a, k).lower_ascii() == byte_of(b, k).lower_ascii() } by bits
}

proof fn halves_match(a: [u8], b: [u8], at: Int) {
  require 0 <= at, at + 4 <= a.size, at + 4 <= b.size

  claim (fold_case(a.load_le32(at)) == fold_case(b.load_le32(at)))
    == match_between(a, b, at, at + 4)

  folding_goes_by_bytes(a.load_le32(at), b.load_le32(at))
}
