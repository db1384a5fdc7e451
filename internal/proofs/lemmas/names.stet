// Lemmas that tie the words which are loaded from a name to its bytes.
//
// The limits on sizes are inferred when this package is proved, but not when an importer proves it.

part of names

// However a name is capitalized, it has the same tag and the same hashes.
pub proof fn case_is_ignored(a: [u8], b: [u8]) {
  require a.size <= Size.max_items(), key(a) == key(b)

  claim tag(a) == tag(b) by { tags_match(a, b) }

  claim quick_hash(a) == quick_hash(b) by { quick_hashes_match(a, b) }

  claim every seed: Seed { seeded_hash(seed, a) == seeded_hash(seed, b) } by {
    seeded_hashes_match(seed, a, b)
  }
}

proof fn keys_go_by_bytes(a: [u8], b: [u8]) {
  claim (key(a) == key(b)) == (a.size == b.size and match_between(a, b, 0, a.size))
}

proof fn folding_goes_by_bytes(a: u64, b: u64) {
  claim (fold_case(a) == fold_case(b))
    == every k in 0..8 { byte_of(a, k).lower_ascii() == byte_of(b, k).lower_ascii() } by bits
}

proof fn halves_match(a: [u8], b: [u8], at: Int) {
  require max(a.size, b.size) <= Size.max_items()
  require 0 <= at, at + 4 <= a.size, at + 4 <= b.size

  claim (fold_case(a.load_le32(at)) == fold_case(b.load_le32(at)))
    == match_between(a, b, at, at + 4)

  folding_goes_by_bytes(a.load_le32(at), b.load_le32(at))
}

proof fn words_match(a: [u8], b: [u8]) {
  require max(a.size, b.size) <= Size.max_items()
  require a.size == b.size, match_between(a, b, 0, a.size)

  claim every at in 0..a.size - 7 { fold_case(a.load_le64(at)) == fold_case(b.load_le64(at)) } by {
    loaded_word_has_bytes(a, at)
    loaded_word_has_bytes(b, at)
    folding_goes_by_bytes(a.load_le64(at), b.load_le64(at))
  }
}

proof fn joined_halves_match(a_low: u32, a_high: u32, b_low: u32, b_high: u32) {
  require fold_case(a_low) == fold_case(b_low), fold_case(a_high) == fold_case(b_high)

  claim fold_case(u64(a_low) | (u64(a_high) << 32))
    == fold_case(u64(b_low) | (u64(b_high) << 32)) by bits
}

proof fn short_words_match(a: [u8], b: [u8]) {
  require max(a.size, b.size) <= Size.max_items()
  require a.size == b.size, a.size < 8, match_between(a, b, 0, a.size)

  claim fold_case(short_word(a)) == fold_case(short_word(b))

  if a.size >= 4 {
    halves_match(a, b, 0)
    halves_match(a, b, a.size - 4)
    joined_halves_match(
      a.load_le32(0),
      a.load_le32(a.size - 4),
      b.load_le32(0),
      b.load_le32(a.size - 4),
    )
  } else {
    folding_goes_by_bytes(short_word(a), short_word(b))
  }
}

proof fn padded_words_match(a: [u8], b: [u8]) {
  require max(a.size, b.size) <= Size.max_items()
  require a.size == b.size, match_between(a, b, 0, a.size)

  claim fold_case(a.load_le64_padded()) == fold_case(b.load_le64_padded())

  folding_goes_by_bytes(a.load_le64_padded(), b.load_le64_padded())
}

proof fn tags_match(a: [u8], b: [u8]) {
  require max(a.size, b.size) <= Size.max_items()
  require a.size == b.size, match_between(a, b, 0, a.size)

  claim tag(a) == tag(b)

  prove every at in 0..a.size { a[at] % 32 == b[at] % 32 }
}

proof fn quick_hashes_match(a: [u8], b: [u8]) {
  require max(a.size, b.size) <= Size.max_items()
  require a.size == b.size, match_between(a, b, 0, a.size)

  claim quick_hash(a) == quick_hash(b)

  if a.size < 8 {
    short_words_match(a, b)
  } else {
    words_match(a, b)
    quick_passes_match(a, b, (a.size - 1) / 16)
  }
}

proof fn quick_passes_match(a: [u8], b: [u8], n: Int) {
  require max(a.size, b.size) <= Size.max_items()
  require 8 <= a.size == b.size, match_between(a, b, 0, a.size), 0 <= 16 * n < a.size

  claim quick_hash.given(a).after(n).hash == quick_hash.given(b).after(n).hash

  if n > 0 {
    quick_passes_match(a, b, n - 1)
    words_match(a, b)
    at = 16 * (n - 1)
    prove fold_case(a.load_le64(at)) == fold_case(b.load_le64(at))
    prove fold_case(a.load_le64(at + 8)) == fold_case(b.load_le64(at + 8))
    prove quick_hash.given(a).after(n).hash
      == mix(quick_hash.given(a).after(n - 1).hash, a.load_le64(at), a.load_le64(at + 8))
  }
}

proof fn seeded_hashes_match(seed: Seed, a: [u8], b: [u8]) {
  require max(a.size, b.size) <= Size.max_items()
  require a.size == b.size, match_between(a, b, 0, a.size)

  claim seeded_hash(seed, a) == seeded_hash(seed, b)

  tail = a.size - a.size % 8
  padded_words_match(a[tail..], b[tail..])
  seeded_passes_match(seed, a, b, a.size / 8)
}

proof fn seeded_passes_match(seed: Seed, a: [u8], b: [u8], n: Int) {
  require max(a.size, b.size) <= Size.max_items()
  require a.size == b.size, match_between(a, b, 0, a.size), 0 <= 8 * n <= a.size

  claim seeded_hash.given(seed, a).loop(1).after(n).state
    == seeded_hash.given(seed, b).loop(1).after(n).state

  if n > 0 {
    seeded_passes_match(seed, a, b, n - 1)
    words_match(a, b)
    at = 8 * (n - 1)
    prove fold_case(a.load_le64(at)) == fold_case(b.load_le64(at))
  }
}
