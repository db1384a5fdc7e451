// Compares and hashes header names without regard to ASCII case, eight bytes at a time.

const every_byte: u64 = 0x0101_0101_0101_0101

// Turns each of a word's bytes from A to Z into lower case.
pub inline fn fold_case(word: u64) -> u64 {
  claim every k in 0..8 {
    u8.wrap(result >> (8 * k)) == u8.wrap(word >> (8 * k)).lower_ascii()
  }

  word | case_bits(word)
}

// Returns 0x20 in place of each byte from A to Z, and 0 in place of the others.
inline fn case_bits(word: u64) -> u64 {
  // Each sum sets a byte's top bit if the byte passes a test. With the top bits cleared first,
  // nothing carries into the next byte.
  low_bits = word & (every_byte * 0x7f)
  from_a = low_bits +% (every_byte * (0x80 - u64('A')))
  past_z = low_bits +% (every_byte * (0x7f - u64('Z')))
  (from_a & ~past_z & ~word & (every_byte * 0x80)) >> 2
}

// Returns a word that has every byte of a name of under eight bytes. Some bytes are in it twice,
// which takes fewer branches than padding does, so it only tells apart names of the same size.
inline fn short_word(name: [u8]) -> u64 {
  require name.size < 8

  if name.size >= 4 {
    u64(name.load_le32(0)) | (u64(name.load_le32(name.size - 4)) << 32)
  } else if name.size > 0 {
    u64(name[0]) | (u64(name[name.size / 2]) << 8) | (u64(name[name.size - 1]) << 16)
  } else {
    0
  }
}

// Returns 0 if two words have the same bytes, apart from case. This is half the work of folding
// both.
inline fn difference(a: u64, b: u64) -> u64 {
  claim (result == 0) == (fold_case(a) == fold_case(b))

  upper = a & ~(every_byte * 0x20)
  (a ^ b) & ~case_bits(upper)
}

pub inline fn are_same(a: [u8], b: [u8]) -> Bool {
  tested claim result == (a.lower_ascii() == b.lower_ascii())

  if a.size != b.size { return false }
  if a.size < 8 { return difference(short_word(a), short_word(b)) == 0 }

  // The last word may overlap the one before it.
  last = a.size - 8
  var found = difference(a.load_le64(0), b.load_le64(0))
  for at in 8..last by 8 { found |= difference(a.load_le64(at), b.load_le64(at)) }
  (found | difference(a.load_le64(last), b.load_le64(last))) == 0
}

// A byte that tells most names apart, and takes no loop to work out. It leans on the end of the
// name, since so many begin alike.
pub inline fn tag(name: [u8]) -> u8 {
  if name.is_empty() { return 0 }

  // Setting this bit folds a letter's case, and at worst gives two other bytes the same tag.
  first = name[0] | 0x20
  late = name[name.size * 3 / 4] | 0x20
  last = name[name.size - 1] | 0x20
  (u8.wrap(name.size) *% 37) +% (first *% 9) +% (late *% 5) +% last
}

// A hash that's quick but has no secret, so anyone can work out names that collide.
pub inline fn quick_hash(name: [u8]) -> u64 {
  var hash = u64(name.size) *% golden_ratio
  if name.size < 8 { return finish(mix(hash, short_word(name), 0)) }

  // The last two words may overlap each other and the ones before.
  for at in 0..name.size - 16 by 16 { hash = mix(hash, name.load_le64(at), name.load_le64(at + 8)) }
  finish(mix(hash, name.load_le64(max(name.size - 16, 0)), name.load_le64(name.size - 8)))
}

const golden_ratio: u64 = 0x9e37_79b9_7f4a_7c15
const pi_digits: u64 = 0x243f_6a88_85a3_08d3

inline fn mix(hash: u64, first: u64, second: u64) -> u64 {
  folded_product(hash ^ fold_case(first), pi_digits ^ fold_case(second))
}

// One product leaves names that count upward in too regular a pattern.
inline fn finish(hash: u64) -> u64 { folded_product(hash, golden_ratio) }

// The product's high half brings the words' last bytes down to the low bits, which pick a slot.
inline fn folded_product(a: u64, b: u64) -> u64 { (a *% b) ^ a.mul_high(b) }

// The secret that the seeded hash depends on.
pub data Seed { low: u64, high: u64 }

// SipHash-1-3 of the name in lower case. Without the seed, nobody can choose names that collide.
// std's version would need a lower-case copy of the name.
pub fn seeded_hash(seed: Seed, name: [u8]) -> u64 {
  var state = SipState {
    a: seed.low ^ 0x736f_6d65_7073_6575,
    b: seed.high ^ 0x646f_7261_6e64_6f6d,
    c: seed.low ^ 0x6c79_6765_6e65_7261,
    d: seed.high ^ 0x7465_6462_7974_6573,
  }

  tail = name.size - name.size % 8
  for at in 0..tail by 8 { state.absorb(fold_case(name.load_le64(at))) }
  state.absorb(fold_case(name[tail..].load_le64_padded()) | (u64(name.size) <<% 56))
  state.c ^= 0xff
  for _ in 0..3 { state.round() }
  state.a ^ state.b ^ state.c ^ state.d
}

data SipState { a: u64, b: u64, c: u64, d: u64 }

inline fn SipState.absorb(edit self, word: u64) {
  @d ^= word
  @round()
  @a ^= word
}

inline fn SipState.round(edit self) {
  @a = @a +% @b
  @c = @c +% @d
  @b = @b.rotate_left(13) ^ @a
  @d = @d.rotate_left(16) ^ @c
  @a = @a.rotate_left(32) +% @d
  @c = @c +% @b
  @b = @b.rotate_left(17) ^ @c
  @d = @d.rotate_left(21) ^ @a
  @c = @c.rotate_left(32)
}
