// Compares and hashes header names without regard to ASCII case, eight or more bytes at a time.

part proofs/lemmas/names

import masks

const every_byte: u64 = 0x0101_0101_0101_0101

// Turns each of a word's bytes from A to Z into lower case.
pub inline fn fold_case(word: u64) -> u64 {
  claim every k in 0..8 {
    u8.wrap(result >> (8 * k)) == u8.wrap(word >> (8 * k)).lower_ascii()
  }

  word | case_bits(word)
}

// Returns 0x20 in place of each byte from A to Z, and 0 in place of the others.
inline fn case_bits(word: u64) -> u64 {
  // Each sum sets a byte's top bit if the byte passes a test. With the top bits cleared first,
  // nothing carries into the next byte.
  low_bits = word & (every_byte * 0x7f)
  from_a = low_bits +% (every_byte * (0x80 - u64('A')))
  past_z = low_bits +% (every_byte * (0x7f - u64('Z')))
  (from_a & ~past_z & ~word & (every_byte * 0x80)) >> 2
}

// Returns a word that has every byte of a name of under eight bytes. Some bytes are in it twice,
// which takes fewer branches than padding does, so it only tells apart names of the same size.
inline fn short_word(name: [u8]) -> u64 {
  require name.size < 8

  if name.size >= 4 {
    u64(name.load_le32(0)) | (u64(name.load_le32(name.size - 4)) << 32)
  } else if name.size > 0 {
    three_bytes(name)
  } else {
    0
  }
}

// Two names match if they have the same key.
pub spec fn key(name: [u8]) -> List<u8> {
  opaque

  claim result.size == name.size

  name.map(byte => byte.lower_ascii())
}

// Says whether these bytes of two names differ by no more than their case.
spec fn match_between(a: [u8], b: [u8], start: Int, end: Int) -> Bool {
  0 <= start
    and end <= a.size
    and end <= b.size
    and every at in start..end { a[at].lower_ascii() == b[at].lower_ascii() }
}

pub inline fn are_same(a: [u8], b: [u8]) -> Bool {
  claim result == (key(a) == key(b)) by { keys_go_by_bytes(a, b) }
  claim result == (a.lower_ascii() == b.lower_ascii())
  claim never panics

  if a.size != b.size { return false }
  if 4 <= a.size <= 16 { return are_same_in_quarters(a, b) }
  if a.size < 4 {
    return a.is_empty() or difference(three_bytes(a), three_bytes(b)) == 0
  }

  if a.size > 32 { return are_same_in_blocks(a, b) }
  last = a.size - 16
  (differences(a, b) | differences(a[last..], b[last..])) == 0
}

inline fn three_bytes(name: [u8]) -> u32 {
  require 0 < name.size

  u32(name[0]) | (u32(name[name.size / 2]) << 8) | (u32(name[name.size - 1]) << 16)
}

// The last block may overlap the one before it.
fn are_same_in_blocks(a: [u8], b: [u8]) -> Bool {
  require 16 <= a.size == b.size

  claim result == match_between(a, b, 0, a.size)

  last = a.size - 16
  for at in 0..last by 16 {
    invariant match_between(a, b, 0, at)

    if differences(a[at..], b[at..]) != 0 { return false }
  }

  differences(a[last..], b[last..]) == 0
}

// Four pieces that overlap can cover most names, with no branch on their size.
inline fn are_same_in_quarters(a: [u8], b: [u8]) -> Bool {
  require 4 <= a.size <= 16, a.size == b.size

  claim result == match_between(a, b, 0, a.size)

  last = a.size - 4
  second = min(last, 4)
  left = [a.load_le32(0), a.load_le32(second), a.load_le32(last - second), a.load_le32(last)]
  right = [b.load_le32(0), b.load_le32(second), b.load_le32(last - second), b.load_le32(last)]
  proof {
    halves_match(a, b, 0)
    halves_match(a, b, second)
    halves_match(a, b, last - second)
    halves_match(a, b, last)
  }

  var found: u32 = 0
  for k in 0..4 { found |= difference(left[k], right[k]) }
  found == 0
}

// Returns a bit for each of the first 16 bytes that differs by more than its case.
inline fn differences(a: [u8], b: [u8]) -> u16 {
  require a.size >= 16, b.size >= 16

  claim (result == 0) == match_between(a, b, 0, 16)

  masks.bitmask_x16(k => {
    case_bit: u8 = if (a[k] | 0x20) -% 'a' < 26 { 0x20 } else { 0 }
    ((a[k] ^ b[k]) & ~case_bit) != 0
  })
}

// Returns 0 if two words have the same bytes, apart from case. This is half the work of folding
// both.
inline fn difference(a: u32, b: u32) -> u32 {
  claim (result == 0) == (fold_case(a) == fold_case(b))

  // As in `case_bits`, the sums set a byte's top bit if it's from a on, and if it's past z.
  lower = (a | 0x2020_2020) & 0x7f7f_7f7f
  letters = (lower +% 0x1f1f_1f1f) & ~(lower +% 0x0505_0505) & ~a & 0x8080_8080
  (a ^ b) & ~(letters >> 2)
}

// A byte that tells most names apart, and takes no loop to work out. It leans on the end of the
// name, since so many begin alike.
pub inline fn tag(name: [u8]) -> u8 {
  claim never panics
  claim terminates

  if name.is_empty() { return 0 }

  // Multiplying by 8 drops the bit that holds a letter's case.
  late = name[(name.size * 3 - 2) >> 2]
  u8.wrap(name.size) +% (name[0] *% 5 +% late *% 3 +% name[name.size - 1]) *% 8
}

// A hash that's quick but has no secret, so anyone can work out names that collide.
pub inline fn quick_hash(name: [u8]) -> u64 {
  claim never panics
  claim terminates

  var hash = u64(name.size) *% golden_ratio
  if name.size < 8 { return finish(mix(hash, short_word(name), 0)) }

  // The last two words may overlap each other and the ones before.
  for at in 0..name.size - 16 by 16 { hash = mix(hash, name.load_le64(at), name.load_le64(at + 8)) }
  finish(mix(hash, name.load_le64(max(name.size - 16, 0)), name.load_le64(name.size - 8)))
}

const golden_ratio: u64 = 0x9e37_79b9_7f4a_7c15
const pi_digits: u64 = 0x243f_6a88_85a3_08d3

inline fn mix(hash: u64, first: u64, second: u64) -> u64 {
  folded_product(hash ^ fold_case(first), pi_digits ^ fold_case(second))
}

// One product leaves names that count upward in too regular a pattern.
inline fn finish(hash: u64) -> u64 { folded_product(hash, golden_ratio) }

// The product's high half brings the words' last bytes down to the low bits, which pick a slot.
inline fn folded_product(a: u64, b: u64) -> u64 { (a *% b) ^ a.mul_high(b) }

// The secret that the seeded hash depends on.
pub data Seed { low: u64, high: u64 }

// SipHash-1-3 of the name in lower case. Without the seed, nobody can choose names that collide.
// std's version would need a lower-case copy of the name.
pub fn seeded_hash(seed: Seed, name: [u8]) -> u64 {
  claim never panics
  claim terminates

  var state = SipState {
    a: seed.low ^ 0x736f_6d65_7073_6575,
    b: seed.high ^ 0x646f_7261_6e64_6f6d,
    c: seed.low ^ 0x6c79_6765_6e65_7261,
    d: seed.high ^ 0x7465_6462_7974_6573,
  }

  tail = name.size - name.size % 8
  for at in 0..tail by 8 { state.absorb(fold_case(name.load_le64(at))) }
  state.absorb(fold_case(name[tail..].load_le64_padded()) | (u64(name.size) <<% 56))
  state.c ^= 0xff
  for _ in 0..3 { state.round() }
  state.a ^ state.b ^ state.c ^ state.d
}

data SipState { a: u64, b: u64, c: u64, d: u64 }

inline fn SipState.absorb(edit self, word: u64) {
  @d ^= word
  @round()
  @a ^= word
}

inline fn SipState.round(edit self) {
  @a = @a +% @b
  @c = @c +% @d
  @b = @b.rotate_left(13) ^ @a
  @d = @d.rotate_left(16) ^ @c
  @a = @a.rotate_left(32) +% @d
  @c = @c +% @b
  @b = @b.rotate_left(17) ^ @c
  @d = @d.rotate_left(21) ^ @a
  @c = @c.rotate_left(32)
}
