// Compares and hashes header names without regard to ASCII case, eight bytes at a time.

const every_byte: u64 = 0x0101_0101_0101_0101

// Turns each of a word's bytes from A to Z into lower case.
pub inline fn fold_case(word: u64) -> u64 {
  claim every k in 0..8 {
    u8.wrap(result >> (8 * k)) == u8.wrap(word >> (8 * k)).lower_ascii()
  }

  // Each sum sets a byte's top bit if the byte passes a test. With the top bits cleared first,
  // nothing carries into the next byte.
  low_bits = word & (every_byte * 0x7f)
  from_a = low_bits +% (every_byte * (0x80 - u64('A')))
  past_z = low_bits +% (every_byte * (0x7f - u64('Z')))
  capitals = from_a & ~past_z & ~word & (every_byte * 0x80)
  word | (capitals >> 2)
}

// Returns a word that has every byte of a name of under eight bytes. Some bytes are in it twice,
// which takes fewer branches than padding does, so it only tells apart names of the same size.
inline fn short_word(name: [u8]) -> u64 {
  require name.size < 8

  if name.size >= 4 {
    u64(name.load_le32(0)) | (u64(name.load_le32(name.size - 4)) << 32)
  } else if name.size > 0 {
    u64(name[0]) | (u64(name[name.size / 2]) << 8) | (u64(name[name.size - 1]) << 16)
  } else {
    0
  }
}

pub fn are_same(a: [u8], b: [u8]) -> Bool {
  tested claim result == (a.lower_ascii() == b.lower_ascii())

  if a.size != b.size { return false }
  if a.size < 8 { return fold_case(short_word(a)) == fold_case(short_word(b)) }

  // The last word may overlap the one before it.
  last = a.size - 8
  for at in 0..last by 8 {
    if fold_case(a.load_le64(at)) != fold_case(b.load_le64(at)) { return false }
  }

  fold_case(a.load_le64(last)) == fold_case(b.load_le64(last))
}

// A hash that's quick but has no secret, so anyone can work out names that collide.
pub fn quick_hash(name: [u8]) -> u64 {
  var hash = u64(name.size) *% golden_ratio
  if name.size < 8 { return mix(mix(hash ^ fold_case(short_word(name)))) }

  last = name.size - 8
  for at in 0..last by 8 { hash = mix(hash ^ fold_case(name.load_le64(at))) }
  mix(mix(hash ^ fold_case(name.load_le64(last))))
}

const golden_ratio: u64 = 0x9e37_79b9_7f4a_7c15

// The product's high half brings the word's last bytes down to the low bits, which pick a slot.
inline fn mix(word: u64) -> u64 { (word *% golden_ratio) ^ word.mul_high(golden_ratio) }
