import siphash

test are_same {
  "Host", "hOST"                     => true
  "Content-Length", "content-length" => true
  "", ""                             => true
  "Accept", "Accept-Language"        => false
  "aaaa", "aaaaa"                    => false
  "x-^", "x-~"                       => false
  "É", "é"                           => false
}

test "two bytes match only if they're equal or the same letter" {
  size = each(1, 4, 17)
  var left = List.filled(size, u8('x')), right = List.filled(size, u8('X'))
  for a in 0..256 {
    left[size - 1] = u8(a)
    for b in 0..256 {
      right[size - 1] = u8(b)
      is_same_letter = u8(a).is_letter() and (a ^ b) == 0x20
      expect are_same(left, right) == (a == b or is_same_letter)
    }
  }
}

test "every byte of a name counts, and its case doesn't" {
  seed = Seed { low: 1, high: 2 }
  for size in 1..=70 {
    name = List.filled(size, u8('k'))
    for at in 0..size {
      var other = copy name
      other[at] = 'K'
      expect are_same(name, other) and quick_hash(name) == quick_hash(other)
      expect seeded_hash(seed, name) == seeded_hash(seed, other)
      other[at] = 'j'
      expect not are_same(name, other) and quick_hash(name) != quick_hash(other)
      expect seeded_hash(seed, name) != seeded_hash(seed, other)
    }
  }
}

test "the tag and the quick hash ignore case" (name: List<u8>) {
  expect tag(name.upper_ascii()) == tag(name.lower_ascii())
  expect quick_hash(name.upper_ascii()) == quick_hash(name.lower_ascii())
}

// std's function takes the first eight bytes apart from the rest.
test "the seeded hash is SipHash-1-3 in lower case" (key: [u8; 16], first: u64, rest: List<u8>) {
  name = concat([first.le_bytes(), rest])
  lower = name.lower_ascii()
  seed = Seed { low: key.load_le64(0), high: key.load_le64(8) }
  expect seeded_hash(seed, name) == siphash.siphash13(key, lower.load_le64(0), lower[8..])
}

// Uses the key from SipHash's paper, whose bytes count from 0 to 15.
fn hash_with_sample_key(name: [u8]) -> u64 {
  seeded_hash(Seed { low: 0x0706_0504_0302_0100, high: 0x0f0e_0d0c_0b0a_0908 }, name)
}

// std's function can't take under eight bytes. These are what Rust's SipHasher13 gives for the
// names in lower case.
test hash_with_sample_key {
  ""          => 0xabac_0158_050f_c4dc
  "A"         => 0x1c26_97ab_786a_6237
  "TE"        => 0x3110_b31a_1a5f_aae6
  "Via"       => 0x5a9f_bf07_f380_59f4
  "Host"      => 0xf3cb_e30b_6927_f0ac
  "Range"     => 0x74a7_f6df_b107_0b5c
  "Cookie"    => 0xd2ff_dd70_7792_a581
  "Referer"   => 0x7856_5ad8_b383_1e8f
  "If-Match"  => 0x34a6_55f9_c533_7d50
  "Forwarded" => 0x5aa7_2fcd_5df8_0f36
}
