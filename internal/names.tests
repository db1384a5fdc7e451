import siphash

test are_same {
  "Host", "hOST"                     => true
  "Content-Length", "content-length" => true
  "", ""                             => true
  "Accept", "Accept-Language"        => false
  "aaaa", "aaaaa"                    => false
  "x-^", "x-~"                       => false
  "É", "é"                           => false
}

test "two bytes match only if they're equal or the same letter" {
  size = each(1, 4, 17)
  var left = List.filled(size, u8('x')), right = List.filled(size, u8('X'))
  for a in 0..256 {
    left[size - 1] = u8(a)
    for b in 0..256 {
      right[size - 1] = u8(b)
      is_same_letter = u8(a).is_letter() and (a ^ b) == 0x20
      expect are_same(left, right) == (a == b or is_same_letter)
    }
  }
}

test "every byte of a name counts, and its case doesn't" {
  seed = Seed { low: 1, high: 2 }
  for size in 1..=70 {
    name = List.filled(size, u8('k'))
    for at in 0..size {
      var other = copy name
      other[at] = 'K'
      expect are_same(name, other) and quick_hash(name) == quick_hash(other)
      expect seeded_hash(seed, name) == seeded_hash(seed, other)
      other[at] = 'j'
      expect not are_same(name, other) and quick_hash(name) != quick_hash(other)
      expect seeded_hash(seed, name) != seeded_hash(seed, other)
    }
  }
}

test "the tag and the quick hash ignore case" (name: List<u8>) {
  expect tag(name.upper_ascii()) == tag(name.lower_ascii())
  expect quick_hash(name.upper_ascii()) == quick_hash(name.lower_ascii())
}

// std's function takes the first eight bytes apart from the rest.
test "the seeded hash is SipHash-1-3 in lower case" (key: [u8; 16], first: u64, rest: List<u8>) {
  name = concat([first.le_bytes(), rest])
  lower = name.lower_ascii()
  seed = Seed { low: key.load_le64(0), high: key.load_le64(8) }
  expect seeded_hash(seed, name) == siphash.siphash13(key, lower.load_le64(0), lower[8..])
}
