import headermap { HeaderMap, Progress, ReadOptions, Reader, Refusal }
import ../internal/names { Seed, quick_hash }
import ./attacks { names_for_slot, zero_hash_name }
import ./helpers { listing, values_of }

fn append_each(edit map: HeaderMap, names: [Text]) {
  for name in names { map.append(name, "of {name}") }
}

fn has_each(map: HeaderMap, names: [Text]) -> Bool {
  names.all(name => values_of(map, name.lower_ascii()) == ["of {name}"])
}

fn numbered(count: Size) -> List<Text> { List.filled_by(count, n => "Honest-{n}") }

test "colliding names make the map reseed, and its index is no larger than an honest one" {
  hostile = names_for_slot(5, 256, 64)
  var attacked = HeaderMap.new(), honest = HeaderMap.new()
  for n, name in hostile {
    attacked.append(name, "of {name}")
    honest.append("Honest-{n}", "")
    expect attacked.index_slots() == honest.index_slots()
    expect attacked.is_seeded() == (n >= 48)
    expect has_each(attacked, hostile[..n + 1])
  }

  expect listing(attacked) == hostile.map(name => "{name}=of {name}")
  expect Random.bytes.calls.size == 1
}

test "an attack on a large index reseeds it at the same size, and repeats survive" {
  var map = HeaderMap.new()
  map.append("Via", "first")
  append_each(edit map, numbered(600))
  map.append("VIA", "second")
  expect map.index_slots() == 4096 and not map.is_seeded()

  hostile = names_for_slot(4095, 4096, 17)
  append_each(edit map, hostile)
  map.append("via", "third")
  expect map.index_slots() == 4096 and map.is_seeded()
  expect has_each(map, numbered(600)) and has_each(map, hostile)
  expect values_of(map, "Via") == ["first", "second", "third"]
}

test "names with the very same hash are told apart, until there are enough to reseed" {
  count = each(10, 4000)
  var map = HeaderMap.new()
  append_each(edit map, numbered(50))
  for n in 0..count {
    expect quick_hash(zero_hash_name(n)) == 0
    map.append(zero_hash_name(n), "{n}")
  }

  for n in 0..count { expect values_of(map, zero_hash_name(n)) == ["{n}"] }
  expect not map.has(zero_hash_name(count))
  expect map.is_seeded() == (count == 4000) and map.index_slots() < 8 * map.size()
}

test "a search for a missing name gives up where the longest allowed probe ends" {
  hostile = names_for_slot(0, 256, 17)
  var map = HeaderMap.new()
  append_each(edit map, hostile[..16])
  for _ in 0..32 { map.append(hostile[0], "to need an index") }
  map.append(hostile[15], "again")
  expect map.index_slots() == 256 and not map.is_seeded()
  expect not map.has(hostile[16]) and has_each(map, hostile[1..15]) and map.has(hostile[0])
  expect values_of(map, hostile[15]) == ["of {hostile[15]}", "again"]
}

test "a seed that an attacker has learned is replaced" {
  Random.bytes.answer_next(List.filled(16, u8(0)))
  first_wave = names_for_slot(0, 256, 49)
  second_wave = names_for_slot(9, 512, 17, Seed { low: 0, high: 0 })
  var map = HeaderMap.new()
  append_each(edit map, first_wave)
  expect Random.bytes.calls.size == 1
  append_each(edit map, second_wave)
  expect Random.bytes.calls.size == 2 and map.index_slots() == 512
  expect has_each(map, first_wave) and has_each(map, second_wave)
}

test "a new seed that doesn't help is replaced at once" {
  Random.bytes.answer_next(List.filled(16, u8(0)))
  against_seed = names_for_slot(9, 256, 17, Seed { low: 0, high: 0 })
  against_quick = names_for_slot(0, 256, 32)
  var map = HeaderMap.new()
  append_each(edit map, against_seed + against_quick)
  expect Random.bytes.calls.size == 2 and map.index_slots() == 256
  expect has_each(map, against_seed) and has_each(map, against_quick)
}

test "honest names never need a seed, however alike or repeated they are" {
  (prefix, suffix) = each(("", ""), ("X-Amz-Meta-", ""), ("", "-Forwarded-For"), ("Header--", "-x"))
  var map = HeaderMap.new()
  for n in 0..16_000 {
    map.append("{prefix}{n}{suffix}", "")
    map.append("Cookie", "")
  }

  expect not map.is_seeded()
}

test "set reseeds on a long probe too, and drops the repeats of a name at the limit" {
  var map = HeaderMap.new()
  for n in 0..64 { map.append(zero_hash_name(n % 16), "{n}") }
  map.append(zero_hash_name(0), "to grow the index")
  map.set(zero_hash_name(15), "only")
  expect values_of(map, zero_hash_name(15)) == ["only"]
  expect map.index_slots() == 512 and not map.is_seeded()

  map.set(zero_hash_name(16), "new")
  expect map.index_slots() == 512 and map.is_seeded()
  map.set(zero_hash_name(14), "also")
  expect [14, 15, 16].map(n => values_of(map, zero_hash_name(n)).join(","))
    == ["also", "only", "new"]
}

test "a sweep that packs names into a long probe reseeds, and still shrinks the index" {
  // These are spread over sixteen slots of the large index, and share one in the small one.
  hostile = names_for_slot(5, 256, 50)
  var map = HeaderMap.new()
  for _ in 0..600 { map.append("Cookie", "x".repeat(20)) }
  append_each(edit map, hostile)
  expect map.index_slots() == 4096 and not map.is_seeded()

  match each("remove", "set", "retain") {
    "remove" => _ = map.remove("cookie")
    "set" => map.set("cookie", "")
    else => map.retain(field => field.name != "Cookie".bytes)
  }

  expect map.index_slots() == 256 and map.is_seeded() and has_each(map, hostile)
}

// These all start at one slot of the first index, and at 64 of the last one's.
const attack_names = names_for_slot(0, 256, 4000)

// Reads 4,000 colliding names and then this line, a byte at a time.
fn read_attack(edit map: HeaderMap, last_line: Str) -> Progress {
  block = attack_names.map(name => "{name}: of {name}\r\n").join("") + last_line
  var reader = Reader.new(ReadOptions { max_bytes: 1_000_000, max_fields: 32_768 })
  for byte in block.bytes[..block.size - 1] { expect reader.read([byte], edit map) == :more }
  reader.read("\n", edit map)
}

test "a block of colliding names reseeds the map, and its index is an honest one's size" {
  var map = HeaderMap.new(), honest = HeaderMap.new()
  expect read_attack(edit map, "\r\n") == :done(1)
  append_each(edit honest, numbered(4000))
  expect map.size() == 4000 and has_each(map, attack_names)
  expect map.is_seeded() and map.index_slots() == honest.index_slots()
}

test "a block of colliding names that's refused leaves no index and no seed" {
  var map = HeaderMap.new()
  expect read_attack(edit map, "Host\r\n") fails Refusal { reason: :bad_name, line: 4001 }
  expect map.is_empty() and map.index_slots() == 0 and not map.is_seeded()
  expect Random.bytes never called
}
