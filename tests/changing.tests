import headermap { Full, HeaderMap, max_fields }
import ./attacks { names_for_slot }
import ./helpers { listing, map_of, padded_map_of, values_of }

test "removing a name takes all its values, and leaves the rest in order" {
  padding = each(0, 13, 45, 50)
  var map = padded_map_of(padding, [("Via", "a"), ("Host", "h"), ("VIA", "b"), ("Date", "d")])
  expect map.remove("via") == 2
  expect map.remove("via") == 0 and not map.has("Via") and map.size() == padding + 2

  map.append("vIa", "c")
  expect values_of(map, "Via") == ["c"]
  expect listing(map)[padding..] == ["Host=h", "Date=d", "vIa=c"]
}

test "setting a name leaves one value, in the first one's place and spelling" {
  padding = each(0, 14, 46, 50)
  value = each("", "new", "much longer than before")
  var map = padded_map_of(padding, [("Via", "old"), ("Host", "h"), ("VIA", "b")])
  map.set("via", value)
  expect values_of(map, "Via") == [value]

  map.append("vIa", "c")
  map.set("Date", "d")
  expect values_of(map, "Via") == [value, "c"]
  expect listing(map)[padding..] == ["Via={value}", "Host=h", "vIa=c", "Date=d"]
}

test "a full map can set a name that it has, and no other" {
  var map = padded_map_of(max_fields, [])
  map.set("padding-7", "seven")
  expect map.set("New", "v") fails Full {}
  expect values_of(map, "Padding-7") == ["seven"] and map.size() == max_fields
}

test "retain can remove one value of several" {
  padding = each(0, 14, 46, 50)
  var map = padded_map_of(padding, [("Via", "a"), ("VIA", "b"), ("via", "c")])
  map.retain(field => field.value != "b".bytes)
  expect values_of(map, "Via") == ["a", "c"]
  expect listing(map)[padding..] == ["Via=a", "via=c"]
}

test "retain can drop a name's first, middle and last values beside a large one" {
  var map = map_of([("Big", "a".repeat(10_000_000))])
  for n in 0..60 { map.append("Cookie", "{n}") }
  for value in ["0", "30", "59"] { map.retain(field => field.value != value.bytes) }
  map.append("COOKIE", "60")
  expect map.get("cookie") == "1".bytes and map.size() == 59
  expect values_of(map, "cookie")
    == List.filled_by(29, n => "{n + 1}") + List.filled_by(28, n => "{n + 31}") + ["60"]
}

test "a name is still found after one that it collided with is removed" {
  [first, second] = names_for_slot(3, 256, 2) else panic("two were asked for")
  var map = padded_map_of(50, [(first, "1"), (second, "2")])
  map.remove(first)
  expect values_of(map, second) == ["2"]
}

test "retain keeps the seed with or without a sweep, and clearing forgets it" {
  hostile = names_for_slot(0, 256, 52)
  var map = HeaderMap.new()
  for name in hostile { map.append(name, "v") }
  map.set(hostile[0], "v".repeat(each(1, 10_000)))
  map.retain(field => field.name != hostile[0].bytes)
  expect map.is_seeded() and Random.bytes.calls.size == 1
  expect hostile[1..].all(name => map.has(name))

  map.clear()
  expect map.is_empty() and not map.is_seeded() and map.index_slots() == 0
  map.append("Host", "h")
  expect listing(map) == ["Host=h"] and not map.has(hostile[1])
}

test "adding and removing one name over and over isn't taken for an attack" {
  var map = padded_map_of(100, [])
  for n in 0..2000 {
    map.append("Via", "{n}")
    expect map.remove("Via") == 1
  }

  expect not map.is_seeded() and map.index_slots() <= 1024
}

test "a full map has room again after each removal" {
  // The large value keeps the waste under half, so that the positions run out first.
  var map = padded_map_of(max_fields - 1, [("Large", "x".repeat(1 << 20))])
  for n in 0..max_fields + 10 {
    expect map.append("Extra", "") fails Full {}
    expect map.remove("Padding-{n % (max_fields - 1)}") == 1
    map.append("Padding-{n % (max_fields - 1)}", "new")
  }

  for n in 0..max_fields - 1 { expect values_of(map, "padding-{n}") == ["new"] }
  expect map.size() == max_fields and map.get("large")?.size == 1 << 20
}

// The proof of `retain` only covers a function that changes nothing.
test "retain asks about each field once and in order, and never about a removed one" {
  padding = each(0, 50)
  var map = padded_map_of(padding, [("Via", "a"), ("Gone", "x"), ("VIA", "b"), ("Date", "d")])
  map.remove("gone")
  var seen = List<Text>()
  map.retain(field => {
    name = field.name.lower_ascii().utf8_lossy()
    is_first = not seen.has(name)
    seen.push(name)
    is_first
  })

  expect seen[padding..] == ["via", "via", "date"]
  expect listing(map)[padding..] == ["Via=a", "Date=d"] and values_of(map, "via") == ["a"]
}
