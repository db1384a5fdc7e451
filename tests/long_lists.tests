import headermap { Full, HeaderMap, max_fields }
import ./helpers { listing, values_of, word, written }

test "every field is found at each size, as the index is built and grows" {
  var map = HeaderMap.new()
  for n in 0..140 {
    map.append("X-Field-{n}", "{n}")
    for earlier in 0..=n { expect values_of(map, "x-FIELD-{earlier}") == ["{earlier}"] }
    expect not map.has("X-Field-{n + 1}")
  }
}

test "repeated fields keep their order in a long list" {
  var map = HeaderMap.new()
  for n in 0..3000 { map.append(["Via", "Cookie", "VIA"][n % 3], "{n}") }
  expect values_of(map, "cookie") == List.filled_by(1000, n => "{3 * n + 1}")
  expect values_of(map, "via") == List.filled_by(2000, n => "{3 * n / 2 + n % 2}")
  expect listing(map)[2997..] == ["Via=2997", "Cookie=2998", "VIA=2999"]
}

test "a full map refuses another field, and keeps what it has" {
  var map = HeaderMap.new()
  for n in 0..32_768 { map.append("H{n}", "{n}") }
  expect map.append(each("H0", "New"), "v") fails Full {}
  expect map.size() == max_fields and not map.has("New")
  for n in 0..max_fields { expect values_of(map, "h{n}") == ["{n}"] }
  expect "{Full {}}" == "a message can't have more than 32768 headers"
}

test "a name that was removed or set stays that way as the index grows" {
  var map = HeaderMap.new()
  for n in 0..60 {
    map.append(["Via", "Cookie", "Date", "N{n}", "M{n}", "L{n}"][n % 6], "{n}")
  }

  map.remove("via")
  map.set("cookie", "only")
  for n in 0..100 { map.append("Later-{n}", "") }
  expect map.index_slots() == 1024 and not map.has("Via")
  expect values_of(map, "Cookie") == ["only"]
  expect values_of(map, "Date") == List.filled_by(10, n => "{6 * n + 2}")
}

test "a removed field counts toward the index until a retain drops another" {
  var map = HeaderMap.new()
  for n in 0..=48 { map.append("X-{n}", "{n}") }
  expect map.index_slots() == 256
  map.remove("X-0")
  expect map.index_slots() == 256
  map.retain(_ => true)
  expect map.index_slots() == 256

  map.retain(field => field.name != "X-1".bytes)
  expect map.index_slots() == 0 and map.size() == 47
  expect map.get("x-48") == "48".bytes and not map.has("x-0") and not map.has("x-1")
}

// The store keeps a name of over 254 bytes, or a value of over 65,535, in another way.
test "large fields can be set once a retain has given them new positions" {
  var map = HeaderMap.new()
  for n in 0..60 { map.append("X-{n}", "v") }
  map.append(word(254), word(65_535))
  map.append(word(255), "b")
  map.append("C", word(65_536))
  map.retain(field => field.name != "X-0".bytes)
  map.set("c", "short")
  map.set("A".repeat(254), word(65_536))

  expect map.size() == 62
  expect written(map)
    == List.filled_by(59, n => "X-{n + 1}: v\r\n").join("")
      + "{word(254)}: {word(65_536)}\r\n{word(255)}: b\r\nC: short\r\n"
}
