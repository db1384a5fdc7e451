import headermap { Full, HeaderMap, max_fields }
import ./helpers { listing, values_of }

test "every field is found at each size, as the index is built and grows" {
  var map = HeaderMap.new()
  for n in 0..140 {
    map.append("X-Field-{n}", "{n}")
    for earlier in 0..=n { expect values_of(map, "x-FIELD-{earlier}") == ["{earlier}"] }
    expect not map.has("X-Field-{n + 1}")
  }
}

test "repeated fields keep their order in a long list" {
  var map = HeaderMap.new()
  for n in 0..3000 { map.append(["Via", "Cookie", "VIA"][n % 3], "{n}") }
  expect values_of(map, "cookie") == List.filled_by(1000, n => "{3 * n + 1}")
  expect values_of(map, "via") == List.filled_by(2000, n => "{3 * n / 2 + n % 2}")
  expect listing(map)[2997..] == ["Via=2997", "Cookie=2998", "VIA=2999"]
}

test "a full map refuses another field, and keeps what it has" {
  var map = HeaderMap.new()
  for n in 0..32_768 { map.append("H{n}", "{n}") }
  expect map.append(each("H0", "New"), "v") fails Full {}
  expect map.size() == max_fields and not map.has("New")
  for n in 0..max_fields { expect values_of(map, "h{n}") == ["{n}"] }
  expect "{Full {}}" == "a message can't have more than 32768 headers"
}

test "a name that was removed or set stays that way as the index grows" {
  var map = HeaderMap.new()
  for n in 0..60 {
    map.append(["Via", "Cookie", "Date", "N{n}", "M{n}", "L{n}"][n % 6], "{n}")
  }

  map.remove("via")
  map.set("cookie", "only")
  for n in 0..100 { map.append("Later-{n}", "") }
  expect map.index_slots() == 1024 and not map.has("Via")
  expect values_of(map, "Cookie") == ["only"]
  expect values_of(map, "Date") == List.filled_by(10, n => "{6 * n + 2}")
}
