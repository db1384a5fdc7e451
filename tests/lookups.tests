import headermap { HeaderMap }
import ./helpers { listing, map_of, values_of }

test "an empty map has nothing" {
  map = HeaderMap.new()
  expect map.is_empty() and map.size() == 0
  expect map.get("Host") is none and not map.has("")
  expect values_of(map, "Host").is_empty() and listing(map).is_empty()
}

test "a name matches in any case" {
  map = map_of([("Host", "example.org"), ("Content-Type", "Text/HTML")])
  expect map.get(each("content-type", "CONTENT-TYPE", "Content-Type")) == "Text/HTML".bytes
  expect not map.has(each("Content", "Content-Typed", "Hostexample.org"))
}

test "a repeated field keeps all its values, with their spelling and order" {
  map = map_of([("Via", "a"), ("Host", "h"), ("VIA", "b"), ("via", "a")])
  expect map.get("via") == "a".bytes
  expect values_of(map, "vIa") == ["a", "b", "a"]
  expect listing(map) == ["Via=a", "Host=h", "VIA=b", "via=a"]
  expect map.size() == 4
}

test "names and values can be empty, or any bytes" {
  var map = map_of([("", "no name"), ("Empty", "")])
  map.append([0, 0xff], [0x80, '\n'])
  expect values_of(map, "") == ["no name"] and values_of(map, "empty") == [""]
  expect map.get([0, 0xff]) is some([0x80, '\n'])
}

// A scan first compares a tag that these names all share.
test "names that differ only in their second byte aren't confused" {
  map = map_of([("X1-Field", "1"), ("X2-Field", "2"), ("x1-field", "3")])
  expect values_of(map, "X2-FIELD") == ["2"] and values_of(map, "X1-FIELD") == ["1", "3"]
  expect not map.has("X3-Field")
}

test "a scanned list can be full of names that share a tag" {
  var map = HeaderMap.new()
  for n in 0..48 { map.append("X{10 + n % 24}-Field-Name", "{n}") }
  expect map.index_slots() == 0 and not map.has("X99-Field-Name")
  for n in 0..24 {
    expect values_of(map, "x{10 + n}-field-name") == ["{n}", "{n + 24}"]
  }
}
