import headermap { HeaderMap }

pub fn map_of(fields: [(Str, Str)]) -> HeaderMap {
  var map = HeaderMap.new()
  for (name, value) in fields { map.append(name, value) }
  map
}

pub fn values_of(map: HeaderMap, name: [u8]) -> List<Text> {
  map.get_all(name).map(value => value.utf8_lossy())
}

// Returns each field as "name=value".
pub fn listing(map: HeaderMap) -> List<Text> {
  map.fields().map(field => "{field.name.utf8_lossy()}={field.value.utf8_lossy()}")
}

pub fn written(map: HeaderMap) -> Text {
  var out = List<u8>()
  map.write_to(edit out)
  out.utf8_lossy()
}

pub fn folded(map: HeaderMap, width: Int) -> Text {
  var out = List<u8>()
  map.write_folded_to(edit out, width)
  out.utf8_lossy()
}

// Returns a map that begins with other fields. With enough of those, it has an index.
pub fn padded_map_of(padding: Size, fields: [(Str, Str)]) -> HeaderMap {
  var map = HeaderMap.new()
  for n in 0..padding { map.append("Padding-{n}", "{n}") }
  for (name, value) in fields { map.append(name, value) }
  map
}

pub fn word(size: Size) -> Text { "a".repeat(size) }
