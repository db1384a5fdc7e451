import headermap { HeaderMap, ReadOptions, Reader }

pub fn map_of(fields: [(Str, Str)]) -> HeaderMap {
  var map = HeaderMap.new()
  for (name, value) in fields { map.append(name, value) }
  map
}

// Reads these lines, which may have folds, and then an empty one.
pub fn map_read_from(lines: Str) -> HeaderMap {
  var reader = Reader.new(ReadOptions { max_bytes: 1_000_000, max_fields: 100, allows_folds: true })
  var map = HeaderMap.new()
  expect reader.read("{lines}\r\n", edit map) == :done(lines.size + 2)
  map
}

pub fn values_of(map: HeaderMap, name: [u8]) -> List<Text> {
  map.get_all(name).map(value => value.utf8_lossy())
}

// Returns each field as "name=value".
pub fn listing(map: HeaderMap) -> List<Text> {
  map.fields().map(field => "{field.name.utf8_lossy()}={field.value.utf8_lossy()}")
}

pub fn written(map: HeaderMap) -> Text {
  var out = List<u8>()
  map.write_to(edit out)
  out.utf8_lossy()
}

pub fn folded(map: HeaderMap, width: Int) -> Text {
  var out = List<u8>()
  map.write_folded_to(edit out, width)
  out.utf8_lossy()
}

// Returns a map that begins with other fields. With enough of those, it has an index.
pub fn padded_map_of(padding: Size, fields: [(Str, Str)]) -> HeaderMap {
  var map = HeaderMap.new()
  for n in 0..padding { map.append("Padding-{n}", "{n}") }
  for (name, value) in fields { map.append(name, value) }
  map
}

pub fn word(size: Size) -> Text { "a".repeat(size) }

// Returns what a read or a write fails with, or none if it succeeds.
pub fn refusal_from<Result, Failure>(call: fn() -> Result fails Failure) -> Failure? {
  _ = call() catch refusal { return refusal }
  none
}
