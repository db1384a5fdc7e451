fn contents(store: Store) -> Text { store.buffer.bytes[..store.buffer.size].utf8_lossy() }

test "a sweep leaves only the bytes of the fields that remain" {
  var store = Store.new()
  for name in ["a", "bb", "ccc"] { store.push(name, "12") }
  store.replace_value(0, "345")
  store.remove(1)
  store.replace_value(2, "6")
  expect contents(store) == "a12bb12ccc12a345ccc6" and store.wasted_bytes == 12

  store.sweep()
  expect contents(store) == "a345ccc6" and store.entries.size == 2
}

test "renumbering drops removed fields, and leaves their bytes as waste" {
  var store = Store.new()
  long_name = "c".repeat(each(3, 300))
  for name in ["a", "bb", long_name] { store.push(name, "12") }
  store.remove(1)
  store.renumber()
  expect contents(store) == "a12bb12{long_name}12" and store.wasted_bytes == 4
  expect store.entries.size == 2 and store.scan(long_name) == 1 and store.scan("bb") is none
  expect store.name(1) == long_name.bytes and store.value(1) == "12".bytes
}

test "a store is wasteful once old values outweigh what it holds" {
  var store = Store.new()
  store.push("a", "x".repeat(5000))
  store.replace_value(0, "x".repeat(5001))
  expect not store.is_wasteful()
  store.replace_value(0, "x".repeat(5002))
  expect store.is_wasteful()
}

test "a few small changes aren't worth a sweep" {
  var store = Store.new()
  store.push("a", "1")
  for _ in 0..100 { store.replace_value(0, "2") }
  expect not store.is_wasteful()
}

test "a span comes back whole, whether or not it fits in an entry" {
  span = Span {
    start: each(0, 0xffff_ffff, 1 << 32, 1 << 40),
    name_size: each(0, 254, 255, 256),
    value_size: each(0, 0xffff, 1 << 16, 1 << 33),
  }

  neighbor = Span { start: 0, name_size: each(1, 300), value_size: 0 }
  var oversized_spans = List<Span>()
  first = entry_for(edit oversized_spans, 0, neighbor)
  second = entry_for(edit oversized_spans, 1, span)
  expect span_for(oversized_spans, 1, second) == span
  expect span_for(oversized_spans, 0, first) == neighbor
}

test "a large value is written over one that's no smaller" {
  var store = Store.new()
  store.push("a", "x".repeat(200))
  store.push("b", "1")
  store.replace_value(0, "y".repeat(150))
  expect store.buffer.size == 203 and store.wasted_bytes == 50
  expect store.value(0) == "y".repeat(150).bytes and store.value(1) == "1".bytes
}
