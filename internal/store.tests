test "a sweep leaves only the bytes of the fields that remain" {
  var store = Store.new()
  for name in ["a", "bb", "ccc"] { store.push(name, "12") }
  store.replace_value(0, "345")
  store.remove(1)
  store.replace_value(2, "6")
  expect store.bytes.utf8_lossy() == "a12bb12ccc62a345" and store.byte_count == 8

  store.sweep()
  expect store.bytes.utf8_lossy() == "a345ccc6" and store.entries.size == 2
}

test "a store is wasteful once old values outweigh what it holds" {
  var store = Store.new()
  store.push("a", "x".repeat(100))
  store.replace_value(0, "x".repeat(101))
  expect not store.is_wasteful()
  store.replace_value(0, "x".repeat(102))
  expect store.is_wasteful()
}
