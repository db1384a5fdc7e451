// These watch when the map sweeps, which takes its private fields. A test that doesn't need those
// goes in tests/, and any test of how much memory is used goes in tests/memory.tests.

test "sweeps keep up with endless changes" {
  var map = HeaderMap.new()
  size = each(1, 12, 200)
  removes = each(false, true)
  for n in 0..size { map.append("Field-{n}", "") }
  for n in 0..5000 {
    if removes { map.remove("Field-{n % size}") }
    map.set("Field-{n % size}", "x".repeat(n % 41))
    expect map.store.entries.size <= 4 * size and not map.store.is_wasteful()
  }

  expect map.size() == size and map.index_slots() < 32 * size
}

test "removing thousands of fields one at a time takes only a few sweeps" {
  var map = HeaderMap.new(), sweeps = 0
  for n in 0..4096 { map.append("Field-{n}", "value") }
  for n in 0..4096 {
    before = map.store.entries.size
    map.remove("Field-{n}")
    if map.store.entries.size < before { sweeps += 1 }
  }

  expect map.store.entries.is_empty() and sweeps <= 13
}
