// These look inside the map, at costs that its answers don't show.

import sim

test "endless changes don't use up memory" {
  var map = HeaderMap.new()
  size = each(1, 12, 200)
  removes = each(false, true)
  for n in 0..size { map.append("Field-{n}", "") }
  for n in 0..5000 {
    if removes { map.remove("Field-{n % size}") }
    map.set("Field-{n % size}", "x".repeat(n % 41))
    expect map.store.entries.size <= 4 * size and not map.store.is_wasteful()
  }

  expect map.size() == size and map.index_slots() < 32 * size
}

test "removing thousands of fields one at a time takes only a few sweeps" {
  var map = HeaderMap.new(), sweeps = 0
  for n in 0..4096 { map.append("Field-{n}", "value") }
  for n in 0..4096 {
    before = map.store.entries.size
    map.remove("Field-{n}")
    if map.store.entries.size < before { sweeps += 1 }
  }

  expect map.store.entries.is_empty() and sweeps <= 13
}

fn fill(edit map: HeaderMap, names: [Text], value: Str) {
  map.clear()
  for name in names { map.append(name, value) }
}

test "a cleared map takes no new memory for a message like the last" {
  names = List.filled_by(each(12, 40, 2000), n => "Field-{n}")
  var map = HeaderMap.new()
  fill(edit map, names, "value")
  for _ in 0..3 {
    expect sim.bytes_allocated(() => fill(edit map, names, "value")) == 0
  }
}

test "a huge message's memory is given back after a small one" {
  (count, value_size) = each((2000, 0), (1, 100_000))
  var map = HeaderMap.new()
  fill(edit map, List.filled_by(count, n => "{n}"), "x".repeat(value_size))
  fill(edit map, ["Host"], "h")
  expect map.is_bloated()

  map.clear()
  expect map.store.buffer.bytes.is_empty() and not map.is_bloated()
}
