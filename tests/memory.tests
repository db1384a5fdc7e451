// Measures the map's memory at the heap, so that nothing here trusts the map's own counts.

import headermap { HeaderMap }
import sim

// A copy has no room to grow, so this leaves that out.
fn memory_of(map: HeaderMap) -> Int {
  var other = HeaderMap.new()
  bytes = sim.bytes_allocated(() => other = copy map)
  expect other.size() == map.size()
  bytes
}

// Clears the map, and says whether it then had to allocate for a single field.
fn is_freed_by_clear(edit map: HeaderMap) -> Bool {
  map.clear()
  sim.bytes_allocated(() => map.append("Host", "h")) > 0
}

test "the memory of many tiny fields is given back after a small message" {
  var map = HeaderMap.new()
  for _ in 0..880 { map.append("a", "") }
  map.append("x".repeat(255), "")
  expect memory_of(map) > 40_000

  map.clear()
  map.append("Host", "h")
  expect is_freed_by_clear(edit map)
}
