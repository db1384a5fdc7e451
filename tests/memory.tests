// Measures the map's memory at the heap, so that nothing here trusts the map's own counts.

import headermap { HeaderMap }
import random
import sim
import ./helpers { map_of }

// A copy has no room to grow, so this leaves that out.
fn memory_of(map: HeaderMap) -> Int {
  var other = HeaderMap.new()
  bytes = sim.bytes_allocated(() => other = copy map)
  expect other.size() == map.size()
  bytes
}

// Clears the map, and says whether it then had to allocate for a single field.
fn is_freed_by_clear(edit map: HeaderMap) -> Bool {
  map.clear()
  sim.bytes_allocated(() => map.append("Host", "h")) > 0
}

fn refill(edit map: HeaderMap, names: [Text], value: Str) {
  map.clear()
  for name in names { map.append(name, value) }
}

test "a cleared map takes no new memory for a message like the last" {
  names = List.filled_by(each(12, 40, 2000), n => "Field-{n}")
  var map = HeaderMap.new()
  refill(edit map, names, "value")
  for _ in 0..3 {
    expect sim.bytes_allocated(() => refill(edit map, names, "value")) == 0
  }
}

test "a huge message's memory is given back after a small one, and the next one's is kept" {
  (count, value_size) = each((2000, 0), (1, 100_000))
  var map = HeaderMap.new()
  refill(edit map, List.filled_by(count, n => "{n}"), "x".repeat(value_size))
  refill(edit map, ["Host"], "h")
  map.clear()
  expect memory_of(map) == 0

  map.append("Host", "h")
  expect not is_freed_by_clear(edit map)
}

test "the memory of many tiny fields is given back after a small message" {
  var map = HeaderMap.new()
  for _ in 0..880 { map.append("a", "") }
  map.append("x".repeat(255), "")
  expect memory_of(map) > 40_000

  map.clear()
  map.append("Host", "h")
  expect is_freed_by_clear(edit map)
}

// Fields that are all alike, and then one whose name may be very long.
data Message { count: Size, value_size: Size, last_name_size: Size }

fn any_message(edit rng: random.Rng) -> Message {
  Message {
    count: rng.below([10, 100, 1000, 2000][rng.below(4)]),
    value_size: rng.below([1, 10, 200][rng.below(3)]),
    last_name_size: [1, 300][rng.below(2)],
  }
}

fn fill(edit map: HeaderMap, message: Message) {
  map.clear()
  value = "x".repeat(message.value_size)
  for _ in 0..message.count { map.append("a", value) }
  map.append("x".repeat(message.last_name_size), "")
}

// The most that a buffer has beyond its fields' bytes, which `clear` doesn't count.
const max_spare = 1700

fn memory_for(message: Message) -> Int {
  var map = HeaderMap.new()
  fill(edit map, message)
  memory_of(map)
}

test "clear frees just what's over 8 KB and four times the last message's memory" (seed: u64) {
  var rng = random.new(seed), map = HeaderMap.new()
  earlier = any_message(edit rng)
  later = any_message(edit rng)
  fill(edit map, earlier)
  fill(edit map, later)
  if is_freed_by_clear(edit map) {
    expect memory_for(earlier) > max(8192, 4 * (memory_for(later) - max_spare))
  } else {
    expect memory_for(earlier) - max_spare <= max(8192, 4 * memory_for(later))
  }
}

// Takes out a field that's over half of the map, which leads to a sweep.
fn expect_lean_sweep(message: Message) {
  var map = HeaderMap.new()
  fill(edit map, message)
  map.append("Gone", "x".repeat(memory_of(map)))
  allocated = sim.bytes_allocated(() => map.retain(field => field.name != "Gone".bytes))
  expect message.count * message.value_size <= allocated <= memory_of(map) + max_spare
}

test "a sweep doesn't double the buffer for its last field" {
  expect_lean_sweep(Message { count: 1013, value_size: 99, last_name_size: 1 })
}

type Change = set | remove | retain

fn replace_field(edit map: HeaderMap, change: Change, name: [u8], value: [u8]) {
  match change {
    :set => {}
    :remove => _ = map.remove(name)
    :retain => map.retain(field => field.name != name)
  }

  map.set(name, value)
}

test "however often fields are replaced, the map takes at most three times their memory and 8 KB" {
  change = each(Change.all)
  names = List.filled_by(each(1, 12, 40, 100), n => "Field-{n}")
  value = "x".repeat(each(0, 100, 2000))
  var map = HeaderMap.new()
  for name in names { map.append(name, value) }
  needed = memory_of(map)
  for n in 0..500 {
    replace_field(edit map, change, names[n % names.size], value)
    expect memory_of(map) <= 3 * needed + 8192
  }
}

// Each sweep makes a new buffer, so what's allocated shows how much was copied.
test "replacing each of thousands of fields copies the map only a few times" {
  change = each(Change.set, Change.remove)
  names = List.filled_by(4000, n => "Field-{n}")
  value = "x".repeat(each(0, 100))
  var map = HeaderMap.new()
  for name in names { map.append(name, value) }
  needed = memory_of(map)
  for _ in 0..3 {
    allocated = sim.bytes_allocated(() => {
      for name in names { replace_field(edit map, change, name, value) }
    })

    expect allocated <= 4 * needed
  }
}

// Returns how much is allocated to drop 2,000 small fields that follow this value, one to a call.
fn cost_of_drops_after(value: Str) -> Int {
  names = List.filled_by(2000, n => "X-{n}")
  var map = map_of([("Big", value)])
  for name in names { map.append(name, "v") }
  allocated = sim.bytes_allocated(() => {
    for name in names { map.retain(field => field.name != name.bytes) }
  })

  expect map.size() == 1 and map.get("Big") == value.bytes
  allocated
}

test "dropping fields one to a call doesn't copy a large value that's kept" {
  // Each call takes a few more bytes to say where a value of over 64 KB is.
  expect cost_of_drops_after("a".repeat(10_000_000)) < cost_of_drops_after("") + 2000 * 50
}

// Makes any change to the fields that have small values.
fn change_small_fields(edit rng: random.Rng, edit map: HeaderMap) {
  name = "X-{rng.below(100)}"
  value = "{rng.below(100)}"
  match rng.below(8) {
    0 => map.set(name, value)
    1 => map.remove(name)
    2 => map.retain(field => field.name != name.bytes)
    3 => map.retain(field => field.value != value.bytes)
    else => map.append(name, value)
  }
}

test "no change to small fields copies the large values, but for the buffer's growth" (seed: u64) {
  var rng = random.new(seed), map = HeaderMap.new(), copies = 0
  large_size = 1_000_000
  large_count = [1, 2, 20][rng.below(3)]
  for n in 0..large_count {
    for _ in 0..rng.below(200 / large_count) { change_small_fields(edit rng, edit map) }
    map.append("Large-{n}", "a".repeat(large_size / large_count))
  }

  for _ in 0..200 {
    allocated = sim.bytes_allocated(() => change_small_fields(edit rng, edit map))
    if allocated >= large_size / large_count { copies += 1 }
  }

  expect copies <= 1
}
