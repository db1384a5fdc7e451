import sim

// The counts take the last field through every place in the first two growths.
test "bytes that were reserved are added without allocating" {
  value = "x".repeat(each(0, 9, 128, 129, 2000))
  for count in 1..=2 * growth / (1 + value.size) + 1 {
    var buffer = Buffer.new()
    buffer.reserve(count * (1 + value.size))
    expect sim.bytes_allocated(() => {
      for _ in 0..count { buffer.add("a", value) }
    }) == 0
  }
}
