// Measures what a read costs, on the blocks that an attacker would choose.

import headermap { HeaderMap, ReadOptions, Reader, max_fields }
import sim

const unlimited = ReadOptions {
  max_bytes: Int.max_value(),
  max_fields: Int.max_value(),
  allows_folds: true,
}

type Shape = long_name | long_value | long_blanks | folds | blank_folds | tiny_fields

// Returns a block of about this many bytes, without its empty line.
fn unended_block(shape: Shape, size: Size) -> Text {
  match shape {
    :long_name => "{"n".repeat(size)}:\r\n"
    :long_value => "A:{"v".repeat(size)}\r\n"
    :long_blanks => "A:{" ".repeat(size)}\r\n"
    :folds => "A:\r\n{" v\r\n".repeat(size / 4)}"
    :blank_folds => "A:{"v".repeat(size / 2)}\r\n{" \r\n".repeat(size / 6)}"
    :tiny_fields => "A:\r\n".repeat(size / 4)
  }
}

fn feed(edit reader: Reader, edit map: HeaderMap, bytes: [u8], piece_size: Size) {
  for piece in bytes.chunks(piece_size) {
    if reader.read(piece, edit map) is :done(_) { panic("these lines have no end") }
  }
}

// This takes a second or so. If each piece or fold went back over those before it, that would be
// trillions of bytes, and the test would run out of time.
test "megabytes of any shape can come a byte at a time, or all at once" {
  lines = unended_block(each(Shape.all), 4_000_000)
  var reader = Reader.new(unlimited), map = HeaderMap.new()
  feed(edit reader, edit map, lines, each(1, lines.size))
  expect map.is_empty()
}

// A field of four bytes takes 25, and a list that doubles asks for up to four times what it holds.
test "what a read allocates follows its bytes, and not its limits" {
  shape = each(Shape.all)
  lines = unended_block(shape, each(1, 100, 100_000))
  piece_size = each(1, 1000)
  allocated = sim.bytes_allocated(() => {
    var reader = Reader.new(unlimited), map = HeaderMap.new()
    feed(edit reader, edit map, lines, piece_size)
  })

  expect allocated <= 256 + lines.size * if shape == :tiny_fields { 25 } else { 8 }
}

test "bytes after the block, or past the limit, aren't copied" {
  start = each("A: 1\r\n\r\n", "A: ")
  input = start + "x".repeat(1_000_000)
  var reader = Reader.new(ReadOptions { max_bytes: 100, max_fields: 100 }), map = HeaderMap.new()
  allocated = sim.bytes_allocated(() => {
    _ = reader.read(input, edit map) catch refusal { expect refusal.reason == :too_long }
  })

  expect allocated < 4096
}

fn read_again(edit reader: Reader, edit map: HeaderMap, lines: [u8]) {
  reader.restart()
  map.clear()
  feed(edit reader, edit map, lines, 7)
  _ = reader.read("\r\n", edit map)
}

test "a restarted reader takes no new memory for a block like the last" {
  lines = unended_block(each(Shape.all), each(100, 4 * max_fields))
  var reader = Reader.new(unlimited), map = HeaderMap.new()
  read_again(edit reader, edit map, lines)
  expect sim.bytes_allocated(() => read_again(edit reader, edit map, lines)) == 0
  expect not map.is_empty()
}
