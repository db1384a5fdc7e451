// Times reading a block into a cleared map, whole and in pieces.

import headermap { HeaderMap, ReadOptions, Reader, max_fields }
import random
import extra/timing
import ../tests/attacks { names_for_slot }

const options = ReadOptions { max_bytes: 10_000_000, max_fields, allows_folds: true }

// The values' sizes vary, so that the processor can't learn them.
fn block_of(edit rng: random.Rng, names: [Text]) -> Text {
  names.map(name => "{name}: {"v".repeat(rng.between(5, 55))}\r\n").join("") + "\r\n"
}

fn numbered(edit rng: random.Rng, count: Size) -> Text {
  block_of(edit rng, List.filled_by(count, n => "X-{"x".repeat(rng.below(16))}{n}"))
}

fn read(edit reader: Reader, edit map: HeaderMap, block: [u8], piece_size: Size) -> Size {
  reader.restart()
  map.clear()
  for piece in block.chunks(piece_size) { _ = reader.read(piece, edit map) }
  map.size()
}

fn report(title: Str, blocks: [Text]) {
  inputs = timing.inputs(List.filled_by(blocks.size, n => n))
  var reader = Reader.new(options), map = HeaderMap.new()
  times = timing.run(timing.Options { time_per_case: 200ms, rounds: 20 }, (edit bench) => {
    bench.time("whole", inputs, n => read(edit reader, edit map, blocks[n], blocks[n].size))
    bench.time("100 bytes at a time", inputs, n => read(edit reader, edit map, blocks[n], 100))
    bench.time("a byte at a time", inputs, n => read(edit reader, edit map, blocks[n], 1))
  })

  Console.print("{title}: {blocks.sum(block => block.size) / blocks.size} bytes")
  Console.print(times.text())
}

fn main() {
  var rng = random.new(1)
  report("12 fields", List.filled_by(500, _ => numbered(edit rng, 12)))
  report("4,000 fields", [numbered(edit rng, 4000)])
  report("4,000 that collide", [block_of(edit rng, names_for_slot(0, 16_384, 4000))])
  report("32,768 fields", [numbered(edit rng, max_fields)])
  for count in [4000, 400_000] {
    report("{count.with_commas()} folds", ["A:\r\n{" and more\r\n".repeat(count)}\r\n"])
  }
}
