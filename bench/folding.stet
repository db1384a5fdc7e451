// Times a write with a width, beside one with none.

import headermap { HeaderMap }
import random
import extra/timing

// The words' sizes vary, so that the processor can't learn them.
fn map_of(edit rng: random.Rng, field_count: Size, word_count: Size, longest: Size) -> HeaderMap {
  var map = HeaderMap.new()
  for n in 0..field_count {
    words = List.filled_by(word_count, _ => "w".repeat(rng.between(1, longest)))
    map.append("X-Field-{n}", words.join(" "))
  }

  map
}

fn write(map: HeaderMap, edit out: List<u8>, width: Size?) -> Size {
  out.clear()
  if width is some(bytes) { map.write_folded_to(edit out, bytes) } else { map.write_to(edit out) }
  out.size
}

fn report(title: Str, maps: [HeaderMap]) {
  inputs = timing.inputs(List.filled_by(maps.size, n => n))
  var out = List<u8>()
  times = timing.run(timing.Options { time_per_case: 200ms, rounds: 20 }, (edit bench) => {
    bench.time("no width", inputs, n => write(maps[n], edit out, none))
    for width in [0, 78, 1_000_000] {
      bench.time("a width of {width}", inputs, n => write(maps[n], edit out, width))
    }
  })

  Console.print("{title}: {maps.sum(map => write(map, edit out, none)) / maps.size} bytes")
  Console.print(times.text())
}

fn main() {
  var rng = random.new(1)
  report("12 fields", List.filled_by(500, _ => map_of(edit rng, 12, 5, 10)))
  for count in [10_000, 1_000_000] {
    report("{count.with_commas()} words", [map_of(edit rng, 1, count, 10)])
  }

  report("100 huge words", [map_of(edit rng, 1, 100, 1_000_000)])
}
