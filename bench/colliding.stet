// Times the worst lookups that chosen names can cause with no reseed, beside honest ones.

import headermap { HeaderMap }
import extra/timing

// These share a scan's tag, and a comparison has to read almost all of one to tell it from another.
fn chosen_name(size: Size, n: Size) -> Text { "{"a".repeat(size - 3)}{n.zero_pad(2)}z" }

// These differ in their first byte, so each has a tag of its own.
fn honest_name(size: Size, n: Size) -> Text { "{Char(u8('!' + n))}{"a".repeat(size - 1)}" }

fn map_of(names: [Text]) -> HeaderMap {
  var map = HeaderMap.new()
  for name in names { map.append(name, "v") }
  map
}

fn report(size: Size) {
  // The last two of each aren't in its map.
  chosen = List.filled_by(50, n => chosen_name(size, n))
  honest = List.filled_by(14, n => honest_name(size, n))
  attacked = map_of(chosen[..48])
  ordinary = map_of(honest[..12])
  inputs = timing.inputs([0, 1])
  times = timing.run(timing.Options { time_per_case: 200ms, rounds: 20 }, (edit bench) => {
    bench.time("honest, found", inputs, n => ordinary.has(honest[10 + n]))
    bench.time("chosen, found", inputs, n => attacked.has(chosen[46 + n]))
    bench.time("honest, missing", inputs, n => ordinary.has(honest[12 + n]))
    bench.time("chosen, missing", inputs, n => attacked.has(chosen[48 + n]))
  })

  Console.print("Names of {size.with_commas()} bytes")
  Console.print(times.text())
}

fn main() {
  for size in [16, 64, 1000, 100_000] { report(size) }
}
