// Times the map on ordinary, huge and hostile messages, beside a Map with lower-case keys.

import headermap { HeaderMap, max_fields }
import random
import extra/timing
import ../tests/attacks { names_for_slot }

const common_names: List<Text> = [
  "Host", "User-Agent", "Accept", "Accept-Language", "Accept-Encoding", "Referer", "Connection",
  "Cookie", "Upgrade-Insecure-Requests", "Sec-Fetch-Dest", "Sec-Fetch-Mode", "Sec-Fetch-Site",
  "Cache-Control", "Content-Type", "Content-Length", "Authorization", "Origin", "If-None-Match",
]

const value = "a value of an ordinary length"

// The names that arrive, and those that are then looked up.
data Message { names: List<Text>, wanted: List<Text> }

// A dozen of the common names, in an order that the processor can't learn. A third of the lookups
// find nothing.
fn ordinary_message(edit rng: random.Rng) -> Message {
  var names = copy common_names
  rng.shuffle(edit names)
  var wanted = names.map(name => name.lower_ascii())
  rng.shuffle(edit wanted)
  Message { names: names[..12], wanted: wanted[..12] }
}

fn message_of(names: [Text]) -> Message {
  Message { names, wanted: names.map(name => name.lower_ascii()) }
}

fn numbered(count: Size) -> List<Text> { List.filled_by(count, n => "X-Custom-Field-{n}") }

fn fill(edit map: HeaderMap, message: Message) -> Size {
  map.clear()
  for name in message.names { map.append(name, value) }
  map.size()
}

fn filled(message: Message) -> HeaderMap {
  var map = HeaderMap.new()
  _ = fill(edit map, message)
  map
}

fn look_up(map: HeaderMap, message: Message) -> Int {
  message.wanted.sum(name => map.get(name)?.size else 0)
}

fn write(map: HeaderMap, edit out: List<u8>) -> Size {
  out.clear()
  map.write_to(edit out)
  out.size
}

type PlainMap = Map<Text, List<Text>>

fn plain_filled(message: Message) -> PlainMap {
  var map = PlainMap()
  for name in message.names { map.get_or_insert(name.lower_ascii(), []).push(value) }
  map
}

fn plain_look_up(map: PlainMap, message: Message) -> Int {
  message.wanted.sum(name => map.get(name.lower_ascii())?.size else 0)
}

fn report(title: Str, messages: [Message]) {
  maps = messages.map(message => filled(message))
  plain_maps = messages.map(message => plain_filled(message))
  inputs = timing.inputs(List.filled_by(messages.size, n => n))
  var reused = HeaderMap.new(), out = List<u8>()
  times = timing.run(timing.Options { time_per_case: 200ms, rounds: 20 }, (edit bench) => {
    bench.time("fill a new map", inputs, n => filled(messages[n]).size())
    bench.time("fill a cleared map", inputs, n => fill(edit reused, messages[n]))
    bench.time("look up", inputs, n => look_up(maps[n], messages[n]))
    bench.time("write", inputs, n => write(maps[n], edit out))
    bench.time("fill and remove", inputs, n => {
      _ = fill(edit reused, messages[n])
      messages[n].wanted.sum(name => reused.remove(name))
    })

    bench.time("Map: fill", inputs, n => plain_filled(messages[n]).size)
    bench.time("Map: look up", inputs, n => plain_look_up(plain_maps[n], messages[n]))
  })

  Console.print("{title}: {maps[0].index_slots()} slots, seeded: {maps[0].is_seeded()}")
  Console.print(times.text())
}

fn main() {
  var rng = random.new(1)
  report("12 fields", List.filled_by(500, _ => ordinary_message(edit rng)))
  report("4,000 fields", [message_of(numbered(4000))])
  report("4,000 that collide", [message_of(names_for_slot(0, 16_384, 4000))])
  report("4,000 of one name", [message_of(List.filled_by(4000, _ => "Cookie"))])
  report("The most that fit", [message_of(numbered(max_fields))])
}
