// Puts a busy proxy's traffic through the map. It prints a checksum of all that it read and wrote,
// and logs the time. Pass a number of messages to handle other than three million.

import headermap { HeaderMap }
import ./traffic { Message, Traffic }

const live_maps = 1000

// Returns a checksum of the answers.
fn forward(load: Traffic, message: Message, edit map: HeaderMap, edit out: List<u8>) -> Int {
  var sum = 0
  for line in message.lines { map.append(load.names[line.name], load.value(line)) }
  for name in message.wanted {
    if map.get(load.names[name]) is some(value) { sum += value.size + value[0] }
  }

  for value in map.get_all(load.names[message.listed]) { sum += value.size }
  for name in message.removed { sum += map.remove(load.names[name]) }
  for line in message.set { map.set(load.names[line.name], load.value(line)) }
  map.append(load.names[message.added.name], load.value(message.added))

  out.clear()
  map.write_to(edit out)
  sum + out.size + out[out.size / 2]
}

fn main() {
  count = if Env.args() is [word] { word.to_int() else panic("not a number") } else { 3_000_000 }
  load = traffic.generate()
  var maps = List.filled_by(live_maps, _ => HeaderMap.new()), out = List<u8>(), checksum = 0

  start = Clock.monotonic()
  for n in 0..count {
    // Half of the maps are never replaced, as on a connection that's kept alive.
    edit map = maps[n % live_maps]
    if n % 2 == 0 { map = HeaderMap.new() } else { map.clear() }
    checksum += forward(load, load.messages[n % load.messages.size], edit map, edit out)
  }

  elapsed = Clock.monotonic() - start
  Console.print("{count} messages, checksum {checksum}")
  Log.line("{elapsed.micros() * 1000 / max(count, 1)} ns a message")
}
