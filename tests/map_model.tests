// Compares the map with a plain list of fields, which shares none of its code.

import headermap { HeaderMap, Unwritable }
import random
import ../bench/traffic { Traffic }
import ./attacks { names_for_slot }
import ./helpers { refusal_from }

data Line { name: List<u8>, value: List<u8> }

type Model { lines: List<Line> = [] }

fn is_named(line: Line, name: [u8]) -> Bool { line.name.equals_no_case_ascii(name) }

fn Model.values(self, name: [u8]) -> List<List<u8>> {
  @lines.filter(line => is_named(line, name)).map(line => line.value)
}

fn Model.remove(edit self, name: [u8]) { @lines.retain(line => not is_named(line, name)) }

fn Model.set(edit self, name: [u8], value: [u8]) {
  first = @lines.find_where(line => is_named(line, name)) else {
    @lines.push(Line { name, value })
    return
  }

  spelling = @lines[first].name
  @remove(name)
  @lines.insert(first, Line { name: spelling, value })
}

fn Model.first_unwritable(self) -> Unwritable? {
  for before, line in @lines {
    if line.name.is_empty() or line.name.any(byte => byte < 33 or byte > 126 or byte == ':') {
      return :bad_name(before)
    }

    if line.value.has('\r') or line.value.has('\n') or line.value.has(0) {
      return :bad_value(before)
    }
  }

  none
}

fn Model.written(self) -> List<u8> {
  @lines.flat_map(line => concat([line.name, ": ", line.value, "\r\n"]))
}

type Call =
  | append(Line)
  | set(Line)
  | remove(List<u8>)
  | drop_values_of_size(Size)
  | drop_every(Size)
  | clear

fn is_next_kept(edit asked: Int, period: Size) -> Bool {
  asked += 1
  asked % period != 0
}

fn call_both(edit map: HeaderMap, edit model: Model, call: Call) {
  match call {
    :append(line) => {
      map.append(line.name, line.value)
      model.lines.push(line)
    }
    :set(line) => {
      map.set(line.name, line.value)
      model.set(line.name, line.value)
    }
    :remove(name) => {
      expect map.remove(name) == model.values(name).size
      model.remove(name)
    }
    :drop_values_of_size(size) => {
      map.retain(field => field.value.size != size)
      model.lines.retain(line => line.value.size != size)
    }
    // The proof of `retain` leaves out a function that keeps state, as this one does.
    :drop_every(period) => {
      var asked_by_map = 0, asked_by_model = 0
      map.retain(_ => is_next_kept(edit asked_by_map, period))
      model.lines.retain(_ => is_next_kept(edit asked_by_model, period))
      expect asked_by_map == asked_by_model
    }
    :clear => {
      map.clear()
      model.lines.clear()
    }
  }
}

fn expect_same(map: HeaderMap, model: Model, names: [List<u8>]) {
  var out = copy "start".bytes
  refusal = refusal_from(() => map.write_to(edit out))
  expect refusal == model.first_unwritable()
  expect out == if refusal is none { concat(["start", model.written()]) } else { concat(["start"]) }
  expect map.fields().map(field => Line { name: field.name, value: field.value }) == model.lines
  expect map.size() == model.lines.size
  for name in names {
    values = model.values(name)
    expect map.get_all(name).map(value => value.list()) == values
    expect map.get(name).map(value => value.list()) == values.first()
    expect map.has(name) == (values.size > 0)
  }
}

// Names of each size that the hashes treat differently, and then some that collide.
const pool_text: List<Text> = [
  "a", "TE", "Via", "Host", "Referer", "If-Match", "If-Range", "Set-Cookie",
]
  + ["Content-Language", "Content-Location", "Access-Control-Allow-Origin", "x-^", "x-~"]
  + names_for_slot(7, 512, 30)

const pool: List<List<u8>> = pool_text.map(name => name.bytes.list())

fn any_call(edit rng: random.Rng, names: [List<u8>], percent_appended: Int) -> Call {
  value = "{rng.below(10)}".repeat(rng.below(20)).into_bytes()
  call_with(edit rng, names, value, percent_appended)
}

fn call_with(edit rng: random.Rng, names: [List<u8>], value: [u8], percent_appended: Int) -> Call {
  name = names[rng.below(names.size)]
  line = Line {
    name: if rng.below(2) == 0 { name.lower_ascii() } else { name.upper_ascii() },
    value,
  }

  if rng.below(100) < percent_appended { return :append(line) }
  match rng.below(100) {
    0 => :clear
    1..=5 => :drop_values_of_size(line.value.size)
    6..=10 => :drop_every(rng.between(2, 20))
    11..=55 => :set(line)
    else => :remove(line.name)
  }
}

// The mix changes as it goes, so that the map gains an index and loses it again.
test "the map agrees with a plain list through a long run of calls" (seed: u64) {
  var rng = random.new(seed), map = HeaderMap.new(), model = Model {}
  names = pool[..[3, 13, pool.size, pool.size][rng.below(4)]]
  for percent_appended in [90, 50, 5, 70] {
    for _ in 0..90 {
      call_both(edit map, edit model, any_call(edit rng, names, percent_appended))
      expect_same(map, model, [names[rng.below(names.size)]])
    }

    expect_same(map, model, pool)
  }
}

const letters: List<u8> = List.filled_by(70_100, n => u8('A' + n * n % 53 % 26))

// Returns letters, mostly a few and seldom very many. One time in `rarity`, there's an odd byte.
fn any_letters(edit rng: random.Rng, usual_size: Size, rarity: Int) -> List<u8> {
  size = match rng.below(400) {
    0 => rng.between(65_530, 65_540)
    1..=10 => rng.between(250, 260)
    11..=15 => rng.below(5000)
    else => rng.between(1, usual_size)
  }

  start = rng.below(100)
  var bytes = copy letters[start..start + size]
  if size > 0 and rng.below(rarity) == 0 {
    odd: [u8; 10] = [0, '\t', '\n', '\r', 14, ' ', ':', '~', 0x7f, 0xff]
    bytes[rng.below(size)] = odd[rng.below(odd.size)]
  }

  bytes
}

test "the map agrees with a plain list on fields of any size, with any bytes" (seed: u64) {
  var rng = random.new(seed), map = HeaderMap.new(), model = Model {}
  rarity = [5, 50, 5000][rng.below(3)]
  names = List.filled_by(rng.between(1, 60), _ => any_letters(edit rng, 40, rarity))
  for percent_appended in [95, 40, 5, 70] {
    for _ in 0..rng.below(8) {
      for _ in 0..10 {
        value = any_letters(edit rng, 150, rarity)
        call_both(edit map, edit model, call_with(edit rng, names, value, percent_appended))
      }

      expect_same(map, model, [names[rng.below(names.size)]])
    }
  }

  expect_same(map, model, names)
}

test "the map agrees with a plain list on every small size of name and value" {
  name_size = each(0..=40)
  var map = HeaderMap.new(), model = Model {}
  name = copy letters[..name_size]
  for value_size in 0..=140 {
    line = Line { name, value: letters[value_size..2 * value_size] }
    for call in [
      Call.clear,
      :append(line),
      :append(line),
      :set(Line { name, value: letters[..9] }),
    ] {
      call_both(edit map, edit model, call)
    }

    call_both(edit map, edit model, :set(line))
    call_both(edit map, edit model, :append(line))
    expect_same(map, model, [name.lower_ascii()])
  }
}

fn name_in(load: Traffic, name: u16) -> List<u8> { load.names[name].bytes.list() }

fn line_in(load: Traffic, line: traffic.Line) -> Line {
  Line { name: name_in(load, line.name), value: load.value(line) }
}

test "the map agrees with a plain list on a proxy's messages" (seed: u64) {
  var rng = random.new(seed), map = HeaderMap.new(), model = Model {}
  load = traffic.sample(edit rng, 10)
  for message in load.messages {
    call_both(edit map, edit model, :clear)
    for line in message.lines {
      call_both(edit map, edit model, :append(line_in(load, line)))
    }

    for name in message.removed {
      call_both(edit map, edit model, :remove(name_in(load, name)))
    }

    for line in message.set { call_both(edit map, edit model, :set(line_in(load, line))) }
    expect_same(map, model, (message.wanted + [message.listed]).map(name => name_in(load, name)))
  }
}
