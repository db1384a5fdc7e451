// Compares the map with a plain list of fields, which shares none of its code.

import headermap { HeaderMap, Unwritable }
import random
import ../bench/traffic { Traffic }
import ./attacks { names_for_slot }
import ./helpers { refusal_from }

data PlainField { name: List<u8>, value: List<u8> }

type Model { fields: List<PlainField> = [] }

fn is_named(field: PlainField, name: [u8]) -> Bool { field.name.equals_no_case_ascii(name) }

fn Model.values(self, name: [u8]) -> List<List<u8>> {
  @fields.filter(field => is_named(field, name)).map(field => field.value)
}

fn Model.remove(edit self, name: [u8]) { @fields.retain(field => not is_named(field, name)) }

fn Model.set(edit self, name: [u8], value: [u8]) {
  first = @fields.find_where(field => is_named(field, name)) else {
    @fields.push(PlainField { name, value })
    return
  }

  spelling = @fields[first].name
  @remove(name)
  @fields.insert(first, PlainField { name: spelling, value })
}

fn Model.first_unwritable(self) -> Unwritable? {
  for before, field in @fields {
    if field.name.is_empty() or field.name.any(byte => byte < 33 or byte > 126 or byte == ':') {
      return :bad_name(before)
    }

    if field.value.has('\r') or field.value.has('\n') or field.value.has(0) {
      return :bad_value(before)
    }
  }

  none
}

fn Model.written(self) -> List<u8> {
  @fields.flat_map(field => concat([field.name, ": ", field.value, "\r\n"]))
}

type Call =
  | append(PlainField)
  | set(PlainField)
  | remove(List<u8>)
  | drop_values_of_size(Size)
  | drop_every(Size)
  | clear

fn is_next_kept(edit asked: Int, period: Size) -> Bool {
  asked += 1
  asked % period != 0
}

fn call_both(edit map: HeaderMap, edit model: Model, call: Call) {
  match call {
    :append(field) => {
      map.append(field.name, field.value)
      model.fields.push(field)
    }
    :set(field) => {
      map.set(field.name, field.value)
      model.set(field.name, field.value)
    }
    :remove(name) => {
      expect map.remove(name) == model.values(name).size
      model.remove(name)
    }
    :drop_values_of_size(size) => {
      map.retain(field => field.value.size != size)
      model.fields.retain(field => field.value.size != size)
    }
    // The proof of `retain` leaves out a function that keeps state, as this one does.
    :drop_every(period) => {
      var asked_by_map = 0, asked_by_model = 0
      map.retain(_ => is_next_kept(edit asked_by_map, period))
      model.fields.retain(_ => is_next_kept(edit asked_by_model, period))
      expect asked_by_map == asked_by_model
    }
    :clear => {
      map.clear()
      model.fields.clear()
    }
  }
}

fn expect_same(map: HeaderMap, model: Model, names: [List<u8>]) {
  var out = copy "start".bytes
  refusal = refusal_from(() => map.write_to(edit out))
  expect refusal == model.first_unwritable()
  expect out == if refusal is none { concat(["start", model.written()]) } else { concat(["start"]) }
  expect map.fields().map(field => PlainField { name: field.name, value: field.value })
    == model.fields
  expect map.size() == model.fields.size
  for name in names {
    values = model.values(name)
    expect map.get_all(name).map(value => value.list()) == values
    expect map.get(name).map(value => value.list()) == values.first()
    expect map.has(name) == (values.size > 0)
  }
}

// Names of each size that the hashes treat differently, and then some that collide.
const pool_text: List<Text> = [
  "a", "TE", "Via", "Host", "Referer", "If-Match", "If-Range", "Set-Cookie",
]
  + ["Content-Language", "Content-Location", "Access-Control-Allow-Origin", "x-^", "x-~"]
  + names_for_slot(7, 512, 30)

const pool: List<List<u8>> = pool_text.map(name => name.bytes.list())

fn any_call(edit rng: random.Rng, names: [List<u8>], percent_appended: Int) -> Call {
  value = "{rng.below(10)}".repeat(rng.below(20)).into_bytes()
  call_with(edit rng, names, value, percent_appended)
}

fn call_with(edit rng: random.Rng, names: [List<u8>], value: [u8], percent_appended: Int) -> Call {
  name = names[rng.below(names.size)]
  field = PlainField {
    name: if rng.below(2) == 0 { name.lower_ascii() } else { name.upper_ascii() },
    value,
  }

  if rng.below(100) < percent_appended { return :append(field) }
  match rng.below(100) {
    0 => :clear
    1..=5 => :drop_values_of_size(field.value.size)
    6..=10 => :drop_every(rng.between(2, 20))
    11..=55 => :set(field)
    else => :remove(field.name)
  }
}

// The mix changes as it goes, so that the map gains an index and loses it again.
test "the map agrees with a plain list through a long run of calls" (seed: u64) {
  var rng = random.new(seed), map = HeaderMap.new(), model = Model {}
  names = pool[..[3, 13, pool.size, pool.size][rng.below(4)]]
  for percent_appended in [90, 50, 5, 70] {
    for _ in 0..90 {
      call_both(edit map, edit model, any_call(edit rng, names, percent_appended))
      expect_same(map, model, [names[rng.below(names.size)]])
    }

    expect_same(map, model, pool)
  }
}

const letters: List<u8> = List.filled_by(70_100, n => u8('A' + n * n % 53 % 26))

// Returns letters, mostly a few and seldom very many. One time in `rarity`, there's an odd byte.
fn any_letters(edit rng: random.Rng, usual_size: Size, rarity: Int) -> List<u8> {
  size = match rng.below(400) {
    0 => rng.between(65_530, 65_540)
    1..=10 => rng.between(250, 260)
    11..=15 => rng.below(5000)
    else => rng.between(1, usual_size)
  }

  start = rng.below(100)
  var bytes = copy letters[start..start + size]
  if size > 0 and rng.below(rarity) == 0 {
    odd: [u8; 10] = [0, '\t', '\n', '\r', 14, ' ', ':', '~', 0x7f, 0xff]
    bytes[rng.below(size)] = odd[rng.below(odd.size)]
  }

  bytes
}

test "the map agrees with a plain list on fields of any size, with any bytes" (seed: u64) {
  var rng = random.new(seed), map = HeaderMap.new(), model = Model {}
  rarity = [5, 50, 5000][rng.below(3)]
  names = List.filled_by(rng.between(1, 60), _ => any_letters(edit rng, 40, rarity))
  for percent_appended in [95, 40, 5, 70] {
    for _ in 0..rng.below(8) {
      for _ in 0..10 {
        value = any_letters(edit rng, 150, rarity)
        call_both(edit map, edit model, call_with(edit rng, names, value, percent_appended))
      }

      expect_same(map, model, [names[rng.below(names.size)]])
    }
  }

  expect_same(map, model, names)
}

test "the map agrees with a plain list on every small size of name and value" {
  name_size = each(0..=40)
  var map = HeaderMap.new(), model = Model {}
  name = copy letters[..name_size]
  for value_size in 0..=140 {
    field = PlainField { name, value: letters[value_size..2 * value_size] }
    for call in [
      Call.clear,
      :append(field),
      :append(field),
      :set(PlainField { name, value: letters[..9] }),
    ] {
      call_both(edit map, edit model, call)
    }

    call_both(edit map, edit model, :set(field))
    call_both(edit map, edit model, :append(field))
    expect_same(map, model, [name.lower_ascii()])
  }
}

fn name_in(load: Traffic, name: u16) -> List<u8> { load.names[name].bytes.list() }

fn field_in(load: Traffic, field: traffic.Line) -> PlainField {
  PlainField { name: name_in(load, field.name), value: load.value(field) }
}

test "the map agrees with a plain list on a proxy's messages" (seed: u64) {
  var rng = random.new(seed), map = HeaderMap.new(), model = Model {}
  load = traffic.sample(edit rng, 10)
  for message in load.messages {
    call_both(edit map, edit model, :clear)
    for field in message.lines {
      call_both(edit map, edit model, :append(field_in(load, field)))
    }

    for name in message.removed {
      call_both(edit map, edit model, :remove(name_in(load, name)))
    }

    for field in message.set { call_both(edit map, edit model, :set(field_in(load, field))) }
    expect_same(map, model, (message.wanted + [message.listed]).map(name => name_in(load, name)))
  }
}
