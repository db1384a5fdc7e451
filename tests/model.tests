// Compares the map with a plain list of fields, which shares none of its code.

import headermap { HeaderMap }
import random
import ./attacks { names_for_slot }

data Line { name: Text, value: Text }

type Model { lines: List<Line> = [] }

fn is_named(line: Line, name: Str) -> Bool { line.name.lower_ascii() == name.lower_ascii() }

fn Model.values(self, name: Str) -> List<Text> {
  @lines.filter(line => is_named(line, name)).map(line => line.value)
}

fn Model.remove(edit self, name: Str) { @lines.retain(line => not is_named(line, name)) }

fn Model.set(edit self, name: Str, value: Str) {
  first = @lines.find_where(line => is_named(line, name)) else {
    @lines.push(Line { name, value })
    return
  }

  spelling = @lines[first].name
  @remove(name)
  @lines.insert(first, Line { name: spelling, value })
}

type Call = append(Line) | set(Line) | remove(Text) | drop_values_of_size(Size) | clear

fn call_both(edit map: HeaderMap, edit model: Model, call: Call) {
  match call {
    :append(line) => {
      map.append(line.name, line.value)
      model.lines.push(line)
    }
    :set(line) => {
      map.set(line.name, line.value)
      model.set(line.name, line.value)
    }
    :remove(name) => {
      expect map.remove(name) == model.values(name).size
      model.remove(name)
    }
    :drop_values_of_size(size) => {
      map.retain(field => field.value.size != size)
      model.lines.retain(line => line.value.size != size)
    }
    :clear => {
      map.clear()
      model.lines.clear()
    }
  }
}

fn expect_same(map: HeaderMap, model: Model, names: [Text]) {
  var out = List<u8>()
  map.write_to(edit out)
  expect out.utf8_lossy() == model.lines.map(line => "{line.name}: {line.value}\r\n").join("")
  expect map.size() == model.lines.size
  for name in names {
    values = model.values(name)
    expect map.get_all(name).map(value => value.utf8_lossy()) == values
    expect map.get(name).map(value => value.utf8_lossy()) == values.first()
    expect map.has(name) == (values.size > 0)
  }
}

// Names of each size that the hashes treat differently, and then some that collide.
const pool: List<Text> = ["a", "TE", "Via", "Host", "Referer", "If-Match", "If-Range", "Set-Cookie"]
  + ["Content-Language", "Content-Location", "Access-Control-Allow-Origin", "x-^", "x-~"]
  + names_for_slot(7, 512, 30)

fn any_call(edit rng: random.Rng, names: [Text], percent_appended: Int) -> Call {
  name = names[rng.below(names.size)]
  line = Line {
    name: if rng.below(2) == 0 { name.lower_ascii() } else { name.upper_ascii() },
    value: "{rng.below(10)}".repeat(rng.below(20)),
  }

  if rng.below(100) < percent_appended { return :append(line) }
  match rng.below(100) {
    0 => :clear
    1..=5 => :drop_values_of_size(line.value.size)
    6..=55 => :set(line)
    else => :remove(line.name)
  }
}

// The mix changes as it goes, so that the map gains an index and loses it again.
test "the map agrees with a plain list through a long run of calls" (seed: u64) {
  var rng = random.new(seed), map = HeaderMap.new(), model = Model {}
  names = pool[..[3, 13, pool.size, pool.size][rng.below(4)]]
  for percent_appended in [90, 50, 5, 70] {
    for _ in 0..50 {
      call_both(edit map, edit model, any_call(edit rng, names, percent_appended))
      expect_same(map, model, [names[rng.below(names.size)]])
    }

    expect_same(map, model, pool)
  }
}
