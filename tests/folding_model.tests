// Compares a write with a width to a plain one that goes word by word, and shares none of its code.

import headermap { HeaderMap }
import random
import ./helpers { folded, listing, map_of, map_read_from, refusal_from, written }

fn is_in_word(byte: u8?) -> Bool { byte is some(b) and b != ' ' and b != '\t' }

// Cuts a value before each space that's alone between two words.
fn pieces_of(value: [u8]) -> List<List<u8>> {
  var pieces: List<List<u8>> = [[]]
  for at, byte in value {
    if byte == ' ' and is_in_word(value.get(at - 1)) and is_in_word(value.get(at + 1)) {
      pieces.push([])
    }

    pieces[pieces.size - 1].push(byte)
  }

  pieces
}

// Returns a value's lines, when the first has to begin with `start` and the first word.
fn lines_after(start: [u8], value: [u8], width: Int) -> List<List<u8>> {
  var lines: List<List<u8>> = [start]
  for count, piece in pieces_of(value) {
    if count > 0 and lines[lines.size - 1].size + piece.size > width { lines.push([]) }
    lines[lines.size - 1].extend(piece)
  }

  lines
}

fn plainly_folded(map: HeaderMap, width: Int) -> Text {
  var lines = List<List<u8>>()
  for field in map.fields() {
    with_name = lines_after(concat([field.name, ": "]), field.value, width)
    first = with_name[0]
    cut = field.name.size + 1
    is_too_long = first.size > width and first.size > 998
    if is_too_long and cut <= 998 and first.size - cut <= 998 and is_in_word(field.value.first()) {
      lines.push(first[..cut])
      lines.extend(lines_after(" ", field.value, width))
    } else {
      lines.extend(with_name)
    }
  }

  lines.flat_map(line => concat([line, "\r\n"])).utf8_lossy()
}

fn expect_right(map: HeaderMap, width: Int) {
  text = folded(map, width)
  expect text == plainly_folded(map, width)
  expect text.replace("\r\n ", " ") == written(map)
  expect listing(map_read_from(text)) == listing(map_read_from(written(map)))
  expect text.lines().all(line => line.bytes.any(byte => is_in_word(byte)))
}

test "every short value is folded as the plain way does, at every width" {
  size = each(0..=8)
  for number in 0..3.pow(size) {
    value = List.filled_by(size, at => "x \t"[number / 3.pow(at) % 3]).utf8_lossy()
    map = map_of([("A", value)])
    for width in 0..=size + 4 { expect_right(map, width) }
  }
}

test "a first line of about 998 bytes is folded as the plain way does" {
  name = "n".repeat(each(1, 2, 500, 995, 996, 997, 998))
  for size in [0, 1, 2, 495, 496, 497, 498, 994, 995, 996, 997, 998] {
    for before in ["", " ", "\t", "x ", "x  "] {
      for after in ["", " ", " x", " x y", "\tx y"] {
        map = map_of([(name, "{before}{"w".repeat(size)}{after}")])
        for width in [0, 78, 997, 998, 999, 1000, 1500, 2000] { expect_right(map, width) }
      }
    }
  }
}

fn any_value(edit rng: random.Rng) -> Text {
  gaps = [" ", " ", " ", " ", "  ", "\t", " \t", "\u{b}", "é", ":"]
  longest = [2, 10, 120][rng.below(3)]
  var value = ""
  for _ in 0..rng.below(40) {
    value.add("w".repeat(rng.below(longest)))
    value.add(gaps[rng.below(gaps.size)])
  }

  value + "w".repeat(rng.below(3))
}

test "a map that has been changed is folded as the plain way does" (seed: u64) {
  var rng = random.new(seed), map = HeaderMap.new()
  for _ in 0..rng.below(90) {
    name = "n".repeat(rng.between(1, 90))
    match rng.below(8) {
      0 => map.remove(name)
      1 => map.set(name, any_value(edit rng))
      else => map.append(name, any_value(edit rng))
    }
  }

  for width in [rng.below(10), rng.below(100), 78, 998] { expect_right(map, width) }
}

// Returns a size from 1 to `most`, which is often at one end or the other.
fn any_size(edit rng: random.Rng, most: Int) -> Int {
  [1 + rng.below(min(most, 3)), 1 + rng.below(most), most - rng.below(min(most, 3))][rng.below(3)]
}

// Fills a line with words and blanks, up to 998 bytes at most.
fn any_legal_line(edit rng: random.Rng, start: Str) -> Text {
  size = start.size + any_size(edit rng, 999 - start.size) - 1
  var line = "{start}"
  while line.size < size {
    line.add(["", "", " ", " ", "  ", "\t"][rng.below(6)])
    line.add("w".repeat(any_size(edit rng, 998)))
  }

  "{line[..size]}\r\n"
}

test "mail that's read with no line over 998 bytes is written with none" (seed: u64) {
  var rng = random.new(seed), lines = ""
  for _ in 0..rng.below(20) {
    lines.add(any_legal_line(edit rng, "{"n".repeat(any_size(edit rng, 997))}:"))
    for _ in 0..rng.below(3) {
      lines.add(any_legal_line(edit rng, [" ", "\t"][rng.below(2)]))
    }
  }

  map = map_read_from(lines)
  for width in [0, 78, rng.below(998), 997, 998] {
    expect_right(map, width)
    for line in folded(map, width).lines() {
      expect line.size <= 998 or line == "{"n".repeat(997)}: "
    }
  }
}

test "whatever the fields hold, a width doesn't change what's refused" (
  fields: List<(List<u8>, List<u8>)>,
  width: u8,
) {
  var map = map_of([("A", "one two three")])
  for (name, value) in fields { map.append(concat(["x", name]), value) }

  var plain = copy "start".bytes, out = copy "start".bytes
  refusal = refusal_from(() => map.write_to(edit plain))
  expect refusal_from(() => map.write_folded_to(edit out, width)) == refusal
  expect out.replace("\r\n ", " ") == plain
}
