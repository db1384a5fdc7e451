// Compares the reader with a plain one, which shares none of its code. That starts again from the
// first byte each time, so it can't depend on where the pieces were cut.

import headermap { HeaderMap, Progress, ReadOptions, Reader, Reason, Refusal }
import random
import ./helpers { padded_map_of, refusal_from }

data PlainField { name: List<u8>, value: List<u8> }

// A field's value has a part for each of its lines.
data Folded { name: List<u8>, parts: List<List<u8>> }

type Outcome = unfinished | block(Size, List<PlainField>) | refused(Refusal)

fn is_blank(byte: u8) -> Bool { byte == ' ' or byte == '\t' }

fn trimmed(bytes: [u8]) -> List<u8> {
  first = bytes.find_where(byte => not is_blank(byte)) else return []
  last = bytes.find_last_where(byte => not is_blank(byte)) else panic("there's a first")
  bytes[first..last + 1]
}

fn Folded.joined(self) -> PlainField {
  parts = @parts.map(part => trimmed(part)).filter(part => not part.is_empty())
  PlainField { name: @name, value: parts.join(" ".bytes) }
}

// The line includes its LF. These maps are never full.
fn fault_of(line: [u8], number: Int, field_count: Size, options: ReadOptions) -> Reason? {
  is_fold = is_blank(line[0])
  is_field = not is_fold and line != "\r\n".bytes
  name = line[..line.find(':') else 0]
  if not line.ends_with("\r\n") or line.count(byte => byte == '\r') > 1 { return :bad_line_end }
  if is_fold and (not options.allows_folds or number == 1) { return :bad_fold }
  if is_field and (name.is_empty() or name.any(byte => byte < 33 or byte > 126)) {
    return :bad_name
  }

  if line.has(0) { return :bad_value }
  if is_field and field_count + 1 > options.max_fields { return :too_many_fields }
  none
}

fn read_plainly(input: [u8], options: ReadOptions) -> Outcome {
  var fields = List<Folded>(), size: Size = 0, number = 1
  for line in input.split_inclusive('\n') {
    size += line.size
    if size > options.max_bytes or not line.ends_with("\n") { break }
    if fault_of(line, number, fields.size, options) is some(reason) {
      return :refused(Refusal { reason, line: number })
    }

    text = line[..line.size - 2]
    if text.is_empty() { return :block(size, fields.map(field => field.joined())) }
    if is_blank(text[0]) {
      fields[fields.size - 1].parts.push(text)
    } else {
      colon = text.find_or_end(':')
      fields.push(Folded { name: text[..colon], parts: [text[colon + 1..]] })
    }

    number += 1
  }

  if input.size < options.max_bytes { return :unfinished }
  :refused(Refusal { reason: :too_long, line: number })
}

fn fields_of(map: HeaderMap) -> List<PlainField> {
  map.fields().map(field => PlainField { name: field.name, value: field.value })
}

// Gives the reader each piece, and checks its answer and the map every time.
fn expect_same(edit reader: Reader, edit map: HeaderMap, options: ReadOptions, pieces: [[u8]]) {
  before = fields_of(map)
  var input = List<u8>()
  for piece in pieces {
    start = input.size
    input.extend(piece)
    match read_plainly(input, options) {
      :unfinished => expect reader.read(piece, edit map) == :more and fields_of(map) == before
      :block(size, fields) => {
        expect reader.read(piece, edit map) == :done(max(size - start, 0))
        expect fields_of(map) == before + fields
      }
      :refused(Refusal { reason, line }) => {
        expect refusal_from(() => reader.read(piece, edit map)) == Refusal { reason, line }
        expect fields_of(map) == before
      }
    }
  }
}

fn expect_round_trip(map: HeaderMap) {
  var out = List<u8>(), again = HeaderMap.new()
  map.write_to(edit out)
  out.extend("\r\n")
  var reader = Reader.new(ReadOptions { max_bytes: out.size, max_fields: map.size() })
  expect reader.read(out, edit again) == :done(out.size)
  expect fields_of(again) == fields_of(map)
}

const value_bytes: [u8] = "ab:  \t\t\u{b}\u{c}\u{7f}é"
const odd_bytes: [u8] = "\r\n\0 \t:é\u{7f}!~"

fn bytes_among(edit rng: random.Rng, choices: [u8], size: Size) -> List<u8> {
  List.filled_by(size, _ => choices[rng.below(choices.size)])
}

// Returns a block and the start of a body. Half of the time, a byte or two are then damaged.
fn any_input(edit rng: random.Rng) -> List<u8> {
  var input = List<u8>()
  for _ in 0..rng.below(7) {
    if rng.below(5) == 0 {
      input.extend(bytes_among(edit rng, " \t", 1))
    } else {
      input.extend(concat([bytes_among(edit rng, "aAb!~", rng.between(1, 3)), ":"]))
    }

    input.extend(bytes_among(edit rng, value_bytes, rng.below([2, 6, 70][rng.below(3)])))
    input.extend("\r\n")
  }

  input.extend(concat(["\r\n", bytes_among(edit rng, odd_bytes, 3)]))
  for _ in 0..[0, 0, 1, 2][rng.below(4)] {
    at = rng.below(input.size)
    if rng.below(3) == 0 {
      input.remove(at)
    } else {
      input[at] = odd_bytes[rng.below(odd_bytes.size)]
    }
  }

  input
}

fn any_pieces(edit rng: random.Rng, input: [u8]) -> List<[u8]> {
  from input

  var cuts = List.filled_by(rng.below([2, 6, 40][rng.below(3)]), _ => rng.below(input.size + 1))
  cuts.extend([0, input.size])
  cuts.sort()
  List.filled_by(cuts.size - 1, n => input[cuts[n]..cuts[n + 1]])
}

test "the reader agrees with a plain one however its input is cut, and what it read reads back" (
  seed: u64,
) {
  var rng = random.new(seed)
  for _ in 0..5 {
    options = ReadOptions {
      max_bytes: rng.below([4, 100, 10_000, 10_000][rng.below(4)]),
      max_fields: rng.below([5, 100][rng.below(2)]),
      allows_folds: rng.below(4) > 0,
    }

    var reader = Reader.new(options), map = padded_map_of([0, 0, 45][rng.below(3)], [])
    for _ in 0..4 {
      input = any_input(edit rng)
      pieces = any_pieces(edit rng, input)

      // Some reads are given up partway.
      count = if rng.below(8) == 0 { rng.below(pieces.size) } else { pieces.size }
      expect_same(edit reader, edit map, options, pieces[..count])
      reader.restart()
    }

    expect_round_trip(map)
  }
}

test "the reader agrees with a plain one on any five bytes that matter to it, whole or one by one" {
  options = ReadOptions { max_bytes: 100, max_fields: 100, allows_folds: true }
  earlier = each("", "A:\r\n", "A: 1\r\n")
  choices = "a: \r\n\0".bytes
  for n in 0..choices.size.pow(5) {
    middle = List.filled_by(5, place => choices[n / choices.size.pow(place) % choices.size])
    input = concat([earlier, middle, "\r\n\r\n"])
    var reader = Reader.new(options), map = HeaderMap.new()
    expect_same(edit reader, edit map, options, [input])
    reader.restart()
    expect_same(edit reader, edit map, options, input.chunks(1).list())
    expect_round_trip(map)
  }
}
